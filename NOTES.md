# Notes

## Open questions about the spec
- **How close is "close in time"?** We chose 30 days between one complaint and the next.
- **Is a floor without flats, such as a refuge floor, still a floor?** We chose yes, since it's
  physically there. The flats just above and below it are two floors apart.
- **Who gets a ticket that two pipes could explain?** We chose the one whose group has more flats.
  Its cost is never split.
- **Which stacks are "similar"?** We chose those that the layout gives the same kind, in any tower.
- **What is a "repeat repair"?** We chose the same problem in the same flat, reported within a year
  after a finished repair. A second call while the flat is still waiting isn't one.
- **Do costs come in a file of their own?** We chose a column of the tickets' file.

## Rules that must always hold
1. One flat never makes a hot spot, however often it calls, and calling again doesn't raise its
   stack's rate.
2. No ticket's cost is counted in two hot spots.
3. The floor above is the next one up the building, whatever number is on its door.
4. Complaints are only grouped if they're close in time, and near each other on one stack or wall.
5. No hot spot is missed: two such complaints from different flats are never both left outside.
6. No ticket is dropped in silence. It's counted in the report, or the file is refused.
7. The order of the tickets in the file makes no difference to the report.
