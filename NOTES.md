# Notes

## Open questions about the spec
None.

## Rules that must always hold
1. One flat never makes a hot spot, however often it calls, and calling again doesn't raise its
   stack's rate.
2. No ticket's cost is counted in two hot spots.
3. The floor above is the next one up the building, whatever number is on its door.
4. Complaints are only grouped if they're close in time, and near each other on one stack or wall.
5. Two such complaints from different flats are never both left outside the hot spots. Nor is one
   that a hot spot's own stack or wall links to it.
6. No ticket is dropped in silence. It's counted in the report, or the file is refused. But stray
   quotes can hide even a correct row, since the check for them is a guess. And a row that's run into
   the header is only noticed by a date or a tower's name, so one with mistakes there can be lost.
7. The order of the tickets in the file makes no difference to the report.
8. No ticket's cost is in two repeats, so the repeats never cost more than the summary's total.
9. Tickets reported after `--to` change no hot spot and no repeat.
10. Within a group, one flat's calls about one problem count once in a tie between two stacks or walls
    for a shared ticket.
11. A hot spot is called repaired exactly when each of its tickets has a work on that stack or wall,
    on its floor, finished on or after the day of the call, and not after `--to`.
12. One flat's calls, however many, never make a hot spot come back after a work, or put it under
    "Came back", with or without `?`.
13. Works change no hot spot's tickets or rank, and no rate, repeat, diagram or total of tickets.
14. A ticket and its cost are each counted once, however many rows it has.
15. Pasting the same rows in a second time changes nothing in the report but the count of merged rows.
16. Only rows with the same id are merged. If no id is repeated, the report says nothing of merging.
17. Invisible marks in ids and names change nothing in the report.
18. Every printed rate and ratio is the exact figure to the nearest tenth, with halves up.

## Other rules that a user would notice
The owner has decided these:
- A flat's repeated calls may join its neighbors' complaints over time, since that's how a lasting
  leak looks. Links make chains, so a hot spot can last longer than `--days`.
- A call more than `--days` from that flat's other calls about the problem may join a different group,
  and counts in that group's tie.
- Two different costs or repair dates for one id are refused, so that rules 7 and 15 stand.
- Remarks of several lines are needed. The check for stray quotes is a guess, and isn't to be made any
  sharper.
- A cost that may have been split at its comma isn't refused, and nor is an unlikely year.
- A larger flat doesn't cover a missing one's place. If a top floor has only A and C, its A isn't on
  B's stacks, and isn't next to C on a wall that runs A, B, C.
- "Close in time" is at most 30 days between one complaint and the next, unless `--days` is given.
- A floor without flats, such as a refuge floor, is still a floor. The flats just above and below it
  are two floors apart.
- A ticket that two pipes could explain goes to the one whose group has more flats. Its cost is never
  split.
- Stacks are "similar" if the layout gives them the same kind, in any tower.
- A repeat is the same problem in the same flat, reported within a year after a finished repair,
  unless `--repeat-days` is given. A second call while the flat is still waiting doesn't start one.
- Costs are a column of the tickets' file.

The rest are details:
- One bad ticket refuses the whole file, and every bad row is listed, as far as the CSV can be parsed.
  A row is bad if it disagrees with an earlier row of its id, has a negative cost, was repaired before
  it was reported, or names a flat that the layout lacks. So a ticket for a common area has to be taken
  out first.
- A row is compared with its id's first row even if that one is bad. A row with a mistake of its own is
  listed for that mistake alone.
- If a ticket's rows spell its id differently, the report has the spelling that sorts first, such as
  R1 before r1, whichever row it's on.
- Invisible marks are dropped from headings too, and a row with nothing else in its cells is blank.
  An appended file's byte-order mark may come before a quoted cell. A date or a cost that has a mark
  in it is refused.
- A heading is only refused as a date if it's written like 2026-03-31, so 31/3/26 is a good one.
- In the tickets' file, a quoted cell may have several lines. But its row, or the header, is bad if
  the cell holds what looks like a ticket's row. That takes eight cells or more, which are between
  two `"` ditto marks, or have a date or one of the layout's flats where a ticket has it.
- A ticket whose problem none of its flat's stacks or walls may cause is in no hot spot or rate. The
  summary names the problem, and it still counts in the totals, repeat repairs and diagrams.
- A ticket with no cost adds nothing to a total, and the summary says how many there are.
- Between groups with equally many flats, a shared ticket goes to the one with more different
  complaints, then to a stack before a wall, then to the first in the layout. All of one flat's
  tickets about one problem count as one complaint there, but a hot spot lists and counts them all.
- A later call can still link a different complaint into a group, and that complaint then counts in
  a tie. The ranking of hot spots counts the cost of every call.
- Any other stack or wall that would link all of a hot spot's tickets is named with it.
- A flat counts in the rate of every stack or wall that may have caused its problem, whichever hot
  spot has the ticket. There's no ratio if similar ones have no complaints. The only one of a kind
  ranks as if it were average.
- Hot spots that tie in every other way are ranked by the id of their first ticket.
- A repair fails at most once: the repeat starts with the first call on a later day, and it's blamed
  on the latest repair before that call.
- Repeats of one problem in one flat are listed together. Those with the most in the period come
  first, and then those whose trouble began first.
- `--from` and `--to` cut hot spots and rates off at those dates, but a repeat may still point to a
  repair from before `--from`.
- Today's date is never used, so a date in the future is taken as it's written.

These are about `--works`:
- A line break is a CR or an LF. It's refused in the header, in an ignored column and in an otherwise
  blank row too, so stray quotes can't hide a work. The row is listed by its first line.
- The list of bad rows goes on past one with a misplaced quote or the wrong number of cells.
- A work may have the same id as a ticket, but not as another work.
- The works' total has every listed work's cost, finished or not. A work ordered after `--to` adds
  nothing to it, but its row is still checked.
- A work covers all of its stack's or wall's flats on its floors. An unfinished one covers their
  calls from before and after it was ordered, however long ago that was.
- A ticket's own `repaired` date doesn't stop it from waiting.
- "Last call" and `quiet` go by a hot spot's newest ticket, whether or not that one is waiting.
- A hot spot may come back after several works, and is named beside each of them. Only its own
  tickets count, so `--from` can leave out the calls that would show it.
- `--quiet-days` does nothing without `--works`.
