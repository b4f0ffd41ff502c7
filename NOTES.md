# Notes

## Open questions about the spec
None.

## Rules that must always hold
1. One flat's calls, however many, never make a hot spot, make one come back after a work, or put one
   under "Came back", with or without `?`. Calling again doesn't raise a rate, and within a group, a
   flat's calls about one problem count once in a tie for a shared ticket.
2. No ticket's cost is in two hot spots, or in two repeats, so neither the hot spots nor the repeats
   ever cost more than the summary's total.
3. The floor above is the next one up the building, whatever number is on its door.
4. Complaints are only grouped if they're close in time, and near each other on one stack or wall. Two
   such complaints from different flats are never both left outside the hot spots. Nor is one that a
   hot spot's own stack or wall links to it.
5. No ticket is dropped in silence. It's counted in the report, or the file is refused. The two
   exceptions are under "Limits" in README.md: stray quotes, and a row that's run into the header.
6. The order of the tickets in the file makes no difference to the report.
7. Only rows with the same id are merged, and a ticket and its cost count once, however many rows it
   has. Pasting the same rows in again changes nothing in the report but the count of merged rows.
8. Invisible marks in ids and names change nothing in the report.
9. Tickets reported after `--to` change no hot spot and no repeat.
10. A hot spot is called repaired exactly when each of its tickets has a work on that stack or wall,
    on its floor, finished on or after the day of the call, and not after `--to`.
11. Works change no hot spot's tickets or rank, and no rate, repeat, diagram or total of tickets.
12. Every printed rate and ratio is the exact figure to the nearest tenth, with halves up.

## Other rules that a user would notice
The owner has decided these:
- A flat's repeated calls may join its neighbors' complaints over time, since that's how a lasting
  leak looks. So a hot spot can last longer than `--days`.
- Remarks of several lines are needed, and the check for stray quotes isn't to be made any sharper.
- A larger flat doesn't cover a missing one's place. If a top floor has only A and C, its A isn't on
  B's stacks, and isn't next to C on a wall that runs A, B, C.

These are about reading the files:
- One bad ticket refuses the whole file, and every bad row is listed, as far as the first that can't be
  split into the header's cells. A row is bad if it has a negative cost, was repaired before it was
  reported, or names a flat that the layout lacks. So a ticket for a common area has to be taken out first.
- A row is compared with its id's first row even if that one is bad. A row with a mistake of its own is
  listed for that mistake alone.
- If a ticket's rows spell its id differently, the report has the spelling that sorts first, such as
  R1 before r1, whichever row it's on.
- Invisible marks are dropped from headings too, and a row with nothing else in its cells is blank.
  An appended file's byte-order mark may come before a quoted cell. A date or a cost that has a mark
  in it is refused.
- A heading is only refused as a date if it's written like 2026-03-31, so 31/3/26 is a good one.
- In the tickets' file, a quoted cell may have several lines. But its row, or the header, is bad if
  the cell holds what looks like a ticket's row. That takes eight cells or more, which are between
  two `"` ditto marks, or have a date or one of the layout's flats where a ticket has it.

These are about the report:
- A ticket whose problem none of its flat's stacks or walls may cause is in no hot spot or rate. The
  summary names the problem, and it still counts in the totals, repeat repairs and diagrams.
- A ticket with no cost adds nothing to a total, and the summary says how many there are.
- A hot spot lists and counts every one of a flat's tickets, and all of their costs count in its rank.
- A flat's later call can link a different complaint into a group, and that one then counts in a tie.
- Any other stack or wall that would link all of a hot spot's tickets is named with it.
- A flat counts in the rate of every stack or wall that may have caused its problem, whichever hot
  spot has the ticket. There's no ratio if similar ones have no complaints. The only one of a kind
  ranks as if it were average.
- A repair fails at most once: the repeat starts with the first call on a later day, and it's blamed
  on the latest repair before that call.
- Repeats of one problem in one flat are listed together. Those with the most in the period come
  first, and then those whose trouble began first.
- `--from` and `--to` cut hot spots and rates off at those dates, but a repeat may still point to a
  repair from before `--from`.

These are about `--works`:
- A line break is a CR or an LF. It's refused in the header, in an ignored column and in an otherwise
  blank row too, so stray quotes can't hide a work. The row is listed by its first line.
- The list of bad rows goes on past one with a misplaced quote or the wrong number of cells.
- A work may have the same id as a ticket.
- The works' total has every listed work's cost, finished or not. A work ordered after `--to` adds
  nothing to it, but its row is still checked.
- A work covers all of its stack's or wall's flats on its floors. An unfinished one covers their
  calls from before and after it was ordered, however long ago that was.
- A ticket's own `repaired` date doesn't stop it from waiting.
- "Last call" goes by a hot spot's newest ticket, whether or not that one is waiting.
- A hot spot may come back after several works, and is named beside each of them. Only its own
  tickets count, so `--from` can leave out the calls that would show it.
