# Estate Leak Hot Spots

`leakspots` reads a housing estate's layout and its repair tickets, and ranks the shared pipe stacks
and outside walls that may lie behind separate complaints. Its report has the ranked hot spots, the
repairs that didn't last, each stack's rate beside similar ones, and a diagram of each tower. Given
the [works on those stacks and walls](#works-and-what-still-needs-action), it also lists what still
needs action.

    stet build -o tmp/leakspots
    tmp/leakspots example/layout.json example/tickets.csv

That prints [example/report.txt](example/report.txt), whose first hot spot begins:

    #1 Tower 1, stack S1 (soil pipe)
       4 flats, 5 tickets, HK$14,050.00, from 2026-03-02 to 2026-04-14.
       Flats with complaints: 4 of 25 (16.0%) on this stack, 2 of 39 (5.1%) on similar ones.

| Option | Default | Meaning |
|-|-|-|
| `--days N` | 30 | Link complaints at most N days apart |
| `--floors N` | 1 | Link complaints at most N floors apart. Use 2 to reach past a silent flat or a refuge floor |
| `--repeat-days N` | 365 | Count a problem that returns within N days after its repair, or after a work |
| `--from DATE`, `--to DATE` | all | Only take tickets reported on or between these dates |
| `--works FILE` | none | Read the works on stacks and walls, and say what still needs action |
| `--quiet-days N` | 90 | With `--works`, call a hot spot quiet after more than N days with no call |

It exits with 1 for a mistake in a file, 2 for a wrong option, one that's given twice or a file that
can't be read, and 3 if the report couldn't be written.

## The layout and the tickets
Both are UTF-8, so names may be Chinese. Case and surrounding spaces don't count in a name.

In these files and the works', **invisible marks are dropped** from ids and names, problems included, so
they're neither compared nor printed. They are Unicode's default ignorable characters, such as a
byte-order mark or a zero-width space. A name with nothing else is blank. Other look-alikes, such as O
and 0, stay different.

**The layout** is JSON. Start from [example/layout.json](example/layout.json).

| Field | Meaning |
|-|-|
| `estate` | Its name |
| `kinds` | Each kind of stack or wall has a `name`, and the `problems` that a fault in it may cause, in the words that the tickets use |
| `towers` | Each has a `name`, and the fields below |
| `floors` | Every floor that exists, **from the bottom up**. Leave out the numbers that the tower skips |
| `flats` | The flats of a full floor. Flats of the same name are above one another |
| `flats_on` | Optional. The floors that have fewer flats, or none |
| `stacks`, `walls` | Optional. Each has a `name`, a `kind` and the `flats` that it serves. List a wall's flats in their order along it. Add `from` or `to`, with a floor, if it doesn't run the whole height |

**The tickets** are CSV, with the columns `id`, `reported`, `tower`, `floor`, `flat`, `problem`,
`repaired` and `cost` in any order. Other columns are ignored. Write dates as 2026-03-31, and costs in
HK$ as 1200.50, with no comma. Leave `repaired` and `cost` blank until they're known.

In this file and the works', the header is refused if an ignored column's heading is just a date or a
tower's name, since that's how a row looks once it has run into a header with no line ending. "Status on
2026-03-31" is a good heading.

Some mistakes in the files [aren't caught](#limits).

## A ticket in more than one month's export
Paste each month's rows under the last, without their header. Rows with the same id are one ticket,
whatever the id's case, surrounding spaces and invisible marks. So these are one ticket that cost
HK$2,400:

    R1,2026-03-28,Tower 1,3,A,kitchen ceiling,,
    R1,2026-03-28,Tower 1,3,A,kitchen ceiling,2026-04-03,2400

- Its `repaired` and its `cost` each come from whichever rows give one. A blank cell wipes out nothing.
- Its rows have to agree on `reported`, `tower`, `floor`, `flat` and `problem`. A row that differs there
  from the id's first row is listed with both lines, and the file is refused.
- **Two different repair dates, or two different costs, are refused too,** because the order of the rows
  must never change the report. Both lines are listed, so clear the cell that's wrong. 500 and 500.00
  are the same cost, and 0 is a cost and not a blank.
- Every row is still checked on its own. Rows with different ids are never merged, however alike they are.

If any rows were merged, a line under the report's title says how many:

    Merged into a ticket with the same id: 3 rows.

That's the number of ticket rows less the number of tickets, over the whole file, whatever `--from` and
`--to` say. Every other figure counts tickets, not rows.

## How hot spots are found
1. Two complaints are linked if they're close in time and in floors, and one stack or wall serves
   both flats and may cause both problems. On a wall, they also have to be at the same or the next
   place along it.
2. A chain of links makes a group. A group with two or more different flats may become a hot spot.
3. Where groups share a ticket, the one with more flats gets it, with its whole cost. If they have
   equally many, it goes to the one with more different complaints, where one flat's tickets about one
   problem count once within a group. What's left of the other is grouped again. A call more than
   `--days` from that flat's other calls about the problem may join a different group, and counts there.
4. A stack's or wall's rate is the share of its flats with a complaint that it may have caused. It's
   compared with all the others of its kind, taken together. Rates and ratios are printed to the
   nearest tenth, with an exact half rounded up.
5. Hot spots are ranked by their number of flats, then by how many percentage points that rate is
   above the others', then by cost, and then oldest first.

## What a repeat costs
A repeat starts with a flat's first call about a problem after that problem was repaired there. It
covers that call and the flat's further calls about the problem, up to and including the day of the
next repair. That's the first one, on any of the flat's tickets about the problem, that's finished on
or after the day of the first call. If there's none, it covers all further calls.

- "Next ticket" is the first call and the number of further ones, as in `R2 +1`. "Hot spot" is the
  first call's.
- HK$ is the sum of the covered calls' costs, or `not billed` if none of them has a cost.
- `--repeat-days` limits only the first call.
- Only calls within `--from` and `--to` are covered. If the first call is outside those dates, the
  repeat isn't listed, and its further calls are in no repeat.

## Works, and what still needs action
Record the works on shared stacks and walls in a third file, like [example/works.csv](example/works.csv):

    id,ordered,tower,name,from,to,finished,cost
    W1,2026-03-23,Tower 1,S1,2,5,2026-03-30,18000
    W2,2026-04-20,Tower 1,S1,,,2026-05-18,96000
    W3,2026-09-15,Tower 1,South,11,,,

`name` is a stack or wall. `from` and `to` are the lowest and highest floors that the work should
cure, and a blank means that end of the stack or wall. Leave `finished` and `cost` blank until they're
known. The file is read as the tickets' is, but no cell may have a line break, and no id may be repeated.

    tmp/leakspots example/layout.json example/tickets.csv --works example/works.csv

That prints [example/report-with-works.txt](example/report-with-works.txt), which has two more
sections. The **action list** has a row for each stack or wall with hot spots:

    Tower    Name   Kind           Hot spots        HK$  Status    Flats waiting  Last call   See
    Tower 2  K1     kitchen drain          1   2,200.00  open                  2  2026-12-03  #3
    Tower 1  South  outside wall           1  14,650.50  ordered               3  2026-08-25  #2
    Tower 1  S1     soil pipe              1  14,050.00  repaired              0  2026-04-14  #1

A row has the most urgent status of its hot spots: came back, open, watch, ordered, quiet, repaired.
"See", "Flats waiting" and "Last call" cover only those with that status. Rows go by urgency, then
most flats waiting, then the lowest number under "See".

**Shared works** names each hot spot that came back after a work, even one that's been repaired since:

    Work  Tower    Name   Floors        Ordered     Finished           HK$  Came back
    W1    Tower 1  S1     2/F to 5/F    2026-03-23  2026-03-30   18,000.00  #1
    W2    Tower 1  S1     G/F to 16/F   2026-04-20  2026-05-18   96,000.00  -
    W3    Tower 1  South  11/F to 16/F  2026-09-15  not yet     not billed  -

A hot spot *came back* after a work on its stack or wall if two or more of its flats, on that work's
floors, have a ticket in it from 1 to `--repeat-days` days after the work was finished. A work also names,
with `?`, each hot spot elsewhere that passes that test and is said to fit the work's stack or wall just
as well. All are listed by number, as in `#1?,#2`, and a line under the table explains any `?`.

For a status and the action list, only works on the hot spot's own stack or wall count. A ticket is
*waiting* unless a work on its floor was finished on or after the day it was reported. Each hot spot's
status is under its title, and is the first of these that applies:

| Status | When |
|-|-|
| `repaired` | No ticket is waiting |
| `ordered` | Every waiting ticket is on the floors of some unfinished work |
| `quiet` | Its newest ticket is more than `--quiet-days` days old |
| `watch` | The waiting tickets are all from one flat |
| `came back` | It came back after some work |
| `open` | Otherwise |

A work ordered after `--to` is only counted, and one finished after `--to` is taken as unfinished.
`--from` leaves out no work.

A ticket's age is counted to `--to`, or else to the estate's newest ticket. So **one ticket with a
mistyped future year makes hot spots look quiet, unless `--to` is given.** The action list says which
day it counted to. In the same way, a future year under `finished` can make them look repaired.

## Limits
None of these gives a warning.
- `repaired` and "Came back" go by hot spots alone. They miss separate complaints, and calls that go to
  another stack's or wall's hot spot, except one that a work names with `?`. So a stack can read
  `repaired` though its flats have called since.
- A future `--to` makes hot spots look quiet.
- A mistyped year, such as 2062 for 2026, is taken as written.
- In the tickets' file, stray quotes can hide even a correct row, since the check for them is a guess. If
  a row has `pipe 4"`, and one above it has `"urgent`, it may be read as part of that row's remark.
- In either CSV file, a cost that's split at its comma or cut short can be misread. An unquoted 1,200.50
  is HK$1 in a row that lacks its last, ignored cell, and 2400 is HK$24 if the file ends after the 4.
- A row that's run into the header is only noticed by a date or a tower's name, so one with mistakes
  there can still be lost.
- Floors that are listed from the top down aren't caught, and the wrong stack or wall may then be blamed.

## What's proved and what's tested
The proofs hold for every input that gets a report. They start from what was read from the files, and
end before the report is put into words. So they don't rule out a row that's
[lost or misread](#limits).

Proved about hot spots, totals and repeats, mostly on `analyze` in src/findings.stet:
- Every hot spot has tickets from at least two different flats, and its number of flats counts each
  of them once.
- A hot spot has only tickets from the chosen period. Each is on the hot spot's stack or wall, with a
  problem that it may cause. Any two are joined by a [chain of links](#how-hot-spots-are-found) through
  that hot spot's own tickets.
- Two linked complaints in the period, from different flats, are never both left outside the hot
  spots. One of them may be, if the other went to a hot spot on another stack or wall.
- If a hot spot's stack or wall links a complaint in the period to one of its tickets, that complaint
  is in that hot spot, or in another.
- No ticket is in two hot spots. Each is counted once, either as outside the period or in one of the
  summary's three rows.
- The costs of those three rows add up to the total, to the cent. Together, the hot spots never cost
  more than was billed.
- A hot spot with more flats always ranks above one with fewer.
- A stack's or wall's rate counts a flat once if it has a complaint in the period that the stack or
  wall may have caused, and counts no other flat as complaining.
- A percentage or a ratio is the exact figure for its counts of flats, to the nearest tenth, with halves
  up. That the report prints those figures is only tested.
- Each repeat starts with a call in the period, made from one to `--repeat-days` days after the repair
  that it names, which was for the same problem in the same flat.
- A repeat covers exactly the period's calls from its flat about its problem, from the day of its
  first call up to and including the day of the next repair.
- No ticket is in two repeats, or in one twice. Together, the calls that they cover never cost more
  than the summary's total.
- Looking up a ticket's hot spot, as the repeats and the diagrams do, gives the one that has it.

Proved about works, on `assess` in src/progress.stet:
- A hot spot is called repaired exactly when each of its tickets has a work on that stack or wall, on
  its floor, finished on or after the day of the call, and not after `--to`.
- A listed work names exactly the hot spots that came back after it, which takes two different flats,
  with or without `?`. The `?` is on just those from another stack or wall that are said to fit the
  work's. Finding which ones fit is only tested.
- A hot spot only has the status `came back` if it did so after some work on its own stack or wall.
- Each hot spot's stack or wall has a row in the action list, which either has its status and its
  number, or a more urgent status. No row is below a less urgent one.

Proved about merging rows, on `parse` in src/tickets.stet and in src/ledger.stet:
- No two tickets have the same id, as the program compares ids. That it then ignores case, surrounding
  spaces and invisible marks is only tested.
- Merging a row either starts a ticket or counts as one merged row, unless the row is refused. It changes
  no other ticket.
- A row that's merged into a ticket fills in its blank repair date or cost. It never wipes out, replaces
  or adds to one that an earlier row gave.

Proved about floors, in src/layout.stet and src/tickets.stet:
- A floor's height is its place in the layout's list, whatever its name, and a row's floor is looked up
  in its own tower. That the hot spots then get those heights is only tested, by renaming floors.

These are only tested:
- Reading the three files: that no row is dropped, how names are matched, how dates and costs are read,
  and which flats and floors a stack, wall or work gets.
- That invisible marks in ids and names change nothing in the report.
- That each of the file's rows is merged once, and that the merged tickets and the count of merged rows
  reach the report unchanged.
- Which rows of one id are refused for disagreeing, how a merged id is spelled, and that pasting rows in
  again changes nothing in the report but the count of merged rows.
- Which group gets a shared ticket, and that within a group, one flat's calls about one problem count
  once in a tie for it.
- That one group isn't split into several hot spots without need, and which other stacks and walls
  are named with a hot spot.
- How many flats a stack or wall serves, the rate of similar ones, and the ranking of hot spots that
  have equally many flats.
- That every repeat repair is found, which call is its first, which of several repairs is blamed, and
  their order.
- That the order of the rows makes no difference, and that tickets reported after `--to` change no hot
  spot and no repeat.
- Which of the other five statuses a hot spot gets if it isn't repaired, and which status is more
  urgent than which.
- That a row of the action list is no more urgent than its hot spots, its figures, and the order of
  equally urgent rows.
- Which works are listed, with which floors and dates, their order and their total, and the order of the
  hot spots under "Came back".
- That works change nothing else in the report. The findings are made before the works are read.
- The options, the exit codes, and all printing, including the repeats' HK$ and the diagrams.

src/findings.tests draws estates of up to three towers. It compares their ranked hot spots, summary
rows, rates and repeats with a slow, independent model, src/model.tests. src/progress.tests draws
works on them too, and compares the printed statuses and both sections with src/works_model.tests.
test/size.sh runs 32,000 flats, 200,000 tickets and 10,000 works through the built program, which takes
about three seconds. src/ledger.tests compares the merging of drawn rows with a slow model, and
test/pasted.sh merges 600,000 rows. src/estate.tests puts invisible marks all through drawn files, and
src/report.tests compares the printed rates and ratios with long division.

It isn't proved that every valid input gets a report. Arithmetic and indexes are checked as the
program runs, and it would stop with 101 rather than print a number that had overflowed.
