# Estate Leak Hot Spots

A Hong Kong estate office handles each damp ceiling as a separate complaint. But flats above one another
share pipes and outside walls, so one fault may lie behind many complaints. `leakspots` is a command that
reads an estate's layout and its repair tickets, and tells the office which pipes and walls to inspect.

- A **ticket** is the office's record of one call from a flat, with any repair and its cost.
- A **stack** is a pipe that runs up a tower and is shared by the flats along it, such as a kitchen drain.
- A **hot spot** is a group of tickets from two or more flats that are close in time, and near each other
  on one stack or outside wall. It's a place to inspect, and not a diagnosis.
- A **repeat** is a problem that returns to a flat after it was repaired there.
- A **work** is a job on a stack or wall itself, and not inside one flat.

The report ranks the hot spots, lists the repeats, compares each stack and wall with similar ones, and
draws each tower. If you [record the works](#works-and-what-still-needs-action) too, it also lists what
still needs action. Before you act on it, see [what you can rely on](#what-you-can-rely-on).

## Running it
Build the program and run it on the example estate, from the top of this project:

    stet build -o tmp/leakspots
    tmp/leakspots example/layout.json example/tickets.csv

That prints [example/report.txt](example/report.txt), whose first hot spot begins:

    #1 Tower 1, stack S1 (soil pipe)
       4 flats, 5 tickets, HK$14,050.00, from 2026-03-02 to 2026-04-14.
       Flats with complaints: 4 of 25 (16.0%) on this stack, 2 of 39 (5.1%) on similar ones.

For your own estate, give it your [layout and tickets](#the-layout-and-the-tickets), and any of these
options.

| Option | Default | Meaning |
|-|-|-|
| `--days N` | 30 | Link complaints at most N days apart |
| `--floors N` | 1 | Link complaints at most N floors apart. Use 2 to reach past a silent flat or a refuge floor |
| `--repeat-days N` | 365 | Count a problem that returns within N days after its repair, or after a work |
| `--from DATE`, `--to DATE` | all | Only take tickets reported on or between these dates |
| `--works FILE` | none | Read the works on stacks and walls, and say what still needs action |
| `--quiet-days N` | 90 | With `--works`, call a hot spot quiet after more than N days with no call |

It exits with 1 for a mistake in a file, 2 for a wrong option, one that's given twice or a file that
can't be read, and 3 if the report couldn't be written.

## The layout and the tickets
Both are UTF-8, so names may be Chinese. Case and surrounding spaces don't count in a name.

In these files and the works', **invisible marks are dropped** from ids and names, problems included, so
they're neither compared nor printed. They are Unicode's default ignorable characters, such as a
byte-order mark or a zero-width space. A name with nothing else is blank. Other look-alikes, such as O
and 0, stay different.

**The layout** is JSON. Start from [example/layout.json](example/layout.json).

| Field | Meaning |
|-|-|
| `estate` | Its name |
| `kinds` | Each kind of stack or wall has a `name`, and the `problems` that a fault in it may cause, in the words that the tickets use |
| `towers` | Each has a `name`, and the fields below |
| `floors` | Every floor that exists, even one without flats, **from the bottom up**. Leave out the numbers that the tower skips |
| `flats` | The flats of a full floor. Flats of the same name are above one another |
| `flats_on` | Optional. The floors that have fewer flats, or none |
| `stacks`, `walls` | Optional. Each has a `name`, a `kind` and the `flats` that it serves. List a wall's flats in their order along it. Add `from` or `to`, with a floor, if it doesn't run the whole height |

**The tickets** are CSV, with the columns `id`, `reported`, `tower`, `floor`, `flat`, `problem`,
`repaired` and `cost` in any order. Other columns are ignored. Write dates as 2026-03-31, and costs in
HK$ as 1200.50, with no comma. Leave `repaired` and `cost` blank until they're known.

In this file and the works', the header is refused if an ignored column's heading is just a date or a
tower's name, since that's how a row looks once it has run into a header with no line ending. "Status on
2026-03-31" is a good heading.

Some mistakes in the files [aren't caught](#limits).

## A ticket in more than one month's export
Paste each month's rows under the last, without their header. Rows with the same id are one ticket,
whatever the id's case, surrounding spaces and invisible marks. So these are one ticket that cost
HK$2,400:

    R1,2026-03-28,Tower 1,3,A,kitchen ceiling,,
    R1,2026-03-28,Tower 1,3,A,kitchen ceiling,2026-04-03,2400

- Its `repaired` and its `cost` each come from whichever rows give one. A blank cell wipes out nothing.
- Its rows have to agree on `reported`, `tower`, `floor`, `flat` and `problem`. A row that differs there
  from the id's first row is listed with both lines, and the file is refused.
- **Two different repair dates, or two different costs, are refused too,** because the order of the rows
  must never change the report. Both lines are listed, so clear the cell that's wrong. 500 and 500.00
  are the same cost, and 0 is a cost and not a blank.
- Every row is still checked on its own. Rows with different ids are never merged, however alike they are.

If any rows were merged, a line under the report's title says how many:

    Merged into a ticket with the same id: 3 rows.

That's the number of ticket rows less the number of tickets, over the whole file, whatever `--from` and
`--to` say. Every other figure counts tickets, not rows.

## How hot spots are found
1. Two complaints are linked if they're close in time and in floors, and one stack or wall serves
   both flats and may cause both problems. On a wall, they also have to be at the same or the next
   place along it.
2. A chain of links makes a group. A group with two or more different flats may become a hot spot.
3. Where groups share a ticket, the one with more flats gets it, with its whole cost. If they have
   equally many, it goes to the one with more different complaints, where one flat's tickets about one
   problem count once within a group. After that, it goes to a stack before a wall, and then to the first
   in the layout. What's left of the other group is grouped again. A call more than `--days` from a
   flat's other calls about the problem may join a different group, and counts there.
4. A stack's or wall's rate is the share of its flats with a complaint that it may have caused. It's
   compared with all the others of its kind, in any tower, taken together. Rates and ratios are printed
   to the nearest tenth, with an exact half rounded up.
5. Hot spots are ranked by their number of flats, then by how many percentage points that rate is
   above the others', then by cost, then oldest first, and then by the id of their first ticket.

## What a repeat costs
A repeat starts with a flat's first call about a problem after that problem was repaired there. It
covers that call and the flat's further calls about the problem, up to and including the day of the
next repair. That's the first one, on any of the flat's tickets about the problem, that's finished on
or after the day of the first call. If there's none, it covers all further calls.

- "Next ticket" is the first call and the number of further ones, as in `R2 +1`. "Hot spot" is the
  first call's.
- HK$ is the sum of the covered calls' costs, or `not billed` if none of them has a cost.
- `--repeat-days` limits only the first call.
- Only calls within `--from` and `--to` are covered. If the first call is outside those dates, the
  repeat isn't listed, and its further calls are in no repeat.

## Works, and what still needs action
Record the works on shared stacks and walls in a third file, like [example/works.csv](example/works.csv):

    id,ordered,tower,name,from,to,finished,cost
    W1,2026-03-23,Tower 1,S1,2,5,2026-03-30,18000
    W2,2026-04-20,Tower 1,S1,,,2026-05-18,96000
    W3,2026-09-15,Tower 1,South,11,,,

`name` is a stack or wall. `from` and `to` are the lowest and highest floors that the work should
cure, and a blank means that end of the stack or wall. Leave `finished` and `cost` blank until they're
known. The file is read as the tickets' is, but no cell may have a line break, and no id may be repeated.

    tmp/leakspots example/layout.json example/tickets.csv --works example/works.csv

That prints [example/report-with-works.txt](example/report-with-works.txt), which has two more
sections. The **action list** has a row for each stack or wall with hot spots:

    Tower    Name   Kind           Hot spots        HK$  Status    Flats waiting  Last call   See
    Tower 2  K1     kitchen drain          1   2,200.00  open                  2  2026-12-03  #3
    Tower 1  South  outside wall           1  14,650.50  ordered               3  2026-08-25  #2
    Tower 1  S1     soil pipe              1  14,050.00  repaired              0  2026-04-14  #1

A row has the most urgent status of its hot spots: came back, open, watch, ordered, quiet, repaired.
"See", "Flats waiting" and "Last call" cover only those with that status. Rows go by urgency, then
most flats waiting, then the lowest number under "See".

**Shared works** names each hot spot that came back after a work, even one that's been repaired since:

    Work  Tower    Name   Floors        Ordered     Finished           HK$  Came back
    W1    Tower 1  S1     2/F to 5/F    2026-03-23  2026-03-30   18,000.00  #1
    W2    Tower 1  S1     G/F to 16/F   2026-04-20  2026-05-18   96,000.00  -
    W3    Tower 1  South  11/F to 16/F  2026-09-15  not yet     not billed  -

A hot spot *came back* after a work on its stack or wall if two or more of its flats, on that work's
floors, have a ticket in it from 1 to `--repeat-days` days after the work was finished. A work also names,
with `?`, each hot spot elsewhere that passes that test and is said to fit the work's stack or wall just
as well. All are listed by number, as in `#1?,#2`, and a line under the table explains any `?`.

For a status and the action list, only works on the hot spot's own stack or wall count. A ticket is
*waiting* unless a work on its floor was finished on or after the day it was reported. Each hot spot's
status is under its title, and is the first of these that applies:

| Status | When |
|-|-|
| `repaired` | No ticket is waiting |
| `ordered` | Every waiting ticket is on the floors of some unfinished work |
| `quiet` | Its newest ticket is more than `--quiet-days` days old |
| `watch` | The waiting tickets are all from one flat |
| `came back` | It came back after some work |
| `open` | Otherwise |

A work ordered after `--to` is only counted, and one finished after `--to` is taken as unfinished.
`--from` leaves out no work.

A ticket's age is counted to `--to`, or else to the estate's newest ticket. So **one ticket with a
mistyped future year makes hot spots look quiet, unless `--to` is given.** The action list says which
day it counted to. In the same way, a future year under `finished` can make them look repaired.

## Limits
None of these gives a warning.
- `repaired` and "Came back" go by hot spots alone. They miss separate complaints, and calls that go to
  another stack's or wall's hot spot, except one that a work names with `?`. So a stack can read
  `repaired` though its flats have called since.
- A future `--to` makes hot spots look quiet.
- Today's date is never used, so a mistyped year, such as 2062 for 2026, is taken as written.
- In the tickets' file, stray quotes can hide even a correct row, since the check for them is a guess. If
  a row has `pipe 4"`, and one above it has `"urgent`, it may be read as part of that row's remark.
- In either CSV file, a cost that's split at its comma or cut short can be misread. An unquoted 1,200.50
  is HK$1 in a row that lacks its last, ignored cell, and 2400 is HK$24 if the file ends after the 4.
- A row that's run into the header is only noticed by a date or a tower's name, so one with mistakes
  there can still be lost.
- Floors that are listed from the top down aren't caught, and the wrong stack or wall may then be blamed.

## What you can rely on
What's *proved* holds for every input that gets a report. What's *only tested* has been tried on
examples, and most of it on randomly drawn estates too. The proofs start from what was read from the
files, and end before the report is put into words. So **reading the files and printing the report are
only tested,** as are the options and exit codes, and a row can still be [lost or misread](#limits).

These are proved:
- **One flat never makes a hot spot,** however often it calls. Each flat counts once in a hot spot's
  number of flats and in a rate, and a hot spot with more flats always ranks above one with fewer.
- **No ticket's cost is counted twice.** No ticket is in two hot spots, or in two repeats. Each ticket in
  the chosen period is in just one of the summary's three rows, which add up to its total, to the cent.
- **No hot spot is made up.** Its tickets are all from the period, on its stack or wall, and about
  problems that this may cause, and a [chain of links](#how-hot-spots-are-found) joins them.
- **No link is overlooked.** Two linked complaints in the period, from different flats, are never both
  left outside the hot spots. Nor is one that a hot spot's own stack or wall links to it.
- **A repeat blames a real repair,** for the same problem in the same flat, finished from 1 to
  `--repeat-days` days before its first call. It covers exactly the period's calls from that flat about
  that problem, from the day of that call to the day of the next repair.
- **A hot spot is called repaired exactly when** each of its tickets has a work on that stack or wall,
  on its floor, finished on or after the day of the call, and not after `--to`.
- **One flat never makes a work look as if it failed.** A listed work names exactly the hot spots that
  came back after it, which takes two flats, with or without `?`. The status `came back` takes two as well.
- **The action list hides no hot spot.** Its stack or wall has a row that either gives its status and
  number, or is more urgent. No row is below a less urgent one.
- **Merging a row never changes a known cost or repair date.** It only fills in a blank one, it changes
  no other ticket, and no two tickets are left with the same id.
- **Percentages and ratios are exact** for their counts of flats, to the nearest tenth, with halves up.

These are only tested:
- Floors are neighbors by their physical order, whatever their numbers. It's proved that each floor gets
  its place in the layout's list, but not that the hot spots are then found from those places.
- Case, surrounding spaces and invisible marks don't count in a name. Each row is merged once, and rows
  that disagree are refused.
- The order of the rows changes nothing, and pasting them in again changes only the count of merged rows.
  Tickets after `--to` change no hot spot or repeat, and works change only the statuses and their own
  two sections.
- A shared ticket goes to the right group, and no group is split without need. The other stacks and walls
  that fit a hot spot are found, and these decide where `?` appears.
- The flats that a stack or wall serves, and the rate of similar ones, are counted correctly. Hot spots
  with equally many flats are ranked as described above.
- Every repeat is found, starts with the right call, blames the latest repair and is listed in order.
- A hot spot that isn't repaired gets the right one of the other five statuses, and they have the order
  of urgency that's given above. The action list and the works have the right rows, figures and order.

It isn't proved that every valid input gets a report. Arithmetic and indexes are checked as the
program runs, and it would stop with 101 rather than print a number that had overflowed.

## Changing the program
[NOTES.md](NOTES.md) has the rules that must always hold, and the details that this page leaves out. A
change has to pass both of these:

    stet prove --thorough
    stet test --thorough --scripts

Start at `make_report` in src/main.stet, which takes these steps:

| Step | Modules in src/ | Its main claims are on |
|-|-|-|
| Read the layout | layout, estate, naming | `build_tower` |
| Read the tickets and merge their rows | tickets_csv, ticket_cells, ledger, csv_rows, stray_quotes | `parse`, `Ledger.add` |
| Find the hot spots, rates and repeats | findings, grouping, hot_spots, rates, repeats | `analyze` |
| Read and assess any works | works_csv, progress, statuses, actions | `assess` |
| Word the report | report, diagram | |

A module's tests are beside it. Those in src/end_to_end/ run the whole command, with a file for each
subject. The scripts in test/ run the built program on as many as 32,000 flats, 200,000 tickets, 600,000
rows and 10,000 works.

Drawn estates are compared with the slow models in src/model.tests and src/works_model.tests. The models
and the spec functions look like copies of the code on purpose. Keep them apart from it, or one slip
would change both.
