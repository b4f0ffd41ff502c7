# Estate Leak Hot Spots

`leakspots` reads a housing estate's layout and its repair tickets, and ranks the shared pipe stacks
and outside walls that may lie behind separate complaints. Its report has the ranked hot spots, the
repairs that didn't last, each stack's rate beside similar ones, and a diagram of each tower.

    stet build -o tmp/leakspots
    tmp/leakspots example/layout.json example/tickets.csv

That prints [example/report.txt](example/report.txt), whose first hot spot begins:

    #1 Tower 1, stack S1 (soil pipe)
       4 flats, 5 tickets, HK$14,050.00, from 2026-03-02 to 2026-04-14.
       Flats with complaints: 4 of 25 (16.0%) on this stack, 2 of 39 (5.1%) on similar ones.

| Option | Default | Meaning |
|-|-|-|
| `--days N` | 30 | Link complaints at most N days apart |
| `--floors N` | 1 | Link complaints at most N floors apart. Use 2 to reach past a silent flat or a refuge floor |
| `--repeat-days N` | 365 | Count a problem that returns within N days after its repair |
| `--from DATE`, `--to DATE` | all | Only take tickets reported on or between these dates |

It exits with 1 for a mistake in a file, 2 for a wrong option or a file that can't be read, and 3 if
the report couldn't be written.

## The two files
Both are UTF-8, so names may be Chinese. Case and surrounding spaces don't count in a name.

**The layout** is JSON. Start from [example/layout.json](example/layout.json).

| Field | Meaning |
|-|-|
| `estate` | Its name |
| `kinds` | Each kind of stack or wall has a `name`, and the `problems` that a fault in it may cause, in the words that the tickets use |
| `towers` | Each has a `name`, and the fields below |
| `floors` | Every floor that exists, **from the bottom up**. Leave out the numbers that the tower skips |
| `flats` | The flats of a full floor. Flats of the same name are above one another |
| `flats_on` | Optional. The floors that have fewer flats, or none |
| `stacks`, `walls` | Optional. Each has a `name`, a `kind` and the `flats` that it serves. List a wall's flats in their order along it. Add `from` or `to`, with a floor, if it doesn't run the whole height |

**The tickets** are CSV, with the columns `id`, `reported`, `tower`, `floor`, `flat`, `problem`,
`repaired` and `cost` in any order. Other columns are ignored. Write dates as 2026-03-31, and costs in
HK$ as 1200.50. Leave `repaired` and `cost` blank until they're known.

## How hot spots are found
1. Two complaints are linked if they're close in time and in floors, and one stack or wall serves
   both flats and may cause both problems. On a wall, they also have to be at the same or the next
   place along it.
2. A chain of links makes a group. A group with two or more different flats may become a hot spot.
3. Where groups share a ticket, the one with more flats gets it, with its whole cost. What's left of
   the other is grouped again.
4. A stack's or wall's rate is the share of its flats with a complaint that it may have caused. It's
   compared with all the others of its kind, taken together.
5. Hot spots are ranked by their number of flats, then by how many percentage points that rate is
   above the others', then by cost, and then oldest first.

## What's proved and what's tested
Proved, for every input that gets a report:
- Every hot spot has tickets from two different flats.
- No ticket is in two of the ranked hot spots. Adding up and printing their costs is only tested.
- Two flats only count as neighbors if they're in one tower, on the stack or wall in question, and
  within the allowed number of floors. Unless that's 0, the flat directly above on the same stack or
  wall always counts. Putting floors in order from their names, and chaining neighbors' complaints
  into groups, are only tested.

The rest is only tested. The hot spots are compared with a slow, independent model on generated
tickets, which checks that none is missed or wrongly joined. Other tests cover reading the files,
shuffled rows, rates, ranking, repeat repairs and the diagrams. test/size.sh runs 32,000 flats and
200,000 tickets through the built program, which takes about three seconds.
