// Tickets that have more than one row.
import random
import server/scenarios
import ../main { Files, refused }
import ../sketches { Sketch, plain_floors }
import ./estates { drain_and_wall, files_of }

const march_rows: List<Text> = [
  "R1,2026-03-02,T1,3,A,kitchen ceiling,2026-03-06,1200",
  "R2,2026-03-09,T1,5,A,kitchen ceiling,2026-03-12,800.50",
]

const pasted_twice = files_of(drain_and_wall, march_rows + march_rows)

test "rows that are pasted twice count once, and the report says so" with scenarios {
  summary = """
    Court: leak hot spots
    =====================
    Merged into a ticket with the same id: 2 rows.
    Tickets reported from 2026-03-02 to 2026-03-09.

                              Tickets       HK$
    In hot spots                    2  2,000.50
    Separate complaints             0      0.00
    Not from a stack or wall        0      0.00
    Total                           2  2,000.50
    """
  listed = """
       Ticket  Reported    Flat   Problem               HK$
       R1      2026-03-02  3/F A  kitchen ceiling  1,200.00
       R2      2026-03-09  5/F A  kitchen ceiling    800.50
    """
  text = pasted_twice.printed()
  expect text.starts_with(summary)
  expect text.contains(listed)
}

test "the next month's row gives an open ticket its repair date and cost" with scenarios {
  rows: List<Text> = [
    "R1,2026-03-28,T1,3,A,kitchen ceiling,,",
    "R1,2026-03-28,T1,3,A,kitchen ceiling,2026-04-03,2400",
    "R2,2026-04-20,T1,3,A,kitchen ceiling,,900",
  ]
  files = files_of(drain_and_wall, rows)
  summary = """
    Court: leak hot spots
    =====================
    Merged into a ticket with the same id: 1 row.
    Tickets reported from 2026-03-28 to 2026-04-20.

                              Tickets       HK$
    In hot spots                    0      0.00
    Separate complaints             2  3,300.00
    Not from a stack or wall        0      0.00
    Total                           2  3,300.00
    """
  repeated = """
    Flat      Problem          Repair  Finished    Days lasted  Next ticket     HK$  Hot spot
    T1 3/F A  kitchen ceiling  R1      2026-04-03           17  R2           900.00  -
    """
  text = files.printed()
  expect text.starts_with(summary)
  expect text.contains(repeated)
}

test "a repair date and a cost may come from different rows" with scenarios {
  rows: List<Text> = [
    "R1,2026-03-02,T1,3,A,damp wall,,",
    "R2,2026-03-09,T1,2,B,damp wall,2026-03-10,500",
    "R1,2026-03-02,t1,3, a ,Damp Wall,2026-04-02,",
    "R2,2026-03-09,T1,2,B,damp wall,,500.00",
    "R1,2026-03-02,T1,3,A,damp wall,,0",
    "R2,2026-03-09,T1,2,B,damp wall,,",
    "R3,2026-06-01,T1,3,A,damp wall,,",
    "R4,2026-08-01,T1,2,B,damp wall,,650",
  ]
  files = files_of(drain_and_wall, rows)
  summary = """
    Court: leak hot spots
    =====================
    Merged into a ticket with the same id: 4 rows.
    Tickets reported from 2026-03-02 to 2026-08-01.

                              Tickets       HK$
    In hot spots                    2    500.00
    Separate complaints             2    650.00
    Not from a stack or wall        0      0.00
    Total                           4  1,150.00

    Not billed yet: 1 ticket.
    """
  listed = """
       Ticket  Reported    Flat   Problem       HK$
       R1      2026-03-02  3/F A  damp wall    0.00
       R2      2026-03-09  2/F B  damp wall  500.00
    """
  repeated = """
    Flat      Problem    Repair  Finished    Days lasted  Next ticket         HK$  Hot spot
    T1 3/F A  damp wall  R1      2026-04-02           60  R3           not billed  -
    T1 2/F B  damp wall  R2      2026-03-10          144  R4               650.00  -
    """
  text = files.printed()
  expect text.starts_with(summary)
  expect text.contains(listed)
  expect text.contains(repeated)
}

test "a merged id has the spelling that sorts first" with scenarios {
  rows: List<Text> = [
    "r1,2026-03-28,T1,3,A,kitchen ceiling,,",
    "R2,2026-03-30,T1,5,A,kitchen ceiling,,",
    "R1,2026-03-28,T1,3,A,kitchen ceiling,2026-04-03,2400",
    "r2,2026-03-30,T1,5,A,kitchen ceiling,2026-04-04,600",
  ]
  expected = """
    Court: leak hot spots
    =====================
    Merged into a ticket with the same id: 2 rows.
    Tickets reported from 2026-03-28 to 2026-03-30.

                              Tickets       HK$
    In hot spots                    2  3,000.00
    Separate complaints             0      0.00
    Not from a stack or wall        0      0.00
    Total                           2  3,000.00

    Hot spots
    =========
    Complaints on one stack or wall are linked if at most 30 days and 1 floor apart.
    A hot spot needs two flats or more. It's a place to inspect, not a diagnosis.

    #1 T1, stack K1 (kitchen drain)
       2 flats, 2 tickets, HK$3,000.00, from 2026-03-28 to 2026-03-30.
       Flats with complaints: 2 of 10 (20.0%) on this stack, which is the only one of its kind.

       Ticket  Reported    Flat   Problem               HK$
       R1      2026-03-28  3/F A  kitchen ceiling  2,400.00
       R2      2026-03-30  5/F A  kitchen ceiling    600.00

    Repeat repairs
    ==============
    The same problem in the same flat, within 365 days after a repair.

    None found.

    Stacks and walls
    ================
    Flats with a complaint that each may have caused, beside the others of its kind.

    Tower  Name   Kind                     Flats  Similar  Ratio
    T1     K1     kitchen drain  2 of 10 (20.0%)        -      -
    T1     North  outside wall    0 of 10 (0.0%)        -      -

    Towers
    ======
    Under a flat:           its number of tickets, . for none, blank if there's no such flat
    Under a stack or wall:  #1 where hot spot 1 is, and otherwise | for a stack and : for a wall
    Under HK$:              what the floor's tickets cost

    T1
       Floor  A  B    K1  North       HK$
           6  .  .    |   :
           5  1  .    #1  :        600.00
           3  1  .    #1  :      2,400.00
           2  .  .    |   :
           1  .  .    |   :
    """
  expect files_of(drain_and_wall, rows).printed() == "{expected}\n"
}

test "merged rows are counted over the whole file, whatever the period" with scenarios {
  rows: List<Text> = [
    "R1,2026-01-28,T1,3,A,kitchen ceiling,,",
    "R1,2026-01-28,T1,3,A,kitchen ceiling,2026-02-04,1000",
    "R2,2026-03-30,T1,3,A,kitchen ceiling,,",
    "R2,2026-03-30,T1,3,A,kitchen ceiling,2026-04-06,700",
    "R3,2026-04-29,T1,2,A,kitchen ceiling,,",
    "R3,2026-04-29,T1,2,A,kitchen ceiling,,",
  ]
  files = files_of(drain_and_wall, rows)
  summary = """
    Court: leak hot spots
    =====================
    Merged into a ticket with the same id: 3 rows.
    Outside the chosen dates: 2 tickets.
    Tickets reported on 2026-03-30.

                              Tickets     HK$
    In hot spots                    0    0.00
    Separate complaints             1  700.00
    Not from a stack or wall        0    0.00
    Total                           1  700.00
    """
  repeated = """
    Flat      Problem          Repair  Finished    Days lasted  Next ticket     HK$  Hot spot
    T1 3/F A  kitchen ceiling  R1      2026-02-04           54  R2           700.00  -
    """
  text = files.printed("--from 2026-03-01 --to 2026-03-31")
  expect text.starts_with(summary)
  expect text.contains(repeated)
}

test "merged rows are counted even if the period has no tickets" with scenarios {
  expected = """
    =====================
    Merged into a ticket with the same id: 2 rows.
    Outside the chosen dates: 2 tickets.
    There are no tickets to report on.
    """
  expect pasted_twice.printed("--to 2026-01-31").contains(expected)
}

test "rows are merged with --works too, but never those with different ids" with scenarios {
  rows: List<Text> = [
    "R1,2026-03-02,T1,3,A,kitchen ceiling,,400",
    "R2,2026-03-02,T1,3,A,kitchen ceiling,,400",
    "R3,2026-03-30,T1,5,A,kitchen ceiling,,",
    "R4,2026-03-31,T1,1,B,door lock,,",
    "R3,2026-03-30,T1,5,A,kitchen ceiling,,",
    "R4,2026-03-31,T1,1,B,door lock,2026-04-01,380",
  ]
  files = files_of(drain_and_wall, rows, ["W1,2026-03-05,T1,K1,,,2026-03-20,18000"])
  summary = """
    Court: leak hot spots
    =====================
    Merged into a ticket with the same id: 2 rows.
    Tickets reported from 2026-03-02 to 2026-03-31.

                              Tickets       HK$
    In hot spots                    3    800.00
    Separate complaints             0      0.00
    Not from a stack or wall        1    380.00
    Total                           4  1,180.00

    Not billed yet: 1 ticket.

    Not from a stack or wall in the layout: door lock (1).
    """
  actions = """
    Tower  Name  Kind           Hot spots     HK$  Status  Flats waiting  Last call   See
    T1     K1    kitchen drain          1  800.00  watch               1  2026-03-30  #1
    """
  text = files.printed("--works works")
  expect text.starts_with(summary)
  expect text.contains(actions)
}

test "one id in two flats gives no report" with scenarios {
  rows = march_rows + ["R1,2026-03-02,T1,3,B,kitchen ceiling,2026-03-06,1200"]
  expect files_of(drain_and_wall, rows).run()
    == refused("tickets", [`line 4: R1 is also on line 2, with a different "flat"`])
}

test "two different costs are refused, naming the lines that gave them" with scenarios {
  rows: List<Text> = [
    "R1,2026-03-28,T1,3,A,kitchen ceiling,,",
    "R1,2026-03-28,T1,3,A,kitchen ceiling,,0",
    "R1,2026-03-28,T1,3,A,kitchen ceiling,2026-04-03,2400",
  ]
  expect files_of(drain_and_wall, rows).run()
    == refused("tickets", [`line 4: R1 is also on line 3, with a different "cost"`])
}

test "a ticket's later row is still checked on its own" with scenarios {
  rows: List<Text> = [
    "R1,2026-03-02,T1,3,A,kitchen ceiling,,",
    "R1,2026-03-02,T1,3,A,kitchen ceiling,2026-03-01,1200",
  ]
  expect files_of(drain_and_wall, rows).run()
    == refused("tickets", ["line 3: it was repaired before it was reported"])
}

test "works with the same id aren't merged" with scenarios {
  work = "W1,2026-03-05,T1,K1,,,,"
  files = files_of(drain_and_wall, march_rows + march_rows, [work, work])
  expect files.run("--works works") == refused("works", ["line 3: W1 is also on line 2"])
}

// Expects the report on `pasted` to be that on `sketch`, with one more line under the title.
fn expect_merged_into(sketch: Sketch, pasted: Sketch) {
  layout = sketch.layout_file(plain_floors)
  unmerged = Files { layout, tickets: sketch.ticket_file(plain_floors) }.printed()
  var expected = unmerged.lines().map(line => "{line}")
  extra = pasted.calls.size - sketch.calls.size
  if extra > 0 {
    expected.insert(2, "Merged into a ticket with the same id: {extra.with_noun("row", "rows")}.")
  }

  expect Files { layout, tickets: pasted.ticket_file(plain_floors) }.printed()
    == "{expected.join("\n")}\n"
}

test "spreading tickets over several rows, in any order, only adds a line" (seed: u32)
    with scenarios {
  var rng = random.new(seed)
  sketch = sketches.draw(edit rng)
  expect_merged_into(sketch, sketch.draw_exports(edit rng))
}

test "pasting some or all of the rows in again only changes that line" (seed: u32, is_all: Bool)
    with scenarios {
  var rng = random.new(seed)
  sketch = sketches.draw(edit rng)
  var pasted = sketch.draw_exports(edit rng)
  pasted.calls += pasted.calls.filter(_ => is_all or rng.below(2) == 0)
  expect_merged_into(sketch, pasted)
}
