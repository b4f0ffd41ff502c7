// Invisible marks in the ids and names of all three files.
import server/scenarios
import ../main { refused }
import ./estates { drain_and_wall, files_of, two_damp_walls }

test "an invisible mark neither counts a bill twice nor loses a hot spot" with scenarios {
  rows: List<Text> = [
    "R1,2026-03-28,T1,3,A,kitchen ceiling,,2400",
    "\u{feff}R1,2026-03-28,T1,3,A,kitchen ceiling,2026-04-03,2400",
    "R2\u{200b},2026-04-02,T1,5,A,kitchen ceiling\u{200b},,600",
  ]
  files = files_of(drain_and_wall, rows)
  summary = """
    Merged into a ticket with the same id: 1 row.
    Tickets reported from 2026-03-28 to 2026-04-02.

                              Tickets       HK$
    In hot spots                    2  3,000.00
    Separate complaints             0      0.00
    Not from a stack or wall        0      0.00
    Total                           2  3,000.00
    """
  listed = """
       Ticket  Reported    Flat   Problem               HK$
       R1      2026-03-28  3/F A  kitchen ceiling  2,400.00
       R2      2026-04-02  5/F A  kitchen ceiling    600.00
    """
  text = files.printed()
  expect text.contains(summary)
  expect text.contains(listed)
}

test "an invisible mark doesn't let a work be charged twice" with scenarios {
  work = "W1,2026-03-23,T1,K1,,,2026-03-30,18000"
  files = files_of(drain_and_wall, two_damp_walls, [work, "\u{feff}{work}"])
  expect files.run("--works works") == refused("works", ["line 3: W1 is also on line 2"])
}
