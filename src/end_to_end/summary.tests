// The report's title and summary.
import server/scenarios
import ./estates { court_files, year }

test "the summary counts every ticket and dollar once" with scenarios {
  expected = """
    Test Court: leak hot spots
    ==========================
    Tickets reported from 2026-01-01 to 2026-02-20.

                              Tickets       HK$
    In hot spots                    3  1,200.50
    Separate complaints             1     30.00
    Not from a stack or wall        1      4.00
    Total                           5  1,234.50

    Not billed yet: 1 ticket.

    Not from a stack or wall in the layout: lock (1).
    """
  expect year.printed().starts_with(expected)
}

test "the summary counts unbilled tickets outside hot spots, and each odd problem" with scenarios {
  lines: List<Text> = [
    "a 0 East 1 A noise",
    "b 1 East 2 A lock",
    "c 2 East 3 A lock - 0",
    "d 3 West 1 A ceiling",
  ]
  files = court_files(lines)
  expect files.printed().contains("Not billed yet: 3 tickets.\n")
  expect files.printed().contains("in the layout: lock (2), noise (1).\n")
}

test "spaces around the estate's name aren't printed" with scenarios {
  files = year.replacing("Test Court", " Test Court ")
  expect files.printed().starts_with("Test Court: leak hot spots\n")
}

test "an estate with no tickets still gets a report" with scenarios {
  files = court_files([])
  expect files.printed().contains("There are no tickets to report on.")
  expect files.printed().contains("West\n   Floor  A    S1  HK$\n       2  .    |\n")
}

test "a period may be a single day" with scenarios {
  files = court_files(["a 0 East 3 B ceiling 2 1000.50", "b 10 East 5 B ceiling - 200"])
  expect files.printed("--from 2026-01-11 --to 2026-01-11")
    .contains("Outside the chosen dates: 1 ticket.\nTickets reported on 2026-01-11.")
}

test "a period includes both of its ends, and says what it leaves out" with scenarios {
  text = year.printed("--from 2026-01-11 --to 2026-02-10")
  expect text.contains("dates: 2 tickets.\nTickets reported from 2026-01-11 to 2026-02-10.")
  expect text.contains("2 flats, 2 tickets, HK$200.00")

  backwards = year.run("--from 2026-01-02 --to 2026-01-01")
  expect backwards.exit_code == 2 and backwards.stderr.contains("--from is after --to")
}
