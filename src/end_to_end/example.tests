// The example that README.md shows.
import random
import server/scenarios
import ../main { Files }

const layout: [u8] = embed "../../example/layout.json"
const tickets: [u8] = embed "../../example/tickets.csv"
const works: [u8] = embed "../../example/works.csv"
const report: [u8] = embed "../../example/report.txt"
const report_with_works: [u8] = embed "../../example/report-with-works.txt"

const example = Files {
  layout: layout.utf8_lossy(),
  tickets: tickets.utf8_lossy(),
  works: works.utf8_lossy(),
}

test "the example gives its saved report, whatever the order of its rows" (seed: u32)
    with scenarios {
  var rows = example.tickets.lines(), rng = random.new(seed)
  rng.shuffle(edit rows[1..])
  expect Files { ..example, tickets: rows.join("\n") }.printed() == report.utf8_lossy()
}

test "the example with works gives its saved report" with scenarios {
  expect example.printed("--works works") == report_with_works.utf8_lossy()
}
