// These tests take drawn estates from their two files to the findings.
import random { Rng }
import ./fixtures { day }
import ./layout
import ./report
import ./sketches { Sketch, day_count, plain_floors }

fn draw_criteria(edit rng: Rng) -> Criteria {
  Criteria {
    reach: Reach { days: rng.below(7), floors: rng.below(3) },
    repeat_days: rng.below(12),
    from: if rng.below(2) == 0 { none } else { day(rng.below(day_count / 2)) },
    to: if rng.below(2) == 0 { none } else { day(day_count - 1 - rng.below(day_count / 2 + 1)) },
  }
}

fn analyzed(sketch: Sketch, floors: [Text], criteria: Criteria) -> (Estate, Findings) {
  built = layout.parse(sketch.layout_file(floors))
  found = analyze(built, tickets.parse(sketch.ticket_file(floors), built), criteria)
  (built, found)
}

const other_floors: List<Text> = [
  "G", "1", "2", "3", "5", "10", "12", "12A", "15", "88", "R", "天台",
]

test "renaming the floors, in the same physical order, changes no finding" (seed: u32) {
  var rng = random.new(seed), renamed = copy other_floors
  sketch = sketches.draw(edit rng)
  criteria = draw_criteria(edit rng)
  rng.shuffle(edit renamed)
  expect analyzed(sketch, renamed, criteria).1 == analyzed(sketch, plain_floors, criteria).1
}

fn report_on(sketch: Sketch, criteria: Criteria) -> Text {
  (built, found) = analyzed(sketch, plain_floors, criteria)
  report.render(built, found)
}

test "shuffling the rows changes nothing in the report" (seed: u32) {
  var rng = random.new(seed)
  var sketch = sketches.draw(edit rng)
  criteria = draw_criteria(edit rng)
  before = report_on(sketch, criteria)
  rng.shuffle(edit sketch.calls)
  expect report_on(sketch, criteria) == before
}
