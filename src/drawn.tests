// Runs the program's analysis on a drawn estate, with drawn options and names for its floors.
import random { Rng }
import ./estate { Estate }
import ./findings { Criteria, Findings }
import ./fixtures { day }
import ./grouping { Reach }
import ./layout
import ./model { Rules }
import ./sketches { Sketch, day_count }
import ./tickets_csv

pub fn draw_rules(edit rng: Rng) -> Rules {
  Rules {
    days: rng.below(7),
    floors: rng.below(3),
    repeat_days: rng.below(12),
    first_day: if rng.below(2) == 0 { 0 } else { rng.below(day_count / 2) },
    last_day: day_count - 1 - if rng.below(2) == 0 { 0 } else { rng.below(day_count / 2 + 1) },
  }
}

pub fn analyzed(sketch: Sketch, floors: [Text], rules: Rules) -> (Estate, Findings) {
  criteria = Criteria {
    reach: Reach { days: rules.days, floors: rules.floors },
    repeat_days: rules.repeat_days,
    from: if rules.first_day == 0 { none } else { day(rules.first_day) },
    to: if rules.last_day == day_count - 1 { none } else { day(rules.last_day) },
  }

  built = layout.parse(sketch.layout_file(floors))
  history = tickets_csv.parse(sketch.ticket_file(floors), built)
  (built, findings.analyze(built, history.tickets, criteria))
}

const other_floors: List<Text> = [
  "G", "1", "2", "3", "5", "10", "12", "12A", "15", "88", "R", "天台",
]

pub fn draw_floor_names(edit rng: Rng) -> List<Text> {
  var names = copy other_floors
  rng.shuffle(edit names)
  names
}
