// A small estate that the tests share.
import time { Date }
import ./estate { Estate }
import ./grouping { Reach }
import ./layout
import ./tickets { Ticket }
import ./tickets_csv
import ./works { Work }
import ./works_csv

// East skips floor 4, has a refuge floor R, and has fewer flats at the top. Its flush pipe stops
// at floor 5. A damp wall may come from a flush pipe or from outside.
pub const layout_text = """
  \{
    "estate": "Test Court",
    "kinds": [
      \{"name": "soil", "problems": ["Ceiling", "backflow"]},
      \{"name": "flush", "problems": ["ceiling", "damp"]},
      \{"name": "facade", "problems": ["window", "damp"]}
    ],
    "towers": [
      \{
        "name": "East",
        "floors": ["1", "2", "3", "5", "6", "R", "7"],
        "flats": ["A", "B", "C"],
        "flats_on": \{"R": [], "7": ["A", "C"]},
        "stacks": [
          \{"name": "S1", "kind": "soil", "flats": ["A", "B"]},
          \{"name": "S2", "kind": "soil", "flats": ["C"]},
          \{"name": "F1", "kind": "flush", "flats": ["B", "C"], "from": "2", "to": "5"}
        ],
        "walls": [\{"name": "North", "kind": "facade", "flats": ["B", "A", "C"]}]
      },
      \{
        "name": "West",
        "floors": ["1", "2"],
        "flats": ["A"],
        "stacks": [\{"name": "S1", "kind": "Soil", "flats": ["A"]}]
      }
    ]
  }
  """

pub fn court() -> Estate {
  layout.parse(layout_text) catch _ { panic("the layout is valid") }
}

const layout_fields: List<Text> = [
  "estate", "kinds", "name", "problems", "towers", "floors", "flats", "flats_on", "stacks", "walls",
  "kind", "from", "to",
]

// Changes each name in a layout, including the floors that are keys under `flats_on`.
pub fn map_layout_names(text: Str, change: fn(Str) -> Text) -> Text {
  // Every second piece is a string.
  var pieces = text.split('"').map(piece => "{piece}")
  for at in 1..pieces.size by 2 {
    if not layout_fields.has(pieces[at]) { pieces[at] = change(pieces[at]) }
  }

  pieces.join(`"`)
}

pub const usual_reach = Reach { days: 30, floors: 1 }

pub fn date(text: Str) -> Date { Date.read(text) else panic("that's a date") }

pub const tickets_header = "id,reported,tower,floor,flat,problem,repaired,cost\n"
pub const works_header = "id,ordered,tower,name,from,to,finished,cost\n"

pub fn day(number: Int) -> Date {
  date("2026-01-01").plus_days(number) else panic("a near day")
}

// Makes tickets from lines of an id, a day's number, a tower, a floor, a flat and a problem, which
// may go on with the day of the repair (or -) and a cost: "a 0 East 3 A ceiling 2 500".
pub fn ticket_file(lines: [Text]) -> Text {
  var text: Text = tickets_header
  for line in lines {
    words = line.words().list()
    reported = day(words[1].to_int() else panic("a day's number"))
    repaired = if words.get(6)?.to_int() is some(number) { "{day(number)}" } else { "" }
    text += "{words[0]},{reported},{words[2..6].join(",")},{repaired},{words.get(7) else ""}\n"
  }

  text
}

pub fn tickets_of(lines: [Text]) -> List<Ticket> {
  file = tickets_csv.parse(ticket_file(lines), court()) catch _ { panic("the tickets are valid") }
  file.tickets
}

// Makes works on East from lines of a stack or wall, its two floors, the day of the order, and the
// day it was finished, if it was: "S1 2 5 0 10".
pub fn works_of(lines: [Text]) -> List<Work> {
  var text: Text = works_header
  for at, line in lines {
    words = line.words().list()
    days = words[3..].map(word => "{day(word.to_int() else panic("a day's number"))}")
    text += "w{at},{days[0]},East,{words[..3].join(",")},{days.get(1) else ""},\n"
  }

  works_csv.parse(text, court()) catch _ { panic("the works are valid") }
}

pub fn ids(list: [Ticket]) -> Text { list.map(ticket => ticket.id).join(" ") }
