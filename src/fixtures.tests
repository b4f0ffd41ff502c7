// A small estate that the tests share.
import time { Date }
import ./estate { Estate }
import ./layout

// East skips floor 4, has a refuge floor R, and has fewer flats at the top. Its flush pipe stops
// at floor 5. A damp wall may come from a flush pipe or from outside.
pub const layout_text = """
  \{
    "estate": "Test Court",
    "kinds": [
      \{"name": "soil", "problems": ["Ceiling", "backflow"]},
      \{"name": "flush", "problems": ["ceiling", "damp"]},
      \{"name": "facade", "problems": ["window", "damp"]}
    ],
    "towers": [
      \{
        "name": "East",
        "floors": ["1", "2", "3", "5", "6", "R", "7"],
        "flats": ["A", "B", "C"],
        "flats_on": \{"R": [], "7": ["A", "C"]},
        "stacks": [
          \{"name": "S1", "kind": "soil", "flats": ["A", "B"]},
          \{"name": "S2", "kind": "soil", "flats": ["C"]},
          \{"name": "F1", "kind": "flush", "flats": ["B", "C"], "from": "2", "to": "5"}
        ],
        "walls": [\{"name": "North", "kind": "facade", "flats": ["B", "A", "C"]}]
      },
      \{
        "name": "West",
        "floors": ["1", "2"],
        "flats": ["A"],
        "stacks": [\{"name": "S1", "kind": "Soil", "flats": ["A"]}]
      }
    ]
  }
  """

pub fn court() -> Estate {
  layout.parse(layout_text) catch _ { panic("the layout is valid") }
}

pub fn date(text: Str) -> Date { Date.read(text) else panic("that's a date") }
