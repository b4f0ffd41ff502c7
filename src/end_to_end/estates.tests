// The estates that the tests in this folder share. Each of those tests runs the whole command.
import ../fixtures { layout_text, ticket_file, tickets_header, works_header }
import ../main { Files }

// Test Court, with tickets in the short form that `ticket_file` takes.
pub fn court_files(lines: [Text]) -> Files {
  Files { layout: layout_text, tickets: ticket_file(lines) }
}

// It has a hot spot, a repeat, a separate complaint and a problem that no stack or wall may cause.
pub const year = court_files([
  "a 0 East 3 B ceiling 2 1000.50",
  "b 10 East 5 B ceiling - 200",
  "c 20 East 3 B ceiling",
  "d 40 West 1 A ceiling - 30",
  "e 50 East 1 C lock - 4",
])

// The rows are written as in the files, without their headers.
pub fn files_of(layout: Str, ticket_rows: [Text], work_rows: [Text] = []) -> Files {
  Files {
    layout,
    tickets: tickets_header + ticket_rows.join("\n"),
    works: works_header + work_rows.join("\n"),
  }
}

// The layout of an estate whose only tower is T1. `fields` are the rest of that tower's.
pub fn one_tower(fields: Str) -> Text {
  """
    \{
      "estate": "Court",
      "kinds": [
        \{"name": "kitchen drain", "problems": ["kitchen ceiling", "damp wall"]},
        \{"name": "outside wall", "problems": ["window seepage", "damp wall"]}
      ],
      "towers": [\{"name": "T1", {fields}}]
    }
    """
}

// One drain and one wall serve every flat, and a damp wall may come from either.
pub const drain_and_wall = one_tower("""
  "floors": ["1", "2", "3", "5", "6"],
  "flats": ["A", "B"],
  "stacks": [\{"name": "K1", "kind": "kitchen drain", "flats": ["A", "B"]}],
  "walls": [\{"name": "North", "kind": "outside wall", "flats": ["A", "B"]}]
  """)

// Each flat has its own soil pipe, and a damp wall may come from K1 or from outside.
pub const stack_per_flat = """
  \{
    "estate": "Court",
    "kinds": [
      \{"name": "soil pipe", "problems": ["ceiling"]},
      \{"name": "kitchen drain", "problems": ["damp wall"]},
      \{"name": "outside wall", "problems": ["window", "damp wall"]}
    ],
    "towers": [
      \{
        "name": "T1",
        "floors": ["G", "1", "2", "3", "5", "12", "12A"],
        "flats": ["A", "B", "C", "D", "E", "F"],
        "stacks": [
          \{"name": "SA", "kind": "soil pipe", "flats": ["A"]},
          \{"name": "SB", "kind": "soil pipe", "flats": ["B"]},
          \{"name": "SC", "kind": "soil pipe", "flats": ["C"]},
          \{"name": "SD", "kind": "soil pipe", "flats": ["D"]},
          \{"name": "SE", "kind": "soil pipe", "flats": ["E"]},
          \{"name": "SF", "kind": "soil pipe", "flats": ["F"]},
          \{"name": "K1", "kind": "kitchen drain", "flats": ["A"], "from": "2"}
        ],
        "walls": [\{"name": "North", "kind": "outside wall", "flats": ["A", "B"]}]
      },
      \{
        "name": "T2",
        "floors": ["1", "2"],
        "flats": ["A"],
        "stacks": [\{"name": "SA", "kind": "soil pipe", "flats": ["A"]}]
      }
    ]
  }
  """

// On `drain_and_wall`, these make a hot spot on the drain that fits the wall just as well.
pub const two_damp_walls: List<Text> = [
  "R1,2026-06-01,T1,1,A,damp wall,,",
  "R2,2026-06-02,T1,2,A,damp wall,,",
]
