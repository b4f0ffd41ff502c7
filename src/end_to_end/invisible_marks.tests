// Invisible marks in the ids and names of all three files.
import random { Rng }
import server/scenarios
import ../fixtures { layout_text, map_layout_names, tickets_header, works_header }
import ../main { Files, refused }
import ../sketches { plain_floors }
import ./estates { drain_and_wall, files_of, two_damp_walls }

test "an invisible mark neither counts a bill twice nor loses a hot spot" with scenarios {
  rows: List<Text> = [
    "R1,2026-03-28,T1,3,A,kitchen ceiling,,2400",
    "\u{feff}R1,2026-03-28,T1,3,A,kitchen ceiling,2026-04-03,2400",
    "R2\u{200b},2026-04-02,T1,5,A,kitchen ceiling\u{200b},,600",
  ]
  files = files_of(drain_and_wall, rows)
  summary = """
    Merged into a ticket with the same id: 1 row.
    Tickets reported from 2026-03-28 to 2026-04-02.

                              Tickets       HK$
    In hot spots                    2  3,000.00
    Separate complaints             0      0.00
    Not from a stack or wall        0      0.00
    Total                           2  3,000.00
    """
  listed = """
       Ticket  Reported    Flat   Problem               HK$
       R1      2026-03-28  3/F A  kitchen ceiling  2,400.00
       R2      2026-04-02  5/F A  kitchen ceiling    600.00
    """
  text = files.printed()
  expect text.contains(summary)
  expect text.contains(listed)
}

test "an invisible mark doesn't let a work be charged twice" with scenarios {
  work = "W1,2026-03-23,T1,K1,,,2026-03-30,18000"
  files = files_of(drain_and_wall, two_damp_walls, [work, "\u{feff}{work}"])
  expect files.run("--works works") == refused("works", ["line 3: W1 is also on line 2"])
}

// One from each of Unicode's ranges of default ignorable characters, and a left-to-right mark.
const marks: List<Text> = [
  "\u{ad}",
  "\u{34f}",
  "\u{61c}",
  "\u{115f}",
  "\u{17b4}",
  "\u{180e}",
  "\u{200b}",
  "\u{200e}",
  "\u{202e}",
  "\u{2060}",
  "\u{3164}",
  "\u{fe0f}",
  "\u{feff}",
  "\u{ffa0}",
  "\u{fff0}",
  "\u{1bca0}",
  "\u{1d173}",
  "\u{e0100}",
]

// These suit the few days of a drawn estate.
const options = "--works works --days 5 --repeat-days 10 --quiet-days 5"

fn marked(edit rng: Rng, name: Str) -> Text {
  var pieces = name.char_list().map(c => "{c}")
  for _ in 0..rng.below(3) {
    pieces.insert(rng.below(pieces.size + 1), marks[rng.below(marks.size)])
  }

  pieces.join("")
}

// The tickets and the works have their ids and names in the same columns.
fn marked_rows(edit rng: Rng, text: Str) -> Text {
  var rows = ""
  for line in text.lines() {
    var cells = line.split(',').map(cell => "{cell}")
    for at in [0, 2, 3, 4, 5] { cells[at] = marked(edit rng, cells[at]) }
    rows += "{cells.join(",")}\n"
  }

  rows
}

fn Files.with_marks(self, edit rng: Rng) -> Files {
  Files {
    layout: map_layout_names(@layout, name => marked(edit rng, name)),
    tickets: marked_rows(edit rng, @tickets),
    works: marked_rows(edit rng, @works),
  }
}

test "invisible marks in ids and names change nothing in the report" (seed: u32, is_spaced: Bool)
    with scenarios {
  var rng = random.new(seed)
  sketch = sketches.draw(edit rng).draw_exports(edit rng)
  comma = if is_spaced { " , " } else { "," }
  files = Files {
    layout: sketch.layout_file(plain_floors),
    tickets: sketch.ticket_file(plain_floors).replace(",", comma),
    works: sketch.works_file(sketch.draw_jobs(edit rng), plain_floors).replace(",", comma),
  }

  expected = files.printed(options)
  expect expected.starts_with("Drawn: leak hot spots\n")
  expect files.with_marks(edit rng).printed(options) == expected
}

const two_of_each = Files {
  layout: layout_text,
  tickets: tickets_header + "R1,2026-03-01,East,5,B,damp,,\nR2,2026-03-02,East,6,A,lock,,200\n",
  works: works_header + "W1,2026-02-01,East,F1,,,,\nW2,2026-02-02,East,F1,2,3,,900\n",
}

test "invisible marks neither let a bad name pass nor change what's said of it" with scenarios {
  (before, after) = each(
    (`"Test Court"`, `""`),
    (`"backflow"`, `" "`),
    (`"West"`, `"East"`),
    (`"North"`, `"S2"`),
    (`"Soil"`, `"gas"`),
    ("R2", ""),
    ("R2", "R1"),
    ("lock", " "),
    ("East,6", "South,6"),
    ("6,A", "4,A"),
    ("6,A", "6,Z"),
    ("W2", ""),
    ("W2", "W1"),
    ("F1,2", "F9,2"),
    ("F1,2", "F1,1"),
  )
  files = two_of_each.replacing(before, after)
  expected = files.run(options)
  expect expected.exit_code == 1 and expected.stdout == ""
  var rng = random.new(1)
  for _ in 0..20 { expect files.with_marks(edit rng).run(options) == expected }
}

test "an appended file's byte-order mark may come before a quoted id or a blank row"
    with scenarios {
  id = each("R2", "W2")
  start = each("\u{feff}\"{id}\"", "\u{feff},,,,,,,\n{id}")
  expect two_of_each.replacing(id, start).printed(options) == two_of_each.printed(options)
}

test "invisible marks don't help stray quotes to hide a ticket" with scenarios {
  mark = each(marks)
  rows = "R1,2026-03-01,East,5,B,damp,,,\"urgent\nR2,2/3/26,East{mark},{mark}6,A{mark},damp,,,4\"\n"
  expect Files { ..two_of_each, tickets: "{tickets_header.trim()},remark\n{rows}" }.run(options)
    == refused("tickets", ["line 2: a quoted cell runs on into another ticket's row"])
}

test "a date or a cost with an invisible mark is refused" with scenarios {
  (file, cell) =
    each(("tickets", "2026-03-02"), ("tickets", "200"), ("works", "2026-02-02"), ("works", "900"))
  ran = two_of_each.replacing(cell, "{cell}\u{200b}").run(options)
  expect ran.exit_code == 1 and ran.stderr.starts_with("leakspots: {file}: line 3: ")
}

test "ids that only look alike stay different" with scenarios {
  other = each("RO", "R\u{41e}", "R\u{ff10}", "R\u{a0}0")
  text = two_of_each.replacing("R1", "R0").replacing("R2", other).printed(options)
  expect text.contains("Total                           2  200.00\n")
}
