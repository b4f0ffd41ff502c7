// These tests put invisible marks in the ids and names of all three files.
import random { Rng }
import ./findings { Criteria }
import ./fixtures { tickets_header, layout_text, works_header }
import ./grouping { Reach }
import ./layout
import ./progress
import ./report
import ./sketches { plain_floors }
import ./tickets
import ./works

// One from each of Unicode's ranges of default ignorable characters, and a left-to-right mark.
const marks: List<Text> = [
  "\u{ad}",
  "\u{34f}",
  "\u{61c}",
  "\u{115f}",
  "\u{17b4}",
  "\u{180e}",
  "\u{200b}",
  "\u{200e}",
  "\u{202e}",
  "\u{2060}",
  "\u{3164}",
  "\u{fe0f}",
  "\u{feff}",
  "\u{ffa0}",
  "\u{fff0}",
  "\u{1bca0}",
  "\u{1d173}",
  "\u{e0100}",
]

data Files { layout: Text, tickets: Text, works: Text }

// The report, or else why there's none.
fn Files.answer(self) -> Text {
  built = layout.parse(@layout) catch e { return e.message }
  history = tickets.parse(@tickets, built) catch e { return e.messages.join("\n") }
  recorded = works.parse(@works, built) catch e { return e.messages.join("\n") }
  criteria = Criteria { reach: Reach { days: 5, floors: 1 }, repeat_days: 10 }
  found = findings.analyze(built, history.tickets, criteria)
  report.render(built, found, progress.assess(found, recorded, 5), history.merged_rows)
}

fn marked(edit rng: Rng, name: Str) -> Text {
  var pieces = name.char_list().map(c => "{c}")
  for _ in 0..rng.below(3) {
    pieces.insert(rng.below(pieces.size + 1), marks[rng.below(marks.size)])
  }

  pieces.join("")
}

fn marked_layout(edit rng: Rng, text: Str) -> Text {
  // Every second piece is a string. A key is only a name if it's a floor, under `flats_on`.
  var pieces = text.split('"').map(piece => "{piece}")
  for at in 1..pieces.size by 2 {
    if not pieces[at + 1].starts_with(":") or plain_floors.has(pieces[at]) {
      pieces[at] = marked(edit rng, pieces[at])
    }
  }

  pieces.join(`"`)
}

// The tickets and the works have their ids and names in the same columns.
fn marked_rows(edit rng: Rng, text: Str) -> Text {
  var rows = ""
  for line in text.lines() {
    var cells = line.split(',').map(cell => "{cell}")
    for at in [0, 2, 3, 4, 5] { cells[at] = marked(edit rng, cells[at]) }
    rows += "{cells.join(",")}\n"
  }

  rows
}

fn Files.with_marks(self, edit rng: Rng) -> Files {
  Files {
    layout: marked_layout(edit rng, @layout),
    tickets: marked_rows(edit rng, @tickets),
    works: marked_rows(edit rng, @works),
  }
}

test "invisible marks in ids and names change nothing in the report" (seed: u32, is_spaced: Bool) {
  var rng = random.new(seed)
  sketch = sketches.draw(edit rng).draw_exports(edit rng)
  comma = if is_spaced { " , " } else { "," }
  files = Files {
    layout: sketch.layout_file(plain_floors),
    tickets: sketch.ticket_file(plain_floors).replace(",", comma),
    works: sketch.works_file(sketch.draw_jobs(edit rng), plain_floors).replace(",", comma),
  }

  expected = files.answer()
  expect expected.starts_with("Drawn: leak hot spots\n")
  expect files.with_marks(edit rng).answer() == expected
}

fn court_files() -> Files {
  Files {
    layout: layout_text,
    tickets: tickets_header + "R1,2026-03-01,East,5,B,damp,,\nR2,2026-03-02,East,6,A,lock,,200\n",
    works: works_header + "W1,2026-02-01,East,F1,,,,\nW2,2026-02-02,East,F1,2,3,,900\n",
  }
}

fn Files.replacing(self, before: Str, after: Str) -> Files {
  Files {
    layout: @layout.replace(before, after),
    tickets: @tickets.replace(before, after),
    works: @works.replace(before, after),
  }
}

test "invisible marks neither let a bad name pass nor change what's said of it" {
  (before, after) = each(
    (`"Test Court"`, `""`),
    (`"backflow"`, `" "`),
    (`"West"`, `"East"`),
    (`"North"`, `"S2"`),
    (`"Soil"`, `"gas"`),
    ("R2", ""),
    ("R2", "R1"),
    ("lock", " "),
    ("East,6", "South,6"),
    ("6,A", "4,A"),
    ("6,A", "6,Z"),
    ("W2", ""),
    ("W2", "W1"),
    ("F1,2", "F9,2"),
    ("F1,2", "F1,1"),
  )
  files = court_files().replacing(before, after)
  expected = files.answer()
  expect not expected.contains("leak hot spots")
  var rng = random.new(1)
  for _ in 0..20 { expect files.with_marks(edit rng).answer() == expected }
}

test "an appended file's byte-order mark may come before a quoted id or a blank row" {
  id = each("R2", "W2")
  start = each("\u{feff}\"{id}\"", "\u{feff},,,,,,,\n{id}")
  expect court_files().replacing(id, start).answer() == court_files().answer()
}

test "invisible marks don't help stray quotes to hide a ticket" {
  mark = each(marks)
  rows = "R1,2026-03-01,East,5,B,damp,,,\"urgent\nR2,2/3/26,East{mark},{mark}6,A{mark},damp,,,4\"\n"
  expect Files { ..court_files(), tickets: "{tickets_header.trim()},remark\n{rows}" }.answer()
    == "line 2: a quoted cell runs on into another ticket's row"
}

test "a date or a cost with an invisible mark is refused" {
  cell = each("2026-03-02", "200", "2026-02-02", "900")
  expect court_files().replacing(cell, "{cell}\u{200b}").answer().starts_with("line 3: ")
}

test "ids that only look alike stay different" {
  other = each("RO", "R\u{41e}", "R\u{ff10}", "R\u{a0}0")
  text = court_files().replacing("R1", "R0").replacing("R2", other).answer()
  expect text.contains("Total                           2  200.00\n")
}
