import random { Rng }
import ./estate { Flat }
import ./fixtures { court, date, tickets_header }

const good_row = "T1,2026-03-01,East,5,B,ceiling,2026-03-04,1200.50\n"

fn errors(text: Str) -> List<Text> {
  _ = parse(text, court()) catch e { return e.messages }
  []
}

fn error_with(before: Str, after: Str) -> Text {
  errors(tickets_header + good_row.replace(before, after)).join("; ").trim_prefix("line 2: ")
}

test "a row becomes a ticket" {
  expect parse(tickets_header + good_row, court()).tickets == [
    Ticket {
      id: "T1",
      reported: date("2026-03-01"),
      flat: Flat { tower: 0, level: 3, column: 1 },
      problem: "ceiling",
      repaired: date("2026-03-04"),
      cost: 1200.50,
    },
  ]
}

test "a spreadsheet's habits make no difference" {
  text = "\u{feff}Cost, ID ,Reported,Tower,Floor,Flat,Problem,Repaired,Remarks\r\n"
    + ",,,,,,,,\r\n"
    + "1200.5, T1 ,2026-03-01,EAST, 5,b,Ceiling ,2026-03-04,\"天花滲水,\nagain\"\r\n"
  expect parse(text, court()) == parse(tickets_header + good_row, court())
}

test "spaces around any cell make no difference" {
  text = tickets_header + each(good_row, "T1,2026-03-01,East,5,B,ceiling,,\n")
  expect parse(text.replace(",", " , "), court()) == parse(text, court())
}

test "an open ticket has no repair date and no cost" {
  [ticket] = parse(tickets_header + "T1,2026-03-01,East,5,B,ceiling,,\n", court()).tickets
    else panic("one row")
  expect ticket.repaired is none and ticket.cost is none
}

test "tickets come out in order of date, then id" {
  rows = ["c,2026-03-02", "d,2026-03-01", "b,2026-03-02"].map(start => "{start},East,1,A,damp,,\n")
  expect parse(tickets_header + rows.join(""), court()).tickets.map(ticket => ticket.id)
    == ["d", "b", "c"]
}

test "a flat that doesn't exist is refused" {
  expect error_with("East", "South") == `there is no tower "South"`
  expect error_with(",5,", ",4,") == `East has no floor "4"`
  expect error_with(",B,", ",Z,") == `East has no flat "Z" on floor 5`
  expect error_with(",5,", ",7,") == `East has no flat "B" on floor 7`
}

test "a cell that can't be read is refused" {
  expect error_with("T1", "") == "id can't be blank or have control characters"
  expect error_with("ceiling", "\u{1b}[2J") == "problem can't be blank or have control characters"
  expect error_with("2026-03-01", "1/3/26") == `reported "1/3/26" isn't a date like 2026-03-31`
  expect error_with("03-04", "04-31") == `repaired "2026-04-31" isn't a date like 2026-03-31`
  expect error_with("03-04", "02-28") == "it was repaired before it was reported"
  expect error_with("03-04", "03-01") == ""
  cost = each("-1", "1.005", "$5")
  expect error_with("1200.50", cost) == "cost \"{cost}\" isn't an amount like 1200 or 1200.50"
}

test "a row that differs from its id's first is refused, even if that one is bad too" {
  rows = good_row.replace("East", "South") + good_row.replace("T1", "t1")
  expect errors(tickets_header + rows) == [
    `line 2: there is no tower "South"`,
    `line 3: t1 is also on line 2, with a different "tower"`,
  ]
}

const open_row = "T1,2026-03-01,East,5,B,ceiling,,\n"

test "rows with one id are one ticket, and a blank cell wipes out nothing" (seed: u32) {
  var rng = random.new(seed)
  var rows: List<Text> = [
    open_row,
    "t1,2026-03-01,EAST,5, b ,Ceiling,2026-03-04,\n",
    "\u{3000}t1 ,2026-03-01,East,5,B,ceiling,,1200.5\n",
    ",,,,,,,\n",
    good_row,
  ]
  rng.shuffle(edit rows)
  expect parse(tickets_header + rows.join(""), court())
    == TicketFile { ..parse(tickets_header + good_row, court()), merged_rows: 3 }
}

test "the rows of one id may differ in an ignored column" {
  text = "{tickets_header.trim()},status\n{open_row.trim()},open\n{good_row.trim()},closed\n"
  expect parse(text, court()).tickets == parse(tickets_header + good_row, court()).tickets
}

test "rows with different ids are different tickets, however alike they are" {
  file =
    parse(tickets_header + good_row + good_row.replace("T1", each("T2", "T01", "T 1")), court())
  expect file.tickets.size == 2 and file.merged_rows == 0
}

test "every row that differs from its id's first row is listed with that row's line" {
  (column, before, after) = each(
    ("reported", "03-01", "03-02"),
    ("tower", "East", "West"),
    ("floor", ",1,", ",2,"),
    ("flat", ",A,", ",B,"),
    ("problem", "ceiling", "damp"),
  )
  first = "T1,2026-03-01,East,1,A,ceiling,,\n"
  other = first.replace(before, after)
  reason = "T1 is also on line 2, with a different \"{column}\""
  expect errors(tickets_header + first + first + other + other + first)
    == ["line 4: {reason}", "line 5: {reason}"]
}

test "each column that differs is named" {
  expect errors(tickets_header + good_row + good_row.replace("5,B", "3,A"))
    == [`line 3: T1 is also on line 2, with a different "floor" and "flat"`]
}

test "a good row doesn't make up for a bad one with the same id" {
  (before, after) = each(("1200.50", "-1"), ("03-04", "02-28"), ("03-04", "04-31"))
  bad = good_row.replace(before, after)
  expect errors(tickets_header + bad + good_row) == ["line 2: {error_with(before, after)}"]
  expect errors(tickets_header + good_row + bad) == ["line 3: {error_with(before, after)}"]
}

test "two different repair dates or costs are refused, whichever comes first" {
  (column, before, after) =
    each(("repaired", "03-04", "03-05"), ("cost", "1200.50", "1200.51"), ("cost", "1200.50", "0"))
  var rows: List<Text> = [good_row, open_row, good_row.replace(before, after)]
  if each(false, true) { rows.reverse() }
  expect errors(tickets_header + open_row + rows.join(""))
    == ["line 5: T1 is also on line 3, with a different \"{column}\""]
}

test "costs that can't be added up are refused" {
  row = good_row.replace("1200.50", "90000000000000000")
  expect errors(tickets_header + row + row.replace("T1", "T2"))
    == ["line 3: the costs are too large to add up"]
}

test "a ticket's cost counts once toward the largest total, whichever row gives it" {
  row = good_row.replace("1200.50", "90000000000000000")
  expect errors(tickets_header + row + open_row + row) == []
  expect errors(tickets_header + open_row + row.replace("T1", "T2") + row)
    == ["line 4: the costs are too large to add up"]
}

test "every column is needed, in every row" {
  expect errors(tickets_header) == []
  expect errors(tickets_header.replace("repaired", "fixed"))
    == ["the header has no column for: repaired"]
  expect errors("").size == 1
  expect errors(tickets_header + "T1,2026-03-01\n")[0].contains("line 2")
}

test "two ignored columns may have the same heading" {
  text = "{tickets_header.trim()},note,{each("note", "Note")}\n{good_row.trim()},wet,dry\n"
  expect errors(text) == []
}

test "ditto marks in an ignored column can't swallow a ticket" {
  (first, second) = (good_row.trim(), good_row.trim().replace("T1", "T2"))
  text = each(
    "{tickets_header.trim()},remarks\n{first},\"\n{second},\"\n",
    "remarks,{tickets_header}\",{first}\n\",{second}\n",
  )
  expect errors(text) == ["line 2: a quoted cell runs on into another ticket's row"]
}

test "ditto marks can't swallow a ticket after a caller's name that has a comma" {
  (first, second) = (good_row.trim(), good_row.trim().replace("T1", "T2"))
  text = "caller,{tickets_header.trim()},remarks\n\"Chan, Mr\",{first},\"\nLee,{second},\"\n"
  expect errors(text) == ["line 2: a quoted cell runs on into another ticket's row"]
}

test "ditto marks can't swallow a ticket that has a mistake in it" {
  second = each("T2,2/3/26,East,3,B,ceiling,,200,Lee", "T2,2026-03-02,East,3,B,ceiling,,200")
  text = "{tickets_header.trim()},caller,remarks\n{good_row.trim()},Chan,\"\n{second},\"\n"
  expect errors(text) == ["line 2: a quoted cell runs on into another ticket's row"]
}

test "stray quotes can't swallow a ticket that has spaces after its commas" {
  remark = each(`"`, `pipe 4"`)
  second = "T2, 2026-03-02, East, G, lobby, ceiling, , 200"
  text = "{tickets_header.trim()},remarks\r\n{good_row.trim()},\"\r\n{second},{remark}\r\n"
  expect errors(text) == ["line 2: a quoted cell runs on into another ticket's row"]
}

test "ditto marks can't swallow a ticket whose date and flat are both wrong" {
  text =
    "{tickets_header.trim()},remarks\n{good_row.trim()},\"\nT2,2/3/26,East,G,lobby,damp,,200,\"\n"
  expect errors(text) == ["line 2: a quoted cell runs on into another ticket's row"]
}

test "a quote in the header can't swallow a ticket" {
  text = "{tickets_header.trim()},\"remarks\n{good_row.trim()},pipe 4\"\n"
  expect errors(text) == ["a quoted cell in the header runs on into a ticket's row"]
}

test "remarks may have several lines, with dates and commas" {
  remarks =
    "\"called,2026-03-02,no answer\nvisited,2026-03-03,checked A,B,C\nalso A,B,C,D,E,F,G,H,J\""
  text = each(
    "{tickets_header.trim()},remarks\n{good_row.trim()},{remarks}\n",
    "remarks,{tickets_header}{remarks},{good_row}",
  )
  expect parse(text, court()) == parse(tickets_header + good_row, court())
}

test "a damaged row is read or refused, and never dropped" (position: u8, byte: u8) {
  var row = copy good_row.bytes
  row[Int(position) % row.size] = byte
  text = tickets_header + row.utf8_lossy()
  expect not errors(text).is_empty() or parse(text, court()).tickets.size == 1
}

// The rest draws whole files. Each cell is kept as it's typed, with any quotes.
data Sheet { headings: List<Text>, rows: List<List<Text>> }

const other_headings: List<Text> = ["note", "Note", "備註", ""]
const other_cells: List<Text> = ["", "wet", "250", "2026-04-01", `"Chan, Mr"`, `"4"" pipe"`]

fn Sheet.file(self) -> Text {
  ([@headings] + @rows).map(cells => "{cells.join(",")}\n").join("")
}

fn plain_sheet() -> Sheet {
  Sheet {
    headings: tickets_header.trim().split(',').map(cell => "{cell}"),
    rows: List.filled_by(4, number => {
      row = "T{number},2026-03-0{number + 1},East,5,B,ceiling,,{number}"
      row.split(',').map(cell => "{cell}")
    }),
  }
}

// The plain sheet with some other columns, and with all of its columns in any order.
fn draw_sheet(edit rng: Rng) -> Sheet {
  var sheet = plain_sheet()
  for _ in 0..=rng.below(3) {
    sheet.headings.push(other_headings[rng.below(other_headings.size)])
    for edit row in sheet.rows { row.push(other_cells[rng.below(other_cells.size)]) }
  }

  var order = List<Int>.filled_by(sheet.headings.size, column => column)
  rng.shuffle(edit order)
  Sheet {
    headings: order.map(column => sheet.headings[column]),
    rows: sheet.rows.map(row => order.map(column => row[column])),
  }
}

test "other columns change no ticket, whatever their headings and places" (seed: u32) {
  var rng = random.new(seed)
  text = draw_sheet(edit rng).file()
  expect errors(text) == []
  expect parse(text, court()) == parse(plain_sheet().file(), court())
}

test "a column that's read can't be there twice" {
  var sheet = plain_sheet()
  column = each(0..8)
  sheet.headings.push(sheet.headings[column].upper_ascii())
  for edit row in sheet.rows { row.push(row[column]) }
  expect errors(sheet.file()) == ["two columns have the same name, on line 1"]
}

fn Sheet.draw_other_column(self, edit rng: Rng) -> Int {
  others = List<Int>
    .filled_by(@headings.size, column => column)
    .filter(column => other_headings.has(@headings[column]))
  others[rng.below(others.size)]
}

type Slip = nothing | mistyped_cell | missing_cell | extra_cell

test "two stray quotes in a column always refuse the file" (seed: u32, slip: Slip) {
  var rng = random.new(seed)
  sheet = draw_sheet(edit rng)
  column = sheet.draw_other_column(edit rng)

  // The quotes are on any two lines, of which the first may be the header.
  var lines = [sheet.headings] + sheet.rows
  last = 1 + rng.below(sheet.rows.size)
  lines[rng.below(last)][column] = if rng.below(2) == 0 { `"` } else { `"urgent` }
  lines[last][column] = if rng.below(2) == 0 { `"` } else { `pipe 4"` }

  elsewhere = (column + 1 + rng.below(sheet.headings.size - 1)) % sheet.headings.size
  match slip {
    :nothing => {}
    :mistyped_cell => lines[last][elsewhere] = "?"
    :missing_cell => _ = lines[last].remove(elsewhere)
    :extra_cell => lines[last].insert(elsewhere, "?")
  }

  expect errors(Sheet { headings: lines[0], rows: lines[1..] }.file()) != []
}

test "two ditto marks in a column refuse the file, whatever they'd swallow" (seed: u32) {
  var rng = random.new(seed)
  var sheet = draw_sheet(edit rng)
  column = sheet.draw_other_column(edit rng)
  for at in column..sheet.headings.size { sheet.rows[0][at] = "?" }
  for at in 0..column { sheet.rows[1][at] = "?" }
  for row in 0..2 { sheet.rows[row][column] = `"` }
  expect errors(sheet.file().replace("\n", each("\n", "\r\n")))
    == ["line 2: a quoted cell runs on into another ticket's row"]
}

const remark_lines: List<Text> = [
  "",
  "no answer",
  "East 5/F B, and 6/F",
  "called on 2026-03-02, twice",
  "A,B,C,D,E,F,G,H,J",
]

test "a remark of several lines changes no ticket, wherever it is" (seed: u32) {
  var rng = random.new(seed)
  var sheet = draw_sheet(edit rng)
  column = sheet.draw_other_column(edit rng)
  for edit row in sheet.rows {
    lines = List.filled_by(2 + rng.below(3), _ => remark_lines[rng.below(remark_lines.size)])
    row[column] = "\"{lines.join("\n")}\""
  }

  expect errors(sheet.file()) == []
  expect parse(sheet.file(), court()) == parse(plain_sheet().file(), court())
}
