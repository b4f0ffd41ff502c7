import ./fixtures { court, date, works_header }

const good_row = "W1,2026-03-01,East,F1,3,5,2026-03-04,1200.50\n"

fn errors(text: Str) -> List<Text> {
  _ = parse(text, court()) catch e { return e.messages }
  []
}

fn error_with(before: Str, after: Str) -> Text {
  errors(works_header + good_row.replace(before, after)).join("; ").trim_prefix("line 2: ")
}

test "a row becomes a work" {
  expect parse(works_header + good_row, court()) == [
    Work {
      id: "W1",
      ordered: date("2026-03-01"),
      source: 2,
      lowest: 2,
      highest: 3,
      finished: date("2026-03-04"),
      cost: 1200.50,
    },
  ]
}

test "a blank floor is that end of the stack, and not of the tower" {
  [work] = parse(works_header + "W1,2026-03-01,East,F1, , , , ", court()) else panic("one row")
  expect (work.lowest, work.highest) == (1, 3)
  expect work.finished is none and work.cost is none
}

test "a stack's name is looked up in the work's own tower" {
  expect parse(works_header + "W1,2026-03-01,West,S1,,,,", court())[0].source == 4
}

test "a spreadsheet's habits make no difference to a work" {
  text = "\u{feff}Cost, ID ,Ordered,Tower,Name,To,From,Finished,Note,Note\r\n"
    + ",,,,,,,,,\r\n\r\n"
    + "1200.5, W1 ,2026-03-01,EAST, f1,5 , 3,2026-03-04,\"換喉, 4\"\" pipe\",\r\n"
  expect parse(text, court()) == parse(works_header + good_row, court())
}

test "works come out in order of date, then id" {
  rows = ["c,2026-03-02", "d,2026-03-01", "b,2026-03-02"].map(start => "{start},East,S1,,,,\n")
  expect parse(works_header + rows.join(""), court()).map(work => work.id) == ["d", "b", "c"]
}

test "a place that doesn't exist is refused" {
  expect error_with("East", "South") == `there is no tower "South"`
  expect error_with("East", "West") == `West has no stack or wall "F1"`
  expect error_with("F1", "") == `East has no stack or wall ""`
  expect error_with(",5,", ",4,") == `East has no floor "4"`
  expect error_with(",3,", ",1,") == "stack F1 doesn't reach floor 1"
  expect error_with(",5,", ",6,") == "stack F1 doesn't reach floor 6"
}

test "a work's floors go by their physical order" {
  expect error_with("F1,3,5", "North,7,R") == `"from" is above "to"`
  expect error_with("F1,3,5", each("North,R,7", "North,R,R")) == ""
}

test "a work's cell that can't be read is refused" {
  expect error_with("W1", "") == "id can't be blank or have control characters"
  expect error_with("2026-03-01", "") == `ordered "" isn't a date like 2026-03-31`
  expect error_with("03-04", "04-31") == `finished "2026-04-31" isn't a date like 2026-03-31`
  expect error_with("03-04", "02-28") == "it was finished before it was ordered"
  expect error_with("03-04", "03-01") == ""
  expect error_with("1200.50", "-1") == `cost "-1" isn't an amount like 1200 or 1200.50`
}

test "a work that's listed twice is refused, even if its first row is bad" {
  rows = good_row.replace("East", "South") + good_row.replace("W1", "w1")
  expect errors(works_header + rows)
    == [`line 2: there is no tower "South"`, "line 3: w1 is also on line 2"]
}

test "works whose costs can't be added up are refused" {
  row = good_row.replace("1200.50", "90000000000000000")
  expect errors(works_header + row + row.replace("W1", "W2"))
    == ["line 3: the costs are too large to add up"]
}

test "a header alone is fine, if it has each column once" {
  expect parse(each(works_header, works_header.trim()), court()) == []
  expect errors(works_header.replace("name", "pipe")) == ["the header has no column for: name"]
  expect errors("To,{works_header}") == ["two columns have the same name, on line 1"]
  expect errors("") == ["the header has no column for: {works_header.trim().replace(",", ", ")}"]
}

test "bad rows are listed past one that can't be split into the header's cells" {
  cost = each("1,200", `4"`, `"4"x`, `"4`)
  rows = good_row.replace("1200.50", cost) + "\nW2,2026-03-01,South,S1,,,,\nW3\n"
  expect errors(works_header + rows).map(message => "{message.cut(':').0}")
    == ["line 2", "line 4", "line 5"]
}

test "a line break is refused in any cell, even an ignored one or in a blank row" {
  var cells = each("{good_row.trim()},", ",,,,,,,,").split(',').map(cell => "{cell}")
  column = each(0..9)
  cells[column] = "\"{cells[column]}{each("\n", "\r\n", "\r")}\""
  expect errors("{works_header.trim()},remark\n{cells.join(",")}\n")
    == ["line 2: a quoted cell has a line break"]
}

test "stray quotes can't swallow a work, and later rows keep their lines" {
  rows = "{good_row.trim()},\"urgent\nW2,?,?,?,,,,,pipe 4\"\nW3,2026-03-01,South,S1,,,,,\n"
  expect errors("{works_header.trim()},remark\n{rows}")
    == ["line 2: a quoted cell has a line break", `line 4: there is no tower "South"`]
  expect errors("{works_header.trim()},\"remark\n{good_row.trim()},pipe 4\"\n")
    == ["line 1: a quoted cell has a line break"]
}

test "a damaged file of works is read whole or refused" (damage: [(u8, u8); 2]) {
  var rows = copy (good_row + good_row.replace("W1", "W2")).bytes
  for (position, byte) in damage { rows[Int(position) % rows.size] = byte }
  text = works_header + rows.utf8_lossy()
  expect not errors(text).is_empty() or parse(text, court()).size == 2
}
