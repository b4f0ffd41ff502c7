// Reads the works' file. Unlike in the tickets', no cell may have a line break, and the list of bad
// rows goes on past one that can't be split into the header's cells.
import csv
import ./csv_rows { BadRow, Header, read_date, read_name, read_optional_cost, read_optional_date }
import ./estate { Estate, Source, Tower }
import ./money { Hkd }
import ./naming { name_key }
import ./refusal { Refusal }
import ./works { Work }

const columns: List<Text> = ["id", "ordered", "tower", "name", "from", "to", "finished", "cost"]

// Returns the works in order of date and then id. Their total cost is known to fit in an Hkd.
pub fn parse(text: Str, built: Estate) -> List<Work> {
  rows = split_rows(csv_rows.without_marks_before_quotes(text))
  header = read_header(rows, built)

  var works = List<Work>(), messages = List<Text>()
  var lines_by_id = Map<Text, Int>(), total: Hkd = 0
  for row in rows[1..] {
    {
      if row.fault is some(reason) { fail BadRow { reason } }
      if row.cells.size != header.names.size {
        fail BadRow { reason: "{csv.ErrorKind.wrong_cell_count.message()}" }
      }

      if csv_rows.is_blank_row(row.cells) { continue }
      id = read_name("id", header.name_cell(row.cells, "id"))
      first_line = lines_by_id.get_or_insert(name_key(id), row.line)
      work = read_work(id, header, row.cells, built)
      if first_line != row.line { fail BadRow { reason: "{id} is also on line {first_line}" } }

      total = csv_rows.plus_cost(total, work.billed())
      works.push(work)
    } catch bad {
      messages.push(bad.on_line(row.line))
    }
  }

  if not messages.is_empty() { fail Refusal { messages } }
  works.sort_by(work => (work.ordered, work.id[..]))
  works
}

// A row with a `fault` couldn't be split into cells of one line each.
data RawRow { line: Size, cells: List<Text> = [], fault: Text? = none }

// Unlike a `csv.Reader`, this goes on after a misplaced quote, so that later rows are checked too.
fn split_rows(text: Str) -> List<RawRow> {
  var reader = csv.line_reader(','), rows = List<RawRow>(), unread = text.lines().reversed()
  reader.reread_after_error = true
  reader.max_row_bytes = text.size + 1  // No row is too long, even with a line ending added.
  while reader.is_mid_row() or not unread.is_empty() {
    step = reader.reread_next()
      else if unread.pop() is some(line) { reader.add_line(line) } else { reader.end() }
    match step {
      :need_input => {}
      :invalid(kind) => rows.push(RawRow { line: reader.line, fault: "{kind.message()}" })
      :row if reader.row.any(cell => cell.has('\n') or cell.has('\r')) =>
        rows.push(RawRow { line: reader.line, fault: "a quoted cell has a line break" })
      :row => rows.push(RawRow { line: reader.line, cells: reader.row })
    }
  }

  rows
}

fn read_header(rows: [RawRow], built: Estate) -> Header {
  first = rows.first() else fail csv_rows.missing_columns(columns)
  if first.fault is some(reason) { fail Refusal(BadRow { reason }.on_line(first.line)) }
  csv_rows.read_header(first.cells, first.line, columns, built)
}

fn read_work(id: Str, header: Header, cells: [Text], built: Estate) -> Work {
  ordered = read_date("ordered", header.cell(cells, "ordered"))
  index = find_source(built, header.name_cell(cells, "tower"), header.name_cell(cells, "name"))
  source = built.sources[index]
  tower = built.towers[source.tower]
  lowest = read_level(tower, source, header.name_cell(cells, "from")) else source.lowest
  highest = read_level(tower, source, header.name_cell(cells, "to")) else source.highest
  if lowest > highest { fail BadRow { reason: `"from" is above "to"` } }

  finished = read_optional_date("finished", header.cell(cells, "finished"))
  if finished is some(day) and day < ordered {
    fail BadRow { reason: "it was finished before it was ordered" }
  }

  cost = read_optional_cost(header.cell(cells, "cost"))
  Work { id, ordered, source: index, lowest, highest, finished, cost }
}

fn find_source(built: Estate, tower_name: Str, name: Str) -> Size {
  tower = csv_rows.find_tower(built, tower_name)
  key = name_key(name)
  built.sources.find_where(source => source.tower == tower and name_key(source.name) == key)
    else fail BadRow { reason: "{built.towers[tower].name} has no stack or wall \"{name}\"" }
}

// Returns none for a blank cell.
fn read_level(tower: Tower, source: Source, cell: Str) -> Size? {
  if cell.is_empty() { return none }
  level = csv_rows.find_level(tower, cell)
  if not source.passes(level) {
    fail BadRow { reason: "{source.form.name} {source.name} doesn't reach floor {cell}" }
  }

  level
}
