// Repair tickets, and the CSV file that they come in.
import csv
import time { Date }
import ./csv_rows { BadRow, Header, read_date, read_name }
import ./estate { Estate, Flat }
import ./ledger { Ledger }
import ./money { Cost, Hkd }
import ./naming { name_key }
import ./refusal { Refusal }
import ./stray_quotes

pub data Ticket {
  id: Text,
  reported: Date,
  flat: Flat,
  problem: Text,  // as its `name_key`
  repaired: Date?,
  cost: Cost?,  // none until there's a bill
}

pub fn Ticket.billed(self) -> Cost { @cost else 0 }

// The claims use this and not `total_cost`, so that they check that function too.
pub spec fn cents(list: [Ticket]) -> Int {
  list.sum(ticket => if ticket.cost is some(cost) { cost.units } else { 0 })
}

pub fn total_cost(tickets: [Ticket]) -> Hkd {
  claim result.units == cents(tickets)

  tickets.sum(ticket => ticket.billed())
}

// In order of date, and with no id twice. The hot spots are only right for such a list.
pub spec fn are_in_order(list: [Ticket]) -> Bool {
  every later in 0..list.size {
    every earlier in 0..later { may_precede(list[earlier], list[later]) }
  }
}

pub spec fn may_precede(a: Ticket, b: Ticket) -> Bool {
  a.id != b.id and time.epoch_day(a.reported) <= time.epoch_day(b.reported)
}

data Row {
  id: Text,
  reported: Text,
  tower: Text,
  floor: Text,
  flat: Text,
  problem: Text,
  repaired: Text,
  cost: Text,
}

Row is csv.Csv

const row_columns: List<Text> = csv.column_names<Row>()

// `merged_rows` is the number of ticket rows less the number of tickets.
pub data TicketFile { tickets: List<Ticket>, merged_rows: Size }

data FirstRow { line: Int, row: Row }

// Returns one ticket for each id, in order of date and then id, so that nothing later depends on
// the order of the rows. Their total cost is known to fit in an Hkd.
pub fn parse(text: Str, built: Estate) -> TicketFile {
  claim if succeeds { are_in_order(result.tickets) }
  claim if succeeds { result.tickets.all_distinct(ticket => name_key(ticket.id)) }

  var merged = Ledger(), first_rows = Map<Text, FirstRow>(), messages = List<Text>()
  each_row(csv_rows.without_marks_before_quotes(text), built, (header, line, cells) => {
    row = read_row(header, cells)
    {
      if stray_quotes.hide_a_ticket(cells, header.names, built) {
        fail BadRow { reason: "a quoted cell runs on into another ticket's row" }
      }

      // Even a bad first row is kept, so that the rows that differ from it are listed too.
      key = name_key(row.id)
      first = first_rows.get_or_insert(key, FirstRow { line, row })
      ticket = row.ticket(built)
      differing = row.differences_from(first.row)
      if not differing.is_empty() { fail disagreement(ticket.id, first.line, differing) }

      merged.add(ticket, line)
    } catch bad {
      messages.push(bad.on_line(line))
    }
  }) catch csv.ParseError(e) {
    messages.push("{e}")
  }

  if not messages.is_empty() { fail Refusal { messages } }
  var tickets = merged.tickets()
  tickets.sort_by(ticket => (ticket.reported, ticket.id[..]))
  TicketFile { tickets, merged_rows: merged.merged_rows }
}

// Of the columns that all of a ticket's rows have to agree on, returns those that differ.
fn Row.differences_from(self, first: Row) -> List<Text> {
  var columns = List<Text>()
  if Date.read(@reported) != Date.read(first.reported) { columns.push("reported") }
  if not is_same_name(@tower, first.tower) { columns.push("tower") }
  if not is_same_name(@floor, first.floor) { columns.push("floor") }
  if not is_same_name(@flat, first.flat) { columns.push("flat") }
  if not is_same_name(@problem, first.problem) { columns.push("problem") }
  columns
}

// Most are spelled alike, and then it's quicker not to make their keys.
fn is_same_name(a: Str, b: Str) -> Bool { a == b or name_key(a) == name_key(b) }

pub fn disagreement(id: Str, earlier_line: Int, columns: [Text]) -> BadRow {
  names = columns.map(column => "\"{column}\"").join(" and ")
  BadRow { reason: "{id} is also on line {earlier_line}, with a different {names}" }
}

// `csv.named_reader` won't do, since it refuses a repeated heading even on an ignored column.
fn each_row(text: Str, built: Estate, handle: fn(Header, Int, [Text])) {
  var reader = csv.reader(text, ',')
  if not reader.next() { fail csv_rows.missing_columns(row_columns) }
  header = csv_rows.read_header(reader.row, reader.line, row_columns, built)
  if stray_quotes.hide_a_ticket(reader.row, header.names, built) {
    fail Refusal("a quoted cell in the header runs on into a ticket's row")
  }

  while reader.next() {
    if reader.row.size != header.names.size {
      fail csv.ParseError { line: reader.line, kind: :wrong_cell_count }
    }

    if csv_rows.is_blank_row(reader.row) { continue }
    handle(header, reader.line, reader.row)
  }
}

fn read_row(header: Header, cells: [Text]) -> Row {
  Row {
    id: header.name_cell(cells, "id"),
    reported: header.cell(cells, "reported"),
    tower: header.name_cell(cells, "tower"),
    floor: header.name_cell(cells, "floor"),
    flat: header.name_cell(cells, "flat"),
    problem: header.name_cell(cells, "problem"),
    repaired: header.cell(cells, "repaired"),
    cost: header.cell(cells, "cost"),
  }
}

fn Row.ticket(self, built: Estate) -> Ticket {
  ticket = Ticket {
    id: read_name("id", @id),
    reported: read_date("reported", @reported),
    flat: @find_flat(built),
    problem: name_key(read_name("problem", @problem)),
    repaired: csv_rows.read_optional_date("repaired", @repaired),
    cost: csv_rows.read_optional_cost(@cost),
  }

  if ticket.repaired is some(repaired) and repaired < ticket.reported {
    fail BadRow { reason: "it was repaired before it was reported" }
  }

  ticket
}

fn Row.find_flat(self, built: Estate) -> Flat {
  // A ticket is put where the layout has its tower, floor and flat.
  claim if succeeds {
    built.tower_names.find(@tower) == result.tower
      and built.towers[result.tower].floors.find(@floor) == result.level
      and built.towers[result.tower].columns.find(@flat) == result.column
  }

  index = csv_rows.find_tower(built, @tower)
  tower = built.towers[index]
  level = csv_rows.find_level(tower, @floor)
  if tower.columns.find(@flat) is some(column) and tower.has_flat(level, column) {
    return Flat { tower: index, level, column }
  }

  fail BadRow { reason: "{tower.name} has no flat \"{@flat}\" on floor {@floor}" }
}
