// Repair tickets, and the CSV file that they come in.
import csv
import time { Date }
import unicode
import ./csv_rows { BadRow, Header, MissingColumns, read_date, read_name }
import ./estate { Estate, Flat }
import ./stray_quotes

pub type Hkd = Decimal(2)
pub type Cost = Hkd where it >= 0

pub data Ticket {
  id: Text,
  reported: Date,
  flat: Flat,
  problem: Text,  // as its `unicode.name_key`
  repaired: Date?,
  cost: Cost?,  // none until there's a bill
}

pub fn Ticket.billed(self) -> Cost { @cost else 0 }

// The claims use this and not `total_cost`, so that they check that function too.
pub spec fn cents(list: [Ticket]) -> Int {
  list.sum(ticket => if ticket.cost is some(cost) { cost.units } else { 0 })
}

pub fn total_cost(tickets: [Ticket]) -> Hkd {
  claim result.units == cents(tickets)

  tickets.sum(ticket => ticket.billed())
}

pub fn money(amount: Hkd) -> Text { amount.text().with_commas() }

// In order of date, and with no id twice. The hot spots are only right for such a list.
pub spec fn are_in_order(list: [Ticket]) -> Bool {
  every later in 0..list.size {
    every earlier in 0..later { may_precede(list[earlier], list[later]) }
  }
}

pub spec fn may_precede(a: Ticket, b: Ticket) -> Bool {
  a.id != b.id and time.epoch_day(a.reported) <= time.epoch_day(b.reported)
}

// Everything that's wrong with a file, so that the office can mend it all at once.
pub data TicketErrors { messages: List<Text> }

data Row {
  id: Text,
  reported: Text,
  tower: Text,
  floor: Text,
  flat: Text,
  problem: Text,
  repaired: Text,
  cost: Text,
}

Row is csv.Csv

const row_columns: List<Text> = csv.column_names<Row>()

// Returns the tickets in order of date and then id, so that nothing later depends on the order of
// the rows. Their total cost is known to fit in an Hkd.
pub fn parse(text: Str, built: Estate) -> List<Ticket> {
  claim if succeeds { are_in_order(result) }

  var tickets = List<Ticket>(), messages = List<Text>()
  var lines_by_id = Map<Text, Int>(), total: Hkd = 0
  each_row(text, built, (header, line, cells) => {
    invariant tickets.all_distinct(ticket => ticket.id)
    invariant every ticket in tickets { lines_by_id.has(unicode.name_key(ticket.id)) }

    row = read_row(header, cells)
    {
      if stray_quotes.hide_a_ticket(cells, header.names, built) {
        fail BadRow { reason: "a quoted cell runs on into another ticket's row" }
      }

      key = unicode.name_key(unicode.trim(row.id))
      is_repeated = lines_by_id.has(key)
      first_line = lines_by_id.get_or_insert(key, line)
      ticket = row.ticket(built)
      if is_repeated {
        fail BadRow { reason: "{ticket.id} is also on line {first_line}" }
      }

      total = total.checked_add(ticket.billed())
        else fail BadRow { reason: "the costs are too large to add up" }
      tickets.push(ticket)
    } catch bad {
      messages.push("line {line}: {bad.reason}")
    }
  }) catch e {
    messages.push("{e}")
  }

  if not messages.is_empty() { fail TicketErrors { messages } }
  tickets.sort_by(ticket => (ticket.reported, ticket.id[..]))
  tickets
}

// `csv.named_reader` won't do, since it refuses a repeated heading even on an ignored column.
fn each_row(text: Str, built: Estate, handle: fn(Header, Int, [Text])) {
  var reader = csv.reader(text, ',')
  if not reader.next() { fail MissingColumns { names: row_columns } }
  header = csv_rows.read_header(reader.row, reader.line, row_columns)
  if stray_quotes.hide_a_ticket(reader.row, header.names, built) { fail QuoteInHeader {} }

  while reader.next() {
    if reader.row.size != header.names.size {
      fail csv.ParseError { line: reader.line, kind: :wrong_cell_count }
    }

    if csv_rows.is_blank_row(reader.row) { continue }
    handle(header, reader.line, reader.row)
  }
}

fn read_row(header: Header, cells: [Text]) -> Row {
  Row {
    id: header.cell(cells, "id"),
    reported: header.cell(cells, "reported"),
    tower: header.cell(cells, "tower"),
    floor: header.cell(cells, "floor"),
    flat: header.cell(cells, "flat"),
    problem: header.cell(cells, "problem"),
    repaired: header.cell(cells, "repaired"),
    cost: header.cell(cells, "cost"),
  }
}

data QuoteInHeader {}

QuoteInHeader is Shown {
  fn text(self) -> Text { "a quoted cell in the header runs on into a ticket's row" }
}

fn Row.ticket(self, built: Estate) -> Ticket {
  ticket = Ticket {
    id: read_name("id", @id),
    reported: read_date("reported", @reported),
    flat: @find_flat(built),
    problem: unicode.name_key(read_name("problem", @problem)),
    repaired: if @repaired.is_empty() { none } else { read_date("repaired", @repaired) },
    cost: if @cost.is_empty() { none } else { read_cost(@cost) },
  }

  if ticket.repaired is some(repaired) and repaired < ticket.reported {
    fail BadRow { reason: "it was repaired before it was reported" }
  }

  ticket
}

fn Row.find_flat(self, built: Estate) -> Flat {
  // A ticket is put where the layout has its tower, floor and flat.
  claim if succeeds {
    built.tower_names.find(@tower) == result.tower
      and built.towers[result.tower].floors.find(@floor) == result.level
      and built.towers[result.tower].columns.find(@flat) == result.column
  }

  index = csv_rows.find_tower(built, @tower)
  tower = built.towers[index]
  level = csv_rows.find_level(tower, @floor)
  if tower.columns.find(@flat) is some(column) and tower.has_flat(level, column) {
    return Flat { tower: index, level, column }
  }

  fail BadRow { reason: "{tower.name} has no flat \"{@flat}\" on floor {@floor}" }
}

pub fn read_cost(cell: Str) -> Cost {
  if Hkd.read(cell) is some(amount) and amount >= 0 { return amount }
  fail BadRow { reason: "cost \"{cell}\" isn't an amount like 1200 or 1200.50" }
}
