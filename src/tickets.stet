// Repair tickets, and the CSV file that they come in.
import csv
import time { Date }
import unicode
import ./estate { Estate, Flat }
import ./stray_quotes

pub type Hkd = Decimal(2)
pub type Cost = Hkd where it >= 0

pub data Ticket {
  id: Text,
  reported: Date,
  flat: Flat,
  problem: Text,  // as its `unicode.name_key`
  repaired: Date?,
  cost: Cost?,  // none until there's a bill
}

pub fn Ticket.billed(self) -> Cost { @cost else 0 }

// The claims use this and not `total_cost`, so that they check that function too.
pub spec fn cents(list: [Ticket]) -> Int {
  list.sum(ticket => if ticket.cost is some(cost) { cost.units } else { 0 })
}

pub fn total_cost(tickets: [Ticket]) -> Hkd {
  claim result.units == cents(tickets)

  tickets.sum(ticket => ticket.billed())
}

pub fn money(amount: Hkd) -> Text { amount.text().with_commas() }

// In order of date, and with no id twice. The hot spots are only right for such a list.
pub spec fn are_in_order(list: [Ticket]) -> Bool {
  every later in 0..list.size {
    every earlier in 0..later { may_precede(list[earlier], list[later]) }
  }
}

pub spec fn may_precede(a: Ticket, b: Ticket) -> Bool {
  a.id != b.id and time.epoch_day(a.reported) <= time.epoch_day(b.reported)
}

// Everything that's wrong with a file, so that the office can mend it all at once.
pub data TicketErrors { messages: List<Text> }

data BadRow { reason: Text }

data Row {
  id: Text,
  reported: Text,
  tower: Text,
  floor: Text,
  flat: Text,
  problem: Text,
  repaired: Text,
  cost: Text,
}

Row is csv.Csv

const row_columns: List<Text> = csv.column_names<Row>()

// Returns the tickets in order of date and then id, so that nothing later depends on the order of
// the rows. Their total cost is known to fit in an Hkd.
pub fn parse(text: Str, built: Estate) -> List<Ticket> {
  claim if succeeds { are_in_order(result) }

  var tickets = List<Ticket>(), messages = List<Text>()
  var lines_by_id = Map<Text, Int>(), total: Hkd = 0
  each_row(text, built, (header, line, cells) => {
    invariant tickets.all_distinct(ticket => ticket.id)
    invariant every ticket in tickets { lines_by_id.has(unicode.name_key(ticket.id)) }

    row = header.row(cells)
    {
      if stray_quotes.hide_a_ticket(cells, header.names, built) {
        fail BadRow { reason: "a quoted cell runs on into another ticket's row" }
      }

      key = unicode.name_key(unicode.trim(row.id))
      is_repeated = lines_by_id.has(key)
      first_line = lines_by_id.get_or_insert(key, line)
      ticket = row.ticket(built)
      if is_repeated {
        fail BadRow { reason: "{ticket.id} is also on line {first_line}" }
      }

      total = total.checked_add(ticket.billed())
        else fail BadRow { reason: "the costs are too large to add up" }
      tickets.push(ticket)
    } catch bad {
      messages.push("line {line}: {bad.reason}")
    }
  }) catch e {
    messages.push("{e}")
  }

  if not messages.is_empty() { fail TicketErrors { messages } }
  tickets.sort_by(ticket => (ticket.reported, ticket.id[..]))
  tickets
}

// `csv.named_reader` won't do, since it refuses a repeated heading even on an ignored column.
fn each_row(text: Str, built: Estate, handle: fn(Header, Int, [Text])) {
  var reader = csv.reader(text, ',')
  if not reader.next() { fail BadHeader.missing_columns(row_columns) }
  header = read_header(reader)
  if stray_quotes.hide_a_ticket(reader.row, header.names, built) { fail BadHeader.stray_quote }

  while reader.next() {
    if reader.row.size != header.names.size {
      fail csv.ParseError { line: reader.line, kind: :wrong_cell_count }
    }

    // A spreadsheet saves a blank row as a line of commas.
    if reader.row.all(cell => cell.is_blank()) { continue }
    handle(header, reader.line, reader.row)
  }
}

data Header { names: List<Text> }

fn read_header(reader: csv.Reader) -> Header {
  names = reader.row.map(name => unicode.name_key(name))
  missing = row_columns.filter(column => not names.has(column))
  if not missing.is_empty() { fail BadHeader.missing_columns(missing) }
  if row_columns.any(column => names.count(name => name == column) > 1) {
    fail csv.ParseError { line: reader.line, kind: :duplicate_column }
  }

  Header { names }
}

fn Header.row(self, cells: [Text]) -> Row {
  Row {
    id: @cell(cells, "id"),
    reported: @cell(cells, "reported"),
    tower: @cell(cells, "tower"),
    floor: @cell(cells, "floor"),
    flat: @cell(cells, "flat"),
    problem: @cell(cells, "problem"),
    repaired: @cell(cells, "repaired"),
    cost: @cell(cells, "cost"),
  }
}

fn Header.cell(self, cells: [Text], column: Str) -> Text {
  at = @names.find(column) else panic("the header was checked")
  cells[at].trim()
}

type BadHeader = missing_columns(List<Text>) | stray_quote

BadHeader is Shown {
  fn text(self) -> Text {
    match self {
      :missing_columns(names) => "the header has no column for: {names.join(", ")}"
      :stray_quote => "a quoted cell in the header runs on into a ticket's row"
    }
  }
}

fn Row.ticket(self, built: Estate) -> Ticket {
  ticket = Ticket {
    id: read_name("id", @id),
    reported: read_date("reported", @reported),
    flat: @find_flat(built),
    problem: unicode.name_key(read_name("problem", @problem)),
    repaired: if @repaired.is_empty() { none } else { read_date("repaired", @repaired) },
    cost: if @cost.is_empty() { none } else { read_cost(@cost) },
  }

  if ticket.repaired is some(repaired) and repaired < ticket.reported {
    fail BadRow { reason: "it was repaired before it was reported" }
  }

  ticket
}

fn Row.find_flat(self, built: Estate) -> Flat {
  // A ticket is put where the layout has its tower, floor and flat.
  claim if succeeds {
    built.tower_names.find(@tower) == result.tower
      and built.towers[result.tower].floors.find(@floor) == result.level
      and built.towers[result.tower].columns.find(@flat) == result.column
  }

  index = built.tower_names.find(@tower)
    else fail BadRow { reason: "there is no tower \"{@tower}\"" }
  tower = built.towers[index]
  level = tower.floors.find(@floor)
    else fail BadRow { reason: "{tower.name} has no floor \"{@floor}\"" }
  if tower.columns.find(@flat) is some(column) and tower.has_flat(level, column) {
    return Flat { tower: index, level, column }
  }

  fail BadRow { reason: "{tower.name} has no flat \"{@flat}\" on floor {@floor}" }
}

fn read_name(column: Str, cell: Str) -> Text {
  if not estate.is_name(cell) {
    fail BadRow { reason: "{column} can't be blank or have control characters" }
  }

  unicode.trim(cell)
}

fn read_date(column: Str, cell: Str) -> Date {
  Date.read(cell) else fail BadRow { reason: "{column} \"{cell}\" isn't a date like 2026-03-31" }
}

fn read_cost(cell: Str) -> Cost {
  if Hkd.read(cell) is some(amount) and amount >= 0 { return amount }
  fail BadRow { reason: "cost \"{cell}\" isn't an amount like 1200 or 1200.50" }
}
