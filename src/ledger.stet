// Merges the rows that have the same id into one ticket, and refuses those that disagree.
import time { Date }
import ./csv_rows { BadRow, plus_cost }
import ./estate { Estate }
import ./money { Hkd }
import ./naming { clean_name, name_key }
import ./ticket_cells { TicketCells }
import ./tickets { Ticket }

// What an id's good rows give. The lines are those that first gave its repair date and its cost.
data Merged { ticket: Ticket, repaired_line: Int, cost_line: Int }

// The cells of an id's first row that all of its other rows have to agree with.
data FirstRow { line: Int, reported: Text, tower: Text, floor: Text, flat: Text, problem: Text }

fn FirstRow.new(cells: TicketCells, line: Int) -> FirstRow {
  FirstRow {
    line,
    reported: cells.reported,
    tower: cells.tower,
    floor: cells.floor,
    flat: cells.flat,
    problem: cells.problem,
  }
}

// Even a bad first row is kept, so that the rows that differ from it are listed too.
data Entry { first: FirstRow, merged: Merged? = none }

pub type Ledger {
  entries: Map<Text, Entry> = Map(),  // by the `name_key` of the id
  total: Hkd = 0,                     // kept so that it's known to fit in an Hkd
  pub readonly merged_rows: Size = 0,
}
  claim every key, entry in @entries {
    if entry.merged is some(merged) { key == name_key(merged.ticket.id) }
  }

pub fn Ledger.new() -> Ledger { Ledger {} }

spec fn Ledger.find(self, key: Text) -> Ticket? { @entries.get(key)?.merged?.ticket }

pub fn Ledger.tickets(self) -> List<Ticket> {
  // Each id's ticket is listed, and only once.
  claim every key: Text {
    if @find(key) is some(ticket) { result.has(ticket) }
  }

  claim result.all_distinct(ticket => name_key(ticket.id))
  claim every ticket in result { @find(name_key(ticket.id)) == ticket }

  @entries.filter_map((_, entry) => entry.merged?.ticket)
}

// Whether `whole` has any repair date and any cost that `piece` has.
spec fn includes(whole: Ticket, piece: Ticket) -> Bool {
  (piece.repaired is none or whole.repaired == piece.repaired)
    and (piece.cost is none or whole.cost == piece.cost)
}

// The ticket as one row gives it, or none if the row has a mistake of its own.
spec fn ticket_in(cells: TicketCells, built: Estate) -> Ticket? {
  cells.ticket(built) catch _ { return none }
}

pub fn Ledger.add(edit self, cells: TicketCells, line: Int, built: Estate) {
  spec own = name_key(clean_name(cells.id))
  spec earlier = (old self).find(own)
  spec added = ticket_in(cells, built)

  // A row either starts a ticket or is counted as merged, and it changes no other id's ticket.
  claim if succeeds {
    @merged_rows == old @merged_rows + if earlier is none { 0 } else { 1 }
  }

  claim if succeeds and earlier is none { added is not none and @find(own) == added }
  claim every other: Text { other == own or @find(other) == (old self).find(other) }

  // The repair date and the cost are each the last one given, and costs are never added together.
  claim if succeeds and earlier is some(was) {
    added is some(row)
      and @find(own) is some(now)
      and now == Ticket {
        ..was,
        id: now.id,
        repaired: row.repaired else was.repaired,
        cost: row.cost else was.cost,
      }
  }

  // No row wipes out or replaces what an earlier one gave.
  claim if earlier is some(was) { @find(own) is some(now) and includes(now, was) }

  // A row that gives nothing new is only refused if it differs from its id's first row.
  claim if earlier is some(was) and added is some(row) and includes(was, row) {
    (old @entries).get(own) is some(entry)
      and succeeds == differing_columns(cells, entry.first).is_empty()
  }

  // The id is cleaned as its ticket's will be, so that the two provably have the same key.
  key = name_key(clean_name(cells.id))
  edit entry = @entries.get_or_insert_by(key, () => Entry { first: FirstRow(cells, line) })

  // A row with a mistake of its own is refused for that alone.
  row = cells.ticket(built)
  differing = differing_columns(cells, entry.first)
  if not differing.is_empty() { fail disagreement(row.id, entry.first.line, differing) }

  edit merged = entry.merged else {
    @total = plus_cost(@total, row.billed())
    entry.merged = Merged { ticket: row, repaired_line: line, cost_line: line }
    return
  }

  // If the later of two different values won, the order of the rows would change the report.
  if merged.ticket.repaired is some(known) and row.repaired is some(given) and known != given {
    fail disagreement(row.id, merged.repaired_line, ["repaired"])
  }

  if merged.ticket.cost is some(known) and row.cost is some(given) and known != given {
    fail disagreement(row.id, merged.cost_line, ["cost"])
  }

  if merged.ticket.cost is none {
    @total = plus_cost(@total, row.billed())
    merged.ticket.cost = row.cost
    merged.cost_line = line
  }

  if merged.ticket.repaired is none {
    merged.ticket.repaired = row.repaired
    merged.repaired_line = line
  }

  // Nor may their order choose how the id is spelled.
  if row.id < merged.ticket.id { merged.ticket.id = row.id }
  @merged_rows += 1
}

fn differing_columns(row: TicketCells, first: FirstRow) -> List<Text> {
  var columns = List<Text>()
  if Date.read(row.reported) != Date.read(first.reported) { columns.push("reported") }
  if not is_same_name(row.tower, first.tower) { columns.push("tower") }
  if not is_same_name(row.floor, first.floor) { columns.push("floor") }
  if not is_same_name(row.flat, first.flat) { columns.push("flat") }
  if not is_same_name(row.problem, first.problem) { columns.push("problem") }
  columns
}

// Most are spelled alike, and then it's quicker not to make their keys.
fn is_same_name(a: Str, b: Str) -> Bool { a == b or name_key(a) == name_key(b) }

fn disagreement(id: Str, earlier_line: Int, columns: [Text]) -> BadRow {
  names = columns.map(column => "\"{column}\"").join(" and ")
  BadRow { reason: "{id} is also on line {earlier_line}, with a different {names}" }
}
