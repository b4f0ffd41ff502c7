// Merges the rows that have the same id into one ticket.
import unicode
import ./csv_rows { BadRow }
import ./tickets { Hkd, Ticket }

// The lines are those of the rows that first gave the ticket's repair date and its cost.
data Entry { ticket: Ticket, repaired_line: Int, cost_line: Int }

pub type Ledger {
  entries: Map<Text, Entry> = Map(),  // by the `unicode.name_key` of the id
  total: Hkd = 0,                     // kept so that it's known to fit in an Hkd
  pub readonly merged_rows: Size = 0,
}

pub fn Ledger.new() -> Ledger { Ledger {} }

pub fn Ledger.tickets(self) -> List<Ticket> { @entries.map((_, entry) => entry.ticket) }

// `row` is the ticket as that one line gives it. The caller has checked that it has the same day,
// flat and problem as any earlier row of its id.
pub fn Ledger.add(edit self, take row: Ticket, line: Int) {
  key = unicode.name_key(row.id)
  edit entry = @entries.get(key) else {
    @total = plus_cost(@total, row)
    @entries[key] = Entry { ticket: row, repaired_line: line, cost_line: line }
    return
  }

  // If the later of two different values won, the order of the rows would change the report.
  if entry.ticket.repaired is some(known) and row.repaired is some(given) and known != given {
    fail tickets.disagreement(row.id, entry.repaired_line, ["repaired"])
  }

  if entry.ticket.cost is some(known) and row.cost is some(given) and known != given {
    fail tickets.disagreement(row.id, entry.cost_line, ["cost"])
  }

  if entry.ticket.cost is none {
    @total = plus_cost(@total, row)
    entry.ticket.cost = row.cost
    entry.cost_line = line
  }

  if entry.ticket.repaired is none {
    entry.ticket.repaired = row.repaired
    entry.repaired_line = line
  }

  // Nor may their order choose how the id is spelled.
  if row.id < entry.ticket.id { entry.ticket.id = row.id }
  @merged_rows += 1
}

fn plus_cost(total: Hkd, row: Ticket) -> Hkd {
  total.checked_add(row.billed()) else fail BadRow { reason: "the costs are too large to add up" }
}
