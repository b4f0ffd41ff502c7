// Merges the rows that have the same id into one ticket.
import ./csv_rows { plus_cost }
import ./money { Hkd }
import ./naming { name_key }
import ./tickets { Ticket }
import ./tickets_csv

// The lines are those of the rows that first gave the ticket's repair date and its cost.
data Entry { ticket: Ticket, repaired_line: Int, cost_line: Int }

pub type Ledger {
  entries: Map<Text, Entry> = Map(),  // by the `name_key` of the id
  total: Hkd = 0,                     // kept so that it's known to fit in an Hkd
  pub readonly merged_rows: Size = 0,
}
  claim every key, entry in @entries { key == name_key(entry.ticket.id) }

pub fn Ledger.new() -> Ledger { Ledger {} }

spec fn Ledger.find(self, key: Text) -> Ticket? { @entries.get(key)?.ticket }

pub fn Ledger.tickets(self) -> List<Ticket> {
  // Each id's ticket is listed, and only once.
  claim result.size == @entries.size
  claim result.all_distinct(ticket => name_key(ticket.id))
  claim every ticket in result { @find(name_key(ticket.id)) == ticket }

  @entries.map((_, entry) => entry.ticket)
}

// Whether `whole` has any repair date and any cost that `piece` has.
spec fn includes(whole: Ticket, piece: Ticket) -> Bool {
  (piece.repaired is none or whole.repaired == piece.repaired)
    and (piece.cost is none or whole.cost == piece.cost)
}

// `row` is the ticket as that one line gives it. The caller has checked that it has the same day,
// flat and problem as any earlier row of its id.
pub fn Ledger.add(edit self, take row: Ticket, line: Int) {
  spec own = name_key((old row).id)
  spec earlier = (old self).find(own)

  // A row either starts a ticket or is counted as merged, and it changes no other id's ticket.
  claim if succeeds {
    @merged_rows == old @merged_rows + if earlier is none { 0 } else { 1 }
  }

  claim if succeeds and earlier is none { @find(own) == old row }
  claim every other: Text { other == own or @find(other) == (old self).find(other) }

  // The repair date and the cost are each the last one given, and costs are never added together.
  claim if succeeds and earlier is some(was) {
    @find(own) is some(now)
      and now == Ticket {
        ..was,
        id: now.id,
        repaired: (old row).repaired else was.repaired,
        cost: (old row).cost else was.cost,
      }
  }

  // No row wipes out or replaces what an earlier one gave.
  claim if earlier is some(was) { @find(own) is some(now) and includes(now, was) }

  // A row that gives nothing new, as when it's pasted again, is never refused here.
  claim if earlier is some(was) and includes(was, old row) { succeeds }

  key = name_key(row.id)
  edit entry = @entries.get(key) else {
    @total = plus_cost(@total, row.billed())
    @entries[key] = Entry { ticket: row, repaired_line: line, cost_line: line }
    return
  }

  // If the later of two different values won, the order of the rows would change the report.
  if entry.ticket.repaired is some(known) and row.repaired is some(given) and known != given {
    fail tickets_csv.disagreement(row.id, entry.repaired_line, ["repaired"])
  }

  if entry.ticket.cost is some(known) and row.cost is some(given) and known != given {
    fail tickets_csv.disagreement(row.id, entry.cost_line, ["cost"])
  }

  if entry.ticket.cost is none {
    @total = plus_cost(@total, row.billed())
    entry.ticket.cost = row.cost
    entry.cost_line = line
  }

  if entry.ticket.repaired is none {
    entry.ticket.repaired = row.repaired
    entry.repaired_line = line
  }

  // Nor may their order choose how the id is spelled.
  if row.id < entry.ticket.id { entry.ticket.id = row.id }
  @merged_rows += 1
}
