// Repair tickets, and what they cost.
import time { Date }
import ./estate { Flat }
import ./money { Cost, Hkd }

pub data Ticket {
  id: Text,
  reported: Date,
  flat: Flat,
  problem: Text,  // as its `name_key`
  repaired: Date?,
  cost: Cost?,  // none until there's a bill
}

pub fn Ticket.billed(self) -> Cost { @cost else 0 }

// The claims use this and not `total_cost`, so that they check that function too.
pub spec fn cents(list: [Ticket]) -> Int {
  list.sum(ticket => if ticket.cost is some(cost) { cost.units } else { 0 })
}

pub fn total_cost(tickets: [Ticket]) -> Hkd {
  claim result.units == cents(tickets)

  tickets.sum(ticket => ticket.billed())
}

// In order of date, and with no id twice. The hot spots are only right for such a list.
pub spec fn are_in_order(list: [Ticket]) -> Bool {
  every later in 0..list.size {
    every earlier in 0..later { may_precede(list[earlier], list[later]) }
  }
}

pub spec fn may_precede(a: Ticket, b: Ticket) -> Bool {
  a.id != b.id and time.epoch_day(a.reported) <= time.epoch_day(b.reported)
}
