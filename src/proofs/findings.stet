// Why the summary's three rows have each ticket, and each cent, once, and why the repeats have
// none twice.
part of findings

spec fn is_part_of(list: [Ticket], part: [Ticket]) -> Bool {
  are_in_order(part) and part.all(ticket => list.has(ticket))
}

proof fn listed_once(list: [Ticket], ticket: Ticket) {
  require are_in_order(list)
  claim list.count_of(ticket) == if list.has(ticket) { 1 } else { 0 }

  if list.size > 0 { listed_once(list[..list.size - 1], ticket) }
}

proof fn listed_once_for_each_holder(spots: [HotSpot], list: [Ticket], ticket: Ticket) {
  require are_in_order(list), spots.all(spot => is_part_of(list, spot.tickets))
  claim tickets_in(spots).count_of(ticket)
    == if list.has(ticket) { holders(spots, ticket.id) } else { 0 }

  if spots.last() is some(last) {
    listed_once_for_each_holder(spots[..spots.size - 1], list, ticket)
    listed_once(last.tickets, ticket)
    prove last.tickets.has(ticket)
      == (list.has(ticket) and last.tickets.any(other => other.id == ticket.id))
  }
}

proof fn rows_share_out(spots: [HotSpot], rest: [Ticket], list: [Ticket]) {
  require are_in_order(list), spots.all(spot => is_part_of(list, spot.tickets))
  require hot_spots.share_no_ticket(spots)
  require every ticket: Ticket {
    rest.count_of(ticket) == if holders(spots, ticket.id) > 0 { 0 } else { list.count_of(ticket) }
  }

  claim is_permutation(tickets_in(spots) + rest, list)

  prove every ticket in tickets_in(spots) + rest + list {
    (tickets_in(spots) + rest).count_of(ticket) == list.count_of(ticket)
  } by {
    listed_once(list, ticket)
    listed_once_for_each_holder(spots, list, ticket)
  }
}

proof fn costs_add_up(spots: [HotSpot]) {
  claim cents(tickets_in(spots)) == spots.sum(spot => cents(spot.tickets))

  if spots.last() is some(last) { costs_add_up(spots[..spots.size - 1]) }
}

proof fn part_costs_no_more(part: [Ticket], list: [Ticket]) {
  require every ticket: Ticket { part.count_of(ticket) <= list.count_of(ticket) }
  claim cents(part) <= cents(list)

  if part.last() is some(last) and list.find(last) is some(at) {
    part_costs_no_more(part[..part.size - 1], list.without(at))
  }
}

proof fn repeats_share_out(list: [Repeat], history: [Ticket], period: [Ticket]) {
  require are_in_order(history)
  require every call: Ticket { repeats.times_covered(list, call) <= history.count_of(call) }
  require every repeat in list {
    period.has(repeat.ticket) and repeat.further.all(call => period.has(call))
  }

  claim every call: Ticket { repeats.calls_in(list).count_of(call) <= 1 }
  claim cents(repeats.calls_in(list)) <= cents(period)

  prove every call: Ticket { repeats.calls_in(list).count_of(call) <= 1 } by {
    repeats.calls_are_counted(list, call)
    listed_once(history, call)
  }

  part_costs_no_more(repeats.calls_in(list), period)
}
