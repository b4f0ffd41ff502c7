// What the tickets show, before it's put into words: the hot spots, totals, rates and repeats.
part proofs/findings

import time { Date }
import ./estate { Estate }
import ./grouping { Reach }
import ./hot_spots { HotSpot, holders }
import ./rates { Comparison }
import ./repeats { Repeat }
import ./tickets { Ticket, are_in_order, cents }

pub data Criteria { reach: Reach, repeat_days: Size, from: Date? = none, to: Date? = none }

spec fn is_in_period(criteria: Criteria, ticket: Ticket) -> Bool {
  (criteria.from else ticket.reported) <= ticket.reported <= (criteria.to else ticket.reported)
}

fn Criteria.covers(self, ticket: Ticket) -> Bool {
  if @from is some(first) and ticket.reported < first { return false }
  if @to is some(last) and ticket.reported > last { return false }
  true
}

// Each of `tickets` is in exactly one of `spots`, `separate` and `unexplained`.
pub data Findings {
  criteria: Criteria,
  tickets: List<Ticket>,  // those reported in the period
  outside_period: Int,
  spots: List<HotSpot>,           // ranked
  other_fits: List<List<Size>>,   // for each of `spots`, the sources that fit it just as well
  ranks_by_id: Map<Text, Size>,   // the rank of each ticket's hot spot, from 1
  separate: List<Ticket>,         // on a stack or wall, but in no hot spot
  unexplained: List<Ticket>,      // no stack or wall of the flat may cause the problem
  comparisons: List<Comparison>,  // one for each of `Estate.sources`
  repeats: List<Repeat>,
}

spec fn tickets_in(spots: [HotSpot]) -> [Ticket] { spots.flat_map(spot => spot.tickets) }

pub fn analyze(built: Estate, history: [Ticket], criteria: Criteria) -> Findings {
  proved require are_in_order(history)

  // Each ticket that was read is either reported on, or counted as outside the period.
  claim result.tickets == history.filter(ticket => is_in_period(criteria, ticket))
  claim result.outside_period == history.count(ticket => not is_in_period(criteria, ticket))

  // No ticket, and so no ticket's cost, belongs to two of the ranked hot spots.
  claim hot_spots.share_no_ticket(result.spots)

  // No hot spot is made up, no pair is missed, and no hot spot stops short of a linked complaint.
  claim every spot in result.spots { spot.rests_on(result.tickets, built, criteria.reach) }
  claim hot_spots.miss_no_pair(result.spots, result.tickets, built, criteria.reach)
  claim hot_spots.leave_no_neighbor(result.spots, result.tickets, built, criteria.reach)

  // Each ticket is in exactly one of the summary's three rows, and in the right one.
  claim is_permutation(
    tickets_in(result.spots) + result.separate + result.unexplained,
    result.tickets,
  )
  claim result.separate.all(ticket => has_source(built, ticket))
  claim result.unexplained.all(ticket => not has_source(built, ticket))

  // The costs add up to the total, and the hot spots are never blamed for more than was billed.
  claim result.spots.sum(spot => cents(spot.tickets))
      + cents(result.separate)
      + cents(result.unexplained)
    == cents(result.tickets)
  claim result.spots.sum(spot => cents(spot.tickets)) <= cents(history)

  // No cost, rate or number of calls lifts a hot spot above one with more flats.
  claim every at in 1..result.spots.size {
    result.spots[at - 1].flat_count >= result.spots[at].flat_count
  }

  // A rate counts each flat once, and only for a complaint in the period.
  claim every index, source in built.sources {
    result.comparisons[index].own.complained == rates.complaining_flats(source, result.tickets)
  }

  // No repair is blamed for another flat's or problem's complaint, or for one from before it.
  claim every repeat in result.repeats {
    repeat.rests_on(history, criteria.repeat_days) and is_in_period(criteria, repeat.ticket)
  }

  // A repeat covers all of the period's calls until the next repair, and no others.
  claim every repeat in result.repeats {
    every call: Ticket {
      (call == repeat.ticket or repeat.further.has(call))
        == (result.tickets.has(call) and repeat.spans(call, history))
    }
  }

  // No ticket's cost is in the repeats twice, so they never cost more than the summary's total.
  claim every call: Ticket { repeats.calls_in(result.repeats).count_of(call) <= 1 }
  claim cents(repeats.calls_in(result.repeats)) <= cents(result.tickets)

  // The number beside a repeat, or in a diagram, is that of a hot spot that has the ticket.
  claim every id: Text { is_rank_of(result.spots, id, result.ranks_by_id.get(id)) }

  by_date = history.filter(ticket => criteria.covers(ticket))
  comparisons = rates.compare(built, by_date)
  var spots = hot_spots.find(built, by_date, criteria.reach)
  rates.rank(edit spots, comparisons)
  ranks_by_id = index_ranks(spots)
  (separate, unexplained) = split_unranked(built, by_date, ranks_by_id)
  repeated = repeats.find(history, criteria.repeat_days, ticket => criteria.covers(ticket))

  // Ranking only changed the order of the hot spots.
  prove every spot in spots { spot.rests_on(by_date, built, criteria.reach) }
  proof rows_share_out(spots, separate + unexplained, by_date)
  proof costs_add_up(spots)
  prove cents(tickets_in(spots) + (separate + unexplained)) == cents(by_date)
  proof repeats_share_out(repeated, history, by_date)

  Findings {
    criteria,
    outside_period: history.size - by_date.size,
    tickets: by_date,
    other_fits: spots.map(spot => spot.other_fits(built, criteria.reach)),
    spots,
    ranks_by_id,
    separate,
    unexplained,
    comparisons,
    repeats: repeated,
  }
}

spec fn is_rank_of(spots: [HotSpot], id: Text, rank: Size?) -> Bool {
  number = rank else return holders(spots, id) == 0
  1 <= number <= spots.size and spots[number - 1].tickets.any(ticket => ticket.id == id)
}

fn index_ranks(spots: [HotSpot]) -> Map<Text, Size> {
  claim every id: Text { result.has(id) == (holders(spots, id) > 0) }
  claim every id: Text { is_rank_of(spots, id, result.get(id)) }

  var ranks_by_id = Map<Text, Size>()
  for at, spot in spots {
    for ticket in spot.tickets { ranks_by_id[ticket.id] = at + 1 }
  }

  ranks_by_id
}

spec fn has_source(built: Estate, ticket: Ticket) -> Bool {
  built.sources.any(source => grouping.fits(source, ticket))
}

// Of the tickets in no hot spot, returns those that a stack or wall may explain, and the others.
fn split_unranked(
  built: Estate,
  list: [Ticket],
  ranks_by_id: Map<Text, Size>,
) -> (List<Ticket>, List<Ticket>) {
  claim every ticket: Ticket {
    (result.0 + result.1).count_of(ticket)
      == if ranks_by_id.has(ticket.id) { 0 } else { list.count_of(ticket) }
  }

  claim result.0.all(ticket => has_source(built, ticket))
  claim result.1.all(ticket => not has_source(built, ticket))

  var separate = List<Ticket>(), unexplained = List<Ticket>()
  for at, ticket in list {
    invariant every other: Ticket {
      separate.count_of(other) + unexplained.count_of(other)
        == if ranks_by_id.has(other.id) { 0 } else { list[..at].count_of(other) }
    }

    if ranks_by_id.has(ticket.id) { continue }
    if built.sources.any(source => grouping.may_explain(source, ticket)) {
      separate.push(ticket)
    } else {
      unexplained.push(ticket)
    }
  }

  (separate, unexplained)
}
