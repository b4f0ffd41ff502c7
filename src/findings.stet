// Everything that the report says, before it's put into words.
import time { Date }
import ./estate { Estate }
import ./grouping { Reach }
import ./hot_spots { HotSpot }
import ./rates { Comparison }
import ./repeats { Repeat }
import ./tickets { Ticket }

pub data Criteria { reach: Reach, repeat_days: Size, from: Date? = none, to: Date? = none }

fn Criteria.covers(self, ticket: Ticket) -> Bool {
  if @from is some(first) and ticket.reported < first { return false }
  if @to is some(last) and ticket.reported > last { return false }
  true
}

// Each of `tickets` is in exactly one of `spots`, `separate` and `unexplained`.
pub data Findings {
  criteria: Criteria,
  tickets: List<Ticket>,  // those reported in the period
  outside_period: Int,
  spots: List<HotSpot>,           // ranked
  ranks_by_id: Map<Text, Size>,   // the rank of each ticket's hot spot, from 1
  separate: List<Ticket>,         // on a stack or wall, but in no hot spot
  unexplained: List<Ticket>,      // no stack or wall of the flat may cause the problem
  comparisons: List<Comparison>,  // one for each of `Estate.sources`
  repeats: List<Repeat>,
}

pub fn analyze(built: Estate, history: [Ticket], criteria: Criteria) -> Findings {
  proved require tickets.are_in_order(history)

  // No ticket, and so no ticket's cost, belongs to two of the ranked hot spots.
  claim hot_spots.share_no_ticket(result.spots)

  by_date = history.filter(ticket => criteria.covers(ticket))
  comparisons = rates.compare(built, by_date)
  var spots = hot_spots.find(built, by_date, criteria.reach)
  rates.rank(edit spots, comparisons)
  ranks_by_id = index_ranks(spots)

  var separate = List<Ticket>(), unexplained = List<Ticket>()
  for ticket in by_date {
    if ranks_by_id.has(ticket.id) { continue }
    if built.sources.any(source => grouping.may_explain(source, ticket)) {
      separate.push(ticket)
    } else {
      unexplained.push(ticket)
    }
  }

  Findings {
    criteria,
    outside_period: history.size - by_date.size,
    tickets: by_date,
    spots,
    ranks_by_id,
    separate,
    unexplained,
    comparisons,
    // A repair from before the period may fail within it.
    repeats: repeats.find(history, criteria.repeat_days)
      .filter(repeat => criteria.covers(repeat.ticket)),
  }
}

fn index_ranks(spots: [HotSpot]) -> Map<Text, Size> {
  var ranks_by_id = Map<Text, Size>()
  for at, spot in spots {
    for ticket in spot.tickets { ranks_by_id[ticket.id] = at + 1 }
  }

  ranks_by_id
}
