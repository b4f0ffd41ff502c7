// Groups the complaints on one stack or wall that are close in time and physically connected.
import graph
import time
import ./estate { Flat, Source }
import ./tickets { Ticket }

// How far apart two complaints may be and still be linked.
pub data Reach { days: Size, floors: Size }

pub fn may_explain(source: Source, ticket: Ticket) -> Bool {
  source.serves(ticket.flat) and source.problems.has(ticket.problem)
}

// The claims use this and not `Source.serves`, so that they check that method too.
spec fn is_on(source: Source, flat: Flat) -> Bool {
  flat.tower == source.tower
    and source.columns.has(flat.column)
    and source.lowest <= flat.level <= source.highest
}

fn are_neighbors(source: Source, a: Flat, b: Flat, floors: Size) -> Bool {
  // Flats are never joined across towers, or by a stack or wall that misses one of them.
  claim if result { a.tower == b.tower and (a.level - b.level).abs() <= floors }
  claim if result { is_on(source, a) and is_on(source, b) }

  // The flat directly above is always a neighbor.
  claim if is_on(source, a) and is_on(source, b) and floors >= 1 {
    if b.column == a.column and b.level == a.level + 1 { result }
  }

  if not source.serves(a) or not source.serves(b) { return false }
  if (a.level - b.level).abs() > floors { return false }
  match source.form {
    :stack => true
    :wall => (place_along(source, a) - place_along(source, b)).abs() <= 1
  }
}

fn place_along(wall: Source, flat: Flat) -> Size {
  wall.columns.find(flat.column) else panic("the wall serves this flat")
}

fn are_linked(source: Source, a: Ticket, b: Ticket, reach: Reach) -> Bool {
  are_neighbors(source, a.flat, b.flat, reach.floors)
    and time.days_between(a.reported, b.reported).abs() <= reach.days
}

// Splits the tickets that the source may explain into groups, each held together by a chain of
// links. `by_date` has to be in order of date, and each group keeps that order.
pub fn linked_groups(source: Source, by_date: [Ticket], reach: Reach) -> List<List<Ticket>> {
  explained = by_date.filter(ticket => may_explain(source, ticket))

  // Only each flat's latest ticket needs trying. If an earlier one is in reach of this ticket, it's
  // in reach of that one too, so they're already in the same set.
  var sets = graph.UnionFind.new(), latest = Map<Flat, Size>()
  for at, ticket in explained {
    for _, earlier in latest {
      if are_linked(source, explained[earlier], ticket, reach) { _ = sets.union(earlier, at) }
    }

    latest[ticket.flat] = at
  }

  var groups = Map<Size, List<Ticket>>()
  for at, ticket in take explained { groups.get_or_insert(sets.find(at), []).push(ticket) }
  groups.values()
}
