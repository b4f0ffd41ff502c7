// Groups the complaints on one stack or wall that are close in time and physically connected.
part proofs/grouping

import graph
import time
import ./estate { Flat, Source }
import ./tickets { Ticket, are_in_order }

// How far apart two complaints may be and still be linked.
pub data Reach { days: Size, floors: Size }

pub fn may_explain(source: Source, ticket: Ticket) -> Bool {
  claim result == fits(source, ticket)

  source.serves(ticket.flat) and source.problems.has(ticket.problem)
}

// The claims use this and not `Source.serves`, so that they check that method too.
spec fn is_on(source: Source, flat: Flat) -> Bool {
  flat.tower == source.tower
    and source.columns.has(flat.column)
    and source.lowest <= flat.level <= source.highest
}

pub spec fn fits(source: Source, ticket: Ticket) -> Bool {
  is_on(source, ticket.flat) and source.problems.has(ticket.problem)
}

pub spec fn is_link(source: Source, a: Ticket, b: Ticket, reach: Reach) -> Bool {
  opaque
  fits(source, a)
    and fits(source, b)
    and (time.epoch_day(a.reported) - time.epoch_day(b.reported)).abs() <= reach.days
    and (a.flat.level - b.flat.level).abs() <= reach.floors
    and source.columns.find(a.flat.column) is some(a_place)
    and source.columns.find(b.flat.column) is some(b_place)
    and (source.form == :stack or (a_place - b_place).abs() <= 1)
}

fn are_neighbors(source: Source, a: Flat, b: Flat, floors: Size) -> Bool {
  // Flats are never joined across towers, or by a stack or wall that misses one of them.
  claim if result { a.tower == b.tower and (a.level - b.level).abs() <= floors }
  claim if result { is_on(source, a) and is_on(source, b) }

  // The flat directly above is always a neighbor.
  claim if is_on(source, a) and is_on(source, b) and floors >= 1 {
    if b.column == a.column and b.level == a.level + 1 { result }
  }

  if not source.serves(a) or not source.serves(b) { return false }
  if (a.level - b.level).abs() > floors { return false }
  match source.form {
    :stack => true
    :wall => (place_along(source, a) - place_along(source, b)).abs() <= 1
  }
}

fn place_along(wall: Source, flat: Flat) -> Size {
  wall.columns.find(flat.column) else panic("the wall serves this flat")
}

fn are_linked(source: Source, a: Ticket, b: Ticket, reach: Reach) -> Bool {
  claim if fits(source, a) and fits(source, b) { result == is_link(source, a, b, reach) }

  are_neighbors(source, a.flat, b.flat, reach.floors)
    and time.days_between(a.reported, b.reported).abs() <= reach.days
}

// A chain of links joins any two of the tickets. That is, however they're parted in two, some link
// crosses from one part to the other.
pub spec fn is_chained(source: Source, group: [Ticket], reach: Reach) -> Bool {
  opaque
  every part: List<Ticket> {
    if group.any(a => part.has(a)) and group.any(b => not part.has(b)) {
      group.any(a => group.any(b => part.has(a) != part.has(b) and is_link(source, a, b, reach)))
    }
  }
}

// Some of `list`, each once, that the source may explain and that links hold together.
pub spec fn is_group_of(list: [Ticket], source: Source, group: [Ticket], reach: Reach) -> Bool {
  group.all(ticket => list.has(ticket) and fits(source, ticket))
    and are_in_order(group)
    and is_chained(source, group, reach)
}

// No link leads out of the group to another of `list`.
pub spec fn is_whole(list: [Ticket], source: Source, group: [Ticket], reach: Reach) -> Bool {
  every a in group {
    every b in list {
      if is_link(source, a, b, reach) { group.has(b) }
    }
  }
}

// Splits the tickets that the source may explain into groups, each held together by a chain of
// links.
pub fn linked_groups(source: Source, by_date: [Ticket], reach: Reach) -> List<List<Ticket>> {
  proved require are_in_order(by_date)
  claim every group in result { is_group_of(by_date, source, group, reach) }
  claim every group in result { is_whole(by_date, source, group, reach) }

  // No link is missed.
  claim every a in by_date {
    every b in by_date {
      if is_link(source, a, b, reach) { result.any(group => group.has(a) and group.has(b)) }
    }
  }

  explained = by_date.filter(ticket => may_explain(source, ticket))
  labels = label_groups(source, explained, reach)
  spec links = Links { source, list: explained, reach }
  prove every label in labels {
    is_group_of(explained, source, labeled(explained, labels, label, labels.size), reach)
  } by {
    label_makes_a_group(links, labels, label)
  }

  prove every label in labels {
    is_whole(explained, source, labeled(explained, labels, label, labels.size), reach)
  } by {
    labeled_members(explained, labels, label, labels.size)
  }

  prove every at in 0..labels.size {
    labeled(explained, labels, labels[at], labels.size).has(explained[at])
  } by {
    labeled_members(explained, labels, labels[at], labels.size)
  }

  split_by_label(explained, labels)
}

// Gives two tickets the same number if, and only if, a chain of links joins them.
fn label_groups(source: Source, list: [Ticket], reach: Reach) -> List<Size> {
  proved require are_in_order(list), list.all(ticket => fits(source, ticket))
  spec links = Links { source, list, reach }
  claim result.size == list.size
  claim links.hold_together(result) and links.stay_within(result, list.size)

  // Only each flat's latest ticket needs trying. If an earlier one is in reach of this ticket, it's
  // in reach of that one too, so they're already in the same set.
  var sets = graph.UnionFind.new(), latest = Map<Flat, Size>()
  for at, ticket in list {
    invariant is_latest(latest, list, at)
    invariant links.hold_together(labels_of(sets, list.size))
    invariant links.stay_within(labels_of(sets, list.size), at)

    for _, earlier in latest {
      invariant links.hold_together(labels_of(sets, list.size))
      invariant links.stay_within(labels_of(sets, list.size), at)
      invariant every flat, tried in latest {
        if not _rest.has(flat) and links.joins(tried, at) {
          sets.smallest_in_set(tried) == sets.smallest_in_set(at)
        }
      }

      if are_linked(source, list[earlier], ticket, reach) {
        spec before = labels_of(sets, list.size)
        _ = sets.union(earlier, at)
        proof merging_by_a_link_holds(links, before, labels_of(sets, list.size), earlier, at)
      }
    }

    proof latest_tickets_are_enough(links, labels_of(sets, list.size), latest, at)
    latest[ticket.flat] = at
  }

  labels = sets.labels(list.size)
  prove labels == labels_of(sets, list.size)
  labels
}

fn split_by_label(take list: List<Ticket>, labels: [Size]) -> List<List<Ticket>> {
  proved require labels.size == list.size
  claim every group in result {
    labels.any(label => group == labeled(old list, labels, label, labels.size))
  }

  claim every label in labels {
    result.any(group => group == labeled(old list, labels, label, labels.size))
  }

  var groups = Map<Size, List<Ticket>>()
  for at, ticket in take list {
    invariant every label: Size { groups.has(label) == labels[..at].has(label) }
    invariant every label: Size {
      (groups.get(label) else []) == labeled(old list, labels, label, at)
    }

    groups.get_or_insert(labels[at], []).push(ticket)
  }

  groups.values()
}
