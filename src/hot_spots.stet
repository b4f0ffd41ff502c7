// Chooses the hot spots among the groups of all the stacks and walls, which may overlap.
part proofs/hot_spots

import ./estate { Estate, Flat, Source }
import ./grouping { Reach }
import ./tickets { Ticket, are_in_order }

// Linked complaints that may have one cause. `source` is a position in `Estate.sources`.
pub type HotSpot {
  pub readonly source: Size,
  pub readonly tickets: List<Ticket>,
  pub readonly flat_count: Size,
  complaint_count: Size,
}
  // One flat never makes a hot spot, however often it calls.
  claim any a in @tickets {
    any b in @tickets { a.flat != b.flat }
  }

  // The number that's printed, and that decides the rank, counts each flat once.
  claim @flat_count == different_flats(@tickets).size and @flat_count >= 2

  claim are_in_order(@tickets)

fn HotSpot.of(source: Size, take group: List<Ticket>) -> HotSpot? {
  proved require are_in_order(group)

  claim if result is some(spot) { spot.source == source and spot.tickets == old group }

  // Two flats are always enough.
  claim if result is none {
    every a in old group {
      every b in old group { a.flat == b.flat }
    }
  }

  if group.all(ticket => ticket.flat == group[0].flat) { return none }
  HotSpot {
    source,
    flat_count: count_flats(group),
    complaint_count: count_complaints(group),
    tickets: group,
  }
}

pub spec fn different_flats(list: [Ticket]) -> [Flat] {
  claim result.all_distinct(flat => flat)
  claim every ticket in list { result.has(ticket.flat) }
  claim every flat in result { list.any(ticket => ticket.flat == flat) }

  last = list.last() else return []
  earlier = different_flats(list[..list.size - 1])
  if earlier.has(last.flat) { earlier } else { earlier + [last.flat] }
}

pub fn count_flats(list: [Ticket]) -> Size {
  claim result == different_flats(list).size

  flats = Set<Flat>.of(list.map(ticket => ticket.flat))
  proof pigeonhole(flats.keys(), flat => flat, different_flats(list))
  proof pigeonhole(different_flats(list), flat => flat, flats.keys())
  flats.size
}

// All of one flat's tickets about one problem are one complaint.
fn count_complaints(list: [Ticket]) -> Size {
  Set.of(list.map(ticket => (ticket.flat, ticket.problem))).size
}

// More flats win a contested ticket, then more different complaints, and then the layout's order,
// in which a tower's stacks come before its walls.
fn goes_before(a: HotSpot, b: HotSpot) -> Bool {
  (b.flat_count, b.complaint_count, a.source) < (a.flat_count, a.complaint_count, b.source)
}

// The tickets are all from `list`, on the hot spot's own stack or wall, and joined by links.
pub spec fn HotSpot.rests_on(self, list: [Ticket], built: Estate, reach: Reach) -> Bool {
  opaque

  @source < built.sources.size
    and grouping.is_group_of(list, built.sources[@source], @tickets, reach)
}

// The two tickets would make a hot spot by themselves.
pub spec fn are_a_pair(source: Source, a: Ticket, b: Ticket, reach: Reach) -> Bool {
  a.flat != b.flat and grouping.is_link(source, a, b, reach)
}

fn candidates(built: Estate, source: Size, by_date: [Ticket], reach: Reach) -> List<HotSpot> {
  proved require are_in_order(by_date)
  claim every spot in result { spot.rests_on(by_date, built, reach) }
  claim every spot in result {
    spot.source == source and grouping.is_whole(by_date, built.sources[source], spot.tickets, reach)
  }

  claim every a in by_date {
    every b in by_date {
      if are_a_pair(built.sources[source], a, b, reach) { keep_together(result, source, a, b) }
    }
  }

  groups = grouping.linked_groups(built.sources[source], by_date, reach)
  spots = groups.filter_map(group => HotSpot.of(source, group))
  prove every group in groups {
    every a in group {
      every b in group {
        if a.flat != b.flat { keep_together(spots, source, a, b) }
      }
    }
  }

  spots
}

pub spec fn holders(spots: [HotSpot], id: Text) -> Int {
  spots.count(spot => spot.tickets.any(ticket => ticket.id == id))
}

pub spec fn share_no_ticket(spots: [HotSpot]) -> Bool {
  every id: Text { holders(spots, id) <= 1 }
}

// No two linked complaints from different flats are both outside the hot spots.
pub spec fn miss_no_pair(spots: [HotSpot], list: [Ticket], built: Estate, reach: Reach) -> Bool {
  every source in built.sources {
    every a in list {
      every b in list {
        if are_a_pair(source, a, b, reach) { holders(spots, a.id) > 0 or holders(spots, b.id) > 0 }
      }
    }
  }
}

// A complaint that a hot spot's own stack or wall links to it is in that hot spot, or in another.
pub spec fn leave_no_neighbor(
  spots: [HotSpot],
  list: [Ticket],
  built: Estate,
  reach: Reach,
) -> Bool {
  every spot in spots {
    every ticket in list {
      if spot.links_to(ticket, built, reach) { holders(spots, ticket.id) > 0 }
    }
  }
}

pub spec fn HotSpot.links_to(self, ticket: Ticket, built: Estate, reach: Reach) -> Bool {
  opaque
  @source < built.sources.size
    and @tickets.any(own => grouping.is_link(built.sources[@source], own, ticket, reach))
}

type Selection { spots: List<HotSpot> = [], taken: Set<Text> = Set() }
  claim every id: Text {
    holders(@spots, id) == if @taken.has(id) { 1 } else { 0 }
  }

// Returns false, and adds nothing, if one of the tickets is already taken.
fn Selection.add(edit self, spot: HotSpot) -> Bool {
  claim result == spot.tickets.all(ticket => not (old @taken).has(ticket.id))
  claim @spots == if result { old @spots + [spot] } else { old @spots }
  claim every id: Text {
    @taken.has(id)
      == ((old @taken).has(id) or (result and spot.tickets.any(ticket => ticket.id == id)))
  }

  ids = spot.tickets.map(ticket => ticket.id)
  if ids.any(id => @taken.has(id)) { return false }
  @taken.extend(ids)
  @spots.push(spot)
  true
}

// Takes the strongest candidate, again and again. One that has lost tickets to a stronger one is
// grouped afresh, since what's left may no longer be connected, or may all be from one flat.
pub fn find(built: Estate, by_date: [Ticket], reach: Reach) -> List<HotSpot> {
  proved require are_in_order(by_date)
  claim share_no_ticket(result)
  claim every spot in result { spot.rests_on(by_date, built, reach) }
  claim miss_no_pair(result, by_date, built, reach)
  claim leave_no_neighbor(result, by_date, built, reach)

  spec search = Search { list: by_date, built, reach }
  var waiting = Heap<HotSpot>(), chosen = Selection {}
  for source in 0..built.sources.size {
    invariant every done in 0..source { search.keeps_pairs(done, chosen.taken, waiting.items()) }
    invariant search.keeps_neighbors(chosen.taken, waiting.items())

    enqueue(edit waiting, candidates(built, source, by_date, reach))
    prove search.keeps_pairs(source, chosen.taken, waiting.items())
  }

  loop {
    invariant search.supports(waiting.items()) and search.supports(chosen.spots)
    invariant search.keeps_neighbors(chosen.taken, waiting.items())

    // A ticket that's linked to a chosen hot spot, but isn't in it, went to an earlier one.
    invariant search.keeps_neighbors(chosen.taken, chosen.spots)
    invariant every source in 0..built.sources.size {
      search.keeps_pairs(source, chosen.taken, waiting.items())
    }

    spec before = waiting.items()
    spec taken = chosen.taken
    spot = waiting.pop(goes_before) else return chosen.spots
    if not chosen.add(spot) {
      left = spot.tickets.filter(ticket => not chosen.taken.has(ticket.id))
      parts = candidates(built, spot.source, left, reach)
      proof parts_are_supported(search, spot, left, parts)
      proof parts_keep_neighbors(search, spot, chosen.taken, left, parts)
      spec added = parts
      enqueue(edit waiting, parts)
      proof more_candidates_keep_pairs(search, spot, chosen.taken, added, waiting.items())
    }

    // Either all of its tickets are now taken, or each pair that's left is in one of its parts.
    prove search.keeps_pairs_of(spot, chosen.taken, waiting.items())
    proof replacing_keeps_pairs(search, spot, taken, chosen.taken, before, waiting.items())
  }
}

fn enqueue(edit waiting: Heap<HotSpot>, take spots: List<HotSpot>) {
  claim every spot in waiting.items() { (old waiting).items().has(spot) or (old spots).has(spot) }
  claim every spot in (old waiting).items() { waiting.items().has(spot) }
  claim every spot in old spots { waiting.items().has(spot) }

  for spot in take spots { waiting.push(spot, goes_before) }
}

// The other stacks and walls that would link all of the same tickets. The tickets can't tell them
// apart, so they need inspecting too.
pub fn HotSpot.other_fits(self, built: Estate, reach: Reach) -> List<Size> {
  var others = List<Size>()
  for index, source in built.sources {
    if index != @source
        and @tickets.all(ticket => grouping.may_explain(source, ticket))
        and grouping.linked_groups(source, @tickets, reach).size == 1 {
      others.push(index)
    }
  }

  others
}
