// Why `find` misses no pair or neighbor, although it takes its candidates apart as it goes.
part of hot_spots

spec fn keep_together(spots: [HotSpot], source: Int, a: Ticket, b: Ticket) -> Bool {
  spots.any(spot => spot.source == source and spot.tickets.has(a) and spot.tickets.has(b))
}

// What `find` was given.
spec data Search { list: List<Ticket>, built: Estate, reach: Reach }

spec fn Search.supports(self, spots: [HotSpot]) -> Bool {
  every spot in spots { spot.rests_on(@list, @built, @reach) }
}

// Each pair on this source has lost a ticket to a hot spot, or is still in a waiting candidate.
spec fn Search.keeps_pairs(self, source: Int, taken: Set<Text>, waiting: [HotSpot]) -> Bool {
  opaque
  0 <= source < @built.sources.size and every a in @list {
    every b in @list {
      if are_a_pair(@built.sources[source], a, b, @reach) {
        taken.has(a.id) or taken.has(b.id) or keep_together(waiting, source, a, b)
      }
    }
  }
}

// The same, for the pairs in one candidate.
spec fn Search.keeps_pairs_of(self, spot: HotSpot, taken: Set<Text>, waiting: [HotSpot]) -> Bool {
  opaque

  spot.source < @built.sources.size and every a in spot.tickets {
    every b in spot.tickets {
      if are_a_pair(@built.sources[spot.source], a, b, @reach) {
        taken.has(a.id) or taken.has(b.id) or keep_together(waiting, spot.source, a, b)
      }
    }
  }
}

// `spot` is the only candidate that has left the heap.
proof fn replacing_keeps_pairs(
  search: Search,
  spot: HotSpot,
  taken: Set<Text>,
  now_taken: Set<Text>,
  before: [HotSpot],
  after: [HotSpot],
) {
  require every source in 0..search.built.sources.size { search.keeps_pairs(source, taken, before) }
  require every id: Text {
    if taken.has(id) { now_taken.has(id) }
  }

  require every other in before { other == spot or after.has(other) }
  require search.keeps_pairs_of(spot, now_taken, after)
  claim every source in 0..search.built.sources.size {
    search.keeps_pairs(source, now_taken, after)
  }
}

proof fn more_candidates_keep_pairs(
  search: Search,
  spot: HotSpot,
  taken: Set<Text>,
  parts: [HotSpot],
  waiting: [HotSpot],
) {
  require search.keeps_pairs_of(spot, taken, parts), parts.all(part => waiting.has(part))
  claim search.keeps_pairs_of(spot, taken, waiting)
}

proof fn parts_are_supported(search: Search, spot: HotSpot, left: [Ticket], parts: [HotSpot]) {
  require spot.rests_on(search.list, search.built, search.reach)
  require left.all(ticket => spot.tickets.has(ticket))
  require every part in parts { part.rests_on(left, search.built, search.reach) }
  claim search.supports(parts)
}

// Each ticket that's linked to one of these is still in it, or has gone to a hot spot.
spec fn Search.keeps_neighbors(self, taken: Set<Text>, spots: [HotSpot]) -> Bool {
  every spot in spots {
    every ticket in @list {
      if spot.links_to(ticket, @built, @reach) { spot.tickets.has(ticket) or taken.has(ticket.id) }
    }
  }
}

proof fn parts_keep_neighbors(
  search: Search,
  spot: HotSpot,
  taken: Set<Text>,
  left: [Ticket],
  parts: [HotSpot],
) {
  require spot.source < search.built.sources.size, search.keeps_neighbors(taken, [spot])
  require left == spot.tickets.filter(ticket => not taken.has(ticket.id))
  require every part in parts {
    part.source == spot.source
      and part.rests_on(left, search.built, search.reach)
      and grouping.is_whole(left, search.built.sources[spot.source], part.tickets, search.reach)
  }

  claim search.keeps_neighbors(taken, parts)
}
