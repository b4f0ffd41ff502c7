// Chooses the hot spots among the groups of all the stacks and walls, which may overlap.
import ./estate { Estate, Flat }
import ./grouping { Reach }
import ./tickets { Ticket, are_in_order }

// Linked complaints that may have one cause. `source` is a position in `Estate.sources`.
pub type HotSpot {
  pub readonly source: Size,
  pub readonly tickets: List<Ticket>,
  pub readonly flat_count: Size,
}
  // One flat never makes a hot spot, however often it calls.
  claim any a in @tickets {
    any b in @tickets { a.flat != b.flat }
  }

  // The number that's printed, and that decides the rank, counts each flat once.
  claim @flat_count == different_flats(@tickets).size and @flat_count >= 2

  claim are_in_order(@tickets)

fn HotSpot.of(source: Size, take group: List<Ticket>) -> HotSpot? {
  proved require are_in_order(group)

  // Two flats are always enough.
  claim if result is none {
    every a in old group {
      every b in old group { a.flat == b.flat }
    }
  }

  if group.all(ticket => ticket.flat == group[0].flat) { return none }
  HotSpot { source, flat_count: count_flats(group), tickets: group }
}

pub spec fn different_flats(list: [Ticket]) -> [Flat] {
  claim result.all_distinct(flat => flat)
  claim every ticket in list { result.has(ticket.flat) }
  claim every flat in result { list.any(ticket => ticket.flat == flat) }

  last = list.last() else return []
  earlier = different_flats(list[..list.size - 1])
  if earlier.has(last.flat) { earlier } else { earlier + [last.flat] }
}

pub fn count_flats(list: [Ticket]) -> Size {
  claim result == different_flats(list).size

  flats = Set<Flat>.of(list.map(ticket => ticket.flat))
  proof pigeonhole(flats.keys(), flat => flat, different_flats(list))
  proof pigeonhole(different_flats(list), flat => flat, flats.keys())
  flats.size
}

// More flats win a contested ticket, then more tickets, and then the layout's order.
fn goes_before(a: HotSpot, b: HotSpot) -> Bool {
  (b.flat_count, b.tickets.size, a.source) < (a.flat_count, a.tickets.size, b.source)
}

fn candidates(built: Estate, source: Size, by_date: [Ticket], reach: Reach) -> List<HotSpot> {
  proved require are_in_order(by_date)

  grouping.linked_groups(built.sources[source], by_date, reach)
    .filter_map(group => HotSpot.of(source, group))
}

spec fn holders(spots: [HotSpot], id: Text) -> Int {
  spots.count(spot => spot.tickets.any(ticket => ticket.id == id))
}

pub spec fn share_no_ticket(spots: [HotSpot]) -> Bool {
  every id: Text { holders(spots, id) <= 1 }
}

type Selection { spots: List<HotSpot> = [], taken: Set<Text> = Set() }
  claim every id: Text {
    holders(@spots, id) <= if @taken.has(id) { 1 } else { 0 }
  }

// Returns false, and adds nothing, if one of the tickets is already taken.
fn Selection.add(edit self, spot: HotSpot) -> Bool {
  ids = spot.tickets.map(ticket => ticket.id)
  if ids.any(id => @taken.has(id)) { return false }
  @taken.extend(ids)
  @spots.push(spot)
  true
}

// Takes the strongest candidate, again and again. One that has lost tickets to a stronger one is
// grouped afresh, since what's left may no longer be connected, or may all be from one flat.
pub fn find(built: Estate, by_date: [Ticket], reach: Reach) -> List<HotSpot> {
  proved require are_in_order(by_date)
  claim share_no_ticket(result)

  var waiting = Heap<HotSpot>()
  for source in 0..built.sources.size {
    for spot in candidates(built, source, by_date, reach) { waiting.push(spot, goes_before) }
  }

  var chosen = Selection {}
  while waiting.pop(goes_before) is some(spot) {
    if chosen.add(spot) { continue }
    left = spot.tickets.filter(ticket => not chosen.taken.has(ticket.id))
    for part in candidates(built, spot.source, left, reach) { waiting.push(part, goes_before) }
  }

  chosen.spots
}

// The other stacks and walls that would link all of the same tickets. The tickets can't tell them
// apart, so they need inspecting too.
pub fn HotSpot.other_sources(self, built: Estate, reach: Reach) -> List<Size> {
  var others = List<Size>()
  for index, source in built.sources {
    if index != @source
        and @tickets.all(ticket => grouping.may_explain(source, ticket))
        and grouping.linked_groups(source, @tickets, reach).size == 1 {
      others.push(index)
    }
  }

  others
}
