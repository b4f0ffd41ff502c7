// Why `linked_groups` finds exactly the chains of links. A ticket's label is the root of its set.
part of grouping

spec fn labels_of(sets: graph.UnionFind, count: Int) -> [Int] {
  opaque

  claim result.size == max(count, 0)
  claim every at in 0..count { result[at] == sets.smallest_in_set(at) }

  range_list(0, count).map(at => sets.smallest_in_set(at))
}

// The links among some tickets, which are named by their positions.
spec data Links { source: Source, list: List<Ticket>, reach: Reach }

spec fn Links.joins(self, a: Int, b: Int) -> Bool {
  0 <= a < @list.size and 0 <= b < @list.size and is_link(@source, @list[a], @list[b], @reach)
}

// Among the tickets with this label, some link crosses from `part` to the rest.
spec fn Links.cross(self, labels: [Int], label: Int, part: [Ticket]) -> Bool {
  any a in 0..labels.size {
    any b in 0..labels.size {
      labels[a] == label
        and labels[b] == label
        and @joins(a, b)
        and part.has(@list[a]) != part.has(@list[b])
    }
  }
}

spec fn Links.hold_together(self, labels: [Int]) -> Bool {
  opaque
  labels.size == @list.size and every part: List<Ticket> {
    every a in 0..labels.size {
      every b in 0..labels.size {
        if labels[a] == labels[b] and part.has(@list[a]) != part.has(@list[b]) {
          @cross(labels, labels[a], part)
        }
      }
    }
  }
}

// Among the first `count` tickets, no link is between two labels.
spec fn Links.stay_within(self, labels: [Int], count: Int) -> Bool {
  count <= labels.size and every a in 0..count {
    every b in 0..count {
      if @joins(a, b) { labels[a] == labels[b] }
    }
  }
}

spec fn is_merge(before: [Int], after: [Int], x: Int, y: Int) -> Bool {
  after.size == before.size
    and 0 <= x < before.size
    and 0 <= y < before.size
    and every at in 0..before.size {
      after[at]
        == if before[at] == before[x] or before[at] == before[y] {
          min(before[x], before[y])
        } else {
          before[at]
        }
    }
}

proof fn merging_by_a_link_holds(links: Links, before: [Int], after: [Int], x: Int, y: Int) {
  require links.hold_together(before), links.joins(x, y), is_merge(before, after, x, y)
  claim links.hold_together(after)

  // Either one of the two old sets was already crossed, or the new link crosses.
  prove every part: List<Ticket> {
    every a in 0..after.size {
      every b in 0..after.size {
        if after[a] == after[b] and part.has(links.list[a]) != part.has(links.list[b]) {
          links.cross(after, after[a], part)
        }
      }
    }
  }
}

// Each flat's last position among the first `count` tickets.
spec fn is_latest(latest: Map<Flat, Size>, list: [Ticket], count: Int) -> Bool {
  count <= list.size
    and (every flat, at in latest { at < count and list[at].flat == flat })
    and every at in 0..count { latest.get(list[at].flat) is some(last) and at <= last }
}

proof fn latest_tickets_are_enough(links: Links, labels: [Int], latest: Map<Flat, Size>, at: Int) {
  require 0 <= at < labels.size, labels.size == links.list.size
  require are_in_order(links.list), links.list.all(ticket => fits(links.source, ticket))
  require is_latest(latest, links.list, at), links.stay_within(labels, at)
  require every _, last in latest {
    if links.joins(last, at) { labels[last] == labels[at] }
  }

  claim links.stay_within(labels, at + 1)

  // The latest ticket of the earlier one's flat is between the two in time, so it's linked to both.
  prove every earlier in 0..at {
    if links.joins(earlier, at) or links.joins(at, earlier) { labels[earlier] == labels[at] }
  }
}

// Those of the first `count` tickets that have this label.
spec fn labeled(list: [Ticket], labels: [Int], label: Int, count: Int) -> [Ticket] {
  decreases count

  if count <= 0 or count > list.size or count > labels.size { return [] }
  earlier = labeled(list, labels, label, count - 1)
  if labels[count - 1] == label { earlier + [list[count - 1]] } else { earlier }
}

proof fn labeled_members(list: [Ticket], labels: [Int], label: Int, count: Int) {
  require labels.size == list.size, 0 <= count <= list.size, are_in_order(list)
  decreases count

  spec group = labeled(list, labels, label, count)
  claim every ticket in group {
    any at in 0..count { labels[at] == label and list[at] == ticket }
  }

  claim every at in 0..count {
    if labels[at] == label { group.has(list[at]) }
  }

  claim are_in_order(group)

  if count > 0 { labeled_members(list, labels, label, count - 1) }
}

proof fn label_makes_a_group(links: Links, labels: [Int], label: Int) {
  require links.hold_together(labels), are_in_order(links.list)
  require links.list.all(ticket => fits(links.source, ticket))

  spec group = labeled(links.list, labels, label, labels.size)
  claim is_group_of(links.list, links.source, group, links.reach)

  labeled_members(links.list, labels, label, labels.size)
}
