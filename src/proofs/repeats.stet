// Why each repeat has the right calls, and why no call is in two repeats.
part of repeats

// All of `list`'s tickets from one flat about one problem.
spec fn is_one_history(list: [Ticket], history: [Ticket]) -> Bool {
  history.size > 0 and are_in_order(history) and every ticket: Ticket {
    history.has(ticket) == (list.has(ticket) and is_same_complaint(ticket, history[0]))
  }
}

pub proof fn calls_are_counted(list: [Repeat], call: Ticket) {
  claim calls_in(list).count_of(call) == times_covered(list, call)

  if list.size > 0 { calls_are_counted(list[..list.size - 1], call) }
}

proof fn one_history_is_enough(
  list: [Ticket],
  history: [Ticket],
  found: [Repeat],
  max_days: Int,
  is_in_period: fn(Ticket) -> Bool,
) {
  require is_one_history(list, history)
  require every repeat in found {
    repeat.rests_on(history, max_days) and repeat.has_further_calls(history, is_in_period)
  }

  claim every repeat in found {
    repeat.rests_on(list, max_days) and repeat.has_further_calls(list, is_in_period)
  }
}

proof fn groups_have_each_call(list: [Ticket], groups: Map<(Flat, Text), List<Ticket>>) {
  require every ticket in list { groups.has((ticket.flat, ticket.problem)) }
  require every key, group in groups {
    identical(group, list.filter(ticket => (ticket.flat, ticket.problem) == key))
  }

  claim every call: Ticket {
    groups.values().sum(group => group.count_of(call)) == list.count_of(call)
  } by {
    sum_by_groups(
      list,
      ticket => (ticket.flat, ticket.problem),
      groups,
      ticket => Int(ticket == call),
    )
  }
}

proof fn counts_add_up(lists: [List<Repeat>], histories: [List<Ticket>]) {
  require lists.size == histories.size
  require every at in 0..lists.size {
    every call: Ticket {
      times_covered(lists[at], call) <= histories[at].count_of(call)
    }
  }

  claim every call: Ticket {
    lists.sum(list => times_covered(list, call)) <= histories.sum(history => history.count_of(call))
  }

  if lists.size > 0 {
    counts_add_up(lists[..lists.size - 1], histories[..lists.size - 1])
  }
}

proof fn joining_keeps_counts(lists: [List<Repeat>]) {
  claim every call: Ticket {
    times_covered(lists.flat_map(list => list), call)
      == lists.sum(list => times_covered(list, call))
  }

  if lists.size > 0 { joining_keeps_counts(lists[..lists.size - 1]) }
}
