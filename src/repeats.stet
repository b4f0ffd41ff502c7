// Finds the repairs that didn't last.
part proofs/repeats

import time { Date }
import ./estate { Flat }
import ./tickets { Ticket, are_in_order }

pub data Repair { id: Text, finished: Date }

// `ticket` is the first call about the same problem in the same flat, after a repair. `further` has
// the calls that follow it, up to and including the day of the next repair.
pub data Repeat { repair: Repair, ticket: Ticket, further: List<Ticket> }

pub fn Repeat.calls(self) -> List<Ticket> {
  claim result == calls_in([self])

  [@ticket] + @further
}

pub fn Repeat.days_lasted(self) -> Int { time.days_between(@repair.finished, @ticket.reported) }

// The repair is that of a real ticket about the same flat and problem, and was finished at most
// `max_days` before the complaint.
pub spec fn Repeat.rests_on(self, list: [Ticket], max_days: Int) -> Bool {
  list.has(@ticket)
    and list.any(
      first => @repair.is_of(first)
        and first.flat == @ticket.flat
        and first.problem == @ticket.problem
    )
    and 1 <= time.epoch_day(@ticket.reported) - time.epoch_day(@repair.finished) <= max_days
}

spec fn Repair.is_of(self, ticket: Ticket) -> Bool {
  ticket.id == @id and ticket.repaired == @finished
}

// The call is about the repeat's flat and problem, and was made neither before the day of its first
// call, nor after a repair that was finished on or after that day.
pub spec fn Repeat.spans(self, call: Ticket, list: [Ticket]) -> Bool {
  is_same_complaint(call, @ticket)
    and @ticket.reported <= call.reported
    and not list.any(
      other => is_same_complaint(other, @ticket)
        and other.repaired is some(finished)
        and @ticket.reported <= finished < call.reported
    )
}

spec fn is_same_complaint(a: Ticket, b: Ticket) -> Bool {
  a.flat == b.flat and a.problem == b.problem
}

pub spec fn calls_in(list: [Repeat]) -> [Ticket] {
  list.flat_map(repeat => [repeat.ticket] + repeat.further)
}

pub spec fn Repeat.has_further_calls(
  self,
  list: [Ticket],
  is_in_period: fn(Ticket) -> Bool,
) -> Bool {
  opaque
  every call: Ticket {
    @further.has(call)
      == (list.has(call) and call != @ticket and is_in_period(call) and @spans(call, list))
  }
}

pub spec fn times_covered(list: [Repeat], call: Ticket) -> Int {
  list.sum(repeat => Int(repeat.ticket == call) + repeat.further.count_of(call))
}

// Returns the repeats of each flat and problem together, starting with those that have the most.
// Only a repeat's calls have to be in the period, since a repair from before it may fail in it.
pub fn find(by_date: [Ticket], max_days: Size, is_in_period: fn(Ticket) -> Bool) -> List<Repeat> {
  proved require are_in_order(by_date)
  claim every repeat in result {
    repeat.rests_on(by_date, max_days) and is_in_period(repeat.ticket)
  }

  claim every repeat in result { repeat.has_further_calls(by_date, is_in_period) }
  claim every call: Ticket { times_covered(result, call) <= by_date.count_of(call) }

  histories = split_by_complaint(by_date)
  var lists = histories.map(history => {
    repeats_in(history, is_in_period)
      .filter(repeat => repeat.days_lasted() <= max_days and is_in_period(repeat.ticket))
  })

  prove every at in 0..lists.size {
    every repeat in lists[at] {
      repeat.rests_on(by_date, max_days)
        and is_in_period(repeat.ticket)
        and repeat.has_further_calls(by_date, is_in_period)
    }
  } by {
    one_history_is_enough(by_date, histories[at], lists[at], max_days, is_in_period)
  }

  proof counts_add_up(lists, histories)
  lists.sort_by(list => -list.size)
  proof joining_keeps_counts(lists)
  lists.flat_map(list => list)
}

fn split_by_complaint(by_date: [Ticket]) -> List<List<Ticket>> {
  proved require are_in_order(by_date)
  claim every history in result { is_one_history(by_date, history) }
  claim every call: Ticket {
    result.sum(history => history.count_of(call)) == by_date.count_of(call)
  }

  groups = by_date.group_by(ticket => (ticket.flat, ticket.problem))
  proof groups_have_each_call(by_date, groups)
  groups.values()
}

fn repeats_in(history: [Ticket], is_in_period: fn(Ticket) -> Bool) -> List<Repeat> {
  proved require are_in_order(history), history.all(ticket => is_same_complaint(ticket, history[0]))
  claim every repeat in result { repeat.has_further_calls(history, is_in_period) }
  claim every call: Ticket { times_covered(result, call) <= history.count_of(call) }
  claim every repeat in result {
    history.has(repeat.ticket)
      and history.any(first => repeat.repair.is_of(first))
      and repeat.repair.finished < repeat.ticket.reported
  }

  var repairs =
    history.filter_map(ticket => Repair { id: ticket.id, finished: try ticket.repaired })
  repairs.sort_by(repair => repair.finished)

  // A ticket only starts a repeat if there's been a repair since the flat's last call. Otherwise it
  // belongs with that call.
  var found = List<Repeat>(), done_at_last_call = 0
  for at, ticket in history {
    invariant done_at_last_call <= repairs.size and every index, repair in repairs {
      (index < done_at_last_call) == (at > 0 and repair.finished < history[at - 1].reported)
    }

    invariant every repeat in found { history[..at].has(repeat.ticket) }

    // Only the latest repeat reaches as far as the last call, so no other can have this one.
    invariant every index, repeat in found {
      at > 0 and repeat.spans(history[at - 1], history) == (index == found.size - 1)
    }

    invariant every repeat in found {
      every call: Ticket {
        repeat.further.has(call)
          == (history[..at].has(call)
            and call != repeat.ticket
            and is_in_period(call)
            and repeat.spans(call, history))
      }
    }

    invariant every call: Ticket { times_covered(found, call) <= history[..at].count_of(call) }

    done = repairs.partition_point(repair => repair.finished < ticket.reported)
    if done > done_at_last_call {
      found.push(Repeat { repair: repairs[done - 1], ticket, further: [] })
    } else if is_in_period(ticket) and edit found.last() is some(repeat) {
      repeat.further.push(ticket)
    }

    done_at_last_call = done
  }

  found
}
