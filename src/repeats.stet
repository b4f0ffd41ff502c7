// Finds the repairs that didn't last.
import time { Date }
import ./tickets { Ticket }

pub data Repair { id: Text, finished: Date }

// The first complaint about the same problem in the same flat, after a repair.
pub data Repeat { repair: Repair, ticket: Ticket }

pub fn Repeat.days_lasted(self) -> Int { time.days_between(@repair.finished, @ticket.reported) }

// Returns the repeats of each flat and problem together, starting with those that have the most.
// Only a repeat's complaint has to be in the period, since a repair from before it may fail in it.
pub fn find(by_date: [Ticket], max_days: Size, is_in_period: fn(Ticket) -> Bool) -> List<Repeat> {
  var lists = by_date.group_by(ticket => (ticket.flat, ticket.problem)).map((_, history) => {
    repeats_in(history)
      .filter(repeat => repeat.days_lasted() <= max_days and is_in_period(repeat.ticket))
  })

  lists.sort_by(list => -list.size)
  lists.flat_map(list => list)
}

fn repeats_in(history: [Ticket]) -> List<Repeat> {
  var repairs =
    history.filter_map(ticket => Repair { id: ticket.id, finished: try ticket.repaired })
  repairs.sort_by(repair => repair.finished)

  // A ticket is only a repeat if there's been a repair since the flat's last call.
  var found = List<Repeat>(), done_at_last_call = 0
  for ticket in history {
    done = repairs.partition_point(repair => repair.finished < ticket.reported)
    if done > done_at_last_call { found.push(Repeat { repair: repairs[done - 1], ticket }) }
    done_at_last_call = done
  }

  found
}
