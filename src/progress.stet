// Everything that the report says about works, before it's put into words. It's worked out after
// the findings, so that works can't change them.
import time { Date }
import ./actions { Action }
import ./findings { Findings }
import ./hot_spots { HotSpot }
import ./statuses { Standing, Timing }
import ./works { Work }

// `came_back` has the ranks of the hot spots that came back after the work.
pub data Outcome { work: Work, came_back: List<Size> }

pub data Progress {
  timing: Timing?,            // none if there's no day to count to, and so no hot spot
  standings: List<Standing>,  // one for each of `Findings.spots`
  actions: List<Action>,
  outcomes: List<Outcome>,
  ordered_later: Int,  // the number of works ordered after the period
}

pub fn assess(found: Findings, recorded: [Work], quiet_days: Size) -> Progress {
  known = recorded.filter_map(work => as_it_stood(work, found.criteria.to))
  timing = last_day(found)
    .map(counted_to => Timing { repeat_days: found.criteria.repeat_days, quiet_days, counted_to })

  by_source = known.group_by(work => work.source)
  standings = found.spots.map(spot => {
    statuses.standing_of(
      spot,
      by_source.get(spot.source) else [],
      timing else panic("a hot spot has tickets"),
    )
  })

  Progress {
    timing,
    actions: actions.list(found.spots, standings),
    standings,
    outcomes: known.map(work => outcome_of(work, found.spots, found.criteria.repeat_days)),
    ordered_later: recorded.size - known.size,
  }
}

fn outcome_of(work: Work, spots: [HotSpot], repeat_days: Size) -> Outcome {
  var came_back = List<Size>()
  for at, spot in spots {
    if spot.source == work.source and statuses.came_back_after(spot, work, repeat_days) {
      came_back.push(at + 1)
    }
  }

  Outcome { work, came_back }
}

// Returns none if the work wasn't yet ordered on the day of `--to`.
fn as_it_stood(work: Work, to: Date?) -> Work? {
  last = to else return work
  if work.ordered > last { return none }
  if work.finished is some(day) and day > last { Work { ..work, finished: none } } else { work }
}

// Without `--to`, a period that has any ticket has the estate's newest one.
fn last_day(found: Findings) -> Date? { found.criteria.to else found.tickets.last()?.reported }
