// Everything that the report says about works, before it's put into words. It's worked out after
// the findings, so that works can't change them.
import time { Date }
import ./actions { Action }
import ./findings { Findings }
import ./hot_spots { HotSpot }
import ./statuses { Standing, Timing, is_finished_since, two_flats_called_after }
import ./works { Work }

// A hot spot that came back after a work. One that `is_elsewhere` went to another stack or wall,
// but its tickets fit the work's just as well.
pub data Comeback { rank: Size, is_elsewhere: Bool }

pub data Outcome { work: Work, came_back: List<Comeback> }

// `timing` is what the hot spots' statuses were judged by.
pub data ActionList { timing: Timing, rows: List<Action> }

pub data Progress {
  standings: List<Standing>,  // one for each of `Findings.spots`
  action_list: ActionList?,   // none if there are no hot spots
  outcomes: List<Outcome>,
  ordered_later: Int,  // the number of works ordered after the period
}

spec fn is_done_on(spot: HotSpot, work: Work, to: Date?) -> Bool {
  work.source == spot.source and work.finished is some(day) and day <= (to else day)
}

spec fn Outcome.names_what_came_back(self, found: Findings) -> Bool {
  every named: Comeback { @came_back.has(named) == named.follows(@work, found) }
}

spec fn Comeback.follows(self, work: Work, found: Findings) -> Bool {
  found.spots.get(@rank - 1) is some(spot)
    and found.other_fits.get(@rank - 1) is some(others)
    and @is_elsewhere == (spot.source != work.source)
    and (spot.source == work.source or others.has(work.source))
    and two_flats_called_after(spot, work, found.criteria.repeat_days)
}

pub fn assess(found: Findings, recorded: [Work], quiet_days: Size) -> Progress {
  claim result.standings.size == found.spots.size

  // A hot spot is repaired exactly when each of its tickets has a work on that stack or wall, on
  // its floor, that was finished on or after the day of the call, and not after the period.
  claim every at, spot in found.spots {
    (result.standings[at].status == :repaired) == every ticket in spot.tickets {
      any work in recorded {
        is_done_on(spot, work, found.criteria.to) and is_finished_since(work, ticket)
      }
    }
  }

  // One flat's calls never make a hot spot come back, in its status or beside a work.
  claim every at, spot in found.spots {
    if result.standings[at].status == :came_back {
      any work in recorded {
        is_done_on(spot, work, found.criteria.to)
          and two_flats_called_after(spot, work, found.criteria.repeat_days)
      }
    }
  }

  claim every outcome in result.outcomes { outcome.names_what_came_back(found) }

  // No hot spot is hidden behind a less urgent status, or below a less urgent row.
  claim (result.action_list is none) == found.spots.is_empty()
  claim if result.action_list is some(list) {
    actions.hide_no_spot(list.rows, found.spots, result.standings)
  }

  claim if result.action_list is some(list) { actions.are_by_urgency(list.rows) }

  known = as_they_stood(recorded, found.criteria.to)
  outcomes = known.map(work => outcome_of(work, found))
  ordered_later = recorded.size - known.size
  if found.spots.is_empty() {
    return Progress { standings: [], action_list: none, outcomes, ordered_later }
  }

  counted_to = last_day(found) else panic("a hot spot has tickets")
  timing = Timing { repeat_days: found.criteria.repeat_days, quiet_days, counted_to }
  standings = standings_of(found.spots, known, timing)
  action_list = ActionList { timing, rows: actions.list(found.spots, standings) }
  Progress { standings, action_list, outcomes, ordered_later }
}

fn standings_of(spots: [HotSpot], known: [Work], timing: Timing) -> List<Standing> {
  claim result.size == spots.size
  claim every at, spot in spots {
    (result[at].status == :repaired) == every ticket in spot.tickets {
      any work in known {
        work.source == spot.source and is_finished_since(work, ticket)
      }
    }
  }

  claim every at, spot in spots {
    if result[at].status == :came_back {
      any work in known {
        work.source == spot.source and two_flats_called_after(spot, work, timing.repeat_days)
      }
    }
  }

  by_source = known.group_by(work => work.source)
  var standings = List<Standing>()
  for spot in spots {
    own: [Work] = by_source.get(spot.source) else []
    prove every work in own { known.has(work) and work.source == spot.source }
    prove every work in known {
      if work.source == spot.source { own.has(work) }
    }

    standings.push(statuses.standing_of(spot, own, timing))
  }

  standings
}

fn outcome_of(work: Work, found: Findings) -> Outcome {
  require found.other_fits.size == found.spots.size
  claim result.work == work and result.names_what_came_back(found)

  var came_back = List<Comeback>()
  for at, spot in found.spots {
    is_elsewhere = spot.source != work.source
    if is_elsewhere and not found.other_fits[at].has(work.source) { continue }
    if statuses.came_back_after(spot, work, found.criteria.repeat_days) {
      came_back.push(Comeback { rank: at + 1, is_elsewhere })
    }
  }

  Outcome { work, came_back }
}

// The works that had been ordered by the day of `--to`, with any later finish left out.
fn as_they_stood(recorded: [Work], to: Date?) -> List<Work> {
  claim every work in result {
    if work.finished is some(day) { day <= (to else day) and recorded.has(work) }
  }

  claim every work in recorded {
    if work.finished is some(day) and day <= (to else day) { result.has(work) }
  }

  last = to else return recorded
  recorded.filter(work => work.ordered <= last).map(work => {
    if work.finished is some(day) and day > last { Work { ..work, finished: none } } else { work }
  })
}

// Without `--to`, a period that has any ticket has the estate's newest one.
fn last_day(found: Findings) -> Date? { found.criteria.to else found.tickets.last()?.reported }
