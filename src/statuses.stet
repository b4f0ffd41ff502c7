// What the works on its stack or wall have done for one hot spot.
import time { Date }
import ./hot_spots { HotSpot }
import ./tickets { Ticket }
import ./works { Work }

// The most urgent comes first.
pub table Status | label: Str {
  came_back      | "came back"
  open           | "open"
  watch          | "watch"
  ordered        | "ordered"
  quiet          | "quiet"
  repaired       | "repaired"
}

pub data Timing { repeat_days: Size, quiet_days: Size, counted_to: Date }

pub fn last_call(spot: HotSpot) -> Date { spot.tickets[spot.tickets.size - 1].reported }

pub data Standing { status: Status, waiting: List<Ticket> }

// The claims use these and not the code's own tests, so that they check those too.
pub spec fn is_finished_since(work: Work, ticket: Ticket) -> Bool {
  work.lowest <= ticket.flat.level <= work.highest
    and work.finished is some(day)
    and ticket.reported <= day
}

pub spec fn two_flats_called_after(spot: HotSpot, work: Work, max_days: Int) -> Bool {
  opaque

  claim if result { work.finished is not none }

  any a in spot.tickets {
    any b in spot.tickets {
      a.flat != b.flat and is_call_after(a, work, max_days) and is_call_after(b, work, max_days)
    }
  }
}

spec fn is_call_after(ticket: Ticket, work: Work, max_days: Int) -> Bool {
  work.lowest <= ticket.flat.level <= work.highest
    and work.finished is some(day)
    and 1 <= time.epoch_day(ticket.reported) - time.epoch_day(day) <= max_days
}

// `own` has just the works on the hot spot's own stack or wall.
pub fn standing_of(spot: HotSpot, own: [Work], timing: Timing) -> Standing {
  claim (result.status == :repaired) == every ticket in spot.tickets {
    any work in own { is_finished_since(work, ticket) }
  }

  claim if result.status == :came_back {
    any work in own { two_flats_called_after(spot, work, timing.repeat_days) }
  }

  waiting = spot.tickets.filter(ticket => not own.any(work => answers(work, ticket)))
  Standing { status: status_of(spot, waiting, own, timing), waiting }
}

fn answers(work: Work, ticket: Ticket) -> Bool {
  work.reaches(ticket.flat.level) and work.finished is some(day) and day >= ticket.reported
}

pub fn came_back_after(spot: HotSpot, work: Work, repeat_days: Size) -> Bool {
  claim result == two_flats_called_after(spot, work, repeat_days)

  finished = work.finished else return false
  calls = spot.tickets.filter(
    ticket => work.reaches(ticket.flat.level)
      and 1 <= time.days_between(finished, ticket.reported) <= repeat_days
  )

  are_from_several_flats(calls)
}

fn are_from_several_flats(list: [Ticket]) -> Bool {
  list.any(ticket => ticket.flat != list[0].flat)
}

fn status_of(spot: HotSpot, waiting: [Ticket], own: [Work], timing: Timing) -> Status {
  if waiting.is_empty() { return :repaired }
  if waiting.all(
    ticket => own.any(work => work.finished is none and work.reaches(ticket.flat.level))
  ) {
    return :ordered
  }

  if time.days_between(last_call(spot), timing.counted_to) > timing.quiet_days { return :quiet }
  if not are_from_several_flats(waiting) { return :watch }
  if own.any(work => came_back_after(spot, work, timing.repeat_days)) { :came_back } else { :open }
}
