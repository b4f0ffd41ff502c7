// The action list, which has a row for each stack or wall that has hot spots.
import time { Date }
import ./hot_spots { HotSpot }
import ./money { Hkd }
import ./statuses { Standing, Status }
import ./tickets { total_cost }

// `ranks`, `flats_waiting` and `last_call` cover only the hot spots that have this `status`.
pub data Action {
  source: Size,
  spot_count: Size,
  cost: Hkd,
  status: Status,
  ranks: List<Size>,
  flats_waiting: Size,
  last_call: Date,
}

// Each hot spot's stack or wall has a row that points to it, or that's more urgent.
pub spec fn hide_no_spot(rows: [Action], spots: [HotSpot], standings: [Standing]) -> Bool {
  standings.size == spots.size and every at, spot in spots {
    any row in rows {
      row.source == spot.source and row.stands_for(at + 1, standings[at].status)
    }
  }
}

spec fn Action.stands_for(self, rank: Int, status: Status) -> Bool {
  Int(@status) < Int(status) or (@status == status and @ranks.any(each => each == rank))
}

pub spec fn are_by_urgency(rows: [Action]) -> Bool {
  every at in 1..rows.size { Int(rows[at - 1].status) <= Int(rows[at].status) }
}

pub fn list(spots: [HotSpot], standings: [Standing]) -> List<Action> {
  require standings.size == spots.size
  claim hide_no_spot(result, spots, standings)
  claim are_by_urgency(result)

  by_source = List<Size>.filled_by(spots.size, at => at).group_by(at => spots[at].source)
  var rows = by_source.map((source, positions) => action_on(source, positions, spots, standings))
  rows.sort_by(row => (Int(row.status), -row.flats_waiting, row.ranks[0]))
  rows
}

// `positions` are those of the source's hot spots, of which there's at least one.
fn action_on(source: Size, positions: [Size], spots: [HotSpot], standings: [Standing]) -> Action {
  claim result.source == source
  claim every at in positions { result.stands_for(at + 1, standings[at].status) }

  status = positions.map(at => standings[at].status).min_by(each => Int(each))
    else panic("there's a hot spot")
  urgent = positions.filter(at => standings[at].status == status)
  Action {
    source,
    spot_count: positions.size,
    cost: positions.sum(at => total_cost(spots[at].tickets)),
    status,
    ranks: urgent.map(at => at + 1),
    flats_waiting: hot_spots.count_flats(urgent.flat_map(at => standings[at].waiting)),
    last_call: urgent.map(at => statuses.last_call(spots[at])).max()
      else panic("one has that status"),
  }
}
