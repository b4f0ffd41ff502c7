// The action list, which has a row for each stack or wall that has hot spots.
import time { Date }
import ./hot_spots { HotSpot }
import ./statuses { Standing, Status }
import ./tickets { Hkd, total_cost }

// `ranks`, `flats_waiting` and `last_call` cover only the hot spots that have this `status`.
pub data Action {
  source: Size,
  spot_count: Size,
  cost: Hkd,
  status: Status,
  ranks: List<Size>,
  flats_waiting: Size,
  last_call: Date,
}

// There's a standing for each of the ranked `spots`.
pub fn list(spots: [HotSpot], standings: [Standing]) -> List<Action> {
  by_source = List<Size>.filled_by(spots.size, at => at).group_by(at => spots[at].source)
  var rows = by_source.map((source, positions) => action_on(source, positions, spots, standings))
  rows.sort_by(row => (Int(row.status), -row.flats_waiting, row.ranks[0]))
  rows
}

// `positions` are those of the source's hot spots, of which there's at least one.
fn action_on(source: Size, positions: [Size], spots: [HotSpot], standings: [Standing]) -> Action {
  status = positions.map(at => standings[at].status).min_by(each => Int(each))
    else panic("there's a hot spot")
  urgent = positions.filter(at => standings[at].status == status)
  Action {
    source,
    spot_count: positions.size,
    cost: positions.sum(at => total_cost(spots[at].tickets)),
    status,
    ranks: urgent.map(at => at + 1),
    flats_waiting: hot_spots.count_flats(urgent.flat_map(at => standings[at].waiting)),
    last_call: urgent.map(at => statuses.last_call(spots[at])).max()
      else panic("one has that status"),
  }
}
