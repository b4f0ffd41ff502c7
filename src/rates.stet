// Compares each stack or wall with the others of its kind, and ranks the hot spots.
import ./estate { Estate, Source }
import ./grouping
import ./hot_spots { HotSpot }
import ./tickets { Ticket }

// Flats that complained, out of flats served. It counts flats and not tickets, so that one
// persistent caller can't make a stack look bad.
pub data Rate { complained: Int, served: Int }

// `similar` pools the other sources of the same kind. It's none if there are no others.
pub data Comparison { own: Rate, similar: Rate? }

pub spec fn complaining_flats(source: Source, list: [Ticket]) -> Int {
  hot_spots.different_flats(list.filter(ticket => grouping.fits(source, ticket))).size
}

fn rate_of(built: Estate, source: Source, list: [Ticket]) -> Rate {
  claim result.complained == complaining_flats(source, list)

  Rate {
    complained: hot_spots.count_flats(list.filter(ticket => grouping.may_explain(source, ticket))),
    served: built.towers[source.tower].flats_served_by(source),
  }
}

// Returns a comparison for each of `Estate.sources`.
pub fn compare(built: Estate, list: [Ticket]) -> List<Comparison> {
  claim result.size == built.sources.size
  claim every index, source in built.sources {
    result[index].own.complained == complaining_flats(source, list)
  }

  rates = built.sources.map(source => rate_of(built, source, list))
  var totals = Map<Text, Rate>()
  for index, source in built.sources {
    edit total = totals.get_or_insert(source.kind, Rate { complained: 0, served: 0 })
    total.complained += rates[index].complained
    total.served += rates[index].served
  }

  List.filled_by(rates.size, index => {
    own = rates[index]
    total = totals.get(built.sources[index].kind) else panic("every kind was added up")
    others = Rate {
      complained: total.complained - own.complained,
      served: total.served - own.served,
    }

    Comparison { own, similar: if others.served > 0 { others } else { none } }
  })
}

// A figure as it's printed. A float won't do, since it has an exact half such as 1.15 a little off.
pub type Tenths = Decimal(1)

// The exact figure is at most half a tenth below `rounded`, and less than half a tenth above it.
spec fn is_nearest_tenth(rounded: Tenths, numerator: Int, denominator: Int) -> Bool {
  (2 * rounded.units - 1) * denominator <= 20 * numerator < (2 * rounded.units + 1) * denominator
}

fn nearest_tenth(numerator: Int, denominator: Int) -> Tenths {
  require numerator >= 0 and denominator > 0

  Tenths.from_ratio(numerator, denominator, :half_up) else panic("no estate has that many flats")
}

pub fn Rate.percent(self) -> Tenths {
  claim is_nearest_tenth(result, 100 * @complained, @served)

  nearest_tenth(100 * @complained, @served)
}

// How many times the rate of similar sources this one's is. It's none if they have no complaints.
pub fn Comparison.ratio(self) -> Tenths? {
  claim if @similar is some(others) and others.complained != 0 {
    result is some(ratio)
      and is_nearest_tenth(ratio, @own.complained * others.served, @own.served * others.complained)
  } else {
    result is none
  }

  similar = try @similar
  if similar.complained == 0 { return none }
  nearest_tenth(@own.complained * similar.served, similar.complained * @own.served)
}

// How far this rate is above that of similar sources. With a single division, equal fractions give
// equal floats, so a real tie stays a tie.
fn Comparison.excess(self) -> F64 {
  similar = @similar else return 0.0
  F64(@own.complained * similar.served - similar.complained * @own.served)
    / F64(@own.served * similar.served)
}

// Sorts by the number of flats, then by how far the source stands out, then by cost, then by age.
pub fn rank(edit spots: List<HotSpot>, comparisons: [Comparison]) {
  claim is_permutation(spots, old spots)
  claim every at in 1..spots.size { spots[at - 1].flat_count >= spots[at].flat_count }

  spots.sort_by(
    spot => (
      -comparisons[spot.source].excess(),
      -tickets.total_cost(spot.tickets),
      spot.tickets[0].reported,
      spot.tickets[0].id[..],
    )
  )

  // Sorts are stable, so the order above breaks this one's ties. It's a sort of its own because a
  // key that holds a NaN goes last, whatever its first part is.
  spots.sort_by(spot => -spot.flat_count)
}
