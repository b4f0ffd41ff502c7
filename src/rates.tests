import ./fixtures { court, ids, tickets_of }

test "a stack is compared with the others of its kind, in every tower" {
  list = tickets_of([
    "a 0 East 1 A ceiling",
    "b 0 East 6 B backflow",
    "c 0 West 1 A ceiling",
    "d 0 East 2 A window",
  ])
  soil = compare(court(), list)[0]
  expect soil.own == Rate { complained: 2, served: 11 }
  expect soil.similar == Rate { complained: 1, served: 8 }
  expect soil.ratio() == 16.0 / 11.0
}

test "there's no ratio without similar sources, or if they have no complaints" {
  comparisons = compare(court(), tickets_of(["a 0 East 1 A ceiling", "b 0 East 1 A window"]))
  expect comparisons[0].similar == Rate { complained: 0, served: 8 }
  expect comparisons[3].similar is none
  expect comparisons[each(0, 3)].ratio() is none
}

test "calling again changes no rate" (days: List<u8>) {
  once: List<Text> = ["a 0 East 2 B ceiling", "b 0 West 1 A ceiling"]
  again = List.filled_by(days.size, at => "t{at} {days[at]} East 2 B ceiling")
  expect compare(court(), tickets_of(once + again)) == compare(court(), tickets_of(once))
}

fn ranked(lines: [Text]) -> List<Text> {
  list = tickets_of(lines)
  var spots = hot_spots.find(court(), list, grouping.Reach { days: 30, floors: 1 })
  rank(edit spots, compare(court(), list))
  spots.map(spot => ids(spot.tickets))
}

const costly_pair: List<Text> = ["a 100 East 1 A backflow - 9000", "b 100 East 2 A backflow"]
const all_of_west: List<Text> = ["v 200 West 1 A ceiling", "w 200 West 2 A ceiling"]

test "more flats rank first, and then the stack that stands out, whatever the cost" {
  three: List<Text> = ["x 300 East 1 A window", "y 300 East 2 A window", "z 300 East 3 A window"]
  expect ranked(costly_pair + all_of_west + three) == ["x y z", "v w", "a b"]
}

test "on one stack, cost decides, and then age" {
  expect ranked(
    costly_pair + [
      "c 200 East 1 A backflow",
      "d 200 East 2 A backflow",
      "e 201 East 2 A backflow",
      "f 0 East 1 A backflow",
      "g 0 East 2 A backflow",
    ]
  ) == ["a b", "f g", "c d e"]
}
