import ./fixtures { court, ids, tickets_of, usual_reach }

test "a stack is compared with the others of its kind, in every tower" {
  list = tickets_of([
    "a 0 East 1 A ceiling",
    "b 0 East 6 B backflow",
    "c 0 West 1 A ceiling",
    "d 0 East 2 A window",
  ])
  soil = compare(court(), list)[0]
  expect soil.own == Rate { complained: 2, served: 11 }
  expect soil.similar == Rate { complained: 1, served: 8 }
  expect soil.ratio() == 1.5
}

test "there's no ratio without similar sources, or if they have no complaints" {
  comparisons = compare(court(), tickets_of(["a 0 East 1 A ceiling", "b 0 East 1 A window"]))
  expect comparisons[0].similar == Rate { complained: 0, served: 8 }
  expect comparisons[3].similar is none
  expect comparisons[each(0, 3)].ratio() is none
}

test "calling again changes no rate" (days: List<u8>) {
  once: List<Text> = ["a 0 East 2 B ceiling", "b 0 West 1 A ceiling"]
  again = List.filled_by(days.size, at => "t{at} {days[at]} East 2 B ceiling")
  expect compare(court(), tickets_of(once + again)) == compare(court(), tickets_of(once))
}

fn ranked(lines: [Text]) -> List<Text> {
  list = tickets_of(lines)
  var spots = hot_spots.find(court(), list, usual_reach)
  rank(edit spots, compare(court(), list))
  spots.map(spot => ids(spot.tickets))
}

const costly_pair: List<Text> = ["a 100 East 1 A backflow - 9000", "b 100 East 2 A backflow"]
const all_of_west: List<Text> = ["v 200 West 1 A ceiling", "w 200 West 2 A ceiling"]

test "more flats rank first, and then the stack that stands out, whatever the cost" {
  three: List<Text> = ["x 300 East 1 A window", "y 300 East 2 A window", "z 300 East 3 A window"]
  expect ranked(costly_pair + all_of_west + three) == ["x y z", "v w", "a b"]
}

test "on one stack, cost decides, and then age" {
  expect ranked(
    costly_pair + [
      "c 200 East 1 A backflow",
      "d 200 East 2 A backflow",
      "e 201 East 2 A backflow",
      "f 0 East 1 A backflow",
      "g 0 East 2 A backflow",
    ]
  ) == ["a b", "f g", "c d e"]
}

// Ranks two hot spots that differ only in their rates and ids.
fn first_of(on_s1: Comparison, on_s2: Comparison) -> Text {
  list = tickets_of([
    "a 0 East 1 A backflow",
    "b 0 East 2 A backflow",
    "c 0 East 1 C backflow",
    "d 0 East 2 C backflow",
  ])
  var spots = hot_spots.find(court(), list, usual_reach)
  rank(edit spots, [on_s1, on_s2])
  court().sources[spots[0].source].name
}

fn percents(own: Int, similar: Int?) -> Comparison {
  Comparison {
    own: Rate { complained: own, served: 100 },
    similar: similar.map(complained => Rate { complained, served: 100 }),
  }
}

test "a stack stands out by its lead over similar ones, not by its own rate or its ratio" {
  expect first_of(percents(60, 50), percents(30, 10)) == "S2"
  expect first_of(percents(10, 1), percents(30, 10)) == "S2"
  expect first_of(percents(10, 50), percents(10, 20)) == "S2"
}

test "the only one of a kind ranks as if it were average, whatever its own rate" {
  alone = percents(each(2, 100), none)
  expect first_of(alone, percents(21, 20)) == "S2"
  expect first_of(percents(19, 20), alone) == "S2"

  // It ties with an average one, so the ids decide.
  expect first_of(alone, percents(20, 20)) == "S1"
  expect first_of(percents(20, 20), alone) == "S1"
}

test "equal leads tie, even where subtracting the rates as floats would tell them apart" {
  expect first_of(percents(30, 10), percents(20, 0)) == "S1"
  expect first_of(percents(20, 0), percents(30, 10)) == "S1"
}

test "the first ticket's id settles a tie, and not the number of calls" {
  expect ranked([
    "a 0 East 5 A backflow",
    "b 0 East 1 A backflow",
    "c 0 East 2 A backflow",
    "d 0 East 2 A backflow",
    "e 0 East 6 A backflow",
  ]) == ["a e", "b c d"]
}
