import ./fixtures { court, ids, tickets_of, usual_reach }

fn found(lines: [Text], reach: Reach = usual_reach) -> List<Text> {
  built = court()
  find(built, tickets_of(lines), reach)
    .map(spot => "{built.sources[spot.source].name}: {ids(spot.tickets)}")
}

test "one flat that calls every day makes no hot spot" {
  calls = List.filled_by(200, number => "t{number} {number} East 2 B ceiling")
  expect found(calls) == []
  expect found(calls + ["far 5 East 6 B ceiling", "late 230 East 3 B ceiling"]) == []
}

test "a ticket that two sources could explain goes to more flats, not to more calls" {
  expect found([
    "a 0 East 2 B damp",
    "b 1 East 2 C ceiling",
    "c 2 East 2 C ceiling",
    "d 3 East 2 C ceiling",
    "e 4 East 1 B window",
    "f 5 East 1 A window",
  ]) == ["North: a e f"]
}

test "what's left of a group stays a hot spot if it still has two linked flats" {
  expect found([
    "a 0 East 2 B damp",
    "b 1 East 2 C damp",
    "c 2 East 3 C ceiling",
    "e 4 East 1 B window",
    "f 5 East 3 B window",
    "g 5 East 5 B window",
  ]) == ["North: a e f g", "F1: b c"]
}

test "a group falls apart if it loses the ticket that held it together" {
  expect found([
    "a 0 East 2 C ceiling",
    "b 1 East 3 B damp",
    "c 2 East 5 C ceiling",
    "e 4 East 1 B window",
    "f 5 East 2 B window",
    "g 5 East 5 B window",
  ]) == ["North: b e f g"]
}

test "a tie goes to the first in the layout, and the other is named too" {
  list = tickets_of(["a 0 East 2 B ceiling", "b 0 East 3 B ceiling"])
  [spot] = find(court(), list, usual_reach) else panic("one hot spot")
  expect spot.source == 0 and spot.other_fits(court(), usual_reach) == [2]
}

test "a wall isn't named too if the flats are apart along it" {
  list = tickets_of(["a 0 East 2 B damp", "b 0 East 2 C damp"])
  [spot] = find(court(), list, usual_reach) else panic("one hot spot")
  expect spot.source == 2 and spot.other_fits(court(), usual_reach) == []
}

// The rest is a slow model of East, which shares nothing with the program.
table Floor | label: Str | height: Int {
  first     | "1"        | 0
  second    | "2"        | 1
  third     | "3"        | 2
  fifth     | "5"        | 3
  sixth     | "6"        | 4
  seventh   | "7"        | 6
}

table Letter | along_wall: Int {
  a          | 1
  b          | 0
  c          | 2
}

type Problem = ceiling | damp | window | backflow | lock
type Day = Int where 0 <= it <= 12
type Gap = Int where 0 <= it <= 6

data Call { day: Day, floor: Floor, letter: Letter, problem: Problem }
  where not (floor == :seventh and letter == :b)

table Cause | label: Str {
  soil_1    | "S1"
  soil_2    | "S2"
  flush     | "F1"
  north     | "North"
}

fn Cause.fits(self, call: Call) -> Bool {
  match self {
    :soil_1 => call.letter != :c and call.problem is :ceiling | :backflow
    :soil_2 => call.letter == :c and call.problem is :ceiling | :backflow
    :flush => call.letter != :a and 1 <= call.floor.height <= 3 and call.problem is :ceiling | :damp
    :north => call.problem is :window | :damp
  }
}

fn Cause.links(self, a: Call, b: Call, reach: Reach) -> Bool {
  @fits(a)
    and @fits(b)
    and (a.day - b.day).abs() <= reach.days
    and (a.floor.height - b.floor.height).abs() <= reach.floors
    and (self != :north or (a.letter.along_wall - b.letter.along_wall).abs() <= 1)
}

fn Cause.spread(self, start: Int, free: [Int], calls: [Call], reach: Reach) -> List<Int> {
  var group: List<Int> = [start], done = 0
  while done < group.size {
    for other in free {
      if @links(calls[group[done]], calls[other], reach) { group.push_unique(other) }
    }

    done += 1
  }

  group.sorted_by(at => (calls[at].day, at))
}

fn modeled(calls: [Call], reach: Reach) -> List<Text> {
  var free = List<Int>.filled_by(calls.size, at => at), spots = List<Text>()
  loop {
    var best = List<Int>(), best_flats = 0, best_complaints = 0, best_cause = Cause.soil_1
    for cause in Cause.all {
      for start in free {
        group = cause.spread(start, free, calls, reach)
        flats = Set.of(group.map(at => (calls[at].floor, calls[at].letter))).size
        complaints =
          Set.of(group.map(at => (calls[at].floor, calls[at].letter, calls[at].problem))).size
        if flats > best_flats or (flats == best_flats and complaints > best_complaints) {
          (best, best_flats, best_complaints, best_cause) = (group, flats, complaints, cause)
        }
      }
    }

    if best_flats < 2 { return spots }
    spots.push("{best_cause.label}: {best.map(at => at.zero_pad(4)).join(" ")}")
    free.retain(at => not best.has(at))
  }
}

test "the hot spots are those of a slow model" (calls: List<Call>, days: Gap, floors: Gap) {
  reach = Reach { days, floors }
  lines = List.filled_by(calls.size, at => {
    call = calls[at]
    "{at.zero_pad(4)} {call.day} East {call.floor.label} {call.letter.name} {call.problem.name}"
  })

  expect found(lines, reach).sorted() == modeled(calls, reach).sorted()
  expect found(lines.reversed(), reach) == found(lines, reach)
}
