import ./fixtures { court, day, tickets_of, usual_reach, works_of }

const two_flats: List<Text> = ["a 10 East 3 A backflow", "b 12 East 5 A backflow"]

// The tickets make one hot spot on S1. It's quiet after 5 days, and a work has to hold for 10.
fn status(calls: [Text], done: [Text], today: Int = 15) -> Status {
  [spot] = hot_spots.find(court(), tickets_of(calls), usual_reach) else panic("one hot spot")
  timing = Timing { repeat_days: 10, quiet_days: 5, counted_to: day(today) }
  standing_of(spot, works_of(done), timing).status
}

test "a work answers the calls on its floors, up to and including its last day" {
  expect status(two_flats, ["S1 3 5 0 12"]) == :repaired
  expect status(two_flats, ["S1 1 3 0 10", "S1 5 7 0 12"]) == :repaired
  expect status(two_flats, [each("S1 3 5 0 11", "S1 1 3 0 12", "S1 5 7 0 12")]) == :watch
}

test "a repair inside a flat doesn't answer its call" {
  expect status(two_flats.map(call => "{call} 13"), []) == :open
}

test "a hot spot is ordered only if every waiting ticket has an unfinished work" {
  expect status(two_flats, ["S1 5 5 0", each("S1 3 3 0", "S1 3 3 0 10")]) == :ordered
  expect status(two_flats, ["S1 5 5 0"]) == :open
}

test "only a hot spot that's neither repaired nor ordered goes quiet" {
  expect status(two_flats, [], today: 17) == :open
  expect status(two_flats, [], today: 18) == :quiet
  expect status(two_flats, [each("S1 3 5 0 9", "S1 3 5 0 11")], today: 18) == :quiet
  expect status(two_flats, ["S1 3 5 0"], today: 18) == :ordered
  expect status(two_flats, ["S1 3 5 0", "S1 3 5 0 12"], today: 18) == :repaired
}

test "a hot spot came back if two flats on a work's floors called soon enough after it" {
  expect status(two_flats, [each("S1 3 5 0 2", "S1 3 5 0 9")]) == :came_back
  expect status(two_flats, [each("S1 3 5 0 1", "S1 3 3 0 9")]) == :open
  expect status(two_flats, ["S1 3 3 0 9", "S1 5 5 0 9"]) == :open
  expect status(two_flats + ["c 11 East 3 B backflow"], ["S1 3 3 0 9"]) == :came_back
}

test "one flat's calls about several problems don't make a hot spot come back" {
  calls = two_flats + ["c 11 East 3 A ceiling", "d 12 East 3 A backflow"]
  expect status(calls, ["S1 3 3 0 9"]) == :open
}

test "a hot spot that came back is only watched once just one flat is waiting" {
  expect status(two_flats, ["S1 3 5 0 9", "S1 3 3 10 11"]) == :watch
}
