import ./fixtures { ids, tickets_of }

fn found(lines: [Text]) -> List<Text> {
  find(tickets_of(lines), 365, _ => true)
    .map(repeat => "{repeat.repair.id} {repeat.ticket.id} {repeat.days_lasted()}")
}

test "the days count from the repair, up to the last one allowed" {
  expect found(["a 0 East 1 A damp 10", "b 375 East 1 A damp"]) == ["a b 365"]
  expect found(["a 0 East 1 A damp 10", "b 376 East 1 A damp"]) == []
}

test "a call before the repair, or on its day, isn't a repeat" {
  expect found(["a 0 East 1 A damp 10", "b {each(0, 9, 10)} East 1 A damp"]) == []
  expect found(["a 0 East 1 A damp", "b 20 East 1 A damp"]) == []
  expect found(["a 0 East 1 A damp 0"]) == []
}

test "another flat or problem isn't a repeat" {
  other = each("West 1 A damp", "East 2 A damp", "East 1 B damp", "East 1 A window")
  expect found(["a 0 East 1 A damp 1", "b 5 {other}"]) == []
}

test "a repair fails once, however many calls come before and after it" {
  expect found([
    "a 0 East 1 A damp 5",
    "b 1 East 1 A damp 5",
    "c 20 East 1 A damp",
    "d 21 East 1 A damp",
  ]) == ["b c 15"]
}

test "the latest repair is blamed, even if its ticket is the older one" {
  expect found(["a 0 East 1 A damp 9", "b 1 East 1 A damp 2", "c 20 East 1 A damp"]) == ["a c 11"]
}

fn covered(lines: [Text]) -> List<Text> {
  find(tickets_of(lines), 365, _ => true).map(repeat => ids(repeat.calls()))
}

test "a repair on the day of the first call ends the repeat with that day" {
  expect covered([
    "a 0 East 1 A damp 1",
    "b 5 East 1 A damp 5",
    "c 5 East 1 A damp",
    "d 6 East 1 A damp",
  ]) == ["b c", "d"]
}

test "the next repair may be on a ticket from before the repeat" {
  expect covered([
    "a 0 East 1 A damp 9",
    "b 1 East 1 A damp 2",
    "c 5 East 1 A damp 30",
    "d 9 East 1 A damp",
    "e 10 East 1 A damp",
  ]) == ["c d", "e"]
}

test "calls that come too long after a repair don't join the repeat before it" {
  expect covered([
    "a 0 East 1 A damp 1",
    "b 5 East 1 A damp 6",
    "c 400 East 1 A damp",
    "d 401 East 1 A damp",
  ]) == ["b"]
}

test "the flat with the most repeats is first" {
  expect found([
    "a 0 West 1 A lock 0",
    "b 1 West 1 A lock",
    "c 2 East 1 A damp 3",
    "d 5 East 1 A damp 6",
    "e 9 East 1 A damp",
  ]) == ["c d 2", "d e 3", "a b 1"]
}
