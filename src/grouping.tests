import ./fixtures { court, ids, tickets_of, usual_reach }

fn grouped(name: Str, lines: [Text], reach: Reach = usual_reach) -> Text {
  built = court()
  source = built.sources.first_where(each => each.name == name) else panic("East has it")
  linked_groups(source, tickets_of(lines), reach).map(ids).join(" | ")
}

test "floors 3 and 5 are neighbors when there's no 4" {
  expect grouped("S1", ["a 0 East 3 A ceiling", "b 1 East 5 A ceiling"]) == "a b"
  expect grouped("S1", ["a 0 East 1 A ceiling", "b 1 East 3 A ceiling"]) == "a | b"
}

test "floors 6 and 7 aren't neighbors when a refuge floor is between them" {
  lines: List<Text> = ["a 0 East 6 A ceiling", "b 1 East 7 A ceiling"]
  expect grouped("S1", lines) == "a | b"
  expect grouped("S1", lines, Reach { ..usual_reach, floors: 2 }) == "a b"
}

test "the last day of the reach counts, and the next doesn't" {
  expect grouped("S1", ["a 0 East 1 A ceiling", "b 30 East 2 A ceiling"]) == "a b"
  expect grouped("S1", ["a 0 East 1 A ceiling", "b 31 East 2 A ceiling"]) == "a | b"
}

test "a later complaint joins the groups above and below it" {
  expect grouped("S1", ["a 0 East 1 A ceiling", "b 9 East 3 B backflow", "c 30 East 2 A ceiling"])
    == "a b c"
}

test "a wall only joins flats that are next to each other along it" {
  expect grouped("North", ["a 0 East 1 B window", "b 0 East 1 C window"]) == "a | b"
  expect grouped("North", ["a 0 East 1 A window", "b 0 East 2 C window"]) == "a b"
}

test "a stack leaves out other towers, flats, floors and problems" {
  expect grouped("S1", ["a 0 West 1 A ceiling", "b 0 East 1 C ceiling", "c 0 East 1 A window"])
    == ""
  expect grouped("F1", ["a 0 East 5 B ceiling", "b 0 East 6 B ceiling"]) == "a"
}
