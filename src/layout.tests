import ./estate { Flat }
import ./fixtures { court, layout_text, map_layout_names }

test "floors are numbered by their physical order" {
  floors = court().towers[0].floors
  expect floors.find("3") == 2 and floors.find("5") == 3
  expect floors.find("4") is none
  expect floors.find(" r ") == 5
}

test "a stack serves its own flats, on the floors that it passes" {
  flush = court().sources[2]
  level = each(0..7)
  expect flush.serves(Flat { tower: 0, level, column: 1 }) == (1 <= level <= 3)
  expect not flush.serves(Flat { tower: 0, level, column: 0 })
  expect not flush.serves(Flat { tower: 1, level, column: 1 })
}

test "only flats that exist are counted as served" {
  built = court()
  served = built.sources.map(source => built.towers[source.tower].flats_served_by(source))
  expect served == [11, 6, 6, 17, 2]
}

test "spaces around a name make no difference, wherever it is in the layout" {
  expect parse(map_layout_names(layout_text, name => " {name}\u{3000}")) == court()
}

test "a flat's address has its floor's name, and then /F just once" {
  floor = each("12", "12A", "G", "F", "天台")
  suffix = each("", "/F", "/f")
  built = parse(layout_text.replace(`"3"`, "\"{floor}{suffix}\""))
  expect built.flat_name(Flat { tower: 0, level: 2, column: 1 }) == "{floor}/F B"
}

fn refusal(before: Str, after: Str) -> Text {
  _ = parse(layout_text.replace(before, after)) catch e { return e.messages.join("\n") }
  "accepted"
}

test "a name that's repeated is refused" {
  expect refusal(`"West"`, `"east"`) == `tower "east" is listed twice`
  expect refusal(`"name": "flush"`, `"name": "soil"`) == `kind "soil" is listed twice`
  expect refusal(`"3", "5"`, `"3", "3"`) == `East: floor "3" is listed twice`
  expect refusal(`"North"`, `"S2"`) == `East: stack or wall "S2" is listed twice`
  expect refusal(`["C"]`, `["C", "c"]`) == `East: S2: flat "c" is listed twice`
  expect refusal(`"R": []`, `"R": [], "r": []`) == `East: flats_on: floor "r" is listed twice`
}

test "a name that refers to nothing is refused" {
  expect refusal(`"to": "5"`, `"to": "4"`) == `East: F1: there is no floor "4"`
  expect refusal(`["C"]`, `["D"]`) == `East: S2: there is no flat "D"`
  expect refusal(`"Soil"`, `"gas"`) == `West: S1: there is no kind "gas"`
  expect refusal(`"R": []`, `"4": []`) == `East: flats_on: there is no floor "4"`
}

test "a stack has to serve a flat" {
  expect refusal(`"from": "2"`, `"from": "6"`) == `East: F1: "from" is above "to"`
  expect refusal(`"2", "to": "5"`, `"R", "to": "R"`) == "East: F1: it serves no flat"
  expect refusal(`["C"]`, `[]`).contains("can't be empty")
}

test "a misspelled field or an unprintable name is refused" {
  expect refusal(`"walls"`, `"wall"`).contains("wall isn't allowed here")
  expect refusal(`"West"`, each(`" "`, `"\u001b[2J"`, `"a\nb"`)).contains("can't be blank or have")
}
