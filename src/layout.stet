// Reads the layout file, and checks that everything in it refers to something that exists.
import json { Json }
import ./estate { Estate, Form, Source, Tower }
import ./naming { Name, Names, clean_name, name_key, without_marks }
import ./refusal { Refusal }

type NameList = List<Name> where it.size > 0, "can't be empty"

data EstateEntry { estate: Name, kinds: List<KindEntry>, towers: List<TowerEntry> }
data KindEntry { name: Name, problems: NameList }

data TowerEntry {
  name: Name,
  floors: NameList,
  flats: NameList,
  flats_on: Map<Text, List<Name>> = Map(),
  stacks: List<SourceEntry> = [],
  walls: List<SourceEntry> = [],
}

data SourceEntry { name: Name, kind: Name, flats: NameList, from: Name?, to: Name? }

EstateEntry is Json

data Kinds { names: Names, problems: List<List<Text>> }

pub fn parse(text: Str) -> Estate {
  entry = json.decode_strict<EstateEntry>(text) catch e { fail Refusal("{e}") }
  kinds = Kinds {
    names: unique_names("kind", entry.kinds.map(kind => kind.name)),
    problems: entry.kinds.map(kind => kind.problems.map(problem => name_key(problem))),
  }

  tower_names = unique_names("tower", entry.towers.map(tower => tower.name))
  var towers = List<Tower>(), sources = List<Source>()
  for index, tower_entry in entry.towers {
    within(tower_entry.name, () => {
      tower = build_tower(tower_entry)
      sources.append(build_sources(tower_entry, tower, index, kinds))
      towers.push(tower)
    })
  }

  Estate { name: clean_name(entry.estate), tower_names, towers, sources }
}

fn build_tower(entry: TowerEntry) -> Tower {
  // A floor's level is its place in the layout's list, whatever its name is.
  claim if succeeds {
    every level, name in entry.floors { result.floors.find(name) == level }
  }

  floors = unique_names("floor", entry.floors)
  columns = unique_names("flat", entry.flats)
  var columns_by_level = List.filled(floors.list.size, find_columns(columns, entry.flats))
  within("flats_on", () => {
    _ = unique_names("floor", entry.flats_on.keys())
    for floor, flats in entry.flats_on {
      columns_by_level[find("floor", floors, floor)] = find_columns(columns, flats)
    }
  })

  Tower { name: clean_name(entry.name), floors, columns, columns_by_level }
}

fn build_sources(entry: TowerEntry, tower: Tower, index: Size, kinds: Kinds) -> List<Source> {
  entries = entry.stacks + entry.walls
  _ = unique_names("stack or wall", entries.map(source => source.name))
  var sources = List<Source>()
  for at, source in entries {
    form: Form = if at < entry.stacks.size { :stack } else { :wall }
    within(source.name, () => sources.push(build_source(source, form, tower, index, kinds)))
  }

  sources
}

fn build_source(entry: SourceEntry, form: Form, tower: Tower, index: Size, kinds: Kinds) -> Source {
  kind = find("kind", kinds.names, entry.kind)
  floors = tower.floors
  source = Source {
    name: clean_name(entry.name),
    form,
    kind: kinds.names.list[kind],
    problems: kinds.problems[kind],
    tower: index,
    columns: find_columns(tower.columns, entry.flats),
    lowest: if entry.from is some(floor) { find("floor", floors, floor) } else { 0 },
    highest: if entry.to is some(floor) {
      find("floor", floors, floor)
    } else {
      floors.list.size - 1
    },
  }

  if source.lowest > source.highest { fail Refusal(`"from" is above "to"`) }
  if tower.flats_served_by(source) == 0 { fail Refusal("it serves no flat") }
  source
}

fn find_columns(columns: Names, flats: [Text]) -> List<Size> {
  unique_names("flat", flats).list.map(flat => find("flat", columns, flat))
}

fn find(what: Str, names: Names, name: Str) -> Size {
  names.find(name) else fail Refusal("there is no {what} \"{without_marks(name)}\"")
}

fn unique_names(what: Str, list: [Text]) -> Names {
  claim if succeeds {
    every position, name in list { result.find(name) == position }
  }

  var names = Names.new()
  for at, name in list {
    invariant names.list.size == at

    if not names.add(name) {
      fail Refusal("{what} \"{without_marks(name)}\" is listed twice")
    }
  }

  names
}

// Says where in the file a failure of `step` was.
fn within(place: Str, step: fn() fails Refusal) {
  step() catch e {
    fail Refusal { messages: e.messages.map(message => "{without_marks(place)}: {message}") }
  }
}
