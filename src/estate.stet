// The estate as it's built: its towers, floors and flats, and the stacks and walls that they share.
import ./naming { Names }

// Where a flat is. `level` counts floors from the bottom of the tower, so it has no gaps even if
// the floors' numbers do. A `column` is a flat's letter: the flats that are above one another.
pub data Flat { tower: Size, level: Size, column: Size }

pub data Tower {
  name: Text,
  floors: Names,
  columns: Names,
  columns_by_level: List<List<Size>>,  // the flats that each floor really has
}

pub fn Tower.has_flat(self, level: Size, column: Size) -> Bool {
  @columns_by_level[level].has(column)
}

// A floor is printed as "12/F", whether the layout says 12 or 12/F.
pub fn Tower.floor_name(self, level: Size) -> Text {
  "{@floors.list[level].trim_suffix("/F").trim_suffix("/f")}/F"
}

pub type Form = stack | wall

// A pipe stack or an outside wall: something that flats share, and that a leak may come from.
pub data Source {
  name: Text,
  form: Form,
  kind: Text,
  problems: List<Text>,  // what a fault in it may cause, each as its `name_key`
  tower: Size,
  columns: List<Size>,  // for a wall, in their order along it
  lowest: Size,
  highest: Size,
}

pub fn Source.passes(self, level: Size) -> Bool { @lowest <= level <= @highest }

pub fn Source.serves(self, flat: Flat) -> Bool {
  flat.tower == @tower and @passes(flat.level) and @columns.has(flat.column)
}

pub fn Tower.flats_served_by(self, source: Source) -> Int {
  @columns_by_level[source.lowest..=source.highest].sum(
    columns => columns.count(column => source.columns.has(column))
  )
}

pub data Estate { name: Text, tower_names: Names, towers: List<Tower>, sources: List<Source> }

// The positions in `sources` of a tower's stacks and walls.
pub fn Estate.sources_in(self, tower: Size) -> List<Size> {
  List<Size>
    .filled_by(@sources.size, index => index)
    .filter(index => @sources[index].tower == tower)
}

// A flat's name within its tower, such as "12/F A".
pub fn Estate.flat_name(self, flat: Flat) -> Text {
  tower = @towers[flat.tower]
  "{tower.floor_name(flat.level)} {tower.columns.list[flat.column]}"
}
