// The estate as it's built: its towers, floors and flats, and the stacks and walls that they share.
import unicode

// Names are printed in the report, so they can't hold anything that a terminal would act on.
pub type Name = Text where is_name(it), "can't be blank or have control characters"

pub fn is_name(text: Str) -> Bool {
  shown = without_marks(text)
  not unicode.trim(shown).is_empty() and not shown.chars.any(c => c.is_unsafe_to_print())
}

// Drops the invisible marks, such as a byte-order mark or a zero-width space. None is ASCII.
pub fn without_marks(text: Str) -> Text {
  if text.is_ascii() { return text }
  var shown = ""
  for c in text.chars {
    if not unicode.is_default_ignorable(c) { shown.push_char(c) }
  }

  shown
}

// An id or a name as it's printed. The marks go first, since there may be spaces behind them.
pub fn clean_name(text: Str) -> Text { unicode.trim(without_marks(text)) }

// An id or a name as it's compared. `unicode.name_key` alone would keep the marks.
pub fn name_key(text: Str) -> Text { unicode.name_key(without_marks(text)) }

// A list of different names, in which case, surrounding spaces and invisible marks don't count.
pub type Names { pub readonly list: List<Text> = [], positions: Map<Text, Size> = Map() }

pub fn Names.new() -> Names { Names {} }

// Returns false if the name is already there.
pub fn Names.add(edit self, name: Str) -> Bool {
  claim result == ((old self).find(name) is none)
  claim if result {
    @find(name) == old @list.size and @list.size == old @list.size + 1
  }

  claim every other: Text {
    if (old self).find(other) is some(position) { @find(other) == position }
  }

  if @find(name) is not none { return false }
  @positions[name_key(name)] = @list.size
  @list.push(clean_name(name))
  true
}

pub fn Names.find(self, name: Str) -> Size? { @positions.get(name_key(name)) }

// Where a flat is. `level` counts floors from the bottom of the tower, so it has no gaps even if
// the floors' numbers do. A `column` is a flat's letter: the flats that are above one another.
pub data Flat { tower: Size, level: Size, column: Size }

pub data Tower {
  name: Text,
  floors: Names,
  columns: Names,
  columns_by_level: List<List<Size>>,  // the flats that each floor really has
}

pub fn Tower.has_flat(self, level: Size, column: Size) -> Bool {
  @columns_by_level[level].has(column)
}

// A floor is printed as "12/F", whether the layout says 12 or 12/F.
pub fn Tower.floor_name(self, level: Size) -> Text {
  "{@floors.list[level].trim_suffix("/F").trim_suffix("/f")}/F"
}

pub type Form = stack | wall

// A pipe stack or an outside wall: something that flats share, and that a leak may come from.
pub data Source {
  name: Text,
  form: Form,
  kind: Text,
  problems: List<Text>,  // what a fault in it may cause, each as its `name_key`
  tower: Size,
  columns: List<Size>,  // for a wall, in their order along it
  lowest: Size,
  highest: Size,
}

pub fn Source.passes(self, level: Size) -> Bool { @lowest <= level <= @highest }

pub fn Source.serves(self, flat: Flat) -> Bool {
  flat.tower == @tower and @passes(flat.level) and @columns.has(flat.column)
}

pub fn Tower.flats_served_by(self, source: Source) -> Int {
  @columns_by_level[source.lowest..=source.highest].sum(
    columns => columns.count(column => source.columns.has(column))
  )
}

pub data Estate { name: Text, tower_names: Names, towers: List<Tower>, sources: List<Source> }

// The positions in `sources` of a tower's stacks and walls.
pub fn Estate.sources_in(self, tower: Size) -> List<Size> {
  List<Size>
    .filled_by(@sources.size, index => index)
    .filter(index => @sources[index].tower == tower)
}

// A flat's name within its tower, such as "12/F A".
pub fn Estate.flat_name(self, flat: Flat) -> Text {
  tower = @towers[flat.tower]
  "{tower.floor_name(flat.level)} {tower.columns.list[flat.column]}"
}
