// How ids and names are cleaned and compared, in all three files.
import unicode

// Names are printed in the report, so they can't hold anything that a terminal would act on.
pub type Name = Text where is_name(it), "can't be blank or have control characters"

pub fn is_name(text: Str) -> Bool {
  shown = without_marks(text)
  not unicode.trim(shown).is_empty() and not shown.chars.any(c => c.is_unsafe_to_print())
}

// Drops the invisible marks, such as a byte-order mark or a zero-width space. None is ASCII.
pub fn without_marks(text: Str) -> Text {
  if text.is_ascii() { return text }
  var shown = ""
  for c in text.chars {
    if not unicode.is_default_ignorable(c) { shown.push_char(c) }
  }

  shown
}

// An id or a name as it's printed. The marks go first, since there may be spaces behind them.
pub fn clean_name(text: Str) -> Text { unicode.trim(without_marks(text)) }

// An id or a name as it's compared. `unicode.name_key` alone would keep the marks.
pub fn name_key(text: Str) -> Text { unicode.name_key(without_marks(text)) }

// A list of different names, in which case, surrounding spaces and invisible marks don't count.
pub type Names { pub readonly list: List<Text> = [], positions: Map<Text, Size> = Map() }

pub fn Names.new() -> Names { Names {} }

// Returns false if the name is already there.
pub fn Names.add(edit self, name: Str) -> Bool {
  claim result == ((old self).find(name) is none)
  claim if result {
    @find(name) == old @list.size and @list.size == old @list.size + 1
  }

  claim every other: Text {
    if (old self).find(other) is some(position) { @find(other) == position }
  }

  if @find(name) is not none { return false }
  @positions[name_key(name)] = @list.size
  @list.push(clean_name(name))
  true
}

pub fn Names.find(self, name: Str) -> Size? { @positions.get(name_key(name)) }
