// Two stray quotes, such as ditto marks in a column of remarks, make one valid CSV cell of all
// that's between them. This tells such a cell from a real remark of several lines.
import time { Date }
import ./estate { Estate }

// A ticket has eight columns, so a line with fewer cells is taken for a remark.
const min_cells = 8

// `headings` are those of the tickets' file, each as its `name_key`.
pub fn hide_a_ticket(row: [Text], headings: [Text], built: Estate) -> Bool {
  row.any(cell => {
    is_between_ditto_marks(cell)
      or rows_inside(cell).any(cells => looks_like_a_ticket(cells, headings, built))
  })
}

// A ditto mark is alone in its cell, so it's next to a comma or a line break.
fn is_between_ditto_marks(cell: Str) -> Bool {
  cell.bytes.first() is some(',' | '\r' | '\n')
    and cell.bytes.last() is some(',' | '\n')
    and rows_inside(cell).last() is some(cells)
    and cells.size >= min_cells
}

// If its quotes are stray, a cell holds the end of one row, then any whole rows, and then the start
// of another. That start and that end make up one more row.
fn rows_inside(cell: Str) -> List<List<Text>> {
  (end, some(rest)) = cell.cut('\n') else return []
  "{rest}{end}".split('\n').map(line => line.split(',').map(part => "{part.trim()}"))
}

// Either its date or its flat is enough, since the row may have a mistake of its own.
fn looks_like_a_ticket(cells: [Text], headings: [Text], built: Estate) -> Bool {
  if cells.size < min_cells { return false }
  if cells_under("reported", cells, headings).any(cell => Date.read(cell) is not none) {
    return true
  }

  towers = cells_under("tower", cells, headings).filter_map(name => built.tower_names.find(name))
  towers.any(index => {
    tower = built.towers[index]
    cells_under("floor", cells, headings).any(name => tower.floors.find(name) is not none)
      and cells_under("flat", cells, headings).any(name => tower.columns.find(name) is not none)
  })
}

// Counts from both ends of the row, in case it has too many cells or too few.
fn cells_under(heading: Str, cells: [Text], headings: [Text]) -> List<Text> {
  column = headings.find(heading) else panic("the header was checked")
  [column, column + cells.size - headings.size].filter_map(at => cells.get(at))
}
