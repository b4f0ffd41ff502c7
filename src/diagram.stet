// Draws a tower in text, with a row for each floor, and a column for each flat, stack and wall.
import unicode { Align }
import ./estate { Estate, Form, Source, Tower }
import ./findings { Findings }
import ./money { money }
import ./tickets { Ticket, total_cost }

pub const legend = """
  Under a flat:           its number of tickets, . for none, blank if there's no such flat
  Under a stack or wall:  #1 where hot spot 1 is, and otherwise | for a stack and : for a wall
  Under HK$:              what the floor's tickets cost
  """

pub fn draw(built: Estate, index: Size, found: Findings) -> Text {
  tower = built.towers[index]
  sources = built.sources_in(index)
  by_level =
    found.tickets.filter(ticket => ticket.flat.tower == index).group_by(ticket => ticket.flat.level)

  source_names = sources.map(source => built.sources[source].name)
  var rows: List<List<Text>> = [row("Floor", tower.columns.list, source_names, "HK$")]
  for level in reverse 0..tower.floors.list.size {
    here: List<Ticket> = by_level.get(level) else []
    rows.push(
      row(
        tower.floors.list[level],
        List.filled_by(tower.columns.list.size, column => flat_cell(tower, level, column, here)),
        sources.map(
          source => source_cell(built.sources[source], level, ranks_on(source, here, found))
        ),
        if here.is_empty() { "" } else { money(total_cost(here)) },
      )
    )
  }

  var alignments = List.filled(rows[0].size, Align.left)
  alignments[0] = :right
  alignments[alignments.size - 1] = :right
  unicode.format_table(rows, alignments)
}

// The empty cell sets the flats apart from the stacks and walls.
fn row(floor: Str, flats: [Text], sources: [Text], cost: Str) -> List<Text> {
  var cells: List<Text> = [floor]
  cells.extend(flats)
  cells.push("")
  cells.extend(sources)
  cells.push(cost)
  cells
}

fn flat_cell(tower: Tower, level: Size, column: Size, on_floor: [Ticket]) -> Text {
  if not tower.has_flat(level, column) { return "" }
  count = on_floor.count(ticket => ticket.flat.column == column)
  if count == 0 { "." } else { "{count}" }
}

// A floor can be in several of a source's hot spots, at different times.
fn ranks_on(source: Size, on_floor: [Ticket], found: Findings) -> List<Size> {
  ranks = on_floor.filter_map(ticket => found.ranks_by_id.get(ticket.id))
  Set.of(ranks).keys().filter(rank => found.spots[rank - 1].source == source).sorted()
}

fn source_cell(source: Source, level: Size, ranks: [Size]) -> Text {
  if not source.passes(level) { return "" }
  if ranks.is_empty() { return stroke(source.form) }
  ranks.map(rank => "#{rank}").join(",")
}

table stroke(form: Form) -> Str {
  :stack => "|"
  :wall  => ":"
}
