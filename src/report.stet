// Words the findings for the estate's committee.
import unicode { Align }
import ./actions { Action }
import ./diagram
import ./estate { Estate, Source }
import ./findings { Findings }
import ./money { money }
import ./progress { Comeback, Outcome, Progress }
import ./rates { Comparison, Rate }
import ./repeats { Repeat }
import ./statuses { Status }
import ./tickets { Ticket, total_cost }

// `assessed` is none without --works.
pub fn render(built: Estate, found: Findings, assessed: Progress?, merged_rows: Size) -> Text {
  var sections: List<Text> = [summary(built, found, merged_rows)]
  if assessed is some(each) {
    sections += [action_section(built, each), works_section(built, each)]
  }

  sections += [
    hot_spot_section(built, found, assessed),
    repeat_section(built, found),
    rate_section(built, found),
    tower_section(built, found),
  ]
  sections.join("\n")
}

fn summary(built: Estate, found: Findings, merged_rows: Size) -> Text {
  var text = heading("{built.name}: leak hot spots")
  if merged_rows > 0 {
    text += "Merged into a ticket with the same id: {merged_rows.with_noun("row", "rows")}.\n"
  }

  if found.outside_period > 0 {
    text += "Outside the chosen dates: {found.outside_period.with_noun("ticket", "tickets")}.\n"
  }

  if found.tickets.is_empty() { return text + "There are no tickets to report on.\n" }

  text += "Tickets reported {date_span(found.tickets)}.\n\n"
  text += columns(
    ["", "Tickets", "HK$"],
    [:left, :right, :right],
    [
      totals_row("In hot spots", found.spots.flat_map(spot => spot.tickets)),
      totals_row("Separate complaints", found.separate),
      totals_row("Not from a stack or wall", found.unexplained),
      totals_row("Total", found.tickets),
    ],
  )

  unbilled = found.tickets.count(ticket => ticket.cost is none)
  if unbilled > 0 {
    text += "\nNot billed yet: {unbilled.with_noun("ticket", "tickets")}.\n"
  }

  // Naming these lets the office notice a misspelled problem, or a pipe that the layout lacks.
  if not found.unexplained.is_empty() {
    problems = found.unexplained
      .group_by(ticket => ticket.problem)
      .map((problem, list) => "{problem} ({list.size})")
    text += "\nNot from a stack or wall in the layout: {problems.sorted().join(", ")}.\n"
  }

  text
}

fn totals_row(label: Str, list: [Ticket]) -> List<Text> {
  [label, "{list.size}", money(total_cost(list))]
}

fn action_section(built: Estate, assessed: Progress) -> Text {
  var text = heading("Action list")
  list = assessed.action_list else return "{text}There are no hot spots.\n"

  days = list.timing.quiet_days.with_noun("day", "days")
  text += "Quiet means no call for more than {days}, counted to {list.timing.counted_to}.\n\n"
  text + columns(
    ["Tower", "Name", "Kind", "Hot spots", "HK$", "Status", "Flats waiting", "Last call", "See"],
    [:left, :left, :left, :right, :right, :left, :right],
    list.rows.map(action => action_row(built, action)),
  )
}

fn action_row(built: Estate, action: Action) -> List<Text> {
  source = built.sources[action.source]
  [
    built.towers[source.tower].name,
    source.name,
    source.kind,
    "{action.spot_count}",
    money(action.cost),
    action.status.label,
    "{action.flats_waiting}",
    "{action.last_call}",
    action.ranks.map(rank => "#{rank}").join(","),
  ]
}

fn works_section(built: Estate, assessed: Progress) -> Text {
  var text = heading("Shared works")
  if assessed.ordered_later > 0 {
    text += "Ordered after the chosen dates: {assessed.ordered_later.with_noun("work", "works")}.\n"
  }

  if assessed.outcomes.is_empty() { return text + "There are no works to report on.\n" }

  text += "Works on the stacks and walls themselves, and the hot spots that came back after them.\n"
  text += "\n" + columns(
    ["Work", "Tower", "Name", "Floors", "Ordered", "Finished", "HK$", "Came back"],
    [:left, :left, :left, :left, :left, :left, :right],
    assessed.outcomes.map(outcome => work_row(built, outcome)),
  )

  if assessed.outcomes.any(outcome => outcome.came_back.any(named => named.is_elsewhere)) {
    text += "\nA ? marks a hot spot on another stack or wall, "
    text += "whose tickets fit the work's just as well.\n"
  }

  cost = assessed.outcomes.sum(outcome => outcome.work.billed())
  text + "\nThese works cost HK${money(cost)}, which isn't in the totals above.\n"
}

fn work_row(built: Estate, outcome: Outcome) -> List<Text> {
  work = outcome.work
  source = built.sources[work.source]
  tower = built.towers[source.tower]
  (lowest, highest) = (tower.floor_name(work.lowest), tower.floor_name(work.highest))
  [
    work.id,
    tower.name,
    source.name,
    if work.lowest == work.highest { lowest } else { "{lowest} to {highest}" },
    "{work.ordered}",
    work.finished.map(day => "{day}") else "not yet",
    work.cost.map(cost => money(cost)) else "not billed",
    comeback_list(outcome.came_back),
  ]
}

fn comeback_list(list: [Comeback]) -> Text {
  if list.is_empty() { return "-" }
  list.map(named => if named.is_elsewhere { "#{named.rank}?" } else { "#{named.rank}" }).join(",")
}

fn hot_spot_section(built: Estate, found: Findings, assessed: Progress?) -> Text {
  days = found.criteria.reach.days.with_noun("day", "days")
  floors = found.criteria.reach.floors.with_noun("floor", "floors")
  var text = heading("Hot spots")
  text += "Complaints on one stack or wall are linked if at most {days} and {floors} apart.\n"
  text += "A hot spot needs two flats or more. It's a place to inspect, not a diagnosis.\n"
  if found.spots.is_empty() { return text + "\nNone found.\n" }

  for at in 0..found.spots.size {
    status = assessed.map(each => each.standings[at].status)
    text += "\n#{at + 1} {describe_spot(built, found, at, status)}"
  }

  text
}

fn describe_spot(built: Estate, found: Findings, at: Size, status: Status?) -> Text {
  spot = found.spots[at]
  source = built.sources[spot.source]
  var body = status.map(each => "Status: {each.label}.\n") else ""
  body += "{spot.flat_count} flats, {spot.tickets.size} tickets, "
  body += "HK${money(total_cost(spot.tickets))}, {date_span(spot.tickets)}.\n"
  body += "{describe_comparison(source, found.comparisons[spot.source])}\n"

  others = found.other_fits[at].map(other => source_name(built.sources[other]))
  if not others.is_empty() {
    body += "These tickets fit {others.join(" and ")} just as well.\n"
  }

  body += "\n" + columns(
    ["Ticket", "Reported", "Flat", "Problem", "HK$"],
    [:left, :left, :left, :left, :right],
    spot.tickets.map(ticket => ticket_row(built, ticket)),
  )

  "{built.towers[source.tower].name}, {source_name(source)}\n{indented(body)}"
}

fn ticket_row(built: Estate, ticket: Ticket) -> List<Text> {
  [ticket.id, "{ticket.reported}", built.flat_name(ticket.flat), ticket.problem, bill([ticket])]
}

fn describe_comparison(source: Source, comparison: Comparison) -> Text {
  own = "Flats with complaints: {rate_text(comparison.own)} on this {source.form.name}"
  similar = comparison.similar else return "{own}, which is the only one of its kind."
  "{own}, {rate_text(similar)} on similar ones."
}

fn repeat_section(built: Estate, found: Findings) -> Text {
  days = found.criteria.repeat_days.with_noun("day", "days")
  var text = heading("Repeat repairs")
  text += "The same problem in the same flat, within {days} after a repair.\n\n"
  if found.repeats.is_empty() { return text + "None found.\n" }

  text += columns(
    ["Flat", "Problem", "Repair", "Finished", "Days lasted", "Next ticket", "HK$", "Hot spot"],
    [:left, :left, :left, :left, :right, :left, :right],
    found.repeats.map(repeat => repeat_row(built, found, repeat)),
  )

  cost = total_cost(found.repeats.flat_map(repeat => repeat.calls()))
  text + "\nThe repeats cost HK${money(cost)}, which is already in the totals above.\n"
}

fn repeat_row(built: Estate, found: Findings, repeat: Repeat) -> List<Text> {
  ticket = repeat.ticket
  [
    "{built.towers[ticket.flat.tower].name} {built.flat_name(ticket.flat)}",
    ticket.problem,
    repeat.repair.id,
    "{repeat.repair.finished}",
    "{repeat.days_lasted()}",
    if repeat.further.is_empty() { ticket.id } else { "{ticket.id} +{repeat.further.size}" },
    bill(repeat.calls()),
    found.ranks_by_id.get(ticket.id).map(rank => "#{rank}") else "-",
  ]
}

fn rate_section(built: Estate, found: Findings) -> Text {
  rows = List.filled_by(
    built.sources.size,
    index => rate_row(built, built.sources[index], found.comparisons[index]),
  )

  heading("Stacks and walls")
    + "Flats with a complaint that each may have caused, beside the others of its kind.\n\n"
    + columns(
      ["Tower", "Name", "Kind", "Flats", "Similar", "Ratio"],
      [:left, :left, :left, :right, :right, :right],
      rows,
    )
}

fn rate_row(built: Estate, source: Source, comparison: Comparison) -> List<Text> {
  [
    built.towers[source.tower].name,
    source.name,
    source.kind,
    rate_text(comparison.own),
    comparison.similar.map(rate_text) else "-",
    comparison.ratio().map(ratio => "{ratio}x") else "-",
  ]
}

fn tower_section(built: Estate, found: Findings) -> Text {
  var text = "{heading("Towers")}{diagram.legend}\n"
  for index, tower in built.towers {
    text += "\n{tower.name}\n{indented(diagram.draw(built, index, found))}"
  }

  text
}

fn rate_text(rate: Rate) -> Text { "{rate.complained} of {rate.served} ({rate.percent()}%)" }

fn source_name(source: Source) -> Text { "{source.form.name} {source.name} ({source.kind})" }

fn bill(list: [Ticket]) -> Text {
  if list.all(ticket => ticket.cost is none) { "not billed" } else { money(total_cost(list)) }
}

fn date_span(by_date: [Ticket]) -> Text {
  (first, last) = (by_date[0].reported, by_date[by_date.size - 1].reported)
  if first == last { "on {first}" } else { "from {first} to {last}" }
}

fn heading(title: Str) -> Text { "{title}\n{"=".repeat(unicode.display_width(title))}\n" }

fn columns(take titles: List<Text>, alignments: [Align], take rows: List<List<Text>>) -> Text {
  rows.insert(0, titles)
  unicode.format_table(rows, alignments)
}

fn indented(text: Str) -> Text {
  text.lines().map(line => if line.is_empty() { "\n" } else { "   {line}\n" }).join("")
}
