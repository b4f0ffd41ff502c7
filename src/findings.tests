// These tests take drawn estates from their two files to the findings.
import random
import ./drawn { analyzed, draw_floor_names, draw_rules }
import ./excerpts { rows_under }
import ./fixtures { ids }
import ./model { Model, Relapse, Rules }
import ./report
import ./sketches { Call, Sketch, day_count, plain_floors }

test "renaming the floors, in the same physical order, changes no finding" (seed: u32) {
  var rng = random.new(seed)
  sketch = sketches.draw(edit rng)
  rules = draw_rules(edit rng)
  renamed = draw_floor_names(edit rng)
  expect analyzed(sketch, renamed, rules).1 == analyzed(sketch, plain_floors, rules).1
}

fn report_on(sketch: Sketch, rules: Rules) -> Text {
  (built, found) = analyzed(sketch, plain_floors, rules)
  report.render(built, found, assessed: none, merged_rows: 0)
}

test "shuffling the rows changes nothing in the report" (seed: u32) {
  var rng = random.new(seed)
  var sketch = sketches.draw(edit rng)
  rules = draw_rules(edit rng)
  before = report_on(sketch, rules)
  rng.shuffle(edit sketch.calls)
  expect report_on(sketch, rules) == before
}

// For each of `calls`, the stack or wall of the hot spot that has it.
fn causes(calls: [Call], sketch: Sketch, rules: Rules) -> List<Size?> {
  (_, found) = analyzed(sketch, plain_floors, rules)
  calls.map(call => found.ranks_by_id.get(call.id).map(rank => found.spots[rank - 1].source))
}

test "calling again moves no ticket to another stack or wall, unless it links more" (seed: u32) {
  var rng = random.new(seed)
  var sketch = sketches.draw(edit rng)
  var rules = draw_rules(edit rng)

  // A call makes no new link if it's on the same day, or if the whole period is within reach.
  is_same_day = each(true, false)
  if not is_same_day { rules.days = day_count }
  calls = Model { sketch, rules }.calls()
  before = causes(calls, sketch, rules)
  for call in calls {
    if rng.below(4) > 0 { continue }
    for number in 0..=rng.below(5) {
      again = if is_same_day {
        call.day
      } else {
        call.day + rng.below(rules.last_day - call.day + 1)
      }

      sketch.calls.push(Call { ..call, id: "{call.id}-{number}", day: again, repaired: none })
    }
  }

  expect causes(calls, sketch, rules) == before
}

// What the program finds on a drawn estate, and the model of the same one.
fn drawn_case(seed: u32) -> (Estate, Findings, Model) {
  var rng = random.new(seed)
  sketch = sketches.draw(edit rng)
  rules = draw_rules(edit rng)
  (built, found) = analyzed(sketch, draw_floor_names(edit rng), rules)
  (built, found, Model { sketch, rules })
}

fn expect_same(list: [Ticket], calls: [Call]) {
  expect ids(list) == calls.map(call => call.id).join(" ")
  expect tickets.total_cost(list).units == 100 * model.dollars(calls)
}

test "the ranked hot spots and the summary's rows are those of the model" (seed: u32) {
  (_, found, plain) = drawn_case(seed)
  spots = plain.ranked_spots()
  expect found.spots.size == spots.size
  for at, spot in found.spots {
    expect_same(spot.tickets, spots[at].calls)
    expect spot.source == spots[at].run and spot.flat_count == spots[at].flat_count()
    expect found.other_fits[at] == plain.other_runs(spots[at])
    expect spot.tickets.all(ticket => found.ranks_by_id.get(ticket.id) == at + 1)
  }

  rest = plain.calls().filter(call => not spots.any(spot => spot.calls.has(call)))
  expect_same(found.separate, rest.filter(call => plain.is_explained(call)))
  expect_same(found.unexplained, rest.filter(call => not plain.is_explained(call)))
  expect_same(found.tickets, plain.calls())
  expect found.outside_period == plain.sketch.calls.size - plain.calls().size
}

test "the rates are those of the model" (seed: u32) {
  (_, found, plain) = drawn_case(seed)
  expect found.comparisons.size == plain.sketch.runs.size
  for run, comparison in found.comparisons {
    own = plain.own_share(run)
    expect (comparison.own.complained, comparison.own.served) == (own.complained, own.served)
    expect comparison.similar.map(rate => (rate.complained, rate.served))
      == plain.similar_share(run).map(share => (share.complained, share.served))
  }
}

test "the repeat repairs are those of the model" (seed: u32) {
  (_, found, plain) = drawn_case(seed)
  expect found.repeats.map(each => "{each.repair.id} {each.ticket.id} {each.days_lasted()}")
    == plain.relapses().map(each => "{each.repair.id} {each.call.id} {each.days_lasted}")
}

// A repeat's cells under "Next ticket" and "HK$", with single spaces.
fn modeled_cells(relapse: Relapse) -> Text {
  calls = relapse.covered
  further = if calls.size > 1 { " +{calls.size - 1}" } else { "" }
  is_billed = calls.any(call => call.dollars is not none)
  cost = if is_billed { "{model.dollars(calls).with_commas()}.00" } else { "not billed" }
  "{relapse.call.id}{further} {cost}"
}

test "the report prints the model's calls and cost for each repeat, and their sum" (seed: u32) {
  (built, found, plain) = drawn_case(seed)
  text = report.render(built, found, assessed: none, merged_rows: 0)
  relapses = plain.relapses()

  // Seven words come before those cells, and one after them.
  rows = rows_under("Hot spot", text).map(row => row.words().map(word => "{word}"))
  expect rows.map(words => words[7..words.size - 1].join(" ")) == relapses.map(modeled_cells)
  if relapses.is_empty() { return }

  total = relapses.sum(relapse => model.dollars(relapse.covered))
  expect text.contains("The repeats cost HK${total.with_commas()}.00,")
  expect total <= model.dollars(plain.calls())
}

test "tickets after the period change nothing but the count of those outside it" (seed: u32) {
  var rng = random.new(seed)
  var sketch = sketches.draw(edit rng)
  rules = draw_rules(edit rng)
  (_, found) = analyzed(sketch, plain_floors, rules)
  sketch.calls.retain(call => call.day <= rules.last_day)
  (_, without) = analyzed(sketch, plain_floors, rules)
  expect found == Findings { ..without, outside_period: found.outside_period }
}

test "a flat and problem with more repeats is never listed below one with fewer" (seed: u32) {
  (_, found, _) = drawn_case(seed)
  lists = found.repeats.group_by(repeat => (repeat.ticket.flat, repeat.ticket.problem))
  expect lists.map((_, list) => list.size).reversed().is_sorted()
}

// The tests above would pass on estates where nothing happens.
test "drawn estates often have close ranks, other fits, repeats and further calls" {
  var close_ranks = 0, other_fits = 0, repeated = 0, called_again = 0
  for seed in 0..50 {
    (built, found, plain) = drawn_case(u32(seed))
    spots = found.spots
    if spots.any(a => spots.any(b => a.flat_count == b.flat_count and a.source != b.source)) {
      close_ranks += 1
    }

    if spots.any(spot => spot.other_fits(built, found.criteria.reach).size > 0) { other_fits += 1 }

    if not found.repeats.is_empty() { repeated += 1 }
    if plain.relapses().any(relapse => relapse.covered.size > 1) { called_again += 1 }
  }

  expect close_ranks >= 10 and other_fits >= 10 and repeated >= 10 and called_again >= 10
}
