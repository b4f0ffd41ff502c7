// Draws a small estate and its complaints from a seed, and writes them as the program's files.
// There are few floors, problems, days and costs, so that overlaps and ties are common.
import json
import random { Rng }
import ./fixtures { day, tickets_header, works_header }

// Floors are counted from the bottom. They only get names when the files are written.
pub data Home { tower: Int, floor: Int, door: Int }

// A stack or a wall. A wall's `doors` are in their order along it.
pub data Run { tower: Int, is_wall: Bool, kind: Int, doors: List<Int>, bottom: Int, top: Int }

pub data Call { id: Text, day: Int, home: Home, problem: Int, repaired: Int?, dollars: Int? }

pub data Sketch {
  heights: List<Int>,  // one for each tower
  homes: List<Home>,
  problems_by_kind: List<List<Int>>,
  runs: List<Run>,    // in the layout's order
  calls: List<Call>,  // in the file's order
}

pub const day_count = 20
const door_count = 3
const kind_count = 3
const problem_count = 4

pub const plain_floors: List<Text> = ["1", "2", "3", "4", "5", "6"]

pub fn draw(edit rng: Rng) -> Sketch {
  heights = List<Int>.filled_by(1 + rng.below(3), _ => 1 + rng.below(plain_floors.size))
  var homes = List<Home>(), runs = List<Run>()
  for tower, height in heights {
    here = draw_homes(edit rng, tower, height)
    for _ in 0..rng.below(4) { runs.push(draw_run(edit rng, here, height, is_wall: false)) }
    for _ in 0..rng.below(3) { runs.push(draw_run(edit rng, here, height, is_wall: true)) }
    homes.extend(here)
  }

  problems_by_kind =
    List.filled_by(kind_count, _ => draw_numbers(edit rng, problem_count, rng.below(problem_count)))
  calls = List.filled_by(rng.below(100), number => draw_call(edit rng, "t{number}", homes))
  Sketch { heights, homes, problems_by_kind, runs, calls }
}

// Some of the numbers below `limit`, in any order.
fn draw_numbers(edit rng: Rng, limit: Int, including: Int) -> List<Int> {
  var numbers = List<Int>()
  for number in 0..limit {
    if number == including or rng.below(3) > 0 { numbers.push(number) }
  }

  rng.shuffle(edit numbers)
  numbers
}

fn draw_homes(edit rng: Rng, tower: Int, height: Int) -> List<Home> {
  var homes = List<Home>()
  never_empty = rng.below(height)
  for floor in 0..height {
    if floor != never_empty and rng.below(6) == 0 { continue }
    for door in draw_numbers(edit rng, door_count, rng.below(door_count)) {
      homes.push(Home { tower, floor, door })
    }
  }

  homes
}

// It's drawn around one home, since a layout is refused if a stack or wall serves none.
fn draw_run(edit rng: Rng, homes: [Home], height: Int, is_wall: Bool) -> Run {
  home = homes[rng.below(homes.size)]
  Run {
    tower: home.tower,
    is_wall,
    kind: rng.below(kind_count),
    doors: draw_numbers(edit rng, door_count, home.door),
    bottom: if rng.below(2) == 0 { 0 } else { rng.below(home.floor + 1) },
    top: height - 1 - if rng.below(2) == 0 { 0 } else { rng.below(height - home.floor) },
  }
}

fn draw_call(edit rng: Rng, id: Str, homes: [Home]) -> Call {
  reported = rng.below(day_count)
  Call {
    id,
    day: reported,
    home: homes[rng.below(homes.size)],
    problem: rng.below(problem_count),
    repaired: if rng.below(4) == 0 { none } else { reported + rng.below(5) },
    dollars: if rng.below(4) == 0 { none } else { 700 * rng.below(2) },
  }
}

pub fn Sketch.layout_file(self, floors: [Text]) -> Text {
  kinds = List.filled_by(kind_count, kind => {
    object([("name", "\"k{kind}\""), ("problems", names("p", @problems_by_kind[kind]))])
  })

  towers = List.filled_by(@heights.size, tower => @tower_entry(tower, floors[..@heights[tower]]))
  object([("estate", `"Drawn"`), ("kinds", array(kinds)), ("towers", array(towers))])
}

fn Sketch.tower_entry(self, tower: Int, floors: [Text]) -> Text {
  var flats_on = List<(Text, Text)>()
  for floor, name in floors {
    doors =
      @homes.filter(home => home.tower == tower and home.floor == floor).map(home => home.door)
    if doors.size < door_count { flats_on.push((name, names("d", doors))) }
  }

  runs = @runs.filter(run => run.tower == tower)
  var stacks = List<Text>(), walls = List<Text>()
  for at, run in runs {
    entry = run.entry("r{at}", floors)
    if run.is_wall { walls.push(entry) } else { stacks.push(entry) }
  }

  object([
    ("name", "\"T{tower}\""),
    ("floors", array(floors.map(name => json.encode(name)))),
    ("flats", names("d", List<Int>.filled_by(door_count, door => door))),
    ("flats_on", object(flats_on)),
    ("stacks", array(stacks)),
    ("walls", array(walls)),
  ])
}

fn Run.entry(self, name: Str, floors: [Text]) -> Text {
  var fields: List<(Text, Text)> = [
    ("name", "\"{name}\""),
    ("kind", "\"k{@kind}\""),
    ("flats", names("d", @doors)),
  ]
  if @bottom > 0 { fields.push(("from", json.encode(floors[@bottom]))) }
  if @top < floors.size - 1 { fields.push(("to", json.encode(floors[@top]))) }
  object(fields)
}

fn object(fields: [(Text, Text)]) -> Text {
  "\{" + fields.map(((name, value)) => "\"{name}\": {value}").join(", ") + "}"
}

fn array(items: [Text]) -> Text { "[{items.join(", ")}]" }

fn names(prefix: Str, numbers: [Int]) -> Text {
  array(numbers.map(number => "\"{prefix}{number}\""))
}

pub fn Sketch.ticket_file(self, floors: [Text]) -> Text {
  tickets_header + @calls.map(call => call.row(floors)).join("")
}

fn Call.row(self, floors: [Text]) -> Text {
  place = "T{@home.tower},{floors[@home.floor]},d{@home.door}"
  repaired = @repaired.map(number => "{day(number)}") else ""
  cost = @dollars.map(dollars => "{dollars}") else ""
  "{@id},{day(@day)},{place},p{@problem},{repaired},{cost}\n"
}

// Gives each call one to four rows, in any order. Its repair and its cost are each on at least one.
pub fn Sketch.draw_exports(self, edit rng: Rng) -> Sketch {
  var calls = List<Call>()
  for call in @calls {
    count = 1 + rng.below(4)
    with_repair = draw_numbers(edit rng, count, rng.below(count))
    with_cost = draw_numbers(edit rng, count, rng.below(count))
    for month in 0..count {
      var row = copy call
      if not with_repair.has(month) { row.repaired = none }
      if not with_cost.has(month) { row.dollars = none }
      calls.push(row)
    }
  }

  rng.shuffle(edit calls)
  Sketch { ..self, calls }
}

// A work on one of a sketch's `runs`.
pub data Job {
  id: Text,
  run: Int,
  bottom: Int,
  top: Int,
  ordered: Int,
  finished: Int?,
  dollars: Int?,
}

// Some are ordered before the first call, and some after the last.
pub fn Sketch.draw_jobs(self, edit rng: Rng) -> List<Job> {
  List.filled_by(rng.below(4 * @runs.size + 1), number => {
    index = rng.below(@runs.size)
    run = @runs[index]
    floor = run.bottom + rng.below(run.top - run.bottom + 1)
    ordered = rng.below(day_count + 6) - 4
    Job {
      id: "w{number}",
      run: index,
      bottom: if rng.below(3) > 0 { run.bottom } else { floor },
      top: if rng.below(3) > 0 { run.top } else { floor },
      ordered,
      finished: if rng.below(8) == 0 { none } else { ordered + rng.below(4) },
      dollars: if rng.below(4) == 0 { none } else { 900 * rng.below(3) },
    }
  })
}

// A run's name is its place among its own tower's.
pub fn Sketch.run_name(self, index: Int) -> Text {
  "r{@runs[..index].count(run => run.tower == @runs[index].tower)}"
}

pub fn Sketch.works_file(self, jobs: [Job], floors: [Text]) -> Text {
  var text: Text = works_header
  for job in jobs {
    run = @runs[job.run]
    bottom = if job.bottom == run.bottom { "" } else { floors[job.bottom] }
    top = if job.top == run.top { "" } else { floors[job.top] }
    place = "T{run.tower},{@run_name(job.run)},{bottom},{top}"
    finished = job.finished.map(number => "{day(number)}") else ""
    cost = job.dollars.map(dollars => "{dollars}") else ""
    text += "{job.id},{day(job.ordered)},{place},{finished},{cost}\n"
  }

  text
}
