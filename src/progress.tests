// These tests take drawn estates and works from their three files to the printed report.
import random { Rng }
import ./drawn { analyzed, draw_floor_names, draw_rules }
import ./excerpts { rows_under, statuses_in }
import ./fixtures { day }
import ./model { Model }
import ./report
import ./sketches { Job, day_count }
import ./works_csv
import ./works_model { Task, WorksModel, by_urgency }

data Case { plain: WorksModel, floors: List<Text> }

fn draw_case(edit rng: Rng) -> Case {
  sketch = sketches.draw(edit rng)
  jobs = sketch.draw_jobs(edit rng)
  estate = Model { sketch, rules: draw_rules(edit rng) }
  Case {
    plain: WorksModel {
      spots: estate.ranked_spots(),
      estate,
      jobs,
      quiet_days: rng.below(day_count),
    },
    floors: draw_floor_names(edit rng),
  }
}

fn case_from(seed: u32) -> Case {
  var rng = random.new(seed)
  draw_case(edit rng)
}

fn Case.printed(self) -> Text {
  sketch = @plain.estate.sketch
  (built, found) = analyzed(sketch, @floors, @plain.estate.rules)
  recorded = works_csv.parse(sketch.works_file(@plain.jobs, @floors), built)
  report.render(built, found, assess(found, recorded, @plain.quiet_days), merged_rows: 0)
}

fn numbered(ranks: [Int]) -> Text {
  if ranks.is_empty() { "-" } else { "#" + ranks.map(rank => "{rank}").join(",#") }
}

fn Case.task_row(self, task: Task) -> Text {
  sketch = @plain.estate.sketch
  run = sketch.runs[task.run]
  "T{run.tower} {sketch.run_name(task.run)} k{run.kind} {task.spot_count} "
    + "{task.dollars.with_commas()}.00 {task.status} {task.flats_waiting} {day(task.last_call)} "
    + numbered(task.see)
}

fn Case.job_row(self, job: Job) -> Text {
  sketch = @plain.estate.sketch
  top = if job.top > job.bottom { " to {@floors[job.top]}/F" } else { "" }
  finished = job.finished.map(number => "{day(number)}") else "not yet"
  cost = job.dollars.map(dollars => "{dollars.with_commas()}.00") else "not billed"
  named = @plain.named_after(job)
  "{job.id} T{sketch.runs[job.run].tower} {sketch.run_name(job.run)} {@floors[job.bottom]}/F{top} "
    + "{day(job.ordered)} {finished} {cost} {if named.is_empty() { "-" } else { named.join(",") }}"
}

test "the printed statuses and action list are those of the model" (seed: u32) {
  case = case_from(seed)
  (plain, text) = (case.plain, case.printed())
  expect statuses_in(text) == plain.spots.map(spot => plain.status(spot)).join(", ")
  expect rows_under("See", text) == plain.tasks().map(task => case.task_row(task))
  expect plain.spots.is_empty() or text.contains("counted to {day(plain.today())}.\n")
}

test "the printed works, their total and the count of later ones are the model's" (seed: u32) {
  case = case_from(seed)
  (listed, text) = (case.plain.listed_jobs(), case.printed())
  rows = listed.map(job => case.job_row(job))
  expect rows_under("Came back", text) == rows
  expect text.contains("\nA ? marks a hot spot") == rows.any(row => row.contains("?"))

  total = listed.sum(job => job.dollars else 0)
  expect text.contains("These works cost HK${total.with_commas()}.00,") == (listed.size > 0)
  later = case.plain.jobs.size - listed.size
  expect text.contains("Ordered after the chosen dates: {later} work") == (later > 0)
}

test "works add two sections and the statuses, and change nothing else" (seed: u32) {
  case = case_from(seed)
  (summary, some(rest)) = case.printed().cut_text("Action list\n") else panic("no action list")
  (_, some(later)) = rest.cut_text("\nHot spots\n") else panic("no section of hot spots")
  kept = later.lines().filter(line => not line.starts_with("   Status: "))
  (built, found) = analyzed(case.plain.estate.sketch, case.floors, case.plain.estate.rules)
  expect "{summary}Hot spots\n{kept.join("\n")}\n"
    == report.render(built, found, assessed: none, merged_rows: 0)
}

test "shuffling the works and the tickets changes nothing in the report" (seed: u32) {
  var rng = random.new(seed)
  var case = draw_case(edit rng)
  before = case.printed()
  rng.shuffle(edit case.plain.jobs)
  rng.shuffle(edit case.plain.estate.sketch.calls)
  expect case.printed() == before
}

// The tests above would pass on estates where nothing happens.
test "drawn works often give each status, and stacks whose hot spots differ in it" {
  var seen = List<Text>(), mixed = 0
  for seed in 0..50 {
    tasks = case_from(u32(seed)).plain.tasks()
    seen.extend(by_urgency.filter(status => tasks.any(task => task.status == status)))
    if tasks.any(task => task.see.size < task.spot_count) { mixed += 1 }
  }

  for status in by_urgency { expect seen.count(each => each == status) >= 5 }
  expect mixed >= 5
}

test "drawn works often name a hot spot with ?" {
  var doubtful = 0
  for seed in 0..50 {
    plain = case_from(u32(seed)).plain
    named = plain.listed_jobs().flat_map(job => plain.named_after(job))
    if named.any(name => name.ends_with("?")) { doubtful += 1 }
  }

  expect doubtful >= 5
}
