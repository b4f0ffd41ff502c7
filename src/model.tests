// A slow, plain model of the rules in README.md and NOTES.md. It works on a sketch and not on the
// files, and it has to stay apart from the program's modules, or one slip would be in both.
import ./sketches { Call, Home, Run, Sketch }

pub data Rules { days: Int, floors: Int, repeat_days: Int, first_day: Int, last_day: Int }

pub data Share { complained: Int, served: Int }
pub data Spot { run: Int, calls: List<Call> }
pub data Relapse { repair: Call, call: Call, days_lasted: Int, covered: List<Call> }

pub data Model { sketch: Sketch, rules: Rules }

fn Model.history(self) -> List<Call> { @sketch.calls.sorted_by(call => (call.day, call.id[..])) }

pub fn Model.calls(self) -> List<Call> {
  @history().filter(call => @rules.first_day <= call.day <= @rules.last_day)
}

fn reaches(run: Run, home: Home) -> Bool {
  home.tower == run.tower and run.bottom <= home.floor <= run.top and run.doors.has(home.door)
}

fn Model.fits(self, run: Run, call: Call) -> Bool {
  reaches(run, call.home) and @sketch.problems_by_kind[run.kind].has(call.problem)
}

pub fn Model.is_explained(self, call: Call) -> Bool { @sketch.runs.any(run => @fits(run, call)) }

fn Model.links(self, run: Run, a: Call, b: Call) -> Bool {
  @fits(run, a)
    and @fits(run, b)
    and (a.day - b.day).abs() <= @rules.days
    and (a.home.floor - b.home.floor).abs() <= @rules.floors
    and run.doors.find(a.home.door) is some(here)
    and run.doors.find(b.home.door) is some(there)
    and (not run.is_wall or (here - there).abs() <= 1)
}

// All of `free` that a chain of links leads to from `start`.
fn Model.spread(self, run: Run, start: Call, free: [Call]) -> List<Call> {
  var group: List<Call> = [start], done = 0
  while done < group.size {
    for other in free {
      if @links(run, group[done], other) { group.push_unique(other) }
    }

    done += 1
  }

  free.filter(call => group.has(call))
}

pub fn Spot.flat_count(self) -> Int { Set.of(@calls.map(call => call.home)).size }

fn Spot.strength(self) -> (Int, Int) {
  (@flat_count(), Set.of(@calls.map(call => (call.home, call.problem))).size)
}

pub fn dollars(calls: [Call]) -> Int { calls.sum(call => call.dollars else 0) }

fn Model.strongest_group(self, free: [Call]) -> Spot {
  var best = Spot { run: 0, calls: [] }
  for index, run in @sketch.runs {
    for start in free {
      group = Spot { run: index, calls: @spread(run, start, free) }
      if group.strength() > best.strength() { best = group }
    }
  }

  best
}

pub fn Model.ranked_spots(self) -> List<Spot> {
  var free = @calls(), spots = List<Spot>()
  loop {
    spot = @strongest_group(free)
    if spot.flat_count() < 2 { return spots }
    free.retain(call => not spot.calls.has(call))
    spots.insert(spots.count(other => @outranks(other, spot)), spot)
  }
}

pub fn Model.other_runs(self, spot: Spot) -> List<Int> {
  var others = List<Int>()
  for index, run in @sketch.runs {
    if index != spot.run and @spread(run, spot.calls[0], spot.calls) == spot.calls {
      others.push(index)
    }
  }

  others
}

fn Model.share_of(self, runs: [Run]) -> Share {
  calls = @calls()
  var share = Share { complained: 0, served: 0 }
  for run in runs {
    for home in @sketch.homes {
      if reaches(run, home) { share.served += 1 }
      if calls.any(call => call.home == home and @fits(run, call)) { share.complained += 1 }
    }
  }

  share
}

pub fn Model.own_share(self, run: Int) -> Share { @share_of([@sketch.runs[run]]) }

pub fn Model.similar_share(self, run: Int) -> Share? {
  runs = @sketch.runs
  similar = (runs[..run] + runs[run + 1..]).filter(other => other.kind == runs[run].kind)
  if similar.is_empty() { none } else { @share_of(similar) }
}

// The lead over similar runs, as a numerator and a denominator.
fn Model.lead(self, run: Int) -> (Int, Int) {
  own = @own_share(run)
  average = @similar_share(run) else own
  (own.complained * average.served - average.complained * own.served, own.served * average.served)
}

fn Model.outranks(self, a: Spot, b: Spot) -> Bool {
  if a.flat_count() != b.flat_count() { return a.flat_count() > b.flat_count() }
  ((a_lead, a_out_of), (b_lead, b_out_of)) = (@lead(a.run), @lead(b.run))
  if a_lead * b_out_of != b_lead * a_out_of { return a_lead * b_out_of > b_lead * a_out_of }
  if dollars(a.calls) != dollars(b.calls) { return dollars(a.calls) > dollars(b.calls) }
  if a.calls[0].day != b.calls[0].day { return a.calls[0].day < b.calls[0].day }
  a.calls[0].id < b.calls[0].id
}

// `calls` are all those of one flat about one problem.
fn Model.relapse(self, call: Call, calls: [Call]) -> Relapse? {
  finished = try calls.filter_map(other => other.repaired).filter(day => day < call.day).max()
  repair = try calls.last_where(other => other.repaired == finished)
  first_after = try calls.first_where(other => other.day > finished)
  if call != first_after or call.day - finished > @rules.repeat_days { return none }
  next_repair = calls.filter_map(other => other.repaired).filter(day => day >= call.day).min()
  last_day = min(next_repair else @rules.last_day, @rules.last_day)
  covered = calls.filter(other => call.day <= other.day <= last_day)
  Relapse { repair, call, days_lasted: call.day - finished, covered }
}

pub fn Model.relapses(self) -> List<Relapse> {
  history = @history()
  in_period = @calls()
  var lists = List<List<Relapse>>()
  for first in history {
    calls = history.filter(call => call.home == first.home and call.problem == first.problem)
    if calls[0] != first { continue }
    list = calls.filter(call => in_period.has(call)).filter_map(call => @relapse(call, calls))
    lists.insert(lists.count(other => other.size >= list.size), list)
  }

  lists.flat_map(list => list)
}
