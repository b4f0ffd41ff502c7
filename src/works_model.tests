// A slow, plain model of the rules about works. Like src/model.tests, it has to stay apart from the
// program's modules.
import ./model { Model, Spot }
import ./sketches { Call, Job, day_count }

// `spots` are the ranked hot spots of `estate`.
pub data WorksModel { estate: Model, spots: List<Spot>, jobs: List<Job>, quiet_days: Int }

pub const by_urgency: List<Text> = ["came back", "open", "watch", "ordered", "quiet", "repaired"]

// A period that ends on the last day that a call can be drawn stands for one without --to.
fn WorksModel.to(self) -> Int? {
  if @estate.rules.last_day == day_count - 1 { none } else { @estate.rules.last_day }
}

pub fn WorksModel.today(self) -> Int {
  @to() else @estate.sketch.calls.map(call => call.day).max() else panic("there's a call")
}

pub fn WorksModel.listed_jobs(self) -> List<Job> {
  var listed = @jobs.sorted_by(job => (job.ordered, job.id[..]))
  last = @to() else return listed
  listed.retain(job => job.ordered <= last)
  for edit job in listed {
    if (job.finished else last) > last { job.finished = none }
  }

  listed
}

fn is_on(job: Job, spot: Spot, call: Call) -> Bool {
  job.run == spot.run and job.bottom <= call.home.floor <= job.top
}

fn flats(calls: [Call]) -> Int { Set.of(calls.map(call => call.home)).size }

fn newest(calls: [Call]) -> Int {
  calls.map(call => call.day).max() else panic("there's a call")
}

fn WorksModel.waiting(self, spot: Spot) -> List<Call> {
  var left = copy spot.calls
  for job in @listed_jobs() {
    finished = job.finished else continue
    left.retain(call => call.day > finished or not is_on(job, spot, call))
  }

  left
}

fn WorksModel.came_back(self, spot: Spot, job: Job) -> Bool {
  finished = job.finished else return false
  last = finished + @estate.rules.repeat_days
  flats(spot.calls.filter(call => is_on(job, spot, call) and finished < call.day <= last)) >= 2
}

pub fn WorksModel.status(self, spot: Spot) -> Text {
  (jobs, waiting) = (@listed_jobs(), @waiting(spot))
  unfinished = jobs.filter(job => job.finished is none)
  if waiting.is_empty() { return "repaired" }
  if waiting.all(call => unfinished.any(job => is_on(job, spot, call))) { return "ordered" }
  if newest(spot.calls) + @quiet_days < @today() { return "quiet" }
  if flats(waiting) == 1 { return "watch" }
  if jobs.any(job => @came_back(spot, job)) { "came back" } else { "open" }
}

fn WorksModel.ranks_of(self, spots: [Spot]) -> List<Int> {
  spots.filter_map(spot => @spots.find(spot).map(at => at + 1))
}

// A job names a hot spot that would have come back had it gone to any of the runs that it fits.
pub fn WorksModel.named_after(self, job: Job) -> List<Text> {
  var named = List<Text>()
  for at, spot in @spots {
    if @came_back(spot, job) { named.push("#{at + 1}") }
    for run in @estate.other_runs(spot) {
      if @came_back(Spot { ..spot, run }, job) { named.push("#{at + 1}?") }
    }
  }

  named
}

pub data Task {
  run: Int,
  spot_count: Int,
  dollars: Int,
  status: Text,
  flats_waiting: Int,
  last_call: Int,
  see: List<Int>,
}

// The rows of the action list.
pub fn WorksModel.tasks(self) -> List<Task> {
  var listed = List<Task>()
  for status in by_urgency {
    matching = @spots.filter(spot => @status(spot) == status)
    for first in matching {
      if listed.any(task => task.run == first.run) { continue }
      on_run = @spots.filter(spot => spot.run == first.run)
      urgent = matching.filter(spot => spot.run == first.run)
      task = Task {
        run: first.run,
        spot_count: on_run.size,
        dollars: on_run.sum(spot => model.dollars(spot.calls)),
        status,
        flats_waiting: flats(urgent.flat_map(spot => @waiting(spot))),
        last_call: newest(urgent.flat_map(spot => spot.calls)),
        see: @ranks_of(urgent),
      }

      above =
        listed.count(other => other.status != status or other.flats_waiting >= task.flats_waiting)
      listed.insert(above, task)
    }
  }

  listed
}
