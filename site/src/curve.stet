// The shapes in the chart of finishing time against cores.
//
// Cores multiplied by finishing time is all the work plus all the idle time. So dividing each by
// the cores gives layers that stack up exactly to the curve.
import ./axis { coordinate, percent }
import ./forecast { Forecast }
import ./idle { Cause }
import ./sweep { Trial }

// The time at the top of the chart. The first few counts are often left above it, since one core is
// so slow that it would flatten the part that matters.
pub fn ceiling(forecast: Forecast) -> Int {
  series = forecast.sweep.series()
  fastest = series.best_within(forecast.sweep.tried())
  of_interest = max(forecast.deadline, series.finish(forecast.cores))
  slowest = series.finishes.max() else fastest
  span = max(1, min(max(2 * fastest, of_interest * 3 / 2), slowest * 5 / 4))
  span.round_up(axis.time_step(span, 6))
}

// The count that's nearest to a point, given as a fraction of the chart's width.
pub fn count_at(fraction: F64, counts: Int) -> Int {
  (fraction * F64(counts)).round().to_int_clamped(1, counts)
}

pub fn work(trial: Trial) -> Int { trial.cores * trial.finish - trial.idle.total() }

pub fn finish_line(trials: [Trial], top: Int) -> Text {
  points(trials, top, trial => trial.finish * trial.cores).join(" ")
}

// `finishes` has each count's time with twice the memory.
pub fn roomy_line(trials: [Trial], finishes: [Int], top: Int) -> Text {
  points(trials, top, trial => finishes[trial.cores - 1] * trial.cores).join(" ")
}

pub fn work_layer(trials: [Trial], top: Int) -> Text {
  outline(points(trials, top, work), points(trials, top, _ => 0))
}

pub fn idle_layer(trials: [Trial], top: Int, cause: Cause) -> Text {
  upper = points(trials, top, trial => beneath(trial, cause) + trial.idle.due_to(cause))
  outline(upper, points(trials, top, trial => beneath(trial, cause)))
}

fn beneath(trial: Trial, cause: Cause) -> Int {
  work(trial) + Cause.all[..Int(cause)].sum(lower => trial.idle.due_to(lower))
}

fn outline(upper: List<Text>, lower: List<Text>) -> Text { (upper + lower.reversed()).join(" ") }

// A point for each trial, as high as its `core_time` is when that's shared among its cores.
fn points(trials: [Trial], top: Int, core_time: fn(Trial) -> Int) -> List<Text> {
  trials.map(trial => {
    height = percent(core_time(trial), trial.cores * top)
    "{coordinate(percent(trial.cores, trials.size))},{coordinate(100.0 - height)}"
  })
}

type Whole = Decimal(0)

// The percentage of the cores' time that goes to work, and then to each cause. They add up to 100.
pub fn shares(trial: Trial) -> List<Text> {
  amounts = [work(trial)] + Cause.all.map(cause => trial.idle.due_to(cause))
  parts = Whole.units(100).split_by_weights(amounts) else panic("a trial has no work")
  List.filled_by(amounts.size, at => {
    if parts[at].units == 0 and amounts[at] > 0 { "<1%" } else { "{parts[at].units}%" }
  })
}
