// The shapes in the drawing of one schedule: a lane for each core, and the memory in use.
import ./axis { coordinate, percent }
import ./build { Build }
import ./idle { Period }
import ./lanes { Activity, Lane, Strip }
import ./schedule { Schedule }

// Jobs are drawn one by one only if there's room to tell them apart.
const most_jobs_across = 150
const most_lanes_with_gaps = 64

pub type Timeline {
  pub readonly schedule: Schedule,
  pub readonly periods: List<Period>,
  pub readonly lanes: List<Lane>,
}

pub fn Timeline.new(build: Build, cores: Int) -> Timeline {
  claim result.schedule == Schedule(build, cores)
  claim result.periods == idle.periods(result.schedule)

  schedule = Schedule(build, cores)
  periods = idle.periods(schedule)
  Timeline { lanes: lanes.lay_out(schedule, periods), schedule, periods }
}

pub fn Timeline.has_gaps(self) -> Bool { @lanes.size <= most_lanes_with_gaps }

// An SVG path with a box wherever a core does this. It's 100 wide, and each lane is 1 high.
pub fn Timeline.path(self, activity: Activity) -> Text {
  var path = ""
  for row, lane in @lanes {
    for strip in lane.strips {
      if strip.activity != activity { continue }
      step = @box_length(strip)
      for box in 0..(strip.end - strip.start) / step {
        start = strip.start + box * step
        path.add("M{@x(start)} {row}H{@x(start + step)}v1H{@x(start)}z")
      }
    }
  }

  path
}

fn Timeline.box_length(self, strip: Strip) -> Int {
  if strip.activity is :stage(at) and @shows_each_job(at) { return @schedule.build.stages[at].time }

  strip.end - strip.start
}

fn Timeline.shows_each_job(self, stage: Size) -> Bool {
  @has_gaps() and @schedule.build.stages[stage].time * most_jobs_across >= @schedule.finish
}

fn Timeline.x(self, time: Int) -> Text { coordinate(percent(time, @schedule.finish)) }

// An SVG path around the memory in use. It's 100 wide, and what jobs may use is 100 high.
pub fn Timeline.memory_path(self) -> Text {
  var path = "M0 100", level = 0
  for period in @periods {
    if period.memory == level { continue }
    level = period.memory
    path.add("H{@x(period.start)}V{coordinate(100.0 - percent(level, @schedule.build.memory))}")
  }

  "{path}H100V100z"
}

pub fn Timeline.peak_memory(self) -> Int { idle.peak_memory(@periods) }

// What's going on at one point of the drawing.
pub data Spot { time: Int, core: Int, activity: Activity, period: Period }

// `across` and `down` are fractions of the drawing's width and height.
pub fn Timeline.spot(self, across: F64, down: F64) -> Spot? {
  time = (across * F64(@schedule.finish)).to_int_clamped(0, @schedule.finish - 1)
  row = (down * F64(@lanes.size)).to_int_clamped(0, @lanes.size - 1)
  period = try @periods.first_where(it => time < it.end)
  Spot { time, core: row + 1, activity: (try @lanes[row].strip_at(time)).activity, period }
}

// A step through the drawing. `earlier` and `later` go by the moments when a job starts or ends.
pub type Step = up | down | earlier | later | much_earlier | much_later | first | last

// A long build has too many moments to take one by one, so it can be crossed in this many leaps.
const leaps_across = 20

// The point that a step leads to, in fractions of the drawing's width and height.
pub fn Timeline.point_after(self, spot: Spot, step: Step) -> (F64, F64) {
  (finish, leap) = (@schedule.finish, @schedule.finish.ceil_div(leaps_across))
  time = match step {
    :up | :down => spot.time
    :earlier => @periods.last_where(period => period.start < spot.time)?.start else 0
    :later => if spot.period.end < finish { spot.period.end } else { spot.time }
    :much_earlier => max(0, spot.time - leap)
    :much_later => min(finish - 1, spot.time + leap)
    :first => 0
    :last => finish - 1
  }

  core = match step {
    :up => max(1, spot.core - 1)
    :down => min(@lanes.size, spot.core + 1)
    else => spot.core
  }

  // It's the middle of that moment and that lane, so that rounding can't land it in another.
  ((F64(time) + 0.5) / F64(finish), (F64(core) - 0.5) / F64(@lanes.size))
}
