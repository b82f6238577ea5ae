// Lays a schedule's jobs onto particular cores, for drawing.
import ./idle { Cause, Period }
import ./schedule { Schedule }

pub type Activity = stage(Size) | idle(Cause)

// A stretch of time in which a core runs one stage's jobs back to back, or is idle for one cause.
pub data Strip { start: Int, end: Int, activity: Activity }

// One core's strips, which follow each other from the start of the build to its finish.
pub data Lane { strips: List<Strip> = [] }

fn Lane.end(self) -> Int { @strips.last()?.end else 0 }

fn Lane.extend_to(edit self, end: Int, activity: Activity) {
  if @strips.last()?.activity == activity {
    @strips[@strips.size - 1].end = end
  } else {
    @strips.push(Strip { start: @end(), end, activity })
  }
}

pub fn Lane.strip_at(self, time: Int) -> Strip? {
  @strips.first_where(strip => strip.start <= time < strip.end)
}

// Each job takes the first core that's free.
pub fn lay_out(schedule: Schedule, periods: [Period]) -> List<Lane> {
  var lanes = List.filled(schedule.cores, Lane {}), next = 0
  for period in periods {
    var starting = List<(Int, Activity)>()
    while schedule.batches.get(next) is some(batch) and batch.start == period.start {
      starting.grow_by(batch.jobs, (batch.end, :stage(batch.stage)))
      next += 1
    }

    for cause in Cause.all {
      starting.grow_by(period.idle.due_to(cause), (period.end, :idle(cause)))
    }

    var placed = 0
    for edit lane in lanes {
      if lane.end() > period.start { continue }
      (end, activity) = starting[placed]
      lane.extend_to(end, activity)
      placed += 1
    }
  }

  lanes
}
