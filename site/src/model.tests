// A slow, plain model of the scheduler, which looks at one job and one moment at a time. It's
// given only what a person types, and takes nothing from the code that it checks.
import ./plan { Stage }

// What is going on during one unit of time. `running` has a stage's position for each job. Of the
// jobs that haven't started, `held_back` are ready and their caps would let them start, `capped`
// are the others that are ready, and `blocked` wait for another stage.
pub data Moment { running: List<Size>, held_back: Int, capped: Int, blocked: Int }

data Job { stage: Size, start: Int? = none }

// The time of the longest chain that starts at this stage, found by following every one.
pub fn time_ahead(stages: [Stage], at: Size) -> Int {
  var longest = 0
  for next, stage in stages {
    if stage.waits_for.has(at) { longest = max(longest, time_ahead(stages, next)) }
  }

  stages[at].time + longest
}

// The longest chain comes first, and on a tie the stage that's listed first.
pub fn by_urgency(stages: [Stage]) -> List<Size> {
  List.filled_by(stages.size, at => Size(at)).sorted_by(at => (-time_ahead(stages, at), at))
}

pub fn play(stages: [Stage], cores: Int, memory: Int) -> List<Moment> {
  play_in_order(stages, by_urgency(stages), cores, memory)
}

// A free core takes the first job that can start, from the stages in this order.
pub fn play_in_order(stages: [Stage], order: [Size], cores: Int, memory: Int) -> List<Moment> {
  var jobs = order.flat_map(stage => List.filled(stages[stage].jobs, Job { stage }))
  var moments = List<Moment>()
  while not jobs.all(job => has_ended(stages, job, moments.size)) {
    now = moments.size
    var moment = Moment { running: [], held_back: 0, capped: 0, blocked: 0 }
    var held_back = List<Size>()
    for job in jobs {
      if job.start is not none and not has_ended(stages, job, now) {
        moment.running.push(job.stage)
      }
    }

    for at in 0..jobs.size {
      if jobs[at].start is not none { continue }
      stage = stages[jobs[at].stage]
      needed = moment.running.sum(other => Int(stages[other].memory)) + stage.memory
      is_at_cap = (moment.running + held_back).count(other => other == jobs[at].stage) == stage.cap
      if jobs.any(job => stage.waits_for.has(job.stage) and not has_ended(stages, job, now)) {
        moment.blocked += 1
      } else if is_at_cap {
        moment.capped += 1
      } else if moment.running.size == cores or needed > memory {
        held_back.push(jobs[at].stage)
      } else {
        jobs[at].start = now
        moment.running.push(jobs[at].stage)
      }
    }

    moment.held_back = held_back.size
    moment.running.sort()
    moments.push(moment)
  }

  moments
}

fn has_ended(stages: [Stage], job: Job, now: Int) -> Bool {
  job.start is some(start) and start + stages[job.stage].time <= now
}

// Tries every group of stages in which none has to follow another, and takes the largest jobs
// that its caps allow.
pub fn worst_memory(stages: [Stage], cores: Int) -> Int {
  var worst = 0
  for bits in 0..1 << stages.size {
    group = List.filled_by(stages.size, at => Size(at)).filter(at => (bits >> at) & 1 == 1)
    if group.any(later => group.any(earlier => follows(stages, later, earlier))) { continue }
    jobs = group.flat_map(at => {
      List.filled(min(stages[at].jobs, stages[at].cap else stages[at].jobs), Int(stages[at].memory))
    })

    worst = max(worst, jobs.sorted().reversed()[..min(cores, jobs.size)].sum())
  }

  worst
}

pub fn follows(stages: [Stage], later: Size, earlier: Size) -> Bool {
  stages[later].waits_for.any(at => at == earlier or follows(stages, at, earlier))
}

fn with_cap(stages: [Stage], at: Size, cap: Int) -> List<Stage> {
  var changed = stages.list()
  changed[at].cap = cap
  changed
}

// The stages with the caps that README.md's rule gives them, or none if no caps are safe.
pub fn safely_capped(stages: [Stage], cores: Int, memory: Int) -> List<Stage>? {
  var capped = stages.map(stage => Stage { ..stage, cap: 1 })
  if worst_memory(capped, cores) > memory { return none }
  highest = stages.map(stage => min(cores, Int(min(stage.jobs, stage.cap else stage.jobs))))
  loop {
    var best: (Int, List<Stage>)? = none
    for at, stage in capped {
      cap = stage.cap else 0
      raised = with_cap(capped, at, cap + 1)
      if cap == highest[at] or worst_memory(raised, cores) > memory { continue }
      time = (stage.jobs + cap - 1) / cap * stage.time
      if time > (best?.0 else 0) { best = (time, raised) }
    }

    capped = best?.1 else break
  }

  for at, stage in stages {
    if capped[at].cap == highest[at] { capped[at].cap = stage.cap }
  }

  capped
}
