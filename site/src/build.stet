// Decides whether some stages can be built at all, and which of them are the most urgent.
import ./plan { Stage, has_known_waits }

// Stages that can all be run in this much memory. `order` has their positions, with the most urgent
// first.
pub type Build {
  pub readonly stages: List<Stage>,
  pub readonly memory: Int,
  pub readonly order: List<Size>,
}
  claim @memory >= 0 and has_known_waits(@stages)
  claim every stage in @stages { stage.memory <= @memory }
  claim is_complete_order(@stages, @order)

// Why a build can never finish. Each case has the positions of the stages that are at fault. In a
// circle each one waits for the next, and the last for the first.
pub type Obstacle = too_large(List<Size>) | circle(List<Size>)

// Each stage in `order` comes after all those that it waits for.
pub spec fn is_in_order(stages: [Stage], order: [Size]) -> Bool {
  every at in 0..order.size {
    order[at] < stages.size
      and every other in stages[order[at]].waits_for { order[..at].has(other) }
  }
}

pub spec fn is_complete_order(stages: [Stage], order: [Size]) -> Bool {
  is_in_order(stages, order) and every position in 0..stages.size { order.has(position) }
}

spec fn are_the_too_large(stages: [Stage], memory: Int, named: [Size]) -> Bool {
  (every at in named { at < stages.size and stages[at].memory > memory })
    and every at, stage in stages { stage.memory <= memory or named.has(at) }
}

spec fn is_circle(stages: [Stage], named: [Size]) -> Bool {
  named.size > 0
    and (every at in named { at < stages.size })
    and (every at in 1..named.size { stages[named[at - 1]].waits_for.has(named[at]) })
    and stages[named[named.size - 1]].waits_for.has(named[0])
}

pub fn Build.new(stages: [Stage], memory: Int) -> Build fails Obstacle {
  require memory >= 0 and has_known_waits(stages)
  claim if succeeds { result.stages == stages and result.memory == memory }

  // A job that's too large is always named, and stages are only refused for a true reason.
  claim if stages.any(stage => stage.memory > memory) { fails :too_large(_) }
  claim if fails :too_large(named) { are_the_too_large(stages, memory, named) and named.size > 0 }
  claim if fails :circle(named) { is_circle(stages, named) }

  oversized = too_large(stages, memory)
  if not oversized.is_empty() { fail Obstacle.too_large(oversized) }
  any_order = put_in_order(stages, List.filled(stages.size, 0))
  Build { stages, memory, order: put_in_order(stages, chain_times(stages, any_order)) }
}

// The positions of the stages whose jobs don't fit in memory even one at a time.
fn too_large(stages: [Stage], memory: Int) -> List<Size> {
  claim are_the_too_large(stages, memory, result)

  var found = List<Size>()
  for position, stage in stages {
    if stage.memory > memory { found.push(position) }
  }

  found
}

// Lists every stage after those that it waits for, and otherwise by urgency.
fn put_in_order(stages: [Stage], urgency: [Int]) -> List<Size> fails Obstacle {
  require has_known_waits(stages) and urgency.size == stages.size
  claim if succeeds { is_complete_order(stages, result) }
  claim if fails obstacle { obstacle is :circle(named) and is_circle(stages, named) }

  var order = List<Size>()
  loop {
    left = List.filled_by(stages.size, at => Size(at)).filter(at => not order.has(at))
    if left.is_empty() { return order }
    ready = left.filter(at => stages[at].waits_for.all(other => order.has(other)))
    next = ready.min_by(at => -urgency[at]) else fail Obstacle.circle(find_circle(stages, left))
    order.push(next)
  }
}

// Every stuck stage waits for another, so following those waits has to come round.
fn find_circle(stages: [Stage], stuck: [Size]) -> List<Size> {
  proved require stuck.size > 0 and every at in stuck { at < stages.size }
  claim is_circle(stages, result)

  var path = List<Size>(), at = stuck[0]
  loop {
    invariant every step in 1..path.size { stages[path[step - 1]].waits_for.has(path[step]) }
    invariant path.is_empty() or stages[path[path.size - 1]].waits_for.has(at)

    if path.find(at) is some(first_visit) { return path[first_visit..] }
    path.push(at)
    at = stages[at].waits_for.first_where(other => stuck.has(other)) else panic("it isn't stuck")
  }
}

// For each stage, how long the build still takes from its start if cores and memory are unlimited.
fn chain_times(stages: [Stage], order: [Size]) -> List<Int> {
  claim result.size == stages.size

  var times = stages.map(stage => Int(stage.time))
  for at in reverse order {
    for other in stages[at].waits_for {
      times[other] = max(times[other], stages[other].time + times[at])
    }
  }

  times
}

// Stages that each wait for the one before, and the time that one job of each takes in a row.
pub data Chain { positions: List<Size>, time: Int }

// No machine can finish the build in less time than this chain takes.
pub fn Build.longest_chain(self) -> Chain {
  times = chain_times(@stages, @order)
  var chain = Chain { positions: [], time: 0 }, candidates = @order
  while candidates.min_by(at => -times[at]) is some(found) {
    next = copy found
    chain.positions.push(next)
    chain.time += @stages[next].time
    candidates = @order.filter(at => @stages[at].waits_for.has(next))
  }

  chain
}

pub fn Build.with_memory(self, memory: Int) -> Build {
  require memory >= @memory
  claim result.stages == @stages and result.memory == memory

  Build { ..self, memory }
}
