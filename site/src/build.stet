// Decides whether some stages can be built at all, and which of them are the most urgent.
import ./chains { Chain, Pace, are_times_ahead, span }
import ./plan { JobCount, Stage, has_known_waits }

part proofs/build

// Stages that can all be run in this much memory. `times_ahead` has the time of the longest chain
// that starts at each, without caps, and `order` has their positions, with the most urgent first.
pub type Build {
  pub readonly stages: List<Stage>,
  pub readonly memory: Int,
  pub readonly times_ahead: List<Int>,
  pub readonly order: List<Size>,
}
  claim @memory >= 0 and has_known_waits(@stages)
  claim every stage in @stages { stage.memory <= @memory }
  claim is_complete_order(@stages, @order)
  claim are_times_ahead(@stages, :uncapped, @times_ahead)
  claim is_by_urgency(@times_ahead, @order)

// Why a build can never finish. Each case has the positions of the stages that are at fault. In a
// circle each one waits for the next, and the last for the first.
pub type Obstacle = too_large(List<Size>) | circle(List<Size>)

// Each stage in `order` comes after all those that it waits for.
pub spec fn is_in_order(stages: [Stage], order: [Size]) -> Bool {
  every at in 0..order.size {
    order[at] < stages.size
      and every other in stages[order[at]].waits_for { order[..at].has(other) }
  }
}

pub spec fn is_complete_order(stages: [Stage], order: [Size]) -> Bool {
  is_in_order(stages, order) and every position in 0..stages.size { order.has(position) }
}

// The stage with the longer chain ahead of it goes first, or on a tie the one that's listed first.
pub spec fn is_more_urgent(ahead: [Int], first: Size, second: Size) -> Bool {
  first < ahead.size
    and second < ahead.size
    and (ahead[first] > ahead[second] or (ahead[first] == ahead[second] and first < second))
}

pub spec fn is_by_urgency(ahead: [Int], order: [Size]) -> Bool {
  every later in 0..order.size {
    every earlier in 0..later { is_more_urgent(ahead, order[earlier], order[later]) }
  }
}

spec fn has_no_repeats(order: [Size]) -> Bool {
  every later in 0..order.size {
    every earlier in 0..later { order[earlier] != order[later] }
  }
}

pub spec fn are_the_too_large(stages: [Stage], memory: Int, named: [Size]) -> Bool {
  (every at in named { at < stages.size and stages[at].memory > memory })
    and every at, stage in stages { stage.memory <= memory or named.has(at) }
}

pub spec fn is_circle(stages: [Stage], named: [Size]) -> Bool {
  named.size > 0
    and (every at in named { at < stages.size })
    and (every at in 1..named.size { stages[named[at - 1]].waits_for.has(named[at]) })
    and stages[named[named.size - 1]].waits_for.has(named[0])
}

pub fn Build.new(stages: [Stage], memory: Int) -> Build fails Obstacle {
  require memory >= 0 and has_known_waits(stages)
  claim if succeeds { result.stages == stages and result.memory == memory }
  claim terminates

  // A job that's too large is always named, and stages are only refused for a true reason.
  claim if stages.any(stage => stage.memory > memory) { fails :too_large(_) }
  claim if fails :too_large(named) { are_the_too_large(stages, memory, named) and named.size > 0 }
  claim if fails :circle(named) { is_circle(stages, named) }

  oversized = too_large(stages, memory)
  if not oversized.is_empty() { fail Obstacle.too_large(oversized) }
  times_ahead = chain_times(stages, :uncapped, put_in_order(stages))
  Build { stages, memory, times_ahead, order: by_urgency(stages, :uncapped, times_ahead) }
}

// The positions of the stages whose jobs don't fit in memory even one at a time.
fn too_large(stages: [Stage], memory: Int) -> List<Size> {
  claim are_the_too_large(stages, memory, result)

  var found = List<Size>()
  for position, stage in stages {
    if stage.memory > memory { found.push(position) }
  }

  found
}

// Lists every stage after those that it waits for.
fn put_in_order(stages: [Stage]) -> List<Size> fails Obstacle {
  require has_known_waits(stages)
  claim if succeeds { is_complete_order(stages, result) and has_no_repeats(result) }
  claim if fails obstacle { obstacle is :circle(named) and is_circle(stages, named) }

  var order = List<Size>()
  loop {
    invariant order.size <= stages.size
    decreases stages.size - order.size

    left = List.filled_by(stages.size, at => Size(at)).filter(at => not order.has(at))
    if left.is_empty() { return order }
    ready = left.filter(at => stages[at].waits_for.all(other => order.has(other)))
    prove every at in 0..stages.size { order.has(at) or left.has(at) }
    next = ready.first() else fail Obstacle.circle(find_circle(stages, left))
    order.push(next)
    proof pigeonhole_in_range(order, at => Int(at), 0, stages.size)
  }
}

// Every stuck stage waits for another, so following those waits has to come round.
fn find_circle(stages: [Stage], stuck: [Size]) -> List<Size> {
  proved require stuck.size > 0 and every at in stuck {
    at < stages.size and any other in stages[at].waits_for { stuck.has(other) }
  }

  claim is_circle(stages, result)
  claim never panics

  var path = List<Size>(), at = stuck[0]
  loop {
    invariant every step in 1..path.size { stages[path[step - 1]].waits_for.has(path[step]) }
    invariant path.is_empty() or stages[path[path.size - 1]].waits_for.has(at)
    invariant stuck.has(at)
    decreases stuck.count(other => not path.has(other))

    if path.find(at) is some(first_visit) { return path[first_visit..] }
    path.push(at)
    at = stages[at].waits_for.first_where(other => stuck.has(other)) else panic("it isn't stuck")
  }
}

// For each stage, how long the build still takes from its start if cores and memory are unlimited.
fn chain_times(stages: [Stage], pace: Pace, order: [Size]) -> List<Int> {
  proved require is_complete_order(stages, order) and has_no_repeats(order)
  claim are_times_ahead(stages, pace, result)

  var times = List.filled(stages.size, 0)
  for rank, at in reverse order {
    invariant every done in rank..order.size {
      chains.is_time_ahead(stages, pace, times, order[done])
    }

    var after = 0
    for next, stage in stages {
      invariant after >= 0 and every seen in 0..next {
        if stages[seen].waits_for.has(at) { after >= times[seen] }
      }

      invariant after == 0
        or any seen in 0..next { stages[seen].waits_for.has(at) and after == times[seen] }

      if stage.waits_for.has(at) { after = max(after, times[next]) }
    }

    times[at] = span(stages[at], pace) + after
  }

  times
}

fn by_urgency(stages: [Stage], pace: Pace, ahead: [Int]) -> List<Size> {
  proved require has_known_waits(stages) and are_times_ahead(stages, pace, ahead)
  claim is_by_urgency(ahead, result) and is_complete_order(stages, result)

  order = List.filled_by(stages.size, at => Size(at)).sorted_by(at => (-ahead[at], at))
  proof urgency_keeps_the_waits(stages, pace, ahead, order)
  order
}

// The longest chain that starts at this stage.
fn chain_from(stages: [Stage], pace: Pace, ahead: [Int], order: [Size], first: Size) -> Chain {
  proved require are_times_ahead(stages, pace, ahead) and first < stages.size
  proved require is_by_urgency(ahead, order) and is_complete_order(stages, order)
  claim chains.is_real(stages, pace, result) and result.positions.first() == first
  claim result.time == ahead[first]

  // So a stage's time ahead, which sets its urgency, is that of the longest chain from it.
  claim every other: List<Size> {
    if chains.is_chain(stages, other) and other.first() == first {
      chains.time_of(stages, pace, other) <= result.time
    }
  } by {
    chains.is_within_time_ahead(stages, pace, ahead, other)
  }

  var positions: List<Size> = [first], last = first
  while order.first_where(at => stages[at].waits_for.has(last)) is some(next) {
    invariant last < stages.size and positions.first() == first and positions.last() == last
    invariant chains.time_of(stages, pace, positions) + ahead[last] - span(stages[last], pace)
      == ahead[first]
    decreases ahead[last]

    prove every other in 0..stages.size {
      if stages[other].waits_for.has(last) { ahead[other] <= ahead[next] }
    }

    // The most urgent stage that waits for the last one has all the rest of its time ahead.
    prove ahead[last] == span(stages[last], pace) + ahead[next]
    positions.push(next)
    last = next
  }

  prove chains.is_time_ahead(stages, pace, ahead, last)
  prove every other in 0..stages.size { not stages[other].waits_for.has(last) }
  Chain { positions, time: ahead[first] }
}

pub fn Build.longest_chain(self, pace: Pace) -> Chain {
  claim chains.is_real(@stages, pace, result) and chains.is_longest(@stages, pace, result)
  claim terminates

  ahead = chain_times(@stages, pace, @order)
  order = by_urgency(@stages, pace, ahead)
  first = order.first() else return Chain { positions: [], time: 0 }
  prove every other: List<Size> {
    if chains.is_chain(@stages, other) and other.size > 0 {
      chains.time_of(@stages, pace, other) <= ahead[first]
    }
  } by {
    chains.is_within_time_ahead(@stages, pace, ahead, other)
  }

  chain_from(@stages, pace, ahead, order, first)
}

pub fn Build.with_memory(self, memory: Int) -> Build {
  require memory >= @memory
  claim result.stages == @stages and result.memory == memory

  Build { ..self, memory }
}

pub fn Build.with_caps(self, caps: [JobCount?]) -> Build {
  require caps.size == @stages.size
  claim result.memory == @memory and result.stages.size == @stages.size
  claim every at, stage in @stages { result.stages[at] == Stage { ..stage, cap: caps[at] } }

  Build { ..self, stages: List.filled_by(caps.size, at => Stage { ..@stages[at], cap: caps[at] }) }
}

pub fn Build.without_caps(self) -> Build {
  claim result.memory == @memory and are_uncapped(@stages, result.stages)

  Build { ..self, stages: @stages.map(stage => Stage { ..stage, cap: none }) }
}

// Whether a build is timed with its own caps, or as if they'd all been emptied.
pub type Capping = kept | emptied

pub fn Build.under(self, capping: Capping) -> Build {
  if capping == :kept { self } else { @without_caps() }
}

// They're the same stages, with every cap emptied.
pub spec fn are_uncapped(stages: [Stage], emptied: [Stage]) -> Bool {
  emptied.size == stages.size
    and every at, stage in stages { emptied[at] == Stage { ..stage, cap: none } }
}
