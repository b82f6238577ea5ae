// What a chain of waiting stages is, written without any of the code that finds one.
import ./plan { Stage }

// Stages that each wait for the one before, and the time that one job of each takes in a row.
pub data Chain { positions: List<Size>, time: Int }

pub spec fn is_chain(stages: [Stage], positions: [Size]) -> Bool {
  (every at in positions { at < stages.size }) and every step in 1..positions.size {
    stages[positions[step]].waits_for.has(positions[step - 1])
  }
}

pub spec fn time_of(stages: [Stage], positions: [Size]) -> Int {
  positions.sum(at => if at < stages.size { Int(stages[at].time) } else { 0 })
}

pub spec fn is_real(stages: [Stage], chain: Chain) -> Bool {
  is_chain(stages, chain.positions) and chain.time == time_of(stages, chain.positions)
}

pub spec fn is_longest(stages: [Stage], chain: Chain) -> Bool {
  every other: List<Size> {
    if is_chain(stages, other) { time_of(stages, other) <= chain.time }
  }
}

// A stage's time ahead is its own, plus the longest of those of the stages that wait for it.
pub spec fn is_time_ahead(stages: [Stage], ahead: [Int], at: Size) -> Bool {
  at < stages.size
    and ahead.size == stages.size
    and ahead[at] >= stages[at].time
    and (every next in 0..stages.size {
      if stages[next].waits_for.has(at) { ahead[at] >= stages[at].time + ahead[next] }
    })
    and (ahead[at] == stages[at].time or any next in 0..stages.size {
      stages[next].waits_for.has(at) and ahead[at] == stages[at].time + ahead[next]
    })
}

pub spec fn are_times_ahead(stages: [Stage], ahead: [Int]) -> Bool {
  ahead.size == stages.size and every at in 0..stages.size { is_time_ahead(stages, ahead, at) }
}

// No chain takes longer than the time ahead of its first stage.
pub proof fn is_within_time_ahead(stages: [Stage], ahead: [Int], positions: [Size]) {
  require are_times_ahead(stages, ahead) and is_chain(stages, positions) and positions.size > 0
  claim time_of(stages, positions) <= ahead[positions[0]]

  if positions.size > 1 { is_within_time_ahead(stages, ahead, positions[1..]) }
}
