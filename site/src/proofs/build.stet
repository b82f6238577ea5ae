// Why the order of urgency keeps the waits, and follows from the stages. Nothing here is compiled.
part of build

// A stage has more time ahead than any that waits for it, so it comes before those.
proof fn urgency_keeps_the_waits(stages: [Stage], pace: Pace, ahead: [Int], order: [Size]) {
  require has_known_waits(stages)
    and are_times_ahead(stages, pace, ahead)
    and is_by_urgency(ahead, order)
  require every at in order { at < stages.size }
  require every at in 0..stages.size { order.has(at) }
  claim is_in_order(stages, order)

  prove every rank in 0..order.size {
    every other in stages[order[rank]].waits_for {
      ahead[other] > ahead[order[rank]] and order.has(other)
    }
  }
}

// A build's urgencies follow from its stages, however it was made.
pub proof fn is_set_by_its_stages(first: Build, second: Build) {
  require first.stages == second.stages and first.memory == second.memory
  claim first == second

  prove every at in 0..first.stages.size { first.times_ahead[at] == second.times_ahead[at] } by {
    has_one_time_ahead(first.stages, first.times_ahead, second.times_ahead, at)
  }

  has_one_order(
    first.times_ahead,
    first.order,
    second.order,
    min(first.order.size, second.order.size),
  )
}

// By induction on the stages that wait for this one, each of which has less time ahead.
proof fn has_one_time_ahead(stages: [Stage], first: [Int], second: [Int], at: Size) {
  require are_times_ahead(stages, :uncapped, first) and are_times_ahead(stages, :uncapped, second)
  require at < stages.size
  claim first[at] == second[at]
  decreases first[at]

  prove every next in 0..stages.size {
    if stages[next].waits_for.has(at) { first[next] == second[next] }
  } by {
    if stages[next].waits_for.has(at) { has_one_time_ahead(stages, first, second, next) }
  }
}

// Two lists of the same stages that are both by urgency agree on their first `size` places.
proof fn has_one_order(ahead: [Int], first: [Size], second: [Size], size: Size) {
  require is_by_urgency(ahead, first) and is_by_urgency(ahead, second)
  require (every at in first { second.has(at) }) and every at in second { first.has(at) }
  require size <= first.size and size <= second.size
  claim every rank in 0..size { first[rank] == second[rank] }

  if size > 0 { has_one_order(ahead, first, second, size - 1) }
}
