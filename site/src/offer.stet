// The changes that an answer offers to make to its plan.
import ./forecast { Machine, Upgrade }
import ./outcome { Outcome }
import ./plan { Change, CoreCount, Memory, NewCap, Plan }

// An offer has no figures of its own, so it can't bring back those of an earlier plan.
pub type Offer = suggested_caps | machine(Upgrade) | enough_memory

// It's none if the outcome doesn't make that offer, or is for some other plan.
pub fn Offer.change(self, outcome: Outcome, plan: Plan) -> Change? {
  claim if outcome.plan != plan { result is none }

  // A machine that's tried has the plan's own cores and memory, or twice them.
  claim if self is :machine(upgrade) and result is some(change) {
    change is :machine(cores, memory)
      and cores == plan.cores * upgrade.core_scale.factor
      and memory == plan.memory * upgrade.memory_scale.factor
  }

  // The memory that's given is more than the plan has, and leaves room for every job.
  claim if self is :enough_memory and result is some(change) {
    change is :machine(cores, memory)
      and cores == plan.cores
      and memory > plan.memory
      and every stage in plan.stages { stage.memory + plan.set_aside <= memory }
  }

  claim if self is :suggested_caps and result is some(change) { change is :lower_caps(_) }

  if outcome.plan != plan { return none }
  match (self, outcome.answer) {
    (:suggested_caps, :ready(forecast)) => {
      caps = forecast.suggestions().map(((stage, cap)) => NewCap { id: stage.id, cap })
      if caps.is_empty() { none } else { :lower_caps(caps) }
    }
    (:machine(upgrade), :ready(forecast)) => change_to(forecast.machine(upgrade))

    // As a change of memory alone, it would be undone together with one that was just typed.
    (:enough_memory, :impossible(:too_large(_))) => :machine(plan.cores, try enough_memory(plan))
    else => none
  }
}

// It's none if the machine has more cores or memory than a plan may have.
pub fn change_to(machine: Machine) -> Change? {
  :machine(try CoreCount.of(machine.cores), try Memory.of(machine.ram.whole))
}

// Room for the largest job and what's set aside, unless that's more than a machine may have.
pub fn enough_memory(plan: Plan) -> Memory? {
  Memory.of((try plan.stages.map(stage => stage.memory).max()) + plan.set_aside)
}
