// Why jobs get all the memory but what's set aside, and no more. Nothing here is compiled.
part of outcome

// At this moment jobs use no memory at all, or what they use and what the plan sets aside both fit
// in the machine. It goes by the figures that were typed, and not by any that were worked out.
spec fn spares_the_system(plan: Plan, upgrade: Upgrade, batches: [Batch], time: Int) -> Bool {
  used = rules.memory_in_use(batches, time)
  whole = if upgrade is :memory | :both { 2 * plan.memory } else { Int(plan.memory) }
  used <= 0 or used + plan.set_aside <= whole
}

// That holds for any count, on this machine and with twice the memory.
pub proof fn schedules_spare_the_system(outcome: Outcome, schedule: Schedule, time: Int) {
  claim if outcome.answer is :ready(forecast) and schedule.build == forecast.sweep.build {
    spares_the_system(outcome.plan, :as_it_is, schedule.batches, time)
  }

  claim if outcome.answer is :ready(forecast)
      and schedule.build == forecast.sweep.series(memory: :twice).build {
    spares_the_system(outcome.plan, :memory, schedule.batches, time)
  }
}

// The batches are any order of jobs at all.
pub proof fn safe_settings_spare_the_system(
  outcome: Outcome,
  upgrade: Upgrade,
  batches: List<Batch>,
  time: Int,
) {
  claim if outcome.answer is :ready(forecast)
      and forecast.safe_settings() returns chosen
      and caps.keeps_to(outcome.plan.stages, chosen.caps, chosen.count, batches, time) {
    spares_the_system(outcome.plan, :as_it_is, batches, time)
  }

  claim if outcome.answer is :ready(forecast)
      and forecast.quickest_safe(upgrade) returns quickest
      and caps.keeps_to(outcome.plan.stages, quickest.caps, quickest.count, batches, time) {
    spares_the_system(outcome.plan, upgrade, batches, time)
  }
}

// Nor is any more kept from jobs than was asked, so with nothing set aside they have it all.
pub proof fn jobs_get_all_the_rest(outcome: Outcome) {
  claim if outcome.answer is :ready(forecast) {
    plan = outcome.plan
    forecast.sweep.build.memory + plan.set_aside >= plan.memory
      and forecast.sweep.series(memory: :twice).build.memory + plan.set_aside >= 2 * plan.memory
  }
}
