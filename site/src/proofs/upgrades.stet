// Why the upgrade that's advised for no caps can be trusted. Nothing here is compiled.
part of outcome

// What a plan is told that it would get with no caps is just what it gets once they're emptied.
pub proof fn uncapped_advice_is_that_of_the_emptied_plan(capped: Outcome, emptied: Outcome) {
  require are_uncapped(capped.plan.stages, emptied.plan.stages)
  require capped.plan.cores == emptied.plan.cores and capped.plan.ram() == emptied.plan.ram()
  claim if capped.answer is :ready(before) and emptied.answer is :ready(after) {
    before.better_buy(capping: :emptied) == after.better_buy() and every upgrade: Upgrade {
      before.saving(upgrade, capping: :emptied) == after.saving(upgrade)
        and before.is_slight(upgrade, capping: :emptied) == after.is_slight(upgrade)
    }
  }

  if capped.answer is :ready(before) and emptied.answer is :ready(after) {
    is_set_by_its_stages(before.sweep.build.without_caps(), after.sweep.build)
    prove every upgrade: Upgrade {
      before.finish_with(upgrade, capping: :emptied) == after.finish_with(upgrade)
    }
  }
}
