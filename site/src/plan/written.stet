// How a plan is written in a link or a save, and read back.
part of plan

pub Plan is Json

// A plan as it's written in a link or a save, before it's been checked.
data Written {
  stages: List<Stage>,
  cores: CoreCount,
  memory: Memory,
  set_aside: Memory = 0,
  deadline_minutes: Minutes,
}

pub Written is Json { omits_defaults = true }

// Damaged waits or ids are refused. A repeated name is mended, since earlier versions of the page
// could save one, and refusing it would lose that person's plan.
pub Plan is StandIn {
  fn stand_in(self) -> Written {
    Written {
      stages: @stages,
      cores: @cores,
      memory: @memory,
      set_aside: @set_aside,
      deadline_minutes: @deadline_minutes,
    }
  }

  fn from_stand_in(take written: Written) -> Plan? {
    Written { stages, cores, memory, set_aside, deadline_minutes } = take written
    if not has_known_waits(stages) or not has_distinct_ids(stages) { return none }
    Plan { stages: with_distinct_names(stages), cores, memory, set_aside, deadline_minutes }
  }
}
