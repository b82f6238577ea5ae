// What the tests in plan/ share.
import ./samples { stages_of }

// B waits for A, C for B, and D for A and C.
fn four_stages() -> Plan {
  stages = stages_of([(1, 1, 1, []), (1, 1, 1, [0]), (1, 1, 1, [1]), (1, 1, 1, [0, 2])])
  Plan { stages, cores: 4, memory: 8, deadline_minutes: 10 }
}
