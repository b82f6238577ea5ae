// The most memory that a build can need if nothing holds its jobs back, as under a plain `make -j`.
// Such a tool starts jobs in an order of its own, so this allows for every order.
import ./chains { runs_the_stages }
import ./plan { Stage }
import ./rules { Batch }

// No schedule that keeps the waits ever needs more than `memory` for this many jobs at once.
pub spec fn is_enough(stages: [Stage], count: Int, memory: Int) -> Bool {
  every batches: List<Batch> {
    every time: Int {
      if runs_the_stages(stages, batches) and rules.cores_in_use(batches, time) <= count {
        rules.memory_in_use(batches, time) <= memory
      }
    }
  }
}
