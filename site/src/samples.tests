// Stages for tests, written by hand or generated.
import random { Rng }
import ./plan { Stage }

// Makes stages from their job count, time, memory and waits. They're named A, B, C and so on.
pub fn stages_of(rows: [(Int, Int, Int, List<Size>)]) -> List<Stage> {
  List.filled_by(rows.size, at => {
    (jobs, time, memory, waits_for) = rows[at]
    Stage { id: at, name: "{Char(u8('A' + at))}", jobs, time, memory, waits_for }
  })
}

// Small numbers make ties, and jobs that only just fit, common.
pub type Small = Int where 1 <= it <= 6
pub type SetAside = Int where 0 <= it <= 4
pub data Sketch { jobs: Small, time: Small, memory: Small, waits: u8, rank: u8, cap: Small? }

// A page test takes a second or two to start, so it draws its own cases and tries them in one tab.
pub fn drawn_sketches(edit rng: Rng) -> List<Sketch> {
  var sketches = List<Sketch>()
  for _ in 0..=rng.below(6) {
    sketches.push(Sketch {
      jobs: 1 + rng.below(6),
      time: 1 + rng.below(6),
      memory: 1 + rng.below(6),
      waits: u8(rng.below(256)),
      rank: u8(rng.below(4)),
      cap: Small.of(rng.below(4)),
    })
  }

  sketches
}

// Up to six stages whose jobs need from 0 to 5 units of memory. Each waits only for stages of a
// lower rank, which may be listed after it, so there's never a circle.
pub fn sketched(all_sketches: [Sketch]) -> List<Stage> {
  sketches = all_sketches[..min(6, all_sketches.size)]
  stages_of(sketches.map(sketch => {
    var waits_for = List<Size>()
    for at, other in sketches {
      if other.rank < sketch.rank and (sketch.waits >> at) & 1 == 1 { waits_for.push(at) }
    }

    (sketch.jobs * 2 - sketch.time % 2, Int(sketch.time), sketch.memory - 1, waits_for)
  }))
}

// The same stages, some of them with caps.
pub fn sketched_with_caps(sketches: [Sketch]) -> List<Stage> {
  var stages = sketched(sketches)
  for at in 0..stages.size {
    if sketches[at].cap is some(cap) { stages[at].cap = cap }
  }

  stages
}

pub fn capped(take stages: List<Stage>, at: Size, cap: Int) -> List<Stage> {
  stages[at].cap = cap
  stages
}

// A crowd of small jobs, which can use more cores than are tried, runs beside a chain of large ones
// of up to 60 units. The more of the crowd starts at once, the more it can get in their way.
pub fn crowded(crowd: Sketch, chain: [Sketch]) -> List<Stage> {
  var rows: List<(Int, Int, Int, List<Size>)> = [(60 + 25 * crowd.jobs, crowd.time, 1, [])]
  for at, link in chain[..min(3, chain.size)] {
    rows.push((1, link.time, 10 * link.memory, if at == 0 { [] } else { [at] }))
  }

  stages_of(rows)
}
