// Plans and stages for tests, written by hand or generated, and their forecasts.
import random { Rng }
import ./build { Build }
import ./forecast { Forecast, counts_to_try }
import ./plan { JobCount, Plan, Stage }
import ./ram { Ram }
import ./sweep { Sweep }
import ./units { minute }

// Minutes or GB, as a person types them. The page counts both in hundredths.
pub type Figure = Decimal(2)

// A stage as it's entered on the page. `minutes` and `gb` are for one job.
pub data Row {
  name: Text,
  jobs: Int,
  minutes: Figure,
  gb: Figure,
  waits_for: List<Text> = [],
  cap: JobCount? = none,
}

// This is for a test that expects minutes and GB. The deadline is in minutes.
pub fn plan_of(rows: [Row], cores: Int, gb: Figure, deadline: Int, set_aside: Figure = 0) -> Plan {
  names = rows.map(row => row.name)
  stages = List.filled_by(rows.size, at => Stage {
    id: at,
    name: rows[at].name,
    jobs: rows[at].jobs,
    time: rows[at].minutes.units,
    memory: rows[at].gb.units,
    waits_for: rows[at].waits_for.map(name => names.find(name) else panic("there's no such stage")),
    cap: rows[at].cap,
  })

  var plan = Plan(stages, cores, gb.units, deadline)
  plan.apply(:set_aside(set_aside.units))
  plan
}

pub fn forecast_for(
  rows: [Row],
  cores: Int,
  gb: Figure,
  deadline: Int,
  set_aside: Figure = 0,
) -> Forecast {
  stages = plan_of(rows, cores, gb, deadline).stages
  forecast_of(stages, cores, gb.units, deadline * minute, set_aside: set_aside.units)
}

pub fn compile_then_link(link_cap: JobCount? = none) -> List<Row> {
  [
    Row { name: "Compile", jobs: 160, minutes: 1, gb: 1 },
    Row { name: "Link", jobs: 6, minutes: 10, gb: 12, waits_for: ["Compile"], cap: link_cap },
  ]
}

pub fn six_links(gb_each: Figure, cap: JobCount? = none) -> List<Row> {
  [Row { name: "Link", jobs: 6, minutes: 10, gb: gb_each, cap }]
}

// These are too many to be worked out in one frame.
pub const many_jobs: List<Row> = [
  Row { name: "Compile", jobs: 50_000, minutes: 0.3, gb: 1.2 },
  Row { name: "Tests", jobs: 20_000, minutes: 0.2, gb: 1 },
]

// Both of B's jobs leave no room for C's in 8 GB. Capped at one each, they run side by side.
pub fn quicker_with_caps() -> Plan {
  rows = [
    Row { name: "A", jobs: 1, minutes: 1, gb: 0 },
    Row { name: "B", jobs: 2, minutes: 2, gb: 3 },
    Row { name: "C", jobs: 3, minutes: 1, gb: 5 },
  ]
  plan_of(rows, cores: 4, gb: 8, deadline: 4)
}

// This is for a test of the rules, where units don't matter. It makes stages from their job count,
// time, memory and waits. They're named A, B, C and so on.
pub fn stages_of(rows: [(Int, Int, Int, List<Size>)]) -> List<Stage> {
  List.filled_by(rows.size, at => {
    (jobs, time, memory, waits_for) = rows[at]
    Stage { id: at, name: "{Char(u8('A' + at))}", jobs, time, memory, waits_for }
  })
}

// The memory and the deadline are in the same units as the stages.
pub fn forecast_of(
  stages: [Stage],
  cores: Int,
  memory: Int,
  deadline: Int,
  set_aside: Int = 0,
) -> Forecast {
  var sweep = Sweep(Build(stages, memory - set_aside), Ram { whole: memory, set_aside })
  while sweep.tried() < counts_to_try(cores) { _ = sweep.try_next() }
  while sweep.compared() < 2 * cores { _ = sweep.compare_next() }
  Forecast(sweep, cores, deadline)
}

// Small numbers make ties, and jobs that only just fit, common.
pub type Small = Int where 1 <= it <= 6
pub type SetAside = Int where 0 <= it <= 4
pub data Sketch { jobs: Small, time: Small, memory: Small, waits: u8, rank: u8, cap: Small? }

// A page test takes a second or two to start, so it draws its own cases and tries them in one tab.
pub fn drawn_sketches(edit rng: Rng) -> List<Sketch> {
  var sketches = List<Sketch>()
  for _ in 0..=rng.below(6) {
    sketches.push(Sketch {
      jobs: 1 + rng.below(6),
      time: 1 + rng.below(6),
      memory: 1 + rng.below(6),
      waits: u8(rng.below(256)),
      rank: u8(rng.below(4)),
      cap: Small.of(rng.below(4)),
    })
  }

  sketches
}

// Up to six stages whose jobs need from 0 to 5 units of memory. Each waits only for stages of a
// lower rank, which may be listed after it, so there's never a circle.
pub fn sketched(all_sketches: [Sketch]) -> List<Stage> {
  sketches = all_sketches[..min(6, all_sketches.size)]
  stages_of(sketches.map(sketch => {
    var waits_for = List<Size>()
    for at, other in sketches {
      if other.rank < sketch.rank and (sketch.waits >> at) & 1 == 1 { waits_for.push(at) }
    }

    (sketch.jobs * 2 - sketch.time % 2, Int(sketch.time), sketch.memory - 1, waits_for)
  }))
}

// The same stages, some of them with caps.
pub fn sketched_with_caps(sketches: [Sketch]) -> List<Stage> {
  var stages = sketched(sketches)
  for at in 0..stages.size {
    if sketches[at].cap is some(cap) { stages[at].cap = cap }
  }

  stages
}

pub fn capped(take stages: List<Stage>, at: Size, cap: Int) -> List<Stage> {
  stages[at].cap = cap
  stages
}

// A crowd of small jobs, which can use more cores than are tried, runs beside a chain of large ones
// of up to 60 units. The more of the crowd starts at once, the more it can get in their way.
pub fn crowded(crowd: Sketch, chain: [Sketch]) -> List<Stage> {
  var rows: List<(Int, Int, Int, List<Size>)> = [(60 + 25 * crowd.jobs, crowd.time, 1, [])]
  for at, link in chain[..min(3, chain.size)] {
    rows.push((1, link.time, 10 * link.memory, if at == 0 { [] } else { [at] }))
  }

  stages_of(rows)
}
