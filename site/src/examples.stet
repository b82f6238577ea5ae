// Plans to start from. Their figures are made up, each to show a different limit.
import ./plan { Plan, Stage }
import ./units { gigabyte }

pub table Example | label: Str             | remark: Str {
  browser         | "A web browser"        | "Runs out of memory"
  compiler        | "A compiler bootstrap" | "Held up by a chain"
  kernel          | "A kernel"             | "Takes all the cores it gets"
  blank           | "A blank plan"         | "Start from nothing"
}

// Times are in hundredths of a minute, and memory in hundredths of a gigabyte.
pub fn Example.plan(self) -> Plan {
  match self {
    :browser => Plan(browser_stages(), 24, 32 * gigabyte, 120)
    :compiler => Plan(compiler_stages(), 48, 64 * gigabyte, 80)
    :kernel => Plan(kernel_stages(), 16, 32 * gigabyte, 60)
    :blank => Plan([], 8, 16 * gigabyte, 60)
  }
}

fn browser_stages() -> List<Stage> {
  [
    Stage { id: 0, name: "Configure", jobs: 1, time: 300, memory: 50 },
    Stage { id: 1, name: "Bindings", jobs: 120, time: 50, memory: 40, waits_for: [0] },
    Stage { id: 2, name: "Rust crates", jobs: 48, time: 300, memory: 250, waits_for: [0] },
    Stage { id: 3, name: "Compile C++", jobs: 420, time: 250, memory: 180, waits_for: [1] },
    Stage { id: 4, name: "Link", jobs: 3, time: 900, memory: 1200, waits_for: [2, 3] },
    Stage { id: 5, name: "Tests", jobs: 90, time: 150, memory: 80, waits_for: [4] },
  ]
}

fn compiler_stages() -> List<Stage> {
  [
    Stage { id: 0, name: "Configure", jobs: 1, time: 400, memory: 50 },
    Stage { id: 1, name: "First compile", jobs: 60, time: 150, memory: 70, waits_for: [0] },
    Stage { id: 2, name: "First link", jobs: 1, time: 1200, memory: 300, waits_for: [1] },
    Stage { id: 3, name: "Second compile", jobs: 60, time: 180, memory: 90, waits_for: [2] },
    Stage { id: 4, name: "Optimized link", jobs: 1, time: 2600, memory: 900, waits_for: [3] },
    Stage { id: 5, name: "Libraries", jobs: 24, time: 300, memory: 60, waits_for: [4] },
    Stage { id: 6, name: "Test suites", jobs: 4, time: 2200, memory: 100, waits_for: [4] },
  ]
}

fn kernel_stages() -> List<Stage> {
  [
    Stage { id: 0, name: "Prepare", jobs: 1, time: 100, memory: 20 },
    Stage { id: 1, name: "Core", jobs: 2800, time: 10, memory: 30, waits_for: [0] },
    Stage { id: 2, name: "Link the image", jobs: 1, time: 300, memory: 400, waits_for: [1] },
    Stage { id: 3, name: "Modules", jobs: 14_000, time: 8, memory: 25, waits_for: [0] },
    Stage { id: 4, name: "Sign modules", jobs: 4000, time: 1, memory: 10, waits_for: [2, 3] },
    Stage { id: 5, name: "Package", jobs: 1, time: 200, memory: 100, waits_for: [4] },
  ]
}
