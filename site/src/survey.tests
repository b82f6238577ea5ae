import ./forecast { Upgrade }
import ./model
import ./plan { JobCount, Stage }
import ./samples {
  SetAside, Sketch, Small, compile_then_link, forecast_for, forecast_of, sketched_with_caps,
  stages_of,
}
import ./units { gigabyte, minute }

fn found_for(cores: Int, deadline: Int, own_cap: JobCount? = none) -> Settings {
  forecast_for(compile_then_link(link_cap: own_cap), cores: cores, gb: 32, deadline: deadline)
    .safe_settings()
}

fn settings(count: Int, link_cap: Int, gb: Int, minutes: Int) -> Settings {
  caps = Caps { of_stages: [none, link_cap], memory: gb * gigabyte }
  Settings { count, caps, finish: minutes * minute }
}

test "the smallest count that meets the deadline is given, or else the quickest" {
  expect found_for(cores: 16, deadline: 50) == settings(count: 8, link_cap: 2, gb: 24, minutes: 50)
  expect found_for(cores: 16, deadline: 30) == settings(count: 16, link_cap: 2, gb: 24, minutes: 40)

  // 17 jobs at once take ten rounds of compiles too.
  expect found_for(cores: 17, deadline: 30).count == 16
}

test "a person's own cap is kept or lowered" {
  expect found_for(cores: 16, deadline: 80, own_cap: 1)
    == settings(count: 8, link_cap: 1, gb: 12, minutes: 80)
  expect found_for(cores: 16, deadline: 50, own_cap: 4)
    == settings(count: 8, link_cap: 2, gb: 24, minutes: 50)
}

test "stages that overlap get settings that are quick as well as safe" {
  stages = stages_of([(4800, 35, 110, []), (40, 400, 500, []), (90, 600, 1100, [0, 1])])
  forecast = forecast_of(stages, 32, 6400, 24_000)
  expect forecast.safe_settings()
    == Settings { count: 14, caps: Caps { of_stages: [none, 12, 5], memory: 6220 }, finish: 23_960 }
  expect forecast.quickest_safe(:as_it_is).finish == 16_575
}

fn modeled(stages: [Stage], cores: Int, memory: Int) -> List<Settings> {
  List.filled_by(cores, at => at + 1).filter_map(count => {
    safe = try model.safely_capped(stages, count, memory)
    caps = Caps { of_stages: safe.map(stage => stage.cap), memory: model.worst_memory(safe, count) }
    Settings { count, caps, finish: model.play(safe, count, 1000).size }
  })
}

test "the safe settings and each machine's safe time agree with the model" (
  sketches: List<Sketch>,
  cores: Small,
  spare: Small,
  deadline: u8,
  set_aside: SetAside,
) {
  (stages, memory) = (sketched_with_caps(sketches), 3 + 2 * spare + set_aside)
  forecast = forecast_of(stages, cores, memory, deadline / 3, set_aside: set_aside)
  all = modeled(stages, cores, memory - set_aside)
  in_time = all.filter(it => it.finish <= deadline / 3)
  expect forecast.safe_settings() == (in_time.first() else all.sorted_by(it => it.finish)[0])
  for (upgrade, most, room) in [
    (Upgrade.as_it_is, Int(cores), memory),
    (Upgrade.cores, 2 * cores, memory),
    (Upgrade.memory, Int(cores), 2 * memory),
    (Upgrade.both, 2 * cores, 2 * memory),
  ] {
    expect forecast.quickest_safe(upgrade).finish
      == modeled(stages, most, room - set_aside).map(it => it.finish).min()
  }
}

test "stages are named just when they're late and rule out a count" (
  sketches: List<Sketch>,
  cores: Small,
  spare: Small,
) {
  (stages, memory) = (sketched_with_caps(sketches), 4 + spare)
  named = forecast_of(stages, cores, memory, 0).clash()
  safe_counts = modeled(stages, cores, memory).size
  expect named.size == if safe_counts < cores { safe_counts + 1 } else { 0 }
  expect named.is_empty() or named.sum(stage => Int(stage.memory)) > memory
  expect not named.any(later => named.any(earlier => model.follows(stages, later.id, earlier.id)))
  expect forecast_of(stages, cores, memory, 1000).clash().is_empty()
}
