// What each edit has to do, written without any of the code that makes it.
part of plan

spec fn is_changed(stages: [Stage], was: Stage, now: Stage, change: StageChange) -> Bool {
  match change {
    :name(name) => {
      is_taken = any other in stages { other.id != was.id and look_of(other.name) == look_of(name) }
      now == Stage { ..was, name: if is_taken { was.name } else { name } }
    }
    :jobs(jobs) => now == Stage { ..was, jobs }
    :time(time) => now == Stage { ..was, time }
    :memory(memory) => now == Stage { ..was, memory }
    :cap(cap) => now == Stage { ..was, cap }
    :waits(ids) => now == Stage { ..was, waits_for: now.waits_for }
      and every at, other in stages { now.waits_for.has(at) == ids.has(other.id) }
  }
}

// The stage ends up with the lowest of its own cap and those that name it.
spec fn is_lowered(was: Stage, now: Stage, caps: [NewCap]) -> Bool {
  now == Stage { ..was, cap: now.cap }
    and (now.cap == was.cap or any new in caps { new.id == was.id and now.cap == new.cap })
    and (if was.cap is some(own) { now.cap is some(cap) and cap <= own })
    and every new in caps {
      if new.id == was.id { now.cap is some(cap) and cap <= new.cap }
    }
}

// The other stages keep their figures, and each still waits for whatever it did. It gains only what
// the removed stage waited for, and only if it waited for that stage.
spec fn is_without(before: [Stage], after: [Stage], removed: Size) -> Bool {
  removed < before.size and after.size == before.size - 1 and every at, now in after {
    was_at = if at < removed { at } else { at + 1 }
    now == Stage { ..before[was_at], waits_for: now.waits_for }
      and keeps_its_waits(before, was_at, removed, now.waits_for)
  }
}

spec fn keeps_its_waits(before: [Stage], at: Size, removed: Size, waits: [Size]) -> Bool {
  every other in 0..before.size - 1 {
    waits.has(other)
      == still_waits(before, at, removed, if other < removed { other } else { other + 1 })
  }
}

spec fn still_waits(before: [Stage], at: Size, removed: Size, other: Int) -> Bool {
  at < before.size
    and removed < before.size
    and 0 <= other < before.size
    and (before[at].waits_for.has(other)
      or (before[at].waits_for.has(removed)
        and before[removed].waits_for.has(other)
        and other != at))
}
