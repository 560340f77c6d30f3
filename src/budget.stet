// What the predictions have to be, and what counts as trouble. Only claims use this. The numbers
// are README.md's, and are written out so that a slip in the code's constants can't change them.
part of timeline

// Levels whose numbers can't overflow.
spec data Budget { battery: Int, free_memory: Int }

spec fn Budget.matches(self, levels: craft.Levels) -> Bool {
  @battery == levels.battery and @free_memory == levels.free_memory
}

// The levels at the end of a minute, worked out a minute at a time.
spec fn Timeline.budget(self, at: Minute) -> Budget {
  claim result.battery <= 1_000 and result.free_memory <= 2_000

  if @has_heard_of(at) and @reports.row(at) is some(report) {
    return Budget { battery: report.levels.battery, free_memory: report.levels.free_memory }
  }

  previous = if at == 0 { Budget { battery: 1_000, free_memory: 2_000 } } else { @budget(at - 1) }
  battery = min(previous.battery + 2, 1_000)
  free_memory = min(previous.free_memory + 5, 2_000)
  step = @steps.row(at) else return Budget { battery, free_memory }
  match step.action {
    :turn(degrees) => Budget { battery: battery - (max(degrees, -degrees) + 2) / 3, free_memory }
    :photo(frames) => Budget {
      battery: battery - 2 * frames,
      free_memory: free_memory - 20 * frames,
    }
    :sample => Budget { battery: battery - 250, free_memory: free_memory - 400 }
  }
}

// How far the step at this minute is predicted to go below the reserve.
spec fn Timeline.battery_shortfall(self, at: Minute) -> Int {
  if @steps.row(at) is none or @has_heard_of(at) { 0 } else { max(300 - @budget(at).battery, 0) }
}

// How far it's predicted to overflow the memory.
spec fn Timeline.memory_shortfall(self, at: Minute) -> Int {
  stores_data = @steps.row(at) is some(step) and step.action is not :turn(_)
  if not stores_data or @has_heard_of(at) { 0 } else { max(-@budget(at).free_memory, 0) }
}

pub spec fn Timeline.is_safe_at(self, at: Minute) -> Bool {
  @battery_shortfall(at) == 0 and @memory_shortfall(at) == 0
}

// Each step that's in trouble was on the plan before, and at least as short of battery and memory.
pub spec fn makes_no_trouble(before: Timeline, after: Timeline) -> Bool {
  opaque
  every at: Minute {
    after.is_safe_at(at) or any from: Minute {
      before.steps.row(from) == after.steps.row(at)
        and before.battery_shortfall(from) >= after.battery_shortfall(at)
        and before.memory_shortfall(from) >= after.memory_shortfall(at)
    }
  }
}

pub proof fn safe_plan_stays_safe(before: Timeline, after: Timeline) {
  require makes_no_trouble(before, after), every at: Minute { before.is_safe_at(at) }

  claim every at: Minute { after.is_safe_at(at) }
}
