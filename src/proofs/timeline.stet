// The lemmas that the timeline's claims rest on.
part of timeline

// A forecast jumps over the quiet minutes between two rows, and gets the same levels.
proof fn quiet_minutes_add_up(state: Timeline, from: Minute, to: Minute) {
  require from <= to
  require every at: Minute {
    if from < at <= to { not state.is_busy(at) }
  }

  decreases to - from

  claim state.budget(to).battery == min(
    state.budget(from).battery + (to - from) * craft.charge_per_minute,
    craft.battery_capacity,
  )
  claim state.budget(to).free_memory == min(
    state.budget(from).free_memory + (to - from) * craft.downlink_per_minute,
    craft.memory_capacity,
  )

  if from < to { quiet_minutes_add_up(state, from, to - 1) }
}

proof fn starts_full(state: Timeline, to: Minute) {
  require every at: Minute {
    if at <= to { not state.is_busy(at) }
  }

  claim state.budget(to).matches(craft.starting_levels)

  if to > 0 { starts_full(state, to - 1) }
}

// What `Timeline.rows` claims of its result, apart from the minute-by-minute levels.
spec fn Timeline.is_listed_by(self, rows: [Row]) -> Bool {
  (every i in 0..rows.size {
    every j in i + 1..rows.size { rows[i].at < rows[j].at }
  })
    and (every at: Minute {
      if @is_busy(at) {
        any row in rows { row.at == at }
      }
    })
    and (every row in rows {
      row.step == @steps.row(row.at) and match row.status {
        :confirmed(report) => @has_heard_of(row.at) and @reports.row(row.at) == report
        :sent(_) | :editable(_) => not @has_heard_of(row.at)
      }
    })
    and forecast.follows_budget(rows)
}

proof fn row_matches_budget(state: Timeline, rows: [Row], i: Int) {
  require state.is_listed_by(rows), 0 <= i < rows.size

  claim state.budget(rows[i].at).matches(rows[i].levels())

  if i > 0 {
    row_matches_budget(state, rows, i - 1)
    quiet_minutes_add_up(state, rows[i - 1].at, rows[i].at - 1)
  } else if rows[0].at > 0 {
    starts_full(state, rows[0].at - 1)
  }
}

proof fn quiet_until_now(state: Timeline, rows: [Row]) {
  require state.is_listed_by(rows)

  claim state.budget(state.now).matches(forecast.levels_now(rows, state.now))

  if rows.find_last_where(row => row.at <= state.now) is some(i) {
    row_matches_budget(state, rows, i)
    quiet_minutes_add_up(state, rows[i].at, state.now)
  } else {
    starts_full(state, state.now)
  }
}
