// The timeline as consoles see it: a row for each minute that has a step or a confirmed report.
part of timeline

spec fn Timeline.is_busy(self, at: Minute) -> Bool {
  @steps.row(at) is not none or @has_heard_of(at)
}

// The minutes that have a step or a report that has arrived, in order.
fn Timeline.busy_minutes(self) -> List<Minute> {
  claim every i in 1..result.size { result[i - 1] < result[i] }
  claim every at: Minute { result.has(at) == @is_busy(at) }

  var busy = @steps.all().keys() + @reports.all().keys().filter(at => @arrival_of(at) <= @now)

  // Sorting keeps the same members. Without this step the proof takes most of a minute.
  prove every at: Minute { busy.has(at) == @is_busy(at) }
  busy.sort()
  busy.dedup()
  busy
}

pub fn Timeline.rows(self) -> List<Row> {
  // There's one row for each minute that has a step or a report that has arrived, in order.
  claim every i in 1..result.size { result[i - 1].at < result[i].at }
  claim every at: Minute { result.any(row => row.at == at) == @is_busy(at) }

  claim every row in result { row.step == @steps.row(row.at) }

  claim forecast.follows_budget(result)

  // Only what was reported is confirmed, and only once light has had time to bring it.
  claim every row in result {
    match row.status {
      :confirmed(report) => @has_heard_of(row.at) and @reports.row(row.at) == report
      :sent(_) => not @has_heard_of(row.at)
      :editable(_) => not @has_heard_of(row.at) and row.at - @now > @delay
    }
  }

  claim if sequences.splits_none(@steps) {
    every row in result { (row.status is :editable(_)) == @can_reach(row.at) }
  }

  entries =
    @busy_minutes().map(at => Entry { at, step: @steps.get(at), report: @arrived_report(at) })
  forecast.predict(entries, @sent_through())
}

// The levels on every row, and those on the NOW line, are right for their minute.
pub proof fn levels_match_budget(state: Timeline) {
  claim every row in state.rows() { state.budget(row.at).matches(row.levels()) }
  claim state.budget(state.now).matches(forecast.levels_now(state.rows(), state.now))

  if state.rows() returns rows {
    prove every i in 0..rows.size { state.budget(rows[i].at).matches(rows[i].levels()) } by {
      row_matches_budget(state, rows, i)
    }

    quiet_until_now(state, rows)
  }
}

// No console is shown a sequence that's partly editable.
pub proof fn sequences_are_sent_whole(state: Timeline) {
  require state.is_valid()

  claim if state.rows() returns rows {
    every a in rows {
      every b in rows {
        if a.step?.sequence is some(sequence) and b.step?.sequence == sequence {
          (a.status is :editable(_)) == (b.status is :editable(_))
        }
      }
    }
  }
}
