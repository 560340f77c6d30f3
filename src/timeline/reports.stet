// Filing reports, and keeping them secret until they arrive.
part of timeline

// This lets other modules' claims name a report that their code can't read.
pub spec fn Timeline.filed_report(self, at: Minute) -> Report? { @reports.row(at) }

// A step's minute has come, and it has yet to be confirmed.
pub spec fn Timeline.awaits_report(self, at: Minute) -> Bool {
  @steps.row(at) is not none and at <= @now and not @has_heard_of(at)
}

// The limit is README.md's. It's written out so that a slip in `idle_cutoff` can't change the
// claims.
pub spec fn Timeline.can_report(self, at: Minute, report: Report) -> Bool {
  at <= @now
    and not @has_heard_of(at)
    and (report.outcome is :idle) == (@steps.row(at) is none)
    and (report.outcome is not :idle or @reports.size() < 4_000 or @reports.row(at) is not none)
}

// A report may be filed as soon as its minute has come, and corrected until it arrives. Returns the
// one that this replaces, which no planner may be shown.
pub fn Timeline.file_report(edit self, at: Minute, report: Report) -> Report? {
  claim succeeds == (old self).can_report(at, report)
  claim if succeeds { result == (old self).filed_report(at) }
  claim if succeeds {
    @reports.row(at) == report and @reports.differs_only_at(old @reports, at)
  }

  claim identical(self, Timeline { ..old self, reports: @reports })
  claim if @now - at < @delay { look_the_same(old self, self) }
  claim if fails { identical(self, old self) }

  if at > @now { fail Refusal.future(@now) }
  if @arrived_report(at) is not none { fail Refusal.confirmed(at) }
  if @steps.has(at) == (report.outcome is :idle) { fail Refusal.outcome(at, @steps.has(at)) }

  adds_idle_minute = report.outcome is :idle and not @reports.has(at)
  if adds_idle_minute and @reports.size() >= idle_cutoff { fail Refusal.full }

  replaced = @reports.get(at)
  @reports.put(at, report)
  replaced
}

// ## Secrecy

// They differ only in the reports that are on their way, and in how many changes have been saved.
pub spec fn look_the_same(a: Timeline, b: Timeline) -> Bool {
  identical(a, Timeline { ..b, reports: a.reports, revision: a.revision }) and every at: Minute {
    a.now - at < a.delay or a.reports.row(at) == b.reports.row(at)
  }
}

pub proof fn same_rows(a: Timeline, b: Timeline) {
  claim if look_the_same(a, b) { identical(a.rows(), b.rows()) }

  if look_the_same(a, b) and a.busy_minutes() returns first and b.busy_minutes() returns second {
    prove every at: Minute { first.has(at) == second.has(at) }
    same_members_sorted(first, second, (x, y) => x < y)
  }
}
