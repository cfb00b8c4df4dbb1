// What a decision does to the saved rows, for the proofs of the rules.
part of reviews

// Whether these months have been decided, and no others have changed.
spec fn are_decided(
  before: State,
  after: State,
  id: Str,
  dates: [YearMonth],
  status: Status,
) -> Bool {
  every key: (Text, YearMonth) {
    if key.0 == id and dates.has(key.1) {
      is_decided(before, after, key, status)
    } else {
      identical(after.entries.row(key), before.entries.row(key))
    }
  }
}

// Whether one of an application's months has been given a new status, and kept its report.
spec fn is_decided(before: State, after: State, key: (Text, YearMonth), status: Status) -> Bool {
  inside(before.households.row(key.0)) is some(household)
    and household.covers(key.1)
    and after.entries.row(key)?.owner == key.0
    and inside(before.entries.row(key)) is some(was)
    and inside(after.entries.row(key)) is some(now)
    and now.report == was.report
    and now.status == status
    and now.revision > was.revision
    and was.status != status
    and was.status is not :returned(_)
}

spec fn lines_for(
  before: State,
  id: Str,
  dates: [YearMonth],
  status: Status,
) -> [(Happening, Evidence)] {
  dates.map(date => (line_for(date, status), state.month_as_saved(before, id, date)))
}

// The rules ask for a line for each decision, and a decision for each line.
spec fn is_told(before: State, after: State, id: Str, dates: [YearMonth], status: Status) -> Bool {
  every date in dates {
    state.has_happened(before, after, id, line_for(date, status))
      and inside(after.entries.row((id, date))) is some(entry)
      and state.is_among_new_lines(before, after, id, state.line_for_month(date, entry))
  }
}

proof fn the_history_tells_it(
  before: State,
  after: State,
  tx: Tx,
  id: Str,
  dates: [YearMonth],
  status: Status,
  lines: [(Happening, Evidence)],
) {
  require status is not :waiting and are_decided(before, after, id, dates, status)
  require lines == lines_for(before, id, dates, status)
    and history.has_added(before, after, tx, id, lines)
  claim is_told(before, after, id, dates, status)

  spec count = before.events.count_in(:under(id))
  prove every i in 0..dates.size { is_decided(before, after, (id, dates[i]), status) }
  prove every i in 0..dates.size { state.has_happened(before, after, id, lines[i].0) }
  prove every i in 0..dates.size {
    inside(after.events.row((id, count + i + 1)))?.what == lines[i].0
  }

  prove every i in 0..dates.size { state.is_among_new_lines(before, after, id, lines[i].0) }
}
