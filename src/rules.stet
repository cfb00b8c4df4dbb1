// The rules that every change has to follow, whichever mutation, job or sign-up makes it. If one is
// broken, nothing is saved. state.tests breaks each on purpose.
part of state

pub State is saved_state.Stored {
  keeps_members = true
  keeps_jobs = true
  keeps_files = true
  staff_role = Role.caseworker.rank()  // The lowest rank for an export that takes `Staff`.

  fn rules(before: State, after: State, edit tx: saved_state.Tx) {
    // A new table won't compile until it's listed here.
    State {
      names,
      inviters: _,
      bands: _,
      band_changes: _,
      seasons: _,
      season_changes: _,
      households,
      entries,
      folders,
      events,
      awards,
    } = after

    only_own_name = names.all_changes(before.names, (member_id, _, _) => member_id == tx.user_id)
    tx.guard_rule(
      "only staff can set someone else's name",
      only_own_name or tx.role >= Role.caseworker.rank(),
    )

    is_filed = households.all_changes(before.households, (id, _, row) => row?.owner == id)
      and entries.all_changes(before.entries, ((id, _), _, row) => row?.owner == id)
      and folders.all_changes(before.folders, ((id, _), _, row) => row?.owner == id)
      and events.all_changes(before.events, ((id, _), _, row) => row?.owner == id)
      and awards.all_changes(before.awards, ((season_id, id), _, row) => {
        row?.owner == id and inside(row)?.season_id == season_id
      })

    kept_filed =
      tx.keeps_rule("a household's rows belong to its applicant, and aren't removed", is_filed)
    proved require kept_filed

    guard_bands(before, after, edit tx)
    guard_seasons(before, after, edit tx)
    guard_households(before, after, edit tx)
    guard_months(before, after, edit tx)
    guard_documents(before, after, edit tx)
    guard_awards(before, after, edit tx)
    guard_funds(before, after, edit tx)
    guard_awarded_seasons(before, after, edit tx)
    guard_history(before, after, edit tx)
  }
}

fn guard_bands(before: State, after: State, edit tx: saved_state.Tx) {
  is_same = after.bands == before.bands
  kept_admin =
    tx.keeps_rule("only an admin sets the bands", is_same or tx.role >= Role.admin.rank())
  proved require kept_admin

  kept_order = tx.keeps_rule(
    "each band has higher limits and gives less help than the one before",
    is_same or bands.problem(after.bands) is none,
  )
  proved require kept_order

  kept_fixed = tx.keeps_rule(
    "a record of the bands is never rewritten",
    after.band_changes.all_old_rows(before.band_changes, _ => false),
  )
  proved require kept_fixed

  count = before.band_changes.size()
  is_true = after.band_changes.all_changes(before.band_changes, (number, _, row) => {
    number - 1 == count
      and row
        == BandChange { at: tx.now, user_id: tx.user_id, before: before.bands, after: after.bands }
      and not bands.have_same_figures(before.bands, after.bands)
  })

  kept_true = tx.keeps_rule(
    "a new record of the bands comes last, and says who changed what and when",
    is_true,
  )
  proved require kept_true

  kept_recorded = tx.keeps_rule(
    "each change to the bands is recorded",
    is_same or after.band_changes.size() > count,
  )
  proved require kept_recorded
}

fn guard_seasons(before: State, after: State, edit tx: saved_state.Tx) {
  by_admin = after.seasons.all_changes(before.seasons, (_, was, now) => {
    now is some(season) and (season.terms == was?.terms or tx.role >= Role.admin.rank())
  })

  kept_admin = tx.keeps_rule("only an admin sets a season, and none is removed", by_admin)
  proved require kept_admin

  are_apart = after.seasons.all_changes(before.seasons, (id, was, now) => {
    terms = now?.terms else return true
    terms == was?.terms or (terms.first <= terms.last and not overlaps_another(after, id, terms))
  })

  kept_apart = tx.keeps_rule("a season's months are in order, and in no other season", are_apart)
  proved require kept_apart

  kept_fixed = tx.keeps_rule(
    "a record of a season is never rewritten",
    after.season_changes.all_old_rows(before.season_changes, _ => false),
  )
  proved require kept_fixed

  count = before.season_changes.size()
  is_true = after.season_changes.all_changes(before.season_changes, (number, _, row) => {
    number - 1 == count
      and row is some(record)
      and record.at == tx.now
      and record.user_id == tx.user_id
      and record.before == before.seasons.get(record.season_id)?.terms
      and record.after == after.seasons.get(record.season_id)?.terms
      and record.after != record.before
  })

  kept_true = tx.keeps_rule(
    "a new record of a season comes last, and says who changed what and when",
    is_true,
  )
  proved require kept_true

  is_recorded = after.seasons.all_changes(before.seasons, (id, was, now) => {
    now?.terms == was?.terms
      or (after.season_changes.size() > count
        and after.season_changes.get(count + 1)?.season_id == id)
  })

  kept_recorded = tx.keeps_rule("each change to a season is recorded", is_recorded)
  proved require kept_recorded
}

pub fn overlaps_another(db: State, id: Int, terms: Terms) -> Bool {
  claim result == (any other: Int {
    other != id and db.seasons.row(other) is some(season) and season.terms.overlaps(terms)
  })

  db.seasons.all().to_list().any(((other, season)) => other != id and season.terms.overlaps(terms))
}

fn guard_households(before: State, after: State, edit tx: saved_state.Tx) {
  by_applicant = after.households.all_changes(before.households, (id, old_row, row) => {
    id == tx.user_id
      or (tx.role >= Role.caseworker.rank()
        and inside(row)?.last_month == inside(old_row)?.last_month)
  })

  kept_applicant = tx.keeps_rule(
    "only its applicant applies for a household, though staff may correct it",
    by_applicant,
  )
  proved require kept_applicant

  // Otherwise an applicant could go back to a leaner month, or to an accepted one with a new size.
  moves_forward = after.households.all_changes(before.households, (_, old_row, row) => {
    was = inside(old_row) else return true
    inside(row) is some(now)
      and (now.last_month > was.last_month
        or (now.last_month == was.last_month and now.applied_at == was.applied_at))
  })

  kept_forward = tx.keeps_rule("a household only applies again for a later month", moves_forward)
  proved require kept_forward

  size_is_kept = after.households.all_changes(before.households, (id, old_row, row) => {
    was = inside(old_row) else return true
    id != tx.user_id
      or inside(row)?.details.size == was.details.size
      or inside(before.entries.get((id, was.last_month)))?.status != :accepted
  })

  kept_size = tx.keeps_rule("nobody resizes their own household once it has a result", size_is_kept)
  proved require kept_size

  // A rule doesn't know the office's time zone, which may be up to a day ahead of UTC.
  has_ended = after.households.all_new_values(
    before.households,
    row => inside(some(copy row))?.last_month,
    last => {
      last is some(month) and month < time.date(tx.now + 24h).year_month()
    },
  )
  tx.guard_rule("an application's months have ended", has_ended)
}

fn guard_months(before: State, after: State, edit tx: saved_state.Tx) {
  by_caseworker = after.entries.all_changes(before.entries, ((id, _), _, row) => {
    inside(row)?.status == :waiting or (tx.role >= Role.caseworker.rank() and id != tx.user_id)
  })

  kept_decider =
    tx.keeps_rule("only a caseworker decides on a month, and never their own", by_caseworker)
  proved require kept_decider

  by_applicant = after.entries.all_changes(before.entries, ((id, _), old_row, row) => {
    id == tx.user_id
      or (inside(row)?.report == inside(old_row)?.report and inside(row)?.status != :waiting)
  })

  kept_author =
    tx.keeps_rule("only its applicant hands in a month or sets its amount", by_applicant)
  proved require kept_author

  stays_accepted = after.entries.all_changes(before.entries, (_, old_row, row) => {
    inside(old_row)?.status != :accepted or inside(row)?.status is some(:returned(_))
  })

  kept_accepted =
    tx.keeps_rule("an accepted month stays as it is until it's returned", stays_accepted)
  proved require kept_accepted

  stays_returned = after.entries.all_changes(before.entries, (_, old_row, row) => {
    inside(old_row)?.status is not some(:returned(_)) or inside(row)?.status == :waiting
  })

  kept_returned =
    tx.keeps_rule("a returned month stays as it is until it's handed in again", stays_returned)
  proved require kept_returned

  // A decision from an out-of-date screen is recognized by this.
  is_revised = after.entries.all_changes(before.entries, (_, old_row, row) => {
    was = inside(old_row) else return true
    inside(row) is some(now) and now.revision > was.revision
  })

  kept_revised = tx.keeps_rule("each change to a month raises its revision", is_revised)
  proved require kept_revised

  is_covered = after.entries.all_changes(before.entries, ((id, date), _, _) => {
    inside(after.households.get(id)) is some(household) and household.covers(date)
  })

  kept_covered = tx.keeps_rule("only an application's twelve months change", is_covered)
  proved require kept_covered
}

fn guard_documents(before: State, after: State, edit tx: saved_state.Tx) {
  may_change = after.folders.all_changes(before.folders, (key, _, _) => {
    key.0 == tx.user_id and inside(before.entries.get(key))?.status != :accepted
  })

  kept_documents =
    tx.keeps_rule("only its applicant changes a month's documents, until it's accepted", may_change)
  proved require kept_documents

  is_covered = after.folders.all_changes(before.folders, ((id, date), _, _) => {
    inside(after.households.get(id)) is some(household) and household.covers(date)
  })

  kept_covered = tx.keeps_rule("only an application's twelve months take documents", is_covered)
  proved require kept_covered

  // A line's link goes by the id, so another file mustn't take it.
  is_fixed = after.folders.all_changes(before.folders, ((id, date), _, _) => {
    (was, now) = (folder_of(before, id, date), folder_of(after, id, date))
    now.last_id >= was.last_id and now.documents.all(it => {
      was.documents.has(it)
        or (was.last_id < it.id <= now.last_id and it.lines_before == before.events.count_under(id))
    })
  })

  kept_fixed = tx.keeps_rule(
    "a document never changes, and a new one has a new id and says when it came",
    is_fixed,
  )
  proved require kept_fixed

  is_told = after.folders.all_changes(before.folders, ((id, date), _, _) => {
    folder_of(before, id, date).documents.all(it => {
      folder_of(after, id, date).documents.has(it)
        or not lists_kept_document(before, id, date, it.id)
        or has_new_line(before, after, id, :removed_document(date, it.id))
    })
  })

  kept_told = tx.keeps_rule("removing a kept document has its own line of history", is_told)
  proved require kept_told
}

fn guard_history(before: State, after: State, edit tx: saved_state.Tx) {
  kept_fixed = tx.keeps_rule(
    "the history is never rewritten",
    after.events.all_old_rows(before.events, _ => false),
  )
  proved require kept_fixed

  is_true = after.events.all_changes(before.events, ((id, number), _, row) => {
    inside(row) is some(event)
      and event.user_id == tx.user_id
      and event.at == tx.now
      and before.events.count_under(id) < number <= after.events.count_under(id)
      and has_happened(before, after, id, event.what)
  })

  kept_true =
    tx.keeps_rule("a new line of history comes last, and says who did what and when", is_true)
  proved require kept_true

  shows_evidence = after.events.all_changes(before.events, ((id, _), _, row) => {
    inside(row) is some(event) and event.evidence == evidence_for(before, id, event.what)
  })

  kept_evidence =
    tx.keeps_rule("a new line of history keeps just what it rested on", shows_evidence)
  proved require kept_evidence

  is_recorded = after.households.all_changes(before.households, (id, old_row, row) => {
    inside(row) is some(now)
      and has_new_line(before, after, id, line_for_household(inside(old_row), now))
  })
    and after.entries.all_changes(before.entries, ((id, date), _, row) => {
      inside(row) is some(entry) and has_new_line(before, after, id, line_for_month(date, entry))
    })

  kept_recorded =
    tx.keeps_rule("each change to a household or a month has its own line of history", is_recorded)
  proved require kept_recorded

  // Anyone can join, and no line is ever removed. Nobody can apply more than once a month.
  is_paced = after.events.all_changes(before.events, ((id, number), _, row) => {
    id != tx.user_id
      or inside(row)?.what is some(:applied(_, _))
      or not is_one_too_many(after, id, number, tx.now)
  })

  kept_pace = tx.keeps_rule("an applicant can't add to their history without limit", is_paced)
  proved require kept_pace
}

// Whether a day's worth of lines came before this one in under a day.
pub fn is_one_too_many(db: State, id: Str, number: Int, now: Moment) -> Bool {
  number > max_lines_a_day
    and inside(db.events.get((id, number - max_lines_a_day))) is some(earlier)
    and now - earlier.at < 24h
}

fn line_for_household(was: Household?, now: Household) -> Happening {
  if was?.last_month == now.last_month {
    :changed_details(now.details)
  } else {
    :applied(now.details, now.last_month)
  }
}

pub fn line_for_month(date: YearMonth, entry: Entry) -> Happening {
  match entry.status {
    :waiting => :handed_in(date, entry.report.amount)
    :accepted => :accepted(date)
    :returned(reason) => :returned(date, reason)
  }
}

fn evidence_for(before: State, id: Str, what: Happening) -> Evidence {
  match what {
    :accepted(date) | :returned(date, _) => month_as_saved(before, id, date)
    :removed_document(date, document_id) => Evidence {
      documents: folder_of(before, id, date).documents.filter(it => it.id == document_id),
    }
    :applied(_, _) | :changed_details(_) | :handed_in(_, _) | :changed_award(_, _) => Evidence {}
  }
}

pub fn month_as_saved(db: State, id: Str, date: YearMonth) -> Evidence {
  Evidence {
    report: inside(db.entries.get((id, date)))?.report,
    documents: folder_of(db, id, date).documents,
  }
}

pub fn folder_of(db: State, id: Str, date: YearMonth) -> Folder {
  inside(db.folders.get((id, date))) else Folder {}
}

// Whether this change did what the line says.
pub fn has_happened(before: State, after: State, id: Str, what: Happening) -> Bool {
  match what {
    :applied(_, _) | :changed_details(_) => {
      was = inside(before.households.get(id))
      inside(after.households.get(id)) is some(now)
        and was != now
        and what == line_for_household(was, now)
    }
    :handed_in(date, _) | :accepted(date) | :returned(date, _) => {
      was = inside(before.entries.get((id, date)))
      inside(after.entries.get((id, date))) is some(now)
        and was != now
        and what == line_for_month(date, now)
    }
    :removed_document(date, document_id) => {
      lists_kept_document(before, id, date, document_id)
        and folder_of(after, id, date).documents.all(it => it.id != document_id)
    }
    :changed_award(season_id, change) => {
      was = inside(before.awards.get((season_id, id))) else SavedAward { season_id }
      inside(after.awards.get((season_id, id))) is some(now) and is_made_by(was, now, change)
    }
  }
}

fn lists_kept_document(db: State, id: Str, date: YearMonth, document_id: Int) -> Bool {
  claim result == has_kept_document(db, id, date, document_id)

  for listed in folder_of(db, id, date).documents {
    if listed.id == document_id and was_decided_on(db, id, date, listed) { return true }
  }

  false
}

fn was_decided_on(db: State, id: Str, date: YearMonth, document: Document) -> Bool {
  claim result == has_decision_since(db, id, date, document.lines_before)

  for before in document.lines_before..db.events.count_under(id) {
    if inside(db.events.get((id, before + 1))) is some(event) and event.what.decides_on(date) {
      return true
    }
  }

  false
}

// Whether a month lists this document, and has been decided on since it was attached.
pub spec fn has_kept_document(db: State, id: Str, date: YearMonth, document_id: Int) -> Bool {
  any listed in folder_of(db, id, date).documents {
    listed.id == document_id and has_decision_since(db, id, date, listed.lines_before)
  }
}

// Whether a month was accepted or returned after the history had that many lines.
pub spec fn has_decision_since(db: State, id: Str, date: YearMonth, lines: Size) -> Bool {
  any number in lines + 1..db.events.count_in(:under(id)) + 1 {
    number <= Int.max_value()
      and inside(db.events.row((id, number))) is some(event)
      and event.what.decides_on(date)
  }
}

fn has_new_line(before: State, after: State, id: Str, what: Happening) -> Bool {
  claim result == is_among_new_lines(before, after, id, what)

  for number in before.events.count_under(id) + 1..after.events.count_under(id) + 1 {
    if inside(after.events.get((id, number)))?.what == what { return true }
  }

  false
}

pub spec fn is_among_new_lines(before: State, after: State, id: Str, what: Happening) -> Bool {
  count = before.events.count_in(:under(id))
  any number in count + 1..after.events.count_in(:under(id)) + 1 {
    number <= Int.max_value() and inside(after.events.row((id, number)))?.what == what
  }
}

// For rules and proofs. The claim in main.stet stops a query or a mutation from calling it.
pub fn inside<T: Copy + Owned>(row: Private<T>?) -> T? {
  stored = try row
  copy try stored.read(private_rows.read_as(stored.owner))
}
