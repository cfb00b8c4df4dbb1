// The rules about awards, funds and awarded seasons, which rules.stet runs with the rest.
part of state

fn guard_awards(before: State, after: State, edit tx: saved_state.Tx) {
  by_caseworker = after.awards.all_changes(before.awards, ((_, id), _, _) => {
    tx.role >= Role.caseworker.rank() and id != tx.user_id
  })

  kept_decider =
    tx.keeps_rule("only a caseworker changes an award, and never their own", by_caseworker)
  proved require kept_decider

  // Each award begins within this limit. A proof doesn't know that, so it's asked to keep it there.
  is_within = after.awards.all_changes(before.awards, (_, old_row, row) => {
    is_overpaid(inside(old_row)) or not is_overpaid(inside(row))
  })

  kept_within = tx.keeps_rule("payments never exceed their award", is_within)
  proved require kept_within

  // Another rule has each new line tell the whole of what happened to its award.
  is_recorded = after.awards.all_changes(before.awards, ((season_id, id), _, _) => {
    count = after.events.count_under(id)
    count > before.events.count_under(id)
      and inside(after.events.get((id, count)))?.what is some(:changed_award(told, _))
      and told == season_id
  })

  kept_recorded = tx.keeps_rule("each change to an award has its own line of history", is_recorded)
  proved require kept_recorded

  is_earned = after.events.all_changes(before.events, ((id, _), _, row) => {
    some(:changed_award(season_id, :granted(basis))) = inside(row)?.what else return true
    basis == basis_as_saved(before, id) and belongs_to(before, id, season_id)
  })

  kept_earned = tx.keeps_rule(
    "a grant is the help that the accepted months give, for the application's season",
    is_earned,
  )
  proved require kept_earned
}

fn guard_funds(before: State, after: State, edit tx: saved_state.Tx) {
  kept_total =
    tx.keeps_rule("a season's total is the sum of its awards", totals_add_up(before, after))
  proved require kept_total

  is_covered = after.seasons.all_changes(before.seasons, (_, was, now) => {
    is_overdrawn(was) or not is_overdrawn(now)
  })

  kept_covered = tx.keeps_rule("a season's awards never exceed its fund", is_covered)
  proved require kept_covered
}

// How far the months of a season that has an award may change.
fn guard_awarded_seasons(before: State, after: State, edit tx: saved_state.Tx) {
  loses_nobody = after.seasons.all_changes(before.seasons, (id, old_row, row) => {
    was = old_row?.terms else return true
    after.awards.count_under(id) == 0
      or (row?.terms is some(now)
        and now.first == was.first
        and not loses_application(after, was, now))
  })

  kept_months = tx.keeps_rule(
    "a season that has an award keeps its first month and its applications",
    loses_nobody,
  )
  proved require kept_months

  // A rule doesn't know the office's time zone, which may be up to a day behind UTC.
  is_not_over = after.seasons.all_changes(before.seasons, (id, old_row, row) => {
    (some(was), some(now)) = (old_row?.terms, row?.terms) else return true
    after.awards.count_under(id) == 0
      or now.last >= min(was.last, time.date(tx.now - 24h).year_month())
  })

  tx.guard_rule("a season that has an award isn't shortened into the past", is_not_over)
}

pub fn loses_application(db: State, was: Terms, now: Terms) -> Bool {
  claim result == (any id: Text {
    inside(db.households.row(id)) is some(household) and household.falls_out(was, now)
  })

  now.last < was.last and db.households.all().keys().any(id => {
    inside(db.households.get(id)) is some(household) and household.falls_out(was, now)
  })
}

pub fn totals_add_up(before: State, after: State) -> Bool {
  after.awards.totals_match(
    before.awards,
    key: row => season_of(row),
    amount: row => cents_of(row),
    totals: after.seasons,
    totals_before: before.seasons,
    total: season => season.awarded.units,
  )
}

// The same, in a form that a proof can carry through a loop.
pub spec fn totals_follow(before: State, after: State) -> Bool {
  every id: Int {
    after.awards.sum_change(before.awards, row => if season_of(row) == id {
      cents_of(row)
    } else {
      0
    })
      == (after.seasons.row(id)?.awarded.units else 0)
        - (before.seasons.row(id)?.awarded.units else 0)
  }
}

// A proof can't follow a total through the copy that `inside` makes.
fn season_of(row: Private<SavedAward>) -> Int {
  (row.read(private_rows.read_as(row.owner)) else never).season_id
}

fn cents_of(row: Private<SavedAward>) -> Int {
  (row.read(private_rows.read_as(row.owner)) else never).amount.units
}

fn is_overpaid(row: SavedAward?) -> Bool {
  row is some(award) and total_paid(award.payments) > award.amount
}

fn is_overdrawn(row: SavedSeason?) -> Bool {
  row is some(season) and season.awarded > season.terms.fund
}

// Whether this change, and nothing else, turned one award into the other.
pub fn is_made_by(was: SavedAward, now: SavedAward, change: AwardChange) -> Bool {
  match change {
    :granted(basis) => basis.estimate.help > was.amount
      and now.revision > was.revision
      and now == SavedAward { ..was, amount: basis.estimate.help, revision: now.revision }
    :lowered(from, to, _) => from == was.amount
      and to < from
      and now.revision > was.revision
      and now == SavedAward { ..was, amount: to, revision: now.revision }
    :paid(payment) => now.payments.last() is some(added)
      and added == Recorded { at: added.at, payment }
      and now == SavedAward { ..was, payments: was.payments + [added] }
    :voided(position, payment, reason) => {
      listed = was.payments.get(position) else return false
      var voided = copy was
      voided.payments[position].voided_for = reason
      listed.payment == payment and listed.voided_for is none and now == voided
    }
  }
}

pub fn basis_as_saved(db: State, id: Str) -> Basis? {
  household = try inside(db.households.get(id))
  months = standings_as_saved(db, id, household.last_month)
  basis_of(months, household.last_month, household.details.size, db.bands)
}

pub fn standings_as_saved(db: State, id: Str, last_month: YearMonth) -> TwelveMonths {
  claim every back in 0..12 {
    result[back] == standing_as_saved(db, id, last_month.plus_months(-back))
  }

  List.filled_by(12, back => standing_as_saved(db, id, last_month.plus_months(-back)))
}

fn standing_as_saved(db: State, id: Str, month: YearMonth?) -> Standing {
  date = month else return :blank
  entry = inside(db.entries.get((id, date))) else return :blank
  match entry.status {
    :waiting => :waiting(entry.report.amount)
    :accepted => :accepted(entry.report.amount)
    :returned(_) => :returned(entry.report.amount)
  }
}

// Whether the household's application was made in this season.
pub fn belongs_to(db: State, id: Str, season_id: Int) -> Bool {
  inside(db.households.get(id)) is some(household)
    and db.seasons.get(season_id) is some(season)
    and household.applied_in() is some(month)
    and season.terms.first <= month <= season.terms.last
}

// The reason for an award's latest lowering, if the award is still what that left.
pub spec fn lowering_of(db: State, season_id: Int, id: Str) -> Remark? {
  number = try latest_lowering(db, season_id, id)
  line = try inside(db.events.row((id, number)))
  :changed_award(_, :lowered(_, left, reason)) = line.what else return none
  if inside(db.awards.row((season_id, id)))?.amount == left { reason } else { none }
}

// The number of its line in the household's history.
pub spec fn latest_lowering(db: State, season_id: Int, id: Str) -> Int? {
  claim if result is some(latest) {
    Int.min_value() <= latest <= Int.max_value() and lowers(db, season_id, id, latest)
  }

  claim every number: Int {
    if lowers(db, season_id, id, number) { result is some(latest) and number <= latest }
  }

  lines = db.events.entries()
  at = try lines.find_last_where(((key, _)) => key.0 == id and lowers(db, season_id, id, key.1))
  lines[at].0.1
}

pub spec fn lowers(db: State, season_id: Int, id: Str, number: Int) -> Bool {
  inside(db.events.row((id, number)))?.what is some(:changed_award(told, :lowered(_, _, _)))
    and told == season_id
}
