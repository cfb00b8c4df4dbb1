// What Grant all does to the saved rows, and the harm that it mustn't do, for the proofs.
part of awards

// Whether just these households have been granted, each with one new line.
spec fn are_granted(before: State, after: State, tx: Tx, season_id: Int, ids: [Text]) -> Bool {
  (every key: (Int, Text) {
    if key.0 == season_id and ids.has(key.1) {
      is_granted(before, after, season_id, key.1)
    } else {
      identical(after.awards.row(key), before.awards.row(key))
    }
  })
    and (every id: Text {
      after.events.count_in(:under(id))
        == before.events.count_in(:under(id)) + if ids.has(id) { 1 } else { 0 }
    })
    and (every id in ids {
      id != tx.user_id and before.events.count_in(:under(id)) < Int.max_value()
    })
    and every key: (Text, Int) {
      if ids.has(key.0) and key.1 == before.events.count_in(:under(key.0)) + 1 {
        before.events.row(key) is none
          and after.events.row(key)?.owner == key.0
          and inside(after.events.row(key)) is some(event)
          and event.at == tx.now
          and event.user_id == tx.user_id
          and event.evidence == state.Evidence {}
          and state.basis_as_saved(before, key.0) is some(basis)
          and event.what == :changed_award(season_id, :granted(basis))
      } else {
        identical(after.events.row(key), before.events.row(key))
      }
    }
}

spec fn is_granted(before: State, after: State, season_id: Int, id: Str) -> Bool {
  after.awards.row((season_id, id))?.owner == id
    and inside(after.awards.row((season_id, id)))?.season_id == season_id
    and state.basis_as_saved(before, id) is some(basis)
    and state.has_happened(before, after, id, :changed_award(season_id, :granted(basis)))
}

// Whether nothing but awards, lines and the seasons' totals has changed, and those within the
// funds.
spec fn only_spends(before: State, after: State) -> Bool {
  identical(after, State {
    ..before,
    seasons: after.seasons,
    awards: after.awards,
    events: after.events,
  })
    and every id: Int {
      identical(after.seasons.row(id), before.seasons.row(id))
        or (after.seasons.row(id) is some(now)
          and now.terms == before.seasons.row(id)?.terms
          and now.awarded <= now.terms.fund)
    }
}

spec fn undoes_no_lowering(before: State, after: State) -> Bool {
  every key: (Int, Text) {
    state.lowering_of(before, key.0, key.1) is none or not is_changed(before, after, key.0, key.1)
  }
}

// Whether everyone who was due a grant, and applied before someone who got one, got theirs too.
// Only the caseworker's own household is let off.
spec fn passes_nobody_over(
  before: State,
  after: State,
  user: User,
  season_id: Int,
  this_month: YearMonth,
) -> Bool {
  every earlier: Text {
    every later: Text {
      if is_changed(before, after, season_id, later)
          and caseload.rise_due(before, season_id, earlier, this_month) is not none
          and inside(before.households.row(earlier)) is some(first)
          and inside(before.households.row(later)) is some(second)
          and first.applied_at < second.applied_at {
        is_changed(before, after, season_id, earlier) or earlier == user.id
      }
    }
  }
}

proof fn the_plan_does_no_harm(
  before: State,
  after: State,
  user: User,
  tx: Tx,
  plan: Plan,
  season_id: Int,
  this_month: YearMonth,
) {
  spec ids = plan.grants().map(turn => turn.id)

  require caseload.is_plan_of(plan, before, user, season_id, this_month)
  require are_granted(before, after, tx, season_id, ids)

  claim undoes_no_lowering(before, after)
  claim passes_nobody_over(before, after, user, season_id, this_month)
  claim every turn in plan.grants() { state.belongs_to(before, turn.id, season_id) }

  season = before.seasons.row(season_id) else return
  queue.the_earliest_are_covered(plan, season.terms.fund - season.awarded)
  prove every turn in plan.covered {
    caseload.rise_due(before, season_id, turn.id, this_month) is not none
  }

  prove every id in ids {
    any turn in plan.covered { turn.id == id }
  }

  prove every id: Text { is_changed(before, after, season_id, id) == ids.has(id) }
  prove every turn in plan.covered { turn.id == user.id or ids.has(turn.id) }
}

spec fn is_changed(before: State, after: State, season_id: Int, id: Str) -> Bool {
  not identical(after.awards.row((season_id, id)), before.awards.row((season_id, id)))
}
