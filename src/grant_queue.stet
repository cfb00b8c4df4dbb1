// Grant all's queue: the households under To grant, with what each is due. share/queue.stet puts
// them in order, and awards.stet grants them. As a part, its query is at caseload/grant_plan.
part of caseload

// Says what Grant all would do now.
export query grant_plan(user: User, db: State, now: Now, zone: ServerZone, season_id: Int) -> Plan {
  claim if succeeds { is_plan_of(result, db, user, season_id, month_at(now, zone)) }

  plan_in(db, user, month_at(now, zone), season_id)
}

pub fn plan_in(db: State, user: User, this_month: YearMonth, season_id: Int) -> Plan {
  claim if succeeds { is_plan_of(result, db, user, season_id, this_month) }

  budget = access.season(db, user, season_id).budget(season_id)
  ids = access.household_ids(db, user)
  turns = ids.filter_map(id => turn_of(db, user, id, this_month, season_id))
  prove every turn in turns { is_turn_of(turn, db, user, season_id, this_month) }
  prove every id: Text {
    if db.households.row(id) is not none { ids.has(id) }
  }

  prove every id in ids {
    if rise_due(db, season_id, id, this_month) is not none {
      any turn in turns { turn.id == id }
    }
  }

  plan = plan_for(turns, budget.left_to_award())
  prove every turn in plan.covered + plan.uncovered { turns.has(turn) }
  prove every turn in turns { (plan.covered + plan.uncovered).has(turn) }
  plan
}

// Returns none if the household isn't under To grant.
fn turn_of(db: State, user: User, id: Str, this_month: YearMonth, season_id: Int) -> Turn? {
  claim if succeeds {
    result?.rise.units == rise_due(db, season_id, id, this_month)
  }

  claim if succeeds and access.is_staff(user) and result is some(turn) {
    turn.id == id and is_turn_of(turn, db, user, season_id, this_month)
  }

  application = results.application(db, user, id, this_month)
  proof results.the_result_is_the_saved_one(db, id, application)
  proof results.the_award_is_the_saved_one(db, id, access.calendar(db), season_id)
  summary = summarize(application, season_id)
  if not summary.work.has(:to_grant) { return none }
  Turn {
    id,
    name: application.name,
    applied_at: application.applied_at,
    rise: (try summary.help) - (summary.awarded else 0),
    is_own: not access.may_decide(user, id),
  }
}

// The cents that a household is due, if by the saved rows it belongs under To grant.
pub spec fn rise_due(db: State, season_id: Int, id: Str, this_month: YearMonth) -> Int? {
  opaque

  claim if result is not none {
    db.households.row(id) is not none
      and state.belongs_to(db, id, season_id)
      and state.lowering_of(db, season_id, id) is none
  }

  household = try inside(db.households.row(id))
  :in_time(season) = timing_of(
    access.calendar(db),
    try household.last_month.plus_months(1),
    this_month,
  ) else return none
  if season.id != season_id or state.lowering_of(db, season_id, id) is not none { return none }
  help = (try state.basis_as_saved(db, id)).estimate.help.units
  awarded = inside(db.awards.row((season_id, id)))?.amount.units else 0
  if help > awarded { help - awarded } else { none }
}

spec fn is_turn_of(
  turn: Turn,
  db: State,
  user: User,
  season_id: Int,
  this_month: YearMonth,
) -> Bool {
  turn.rise.units == rise_due(db, season_id, turn.id, this_month)
    and turn.applied_at == inside(db.households.row(turn.id))?.applied_at
    and turn.name == account.name_of(db, turn.id)
    and turn.is_own == (turn.id == user.id)
}

// Whether it has just the households that are due a grant, and covers the earliest as far as the
// season's fund goes.
pub spec fn is_plan_of(
  plan: Plan,
  db: State,
  user: User,
  season_id: Int,
  this_month: YearMonth,
) -> Bool {
  season = db.seasons.row(season_id) else return false
  is_fair(plan, season.terms.fund - season.awarded)
    and (every turn in plan.covered + plan.uncovered {
      is_turn_of(turn, db, user, season_id, this_month)
    })
    and every id: Text {
      if rise_due(db, season_id, id, this_month) is not none {
        any turn in plan.covered + plan.uncovered { turn.id == id }
      }
    }
}
