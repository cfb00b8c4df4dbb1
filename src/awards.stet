// A caseworker grants a household its help for a season, lowers it, and records its payments.
part grant_all_proofs

import calls { Seen }
import time { YearMonth }
import server/backend { ServerZone, Tx, User }
import server/private_rows { Private }
import ../share/award { AwardChange, Payment, Recorded, Remark, total_paid }
import ../share/basis { Basis }
import ../share/money { Amount, in_dollars }
import ../share/queue { Batch, Plan }
import ./access
import ./caseload
import ./history
import ./office_clock { month_at }
import ./results { Offer }
import ./review_mail
import ./roles { Role }
import ./state { SavedAward, SavedSeason, State, inside }

export mutation grant(
  user: User,
  edit db: State,
  edit tx: Tx,
  zone: ServerZone,
  seen: Seen<Offer>,
) {
  spec shown = seen.value
  claim if succeeds { state.totals_add_up(old db, db) }
  claim if succeeds {
    shown.season_id is some(granted_for)
      and state.has_happened(
        old db,
        db,
        shown.household_id,
        :changed_award(granted_for, :granted(shown.basis)),
      )
      and (old db).seasons.row(granted_for)?.terms.last is some(last)
      and last.months_until(month_at(tx.now, zone)) <= 1
  }

  id = seen.value.household_id
  access.check_may_decide(tx, id, :award)
  (season_id, basis) = check_offer(db, user, month_at(tx.now, zone), seen)
  raise(user, edit db, tx, id, season_id, basis)
  review_mail.notify(edit tx, id)
}

// Grants the households under To grant as far as the fund goes, and returns the plan that it
// carried out.
export mutation grant_all(
  user: User,
  edit db: State,
  edit tx: Tx,
  zone: ServerZone,
  seen: Seen<Batch>,
) -> Plan {
  spec chosen = seen.value.season_id
  claim if succeeds {
    seen.value.rises == result.grants().map(turn => (turn.id, turn.rise))
  }

  claim if succeeds {
    caseload.is_plan_of(result, old db, user, chosen, month_at(tx.now, zone))
  }

  claim if succeeds {
    are_granted(old db, db, tx, chosen, result.grants().map(turn => turn.id))
  }

  claim if succeeds { undoes_no_lowering(old db, db) }
  claim if succeeds {
    passes_nobody_over(old db, db, user, chosen, month_at(tx.now, zone))
  }

  // The proofs of the rules know only what's claimed here.
  claim if succeeds { only_spends(old db, db) and state.totals_add_up(old db, db) }
  claim if succeeds {
    every turn in result.grants() {
      tx.role >= Role.caseworker.rank() and state.belongs_to(old db, turn.id, chosen)
    }
  }

  (season_id, this_month) = (seen.value.season_id, month_at(tx.now, zone))
  plan = caseload.plan_in(db, user, this_month, season_id)
  seen.check_unchanged(
    plan.batch(season_id),
    message: "The households to grant have changed since you were asked, so none was granted. Press Grant all again.",
  )

  ids = plan.grants().map(turn => turn.id)
  spec before = db
  raise_each(user, edit db, tx, this_month, season_id, ids)
  proof the_plan_does_no_harm(before, db, user, tx, plan, season_id, this_month)
  for id in ids { review_mail.notify(edit tx, id) }
  plan
}

fn raise_each(
  user: User,
  edit db: State,
  tx: Tx,
  this_month: YearMonth,
  season_id: Int,
  ids: [Text],
) {
  claim if succeeds { are_granted(old db, db, tx, season_id, ids) }
  claim if succeeds { only_spends(old db, db) and state.totals_add_up(old db, db) }
  claim if succeeds { ids.is_empty() or tx.role >= Role.caseworker.rank() }

  before = copy db
  for done, id in ids {
    invariant are_granted(before, db, tx, season_id, ids[..done])
    invariant only_spends(before, db) and state.totals_follow(before, db)
    invariant done == 0 or tx.role >= Role.caseworker.rank()

    raise(user, edit db, tx, id, season_id, basis_for(before, user, id, this_month))
  }
}

fn basis_for(db: State, user: User, id: Str, this_month: YearMonth) -> Basis {
  claim if succeeds { result == state.basis_as_saved(db, id) }

  application = results.application(db, user, id, this_month)
  proof results.the_months_are_the_saved_ones(db, id, application.months)
  results.offer_for(application, db.bands)?.basis
    else panic("a household under To grant has a result that gives help")
}

fn raise(user: User, edit db: State, tx: Tx, id: Str, season_id: Int, basis: Basis) {
  claim if succeeds { state.totals_follow(old db, db) }

  claim if succeeds {
    state.has_happened(old db, db, id, :changed_award(season_id, :granted(basis)))
  }

  claim if succeeds { tx.role >= Role.caseworker.rank() and tx.user_id != id }
  claim if succeeds { only_spends(old db, db) }
  claim if succeeds {
    db.awards.differs_only_at(old db.awards, (season_id, id))
      and db.awards.row((season_id, id))?.owner == id
      and inside(db.awards.row((season_id, id)))?.season_id == season_id
  }

  claim if succeeds {
    history.has_added(old db, db, tx, id, [
      (:changed_award(season_id, :granted(basis)), state.Evidence {}),
    ])
  }

  claim if succeeds {
    every other: Text {
      other == id or db.events.count_in(:under(other)) == (old db).events.count_in(:under(other))
    }
  }

  was = access.award_to_change(db, user, tx, season_id, id) else SavedAward { season_id }
  amount = basis.estimate.help
  if amount <= was.amount {
    fail calls.invalid("The result gives no more than the present award.")
  }

  saved = access.season(db, user, season_id)
  (rise, left) = (amount - was.amount, saved.budget(season_id).left_to_award())
  if rise > left {
    fail calls.invalid(
      "That needs {in_dollars(rise)}, and the fund has only {in_dollars(left)} left."
    )
  }

  db.seasons.put(season_id, SavedSeason { ..saved, awarded: saved.awarded + rise })
  save(edit db, tx, id, SavedAward { ..was, amount, revision: was.revision + 1 }, :granted(basis))
}

// Returns the season's id and what a grant would rest on, if all of that is as the caseworker saw
// it.
fn check_offer(db: State, user: User, this_month: YearMonth, seen: Seen<Offer>) -> (Int, Basis) {
  spec shown = seen.value
  claim if succeeds { shown.season_id == result.0 and shown.basis == result.1 }
  claim if succeeds { result.1 == state.basis_as_saved(db, shown.household_id) }
  claim if succeeds {
    state.belongs_to(db, shown.household_id, result.0)
      and db.seasons.row(result.0)?.terms.last is some(last)
      and last.months_until(this_month) <= 1
  }

  id = seen.value.household_id
  application = results.application(db, user, id, this_month)
  season = match application.timing {
    :in_time(season) => season
    :expired(_) => fail calls.invalid("This application has expired, so it can't be granted.")
    :outside | :no_seasons =>
      fail calls.invalid("This application was made outside a season, so it can't be granted.")
  }

  offer = results.offer_for(application, db.bands)
    else fail calls.invalid("This household has no result that gives help.")
  seen.check_unchanged(offer)
  proof results.the_months_are_the_saved_ones(db, id, application.months)
  (season.id, offer.basis)
}

// The award that a caseworker had in front of them.
pub data AwardShown { household_id: Text, season_id: Int, amount: Amount, revision: Int }

export mutation lower(
  user: User,
  edit db: State,
  edit tx: Tx,
  seen: Seen<AwardShown>,
  amount: Amount,
  reason: Remark,
) {
  spec shown = seen.value
  claim if succeeds {
    inside(old db.awards.row((shown.season_id, shown.household_id)))?.revision == shown.revision
      and state.has_happened(
        old db,
        db,
        shown.household_id,
        :changed_award(shown.season_id, :lowered(shown.amount, amount, reason)),
      )
  }

  (id, season_id) = (seen.value.household_id, seen.value.season_id)
  was = existing(db, user, tx, season_id, id)
  seen.check_unchanged(AwardShown { ..seen.value, amount: was.amount, revision: was.revision })
  if amount >= was.amount {
    fail calls.invalid("Enter less than the present {in_dollars(was.amount)}.", field: "amount")
  }

  paid = total_paid(was.payments)
  if amount < paid {
    fail calls.invalid("It can't go below the {in_dollars(paid)} that's paid.", field: "amount")
  }

  saved = access.season(db, user, season_id)
  db.seasons.put(season_id, SavedSeason { ..saved, awarded: saved.awarded - (was.amount - amount) })
  lowered = SavedAward { ..was, amount, revision: was.revision + 1 }
  save(edit db, tx, id, lowered, :lowered(was.amount, amount, reason))
  review_mail.notify(edit tx, id)
}

// allow(mass-assignment): all of a payment is the caseworker's to enter.
export mutation pay(
  user: User,
  edit db: State,
  edit tx: Tx,
  id: Text,
  season_id: Int,
  payment: Payment,
) {
  claim if succeeds {
    state.has_happened(old db, db, id, :changed_award(season_id, :paid(payment)))
  }

  // Nothing that becomes of the application or its result can keep an award from being paid.
  claim if user.role == tx.role
      and tx.role >= Role.caseworker.rank()
      and tx.user_id != id
      and inside(old db.awards.row((season_id, id))) is some(was)
      and total_paid(was.payments) + payment.amount <= was.amount {
    succeeds
  }

  var award = existing(db, user, tx, season_id, id)
  left = award.amount - total_paid(award.payments)
  if payment.amount > left {
    fail calls.invalid("This award has only {in_dollars(left)} left.", field: "amount")
  }

  award.payments.push(Recorded { at: tx.now, payment })
  save(edit db, tx, id, award, :paid(payment))
}

// A payment never changes or moves, so its position says all that was seen.
export mutation void(
  user: User,
  edit db: State,
  edit tx: Tx,
  id: Text,
  season_id: Int,
  position: Size,
  reason: Remark,
) {
  claim if succeeds {
    inside(old db.awards.row((season_id, id)))?.payments.get(position) is some(listed)
      and state.has_happened(
        old db,
        db,
        id,
        :changed_award(season_id, :voided(position, listed.payment, reason)),
      )
  }

  var award = existing(db, user, tx, season_id, id)
  was = copy award.payments.get(position) else fail calls.not_found("We can't find that payment.")
  if was.voided_for is not none { fail calls.invalid("That payment has been voided already.") }
  spec before = award
  award.payments[position].voided_for = reason
  change = AwardChange.voided(position, was.payment, reason)
  prove state.is_made_by(before, award, change)
  save(edit db, tx, id, award, change)
  prove identical(inside(old db.awards.row((season_id, id))), some(before))
  prove identical(inside(db.awards.row((season_id, id))), some(award))
  prove state.has_happened(old db, db, id, :changed_award(season_id, change))
}

fn existing(db: State, user: User, tx: Tx, season_id: Int, id: Str) -> SavedAward {
  access.award_to_change(db, user, tx, season_id, id)
    else fail calls.not_found("We can't find that award.")
}

fn save(edit db: State, tx: Tx, id: Str, award: SavedAward, change: AwardChange) {
  db.awards.put((award.season_id, id), Private(id, award))
  history.record(edit db, tx, id, :changed_award(award.season_id, change))
}
