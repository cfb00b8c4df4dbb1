// A caseworker grants a household its help for a season, lowers it, and records its payments.
import calls { Seen }
import server/backend { ServerZone, Tx, User }
import server/private_rows { Private }
import ../share/award { AwardChange, Payment, Recorded, Remark, total_paid }
import ../share/money { Amount, in_dollars }
import ./access
import ./history
import ./households { month_at }
import ./results { Offer }
import ./review_mail
import ./state { SavedAward, SavedSeason, State }

export mutation grant(
  user: User,
  edit db: State,
  edit tx: Tx,
  zone: ServerZone,
  seen: Seen<Offer>,
) {
  id = seen.value.household_id
  access.check_may_change_award(tx, id)
  application = results.application(db, user, id, month_at(tx.now, zone))
  season = match application.timing {
    :in_time(season) => season
    :expired(_) => fail calls.invalid("This application has expired, so it can't be granted.")
    :outside | :no_seasons =>
      fail calls.invalid("This application was made outside a season, so it can't be granted.")
  }

  offer = results.offer_for(application, db.bands)
    else fail calls.invalid("This household has no result that gives help.")
  seen.check_unchanged(offer)
  was = access.award(db, user, season.id, id) else SavedAward { season_id: season.id }
  amount = offer.basis.estimate.help
  if amount <= was.amount {
    fail calls.invalid("The result gives no more than the present award.")
  }

  saved = access.season(db, user, season.id)
  (rise, left) = (amount - was.amount, saved.terms.fund - saved.awarded)
  if rise > left {
    fail calls.invalid(
      "That needs {in_dollars(rise)}, and the fund has only {in_dollars(left)} left."
    )
  }

  db.seasons.put(season.id, SavedSeason { ..saved, awarded: saved.awarded + rise })
  granted = SavedAward { ..was, amount, revision: was.revision + 1 }
  save(edit db, tx, id, granted, :granted(offer.basis))
  review_mail.notify(edit tx, id)
}

// The award that a caseworker had in front of them.
pub data AwardShown { household_id: Text, season_id: Int, amount: Amount, revision: Int }

export mutation lower(
  user: User,
  edit db: State,
  edit tx: Tx,
  seen: Seen<AwardShown>,
  amount: Amount,
  reason: Remark,
) {
  (id, season_id) = (seen.value.household_id, seen.value.season_id)
  was = access.award_to_change(db, user, tx, season_id, id)
  seen.check_unchanged(AwardShown { ..seen.value, amount: was.amount, revision: was.revision })
  if amount >= was.amount {
    fail calls.invalid("Enter less than the present {in_dollars(was.amount)}.", field: "amount")
  }

  paid = total_paid(was.payments)
  if amount < paid {
    fail calls.invalid("It can't go below the {in_dollars(paid)} that's paid.", field: "amount")
  }

  saved = access.season(db, user, season_id)
  db.seasons.put(season_id, SavedSeason { ..saved, awarded: saved.awarded - (was.amount - amount) })
  lowered = SavedAward { ..was, amount, revision: was.revision + 1 }
  save(edit db, tx, id, lowered, :lowered(was.amount, amount, reason))
  review_mail.notify(edit tx, id)
}

// allow(mass-assignment): all of a payment is the caseworker's to enter.
export mutation pay(
  user: User,
  edit db: State,
  edit tx: Tx,
  id: Text,
  season_id: Int,
  payment: Payment,
) {
  var award = access.award_to_change(db, user, tx, season_id, id)
  left = award.amount - total_paid(award.payments)
  if payment.amount > left {
    fail calls.invalid("This award has only {in_dollars(left)} left.", field: "amount")
  }

  award.payments.push(Recorded { at: tx.now, payment })
  save(edit db, tx, id, award, :paid(payment))
}

// A payment never changes or moves, so its position says all that was seen.
export mutation void(
  user: User,
  edit db: State,
  edit tx: Tx,
  id: Text,
  season_id: Int,
  position: Size,
  reason: Remark,
) {
  var award = access.award_to_change(db, user, tx, season_id, id)
  was = copy award.payments.get(position) else fail calls.not_found("We can't find that payment.")
  if was.voided_for is not none { fail calls.invalid("That payment has been voided already.") }
  award.payments[position].voided_for = reason
  save(edit db, tx, id, award, :voided(position, was.payment, reason))
}

fn save(edit db: State, tx: Tx, id: Str, award: SavedAward, change: AwardChange) {
  db.awards.put((award.season_id, id), Private(id, award))
  history.record(edit db, tx, id, :changed_award(award.season_id, change))
}
