// A caseworker grants a household its help for a season.
import calls { Seen }
import server/backend { ServerZone, Tx, User }
import server/private_rows { Private }
import ../share/award { AwardChange }
import ../share/money { in_dollars }
import ./access
import ./history
import ./households { month_at }
import ./results { Offer }
import ./review_mail
import ./state { SavedAward, SavedSeason, State }

export mutation grant(
  user: User,
  edit db: State,
  edit tx: Tx,
  zone: ServerZone,
  seen: Seen<Offer>,
) {
  id = seen.value.household_id
  access.check_may_change_award(tx, id)
  application = results.application(db, user, id, month_at(tx.now, zone))
  season = match application.timing {
    :in_time(season) => season
    :expired(_) => fail calls.invalid("This application has expired, so it can't be granted.")
    :outside | :no_seasons =>
      fail calls.invalid("This application was made outside a season, so it can't be granted.")
  }

  offer = results.offer_for(application, db.bands)
    else fail calls.invalid("This household has no result that gives help.")
  seen.check_unchanged(offer)
  was = access.award(db, user, season.id, id) else SavedAward { season_id: season.id }
  amount = offer.basis.estimate.help
  if amount <= was.amount {
    fail calls.invalid("The result gives no more than the present award.")
  }

  saved = access.season(db, user, season.id)
  (rise, left) = (amount - was.amount, saved.terms.fund - saved.awarded)
  if rise > left {
    fail calls.invalid(
      "That needs {in_dollars(rise)}, and the fund has only {in_dollars(left)} left."
    )
  }

  db.seasons.put(season.id, SavedSeason { ..saved, awarded: saved.awarded + rise })
  granted = SavedAward { ..was, amount, revision: was.revision + 1 }
  save(edit db, tx, id, granted, :granted(offer.basis))
  review_mail.notify(edit tx, id)
}

fn save(edit db: State, tx: Tx, id: Str, award: SavedAward, change: AwardChange) {
  db.awards.put((award.season_id, id), Private(id, award))
  history.record(edit db, tx, id, :changed_award(award.season_id, change))
}
