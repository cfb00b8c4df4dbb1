// Proves that what an applicant is sent doesn't depend on any other household. Each function makes
// one call on two states that are alike only in the applicant's own rows, and compares the replies
// or the refusals. Nothing calls this code. Add each new export that touches a household here.
import calls { Edit, Seen }
import time { YearMonth }
import server/backend { Now, ServerZone, Tx, User }
import ../share/award { Payment, Remark }
import ../share/household { Details }
import ../share/money { Amount }
import ../share/month { Reason, Report }
import ../share/queue { Batch }
import ../share/season { Season, Terms }
import ./access
import ./awards { AwardShown }
import ./caseload
import ./documents
import ./history
import ./history_search
import ./households
import ./months
import ./office
import ./results { Offer }
import ./reviews { AllWaiting, Review }
import ./roles { Role }
import ./seasons
import ./state { State, inside }

type Outcome<T, E> = replied(T) | refused(E)

fn outcome<T, E>(call: fn() -> T fails E) -> Outcome<T, E> {
  :replied(call() catch refusal { return :refused(refusal) })
}

// A rule lets no row be saved under another's id.
spec fn is_filed(db: State) -> Bool {
  (every id: Text {
    if db.households.row(id) is some(row) { row.owner == id }
  })
    and (every key: (Text, YearMonth) {
      if db.entries.row(key) is some(row) { row.owner == key.0 }
    })
    and (every key: (Text, YearMonth) {
      if db.folders.row(key) is some(row) { row.owner == key.0 }
    })
    and (every key: (Text, Int) {
      if db.events.row(key) is some(row) { row.owner == key.0 }
    })
    and (every key: (Int, Text) {
      if db.awards.row(key) is some(row) { row.owner == key.1 }
    })
}

// Other households may be there or not, with any details, months, decisions, documents, awards
// and history. The seasons have the same months but any funds and totals, and they and the bands
// may have come about by any changes.
spec fn look_alike(user: User, one: State, other: State) -> Bool {
  user.role == Role.applicant.rank()
    and is_filed(one)
    and is_filed(other)
    and identical(one.bands, other.bands)
    and identical(access.calendar_of(one.seasons), access.calendar_of(other.seasons))
    and (every season_id: Int {
      identical(one.awards.row((season_id, user.id)), other.awards.row((season_id, user.id)))
    })
    and identical(one.names.row(user.id), other.names.row(user.id))
    and identical(one.households.row(user.id), other.households.row(user.id))
    and one.events.count_in(:under(user.id)) == other.events.count_in(:under(user.id))
    and (every number: Int {
      inside(one.events.row((user.id, number))) == inside(other.events.row((user.id, number)))
    })
    and every date: YearMonth {
      identical(one.entries.row((user.id, date)), other.entries.row((user.id, date)))
        and identical(one.folders.row((user.id, date)), other.folders.row((user.id, date)))
    }
}

pub fn own_page_is_alike(
  user: User,
  one: State,
  other: State,
  now: Now,
  zone: ServerZone,
) -> ProofOnly<Bool> fails nothing {
  claim result

  first = outcome(() => results.mine(user, one, now, zone))
  second = outcome(() => results.mine(user, other, now, zone))
  prove if look_alike(user, one, other) { first is :replied(_) and second is :replied(_) }
  if first is :replied(some(a)) and second is :replied(some(b)) {
    prove if look_alike(user, one, other) { identical(a.months, b.months) } by {
      prove every i in 0..12 { a.months[i].date == b.months[i].date }
      prove every i in 0..12 { identical(a.months[i].attachments, b.months[i].attachments) }
      prove every i in 0..12 { identical(a.months[i], b.months[i]) }
    }

    proof awards_are_alike(user, one, other, access.calendar_of(one.seasons))
    prove if look_alike(user, one, other) { identical(a.awards, b.awards) }
  }

  proof_only(if look_alike(user, one, other) { identical(first, second) })
}

proof fn awards_are_alike(user: User, one: State, other: State, listed: [Season]) {
  claim if look_alike(user, one, other) {
    identical(
      results.awards_as_saved(one, user.id, listed),
      results.awards_as_saved(other, user.id, listed),
    )
  }

  if listed.size > 0 {
    lowerings_are_alike(user, one, other, listed[listed.size - 1].id)
    awards_are_alike(user, one, other, listed[..listed.size - 1])
  }
}

proof fn lowerings_are_alike(user: User, one: State, other: State, season_id: Int) {
  claim if look_alike(user, one, other) {
    identical(
      state.lowering_of(one, season_id, user.id),
      state.lowering_of(other, season_id, user.id),
    )
  }

  prove if look_alike(user, one, other) {
    every number: Int {
      state.lowers(one, season_id, user.id, number)
        == state.lowers(other, season_id, user.id, number)
    }
  }

  prove if look_alike(user, one, other) {
    state.latest_lowering(one, season_id, user.id)
      == state.latest_lowering(other, season_id, user.id)
  }
}

pub fn newer_month_is_alike(
  user: User,
  one: State,
  other: State,
  now: Now,
  zone: ServerZone,
) -> ProofOnly<Bool> fails nothing {
  claim result

  first = outcome(() => households.newer_month(user, one, now, zone))
  second = outcome(() => households.newer_month(user, other, now, zone))
  proof_only(if look_alike(user, one, other) { identical(first, second) })
}

pub fn a_case_is_alike(
  user: User,
  one: State,
  other: State,
  now: Now,
  zone: ServerZone,
  id: Text,
) -> ProofOnly<Bool> fails nothing {
  claim result

  first = outcome(() => results.for_review(user, one, now, zone, id))
  second = outcome(() => results.for_review(user, other, now, zone, id))
  proof_only(if look_alike(user, one, other) { identical(first, second) })
}

pub fn the_list_is_alike(
  user: User,
  one: State,
  other: State,
  now: Now,
  zone: ServerZone,
  season: Int?,
) -> ProofOnly<Bool> fails nothing {
  claim result

  first = outcome(() => caseload.list(user, one, now, zone, season))
  second = outcome(() => caseload.list(user, other, now, zone, season))
  proof_only(if look_alike(user, one, other) { identical(first, second) })
}

pub fn the_queue_is_alike(
  user: User,
  one: State,
  other: State,
  now: Now,
  zone: ServerZone,
  season_id: Int,
) -> ProofOnly<Bool> fails nothing {
  claim result

  first = outcome(() => caseload.grant_plan(user, one, now, zone, season_id))
  second = outcome(() => caseload.grant_plan(user, other, now, zone, season_id))
  proof_only(if look_alike(user, one, other) { identical(first, second) })
}

pub fn anothers_history_is_alike(
  user: User,
  one: State,
  other: State,
  id: Text,
  count: Size,
) -> ProofOnly<Bool> fails nothing {
  claim result

  first = outcome(() => history.latest(user, one, id, count))
  second = outcome(() => history.latest(user, other, id, count))
  proof_only(if look_alike(user, one, other) and id != user.id { identical(first, second) })
}

pub fn the_bands_are_alike(user: User, one: State, other: State, count: Size) -> ProofOnly<Bool>
    fails nothing {
  claim result

  first = (
    outcome(() => office.income_bands(user, one)),
    outcome(() => office.band_records(user, one, count)),
  )
  second = (
    outcome(() => office.income_bands(user, other)),
    outcome(() => office.band_records(user, other, count)),
  )
  proof_only(if look_alike(user, one, other) { identical(first, second) })
}

pub fn the_seasons_are_alike(user: User, one: State, other: State, count: Size) -> ProofOnly<Bool>
    fails nothing {
  claim result

  first = (
    outcome(() => seasons.calendar(user, one)),
    outcome(() => seasons.budgets(user, one)),
    outcome(() => seasons.records(user, one, count)),
  )
  second = (
    outcome(() => seasons.calendar(user, other)),
    outcome(() => seasons.budgets(user, other)),
    outcome(() => seasons.records(user, other, count)),
  )
  proof_only(if look_alike(user, one, other) { identical(first, second) })
}

pub fn anothers_document_is_alike(
  user: User,
  one: State,
  other: State,
  id: Text,
  date: YearMonth,
  document_id: Int,
) -> ProofOnly<Bool> fails nothing {
  claim result

  first = outcome(() => history_search.document(one, user, id, date, document_id))
  second = outcome(() => history_search.document(other, user, id, date, document_id))
  proof_only(if look_alike(user, one, other) and id != user.id { identical(first, second) })
}

pub fn what_is_kept_is_alike(
  user: User,
  one: State,
  other: State,
  date: YearMonth,
  id: Int,
) -> ProofOnly<Bool> fails nothing {
  claim result

  proof kept_documents_are_alike(user, one, other, date, id)
  first = outcome(() => documents.is_kept(user, one, date, id))
  second = outcome(() => documents.is_kept(user, other, date, id))
  proof_only(if look_alike(user, one, other) { identical(first, second) })
}

proof fn kept_documents_are_alike(user: User, one: State, other: State, date: YearMonth, id: Int) {
  claim if look_alike(user, one, other) {
    state.has_kept_document(one, user.id, date, id)
      == state.has_kept_document(other, user.id, date, id)
  }

  prove if look_alike(user, one, other) {
    every lines: Size {
      state.has_decision_since(one, user.id, date, lines)
        == state.has_decision_since(other, user.id, date, lines)
    }
  }
}

// The rest are the mutations that an applicant might send about a household, their own or
// another's. An upload goes through the library, so it's left to access.tests.
pub data World { db: State, tx: Tx }

fn is_change_alike<T, E>(
  user: User,
  edit one: World,
  edit other: World,
  change: fn(edit State, edit Tx) -> T fails E,
) -> ProofOnly<Bool> {
  spec is_alike = look_alike(user, one.db, other.db)
    and identical(one.tx, other.tx)
    and one.tx.user_id == user.id
    and one.tx.role == user.role
  first = outcome(() => change(edit one.db, edit one.tx))
  second = outcome(() => change(edit other.db, edit other.tx))

  // A saved change leaves them alike, so it hasn't copied another's data into the applicant's rows.
  proof_only(
    if is_alike {
      identical(first, second) and (first is :refused(_) or look_alike(user, one.db, other.db))
    }
  )
}

pub fn applying_is_alike(
  user: User,
  edit one: World,
  edit other: World,
  zone: ServerZone,
  details: Details,
) -> ProofOnly<Bool> fails nothing {
  claim result

  is_change_alike(
    user,
    edit one,
    edit other,
    (db, tx) => households.apply(edit db, edit tx, zone, details),
  )
}

pub fn applying_again_is_alike(
  user: User,
  edit one: World,
  edit other: World,
  zone: ServerZone,
  date: YearMonth,
) -> ProofOnly<Bool> fails nothing {
  claim result

  is_change_alike(
    user,
    edit one,
    edit other,
    (db, tx) => households.apply_again(user, edit db, edit tx, zone, date),
  )
}

pub fn updating_is_alike(
  user: User,
  edit one: World,
  edit other: World,
  id: Text,
  change: Edit<Details>,
) -> ProofOnly<Bool> fails nothing {
  claim result

  is_change_alike(
    user,
    edit one,
    edit other,
    (db, tx) => households.update(user, edit db, edit tx, id, change),
  )
}

pub fn handing_in_is_alike(
  user: User,
  edit one: World,
  edit other: World,
  date: YearMonth,
  change: Edit<Report?>,
) -> ProofOnly<Bool> fails nothing {
  claim result

  is_change_alike(
    user,
    edit one,
    edit other,
    (db, tx) => months.hand_in(user, edit db, edit tx, date, change),
  )
}

pub fn a_removal_is_alike(
  user: User,
  edit one: World,
  edit other: World,
  date: YearMonth,
  id: Int,
) -> ProofOnly<Bool> fails nothing {
  claim result

  proof kept_documents_are_alike(user, one.db, other.db, date, id)
  is_change_alike(
    user,
    edit one,
    edit other,
    (db, tx) => documents.remove(user, edit db, edit tx, date, id),
  )
}

pub fn accepting_is_alike(
  user: User,
  edit one: World,
  edit other: World,
  seen: Seen<Review>,
) -> ProofOnly<Bool> fails nothing {
  claim result

  is_change_alike(
    user,
    edit one,
    edit other,
    (db, tx) => reviews.accept(user, edit db, edit tx, seen),
  )
}

pub fn accepting_all_is_alike(
  user: User,
  edit one: World,
  edit other: World,
  seen: Seen<AllWaiting>,
) -> ProofOnly<Bool> fails nothing {
  claim result

  is_change_alike(
    user,
    edit one,
    edit other,
    (db, tx) => reviews.accept_all(user, edit db, edit tx, seen),
  )
}

pub fn returning_is_alike(
  user: User,
  edit one: World,
  edit other: World,
  seen: Seen<Review>,
  reason: Reason,
) -> ProofOnly<Bool> fails nothing {
  claim result

  is_change_alike(
    user,
    edit one,
    edit other,
    (db, tx) => reviews.send_back(user, edit db, edit tx, seen, reason),
  )
}

pub fn granting_is_alike(
  user: User,
  edit one: World,
  edit other: World,
  zone: ServerZone,
  seen: Seen<Offer>,
) -> ProofOnly<Bool> fails nothing {
  claim result

  is_change_alike(
    user,
    edit one,
    edit other,
    (db, tx) => awards.grant(user, edit db, edit tx, zone, seen),
  )
}

pub fn granting_all_is_alike(
  user: User,
  edit one: World,
  edit other: World,
  zone: ServerZone,
  seen: Seen<Batch>,
) -> ProofOnly<Bool> fails nothing {
  claim result

  is_change_alike(
    user,
    edit one,
    edit other,
    (db, tx) => awards.grant_all(user, edit db, edit tx, zone, seen),
  )
}

pub fn lowering_is_alike(
  user: User,
  edit one: World,
  edit other: World,
  seen: Seen<AwardShown>,
  amount: Amount,
  reason: Remark,
) -> ProofOnly<Bool> fails nothing {
  claim result

  is_change_alike(
    user,
    edit one,
    edit other,
    (db, tx) => awards.lower(user, edit db, edit tx, seen, amount, reason),
  )
}

pub fn paying_is_alike(
  user: User,
  edit one: World,
  edit other: World,
  id: Text,
  season_id: Int,
  payment: Payment,
) -> ProofOnly<Bool> fails nothing {
  claim result

  is_change_alike(
    user,
    edit one,
    edit other,
    (db, tx) => awards.pay(user, edit db, edit tx, id, season_id, payment),
  )
}

pub fn voiding_is_alike(
  user: User,
  edit one: World,
  edit other: World,
  id: Text,
  season_id: Int,
  position: Size,
  reason: Remark,
) -> ProofOnly<Bool> fails nothing {
  claim result

  is_change_alike(
    user,
    edit one,
    edit other,
    (db, tx) => awards.void(user, edit db, edit tx, id, season_id, position, reason),
  )
}

pub fn adding_a_season_is_alike(
  user: User,
  edit one: World,
  edit other: World,
  terms: Terms,
) -> ProofOnly<Bool> fails nothing {
  claim result

  is_change_alike(user, edit one, edit other, (db, tx) => seasons.add(edit db, edit tx, terms))
}

pub fn changing_a_season_is_alike(
  user: User,
  edit one: World,
  edit other: World,
  zone: ServerZone,
  id: Int,
  change: Edit<Terms>,
) -> ProofOnly<Bool> fails nothing {
  claim result

  is_change_alike(
    user,
    edit one,
    edit other,
    (db, tx) => seasons.update(user, edit db, edit tx, zone, id, change),
  )
}
