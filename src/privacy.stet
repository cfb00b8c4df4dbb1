// Proves that what an applicant is sent doesn't depend on any other household. Each function makes
// one call on two states that are alike only in the applicant's own rows, and compares the replies
// or the refusals. Nothing calls this code. Add each new export that touches a household here.
import calls { Edit, Seen }
import time { YearMonth }
import server/backend { Now, ServerZone, Tx, User }
import ../share/household { Details }
import ../share/month { Reason, Report }
import ./caseload
import ./documents
import ./history
import ./households
import ./months
import ./results
import ./reviews { AllWaiting, Review }
import ./roles { Role }
import ./state { State, inside }

type Outcome<T, E> = replied(T) | refused(E)

fn outcome<T, E>(call: fn() -> T fails E) -> Outcome<T, E> {
  :replied(call() catch refusal { return :refused(refusal) })
}

// A rule lets no row be saved under another's id.
spec fn is_filed(db: State) -> Bool {
  (every id: Text {
    if db.households.row(id) is some(row) { row.owner == id }
  })
    and (every key: (Text, YearMonth) {
      if db.entries.row(key) is some(row) { row.owner == key.0 }
    })
    and (every key: (Text, YearMonth) {
      if db.folders.row(key) is some(row) { row.owner == key.0 }
    })
    and (every key: (Text, Int) {
      if db.events.row(key) is some(row) { row.owner == key.0 }
    })
}

// Other households may be there or not, with any details, months, decisions, documents and history.
spec fn look_alike(user: User, one: State, other: State) -> Bool {
  user.role == Role.applicant.rank()
    and is_filed(one)
    and is_filed(other)
    and identical(one.bands, other.bands)
    and identical(one.names.row(user.id), other.names.row(user.id))
    and identical(one.households.row(user.id), other.households.row(user.id))
    and one.events.count_in(:under(user.id)) == other.events.count_in(:under(user.id))
    and (every number: Int {
      inside(one.events.row((user.id, number))) == inside(other.events.row((user.id, number)))
    })
    and every date: YearMonth {
      identical(one.entries.row((user.id, date)), other.entries.row((user.id, date)))
        and identical(one.folders.row((user.id, date)), other.folders.row((user.id, date)))
    }
}

pub fn own_page_is_alike(user: User, one: State, other: State) -> ProofOnly<Bool> fails nothing {
  claim result

  first = outcome(() => results.mine(user, one))
  second = outcome(() => results.mine(user, other))
  prove if look_alike(user, one, other) { first is :replied(_) and second is :replied(_) }
  if first is :replied(some(a)) and second is :replied(some(b)) {
    prove if look_alike(user, one, other) { identical(a.months, b.months) } by {
      prove every i in 0..12 { a.months[i].date == b.months[i].date }
      prove every i in 0..12 { identical(a.months[i].attachments, b.months[i].attachments) }
      prove every i in 0..12 { identical(a.months[i], b.months[i]) }
    }
  }

  proof_only(if look_alike(user, one, other) { identical(first, second) })
}

pub fn newer_month_is_alike(
  user: User,
  one: State,
  other: State,
  now: Now,
  zone: ServerZone,
) -> ProofOnly<Bool> fails nothing {
  claim result

  first = outcome(() => households.newer_month(user, one, now, zone))
  second = outcome(() => households.newer_month(user, other, now, zone))
  proof_only(if look_alike(user, one, other) { identical(first, second) })
}

pub fn a_case_is_alike(user: User, one: State, other: State, id: Text) -> ProofOnly<Bool>
    fails nothing {
  claim result

  first = outcome(() => results.for_review(user, one, id))
  second = outcome(() => results.for_review(user, other, id))
  proof_only(if look_alike(user, one, other) { identical(first, second) })
}

pub fn the_list_is_alike(user: User, one: State, other: State) -> ProofOnly<Bool> fails nothing {
  claim result

  first = outcome(() => caseload.list(user, one))
  second = outcome(() => caseload.list(user, other))
  proof_only(if look_alike(user, one, other) { identical(first, second) })
}

pub fn anothers_history_is_alike(
  user: User,
  one: State,
  other: State,
  id: Text,
  count: Size,
) -> ProofOnly<Bool> fails nothing {
  claim result

  first = outcome(() => history.latest(user, one, id, count))
  second = outcome(() => history.latest(user, other, id, count))
  proof_only(if look_alike(user, one, other) and id != user.id { identical(first, second) })
}

// Each mutation that an applicant might send about a household, their own or another's. An upload
// goes through the library, so it's left to access.tests.
pub type Change =
  | apply(Details)
  | update(id: Text, change: Edit<Details>)
  | apply_again(YearMonth)
  | hand_in(date: YearMonth, change: Edit<Report?>)
  | remove_document(date: YearMonth, id: Int)
  | accept(Seen<Review>)
  | accept_all(Seen<AllWaiting>)
  | send_back(seen: Seen<Review>, reason: Reason)

type Reply = nothing | details(Details) | report(Report?)

fn reply_to(user: User, edit db: State, edit tx: Tx, zone: ServerZone, sent: Change) -> Reply {
  match sent {
    :apply(details) => households.apply(edit db, edit tx, zone, details)
    :update(id, change) => return :details(households.update(user, edit db, edit tx, id, change))
    :apply_again(date) => households.apply_again(user, edit db, edit tx, zone, date)
    :hand_in(date, change) => return :report(months.hand_in(user, edit db, edit tx, date, change))
    :remove_document(date, id) => documents.remove(user, edit db, edit tx, date, id)
    :accept(seen) => reviews.accept(user, edit db, edit tx, seen)
    :accept_all(seen) => reviews.accept_all(user, edit db, edit tx, seen)
    :send_back(seen, reason) => reviews.send_back(user, edit db, edit tx, seen, reason)
  }

  :nothing
}

pub fn a_change_is_alike(
  user: User,
  edit one: State,
  edit other: State,
  edit tx: Tx,
  edit other_tx: Tx,
  zone: ServerZone,
  sent: Change,
) -> ProofOnly<Bool> fails nothing {
  claim result

  spec is_alike = look_alike(user, one, other)
    and identical(tx, other_tx)
    and tx.user_id == user.id
    and tx.role == user.role
  first = outcome(() => reply_to(user, edit one, edit tx, zone, sent))
  second = outcome(() => reply_to(user, edit other, edit other_tx, zone, sent))
  prove if is_alike and sent is :update(_, _) { identical(first, second) }
  prove if is_alike and sent is :hand_in(_, _) { identical(first, second) }
  prove if is_alike and sent is :accept(_) | :accept_all(_) | :send_back(_, _) {
    identical(first, second)
  }

  prove if is_alike { identical(first, second) } by { cases sent }
  prove if is_alike and first is :replied(_) { is_filed(one) and is_filed(other) } by { cases sent }
  prove if is_alike and first is :replied(_) and sent is :hand_in(_, _) {
    look_alike(user, one, other)
  }

  prove if is_alike and first is :replied(_) { look_alike(user, one, other) } by { cases sent }

  // A saved change leaves them alike, so it hasn't copied another's data into the applicant's rows.
  proof_only(
    if is_alike {
      identical(first, second) and (first is :refused(_) or look_alike(user, one, other))
    }
  )
}
