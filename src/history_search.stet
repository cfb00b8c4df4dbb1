// What's only known by searching a household's history: the documents that it keeps, and why an
// award was lowered.
import time { YearMonth }
import server/backend { User }
import ../share/award { Remark }
import ../share/money { Amount }
import ./access
import ./roles { Role }
import ./state { Document, State }

// Returns a document that's in a month, or that the history has kept. Someone else's gets the same
// answer as one that never existed.
pub fn document(db: State, user: User, id: Str, date: YearMonth, document_id: Int) -> Document? {
  claim if succeeds and result is some(found) {
    found.id == document_id
      and (state.folder_of(db, id, date).documents.has(found)
        or any number: Int { kept_by_line(db, id, date, number).has(found) })
  }

  // Whatever a line keeps is found for its applicant and for staff, whatever became of its month.
  claim if access.owns_rows(db, id)
      and db.households.row(id) is not none
      and (id == user.id or user.role >= Role.caseworker.rank()) {
    succeeds and every number in 1..db.events.count_in(:under(id)) + 1 {
      every kept in kept_by_line(db, id, date, number) {
        kept.id != document_id or result is not none
      }
    }
  }

  _ = try access.find_household(db, user, id)
  listed = access.folder(db, user, id, date).documents
  if listed.first_where(it => it.id == document_id) is some(found) { return found }

  for number in reverse 1..db.events.count_under(id) + 1 {
    line = access.event(db, user, id, number) else continue
    if line.what.month() != date { continue }
    if line.evidence.documents.first_where(it => it.id == document_id) is some(kept) { return kept }
  }

  none
}

spec fn kept_by_line(db: State, id: Str, date: YearMonth, number: Int) -> [Document] {
  if number > Int.max_value() { return [] }
  line = state.inside(db.events.row((id, number))) else return []
  if line.what.month() == date { line.evidence.documents } else { [] }
}

// Whether the month has this document, and a caseworker has decided on it since that was attached.
pub fn is_kept(db: State, user: User, id: Str, date: YearMonth, document_id: Int) -> Bool {
  claim if access.owns_folder(db, id, date) and access.owns_rows(db, id) and id == user.id {
    succeeds
  }

  claim if succeeds { result == state.has_kept_document(db, id, date, document_id) }

  for listed in access.whole_folder(db, user, id, date).documents {
    if listed.id == document_id and is_decided_since(db, user, id, date, listed) { return true }
  }

  false
}

fn is_decided_since(db: State, user: User, id: Str, date: YearMonth, attached: Document) -> Bool {
  claim if access.owns_rows(db, id) and id == user.id { succeeds }
  claim if succeeds {
    result == state.has_decision_since(db, id, date, attached.lines_before)
  }

  for before in attached.lines_before..db.events.count_under(id) {
    if access.event(db, user, id, before + 1) is some(line) and line.what.decides_on(date) {
      return true
    }
  }

  false
}

// Returns why an award was last lowered, if its `amount` is still what that left. Only a grant can
// have changed it since. This comes from the history, so it's known of an earlier release's too.
pub fn lowered_for(db: State, user: User, season_id: Int, id: Str, amount: Amount) -> Remark? {
  claim if access.owns_rows(db, id) and id == user.id { succeeds }
  claim if succeeds and state.inside(db.awards.row((season_id, id)))?.amount == amount {
    result == state.lowering_of(db, season_id, id)
  }

  lines = db.events.all_with_key(it => it.lowerings, (season_id, id)).keys()
  prove every key in lines { key.0 == id and state.lowers(db, season_id, id, key.1) }
  prove every number: Int {
    if state.lowers(db, season_id, id, number) { lines.has((id, number)) }
  }

  newest = lines.map(key => key.1).max()
  prove newest == state.latest_lowering(db, season_id, id)
  latest = try access.event(db, user, id, try newest)
  if latest.what is :changed_award(_, :lowered(_, left, reason)) and left == amount {
    reason
  } else {
    none
  }
}
