// The income bands that the office has set, and the record of each change to them.
import calls { Edit }
import server/backend { Tx, User }
import ../share/bands { Band }
import ./access
import ./account
import ./roles { Role }
import ./state { BandChange, State }

export query income_bands(_user: User, db: State) -> List<Band> { db.bands }

// allow(mass-assignment): every part of a band is the admin's to set.
export mutation set_bands(edit db: State, edit tx: Tx, change: Edit<List<Band>>) -> List<Band> {
  access.check_may_set_bands(tx)
  wanted = change.over(db.bands)
  if bands.problem(wanted) is some(problem) { fail calls.invalid(problem) }
  if bands.have_same_figures(db.bands, wanted) { return db.bands }

  record = BandChange { at: tx.now, user_id: tx.user_id, before: db.bands, after: wanted }
  db.band_changes.insert(db.band_changes.size() + 1, record)
  db.bands = wanted
  db.bands
}

pub data BandRecord {
  key number: Int,
  at: Moment,
  who: Text,
  before: List<Band>,
  after: List<Band>,
}

// Gives the newest first.
export query band_records(user: User, db: State, count: Size) -> List<BandRecord> {
  claim if succeeds { user.role >= Role.caseworker.rank() }
  claim if succeeds {
    every record in result {
      db.band_changes.row(record.number) is some(saved)
        and record.at == saved.at
        and record.who == account.name_of(db, saved.user_id)
        and record.before == saved.before
        and record.after == saved.after
    }
  }

  access.band_changes(db, user, count).map(((number, saved)) => BandRecord {
    number,
    at: saved.at,
    who: account.name_of(db, saved.user_id),
    before: saved.before,
    after: saved.after,
  })
}
