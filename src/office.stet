// The income bands that the office has set.
import calls { Edit }
import server/backend { Tx, User }
import ../share/bands { Band }
import ./access
import ./state { State }

export query income_bands(_user: User, db: State) -> List<Band> { db.bands }

// allow(mass-assignment): every part of a band is the admin's to set.
export mutation set_bands(edit db: State, edit tx: Tx, change: Edit<List<Band>>) -> List<Band> {
  access.check_may_set_bands(tx)
  wanted = change.over(db.bands)
  if bands.problem(wanted) is some(problem) { fail calls.invalid(problem) }
  db.bands = wanted
  db.bands
}
