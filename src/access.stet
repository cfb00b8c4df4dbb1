// Who may see and do what. Queries and mutations get their rows from these functions, and don't
// test the user themselves.
import calls
import server/backend { Tx, User }
import server/private_rows { Private }
import ./roles { Role }
import ./state { Household, State }

pub fn is_staff(user: User) -> Bool { user.role >= Role.caseworker.rank() }

// This is the only way for a query or a mutation to look inside one of a household's rows.
pub fn open<T>(user: User, stored: Private<T>) -> read T? {
  from stored

  claim if user.role == Role.applicant.rank() { (result is not none) == (stored.owner == user.id) }

  if stored.owner != user.id and not is_staff(user) { return none }
  stored.read(private_rows.read_as(stored.owner))
}

pub fn find_household(db: State, user: User, id: Str) -> Household? {
  stored = try db.households.get(id)
  copy try open(user, stored)
}

pub fn check_may_set_bands(tx: Tx) {
  if tx.role < Role.admin.rank() { fail calls.forbidden("Only an admin can set the bands.") }
}
