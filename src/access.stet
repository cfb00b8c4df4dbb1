// Who may see and do what. Queries and mutations get their rows from these functions, and don't
// test the user themselves. A change is checked against `tx`, since that's who the rules see.
import calls
import time { YearMonth }
import server/backend { Staff, Tx, User }
import server/members { Member }
import server/private_rows { Private }
import server/store
import ../share/season { Season }
import ./roles { Role }
import ./state {
  BandChange, Entry, Event, Folder, Household, SavedAward, SavedSeason, SeasonChange, State,
}

// ## Roles and accounts

pub fn is_staff(user: User) -> Bool { user.role >= Role.caseworker.rank() }
pub fn is_admin(user: User) -> Bool { user.role >= Role.admin.rank() }

pub fn check_is_staff(user: User) {
  if not is_staff(user) {
    fail calls.forbidden("That's only for the office's caseworkers.")
  }
}

pub fn check_may_invite(staff: Staff, role: Role) {
  if role is not :applicant { check_may_give_roles(staff) }
}

pub fn check_may_give_roles(staff: Staff) {
  if staff.role < Role.admin.rank() { fail calls.forbidden("You aren't allowed to do that.") }
}

// Staff can change those of a lower rank, and admins can also demote or disable each other. Nobody
// can change their own account, so an admin is always left. This only tells the page what to offer,
// and server/members refuses the rest, by the `top_role` in state.stet.
pub fn may_change_account(staff: Staff, member: Member) -> Bool {
  member.role < staff.role
    or (member.role == staff.role and staff.role >= Role.admin.rank() and member.id != staff.id)
}

// ## Changing a household

pub fn household_to_change(db: State, user: User, tx: Tx, id: Str) -> Household {
  if id != tx.user_id and tx.role < Role.caseworker.rank() { fail calls.not_found(no_household) }
  household(db, user, id)
}

// Every period has the last month in it, so a household has a result just when that's accepted.
pub fn check_may_resize(db: State, user: User, tx: Tx, id: Str, applied: Household) {
  if id != tx.user_id { return }
  if entry(db, user, id, applied.last_month)?.status == :accepted {
    fail calls.invalid(
      "Your result depends on this number, so ask the office to change it.",
      field: "size",
    )
  }
}

// Only an applicant's changes to their own household are limited, and not a caseworker's.
pub fn has_daily_limit(tx: Tx, id: Str) -> Bool { id == tx.user_id }

// ## Deciding on a household

pub type Decision = month | award

// Each takes a caseworker, and never the household's own applicant.
pub fn check_may_decide(tx: Tx, id: Str, decision: Decision) {
  if tx.role < Role.caseworker.rank() { fail calls.forbidden(only_for_staff(decision)) }
  if tx.user_id == id { fail calls.forbidden(not_your_own(decision)) }
}

table only_for_staff(decision: Decision) -> Str {
  :month => "Only a caseworker can accept or return a month."
  :award => "Only a caseworker can change an award or its payments."
}

table not_your_own(decision: Decision) -> Str {
  :month => "Another caseworker has to review your own household."
  :award => "Another caseworker has to handle your own household's award."
}

// Tells a query what `check_may_decide` would say, so that the page knows what to offer.
pub fn may_decide(user: User, id: Str) -> Bool { is_staff(user) and user.id != id }

// Returns none if the household has no award for that season.
pub fn award_to_change(db: State, user: User, tx: Tx, season_id: Int, id: Str) -> SavedAward? {
  claim if succeeds {
    identical(result, state.inside(db.awards.row((season_id, id))))
  }

  claim if succeeds and result is some(found) { found.season_id == season_id }
  claim if succeeds { tx.role >= Role.caseworker.rank() and tx.user_id != id }

  check_may_decide(tx, id, :award)
  saved = try award(db, user, season_id, id)
  if saved.season_id != season_id { panic("a rule files each award under its own season") }
  saved
}

// ## Reading a household's rows

// This is the only way for a query or a mutation to look inside one of a household's rows.
pub fn open<T>(user: User, stored: Private<T>) -> read T? {
  from stored

  claim (result is not none) == (stored.owner == user.id or user.role >= Role.caseworker.rank())

  if stored.owner != user.id and not is_staff(user) { return none }
  stored.read(private_rows.read_as(stored.owner))
}

// Someone else's household gets the same answer as one that doesn't exist.
const no_household = "We can't find that household."

// Returns none if there's no such row, and refuses one that's someone else's.
fn contents<T: Copy + Owned>(user: User, row: Private<T>?) -> T? {
  claim succeeds == (row is not some(found) or found.owner == user.id or is_staff(user))
  claim if succeeds { identical(result, state.inside(row)) }

  stored = try row
  saved = open(user, stored) else fail calls.not_found(no_household)
  copy saved
}

pub fn household_ids(db: State, user: User) -> List<Text> {
  check_is_staff(user)
  db.households.all().keys()
}

pub fn find_household(db: State, user: User, id: Str) -> Household? {
  stored = try db.households.get(id)
  copy try open(user, stored)
}

pub fn household(db: State, user: User, id: Str) -> Household {
  find_household(db, user, id) else fail calls.not_found(no_household)
}

// Returns none for a blank month.
pub fn entry(db: State, user: User, id: Str, date: YearMonth) -> Entry? {
  contents(user, db.entries.get((id, date)))
}

// Someone else's folder looks empty, so a stranger can't tell whether there's anything in it.
pub fn folder(db: State, user: User, id: Str, date: YearMonth) -> Folder {
  whole_folder(db, user, id, date) catch _ { Folder {} }
}

// For a change, which would lose documents if it took a folder that it can't open for an empty one.
pub fn whole_folder(db: State, user: User, id: Str, date: YearMonth) -> Folder {
  contents(user, db.folders.get((id, date))) else Folder {}
}

// Returns none if the household has no award for that season.
pub fn award(db: State, user: User, season_id: Int, id: Str) -> SavedAward? {
  contents(user, db.awards.get((season_id, id)))
}

pub fn event(db: State, user: User, id: Str, number: Int) -> Event? {
  contents(user, db.events.get((id, number)))
}

// Returns a household's newest events, each with its number.
pub fn events(db: State, user: User, id: Str, count: Size) -> List<(Int, Event)> {
  claim if succeeds {
    every found in result { state.inside(db.events.row((id, found.0))) == found.1 }
  }

  _ = household(db, user, id)
  rows = db.events.all().under(id).reversed().limit(count).to_list()
  rows.filter_map(((key, stored)) => (key.1, copy try open(user, stored)))
}

// Whether the rows under this id belong to that user. A rule lets no others be saved.
pub spec fn owns_rows(db: State, id: Str) -> Bool {
  (if db.households.row(id) is some(household) { household.owner == id })
    and (every date: YearMonth {
      if db.entries.row((id, date)) is some(entry) { entry.owner == id }
    })
    and (every number: Int {
      if db.events.row((id, number)) is some(event) { event.owner == id }
    })
    and every season_id: Int {
      if db.awards.row((season_id, id)) is some(stored) { stored.owner == id }
    }
}

pub spec fn owns_folder(db: State, id: Str, date: YearMonth) -> Bool {
  if db.folders.row((id, date)) is some(stored) { stored.owner == id }
}

// ## The bands and the seasons

pub fn check_may_set_bands(tx: Tx) {
  if tx.role < Role.admin.rank() { fail calls.forbidden("Only an admin can set the bands.") }
}

pub fn check_may_set_seasons(tx: Tx) {
  if tx.role < Role.admin.rank() { fail calls.forbidden("Only an admin can set the seasons.") }
}

// Returns the newest changes to the bands, each with its number.
pub fn band_changes(db: State, user: User, count: Size) -> List<(Int, BandChange)> {
  check_is_staff(user)
  db.band_changes.all().reversed().limit(count).to_list()
}

// Returns the newest changes to the seasons, each with its number.
pub fn season_changes(db: State, user: User, count: Size) -> List<(Int, SeasonChange)> {
  check_is_staff(user)
  db.season_changes.all().reversed().limit(count).to_list()
}

// Returns a season with its fund.
pub fn season(db: State, user: User, id: Int) -> SavedSeason {
  check_is_staff(user)
  db.seasons.get(id) else fail calls.not_found("We can't find that season.")
}

// All that an applicant may know of the seasons, in the order that they were added.
pub spec fn calendar_of(seasons: store.Table<Int, SavedSeason>) -> [Season] {
  seasons.entries().map(((id, saved)) => months_of(id, saved))
}

fn months_of(id: Int, saved: SavedSeason) -> Season {
  Season { id, first: saved.terms.first, last: saved.terms.last }
}

pub fn calendar(db: State) -> List<Season> {
  claim result == calendar_of(db.seasons)
  claim every listed in result {
    db.seasons.row(listed.id) is some(saved)
      and listed.first == saved.terms.first
      and listed.last == saved.terms.last
  }

  claim every id: Int {
    if db.seasons.row(id) is not none {
      any listed in result { listed.id == id }
    }
  }

  db.seasons.all().to_list().map(((id, saved)) => months_of(id, saved))
}
