// These tests break each rule in rules.stet on purpose. The mutations never do, so nothing else
// would notice if a rule were weakened or removed. Each names the rule that refuses, so that
// another can't stand in for it.
import time
import ../share/assessment { Estimate }
import ../share/award { Payment }
import ../share/bands { example_bands }
import ../share/money { Amount }
import ./scenes { terms_of }

const now = Moment.epoch()
const last = YearMonth { year: 1969, month: 11 }
const earlier = YearMonth { year: 1969, month: 10 }
const returned = YearMonth { year: 1969, month: 9 }

table role_of(user_id: Str) -> Role {
  "ada"  => :admin
  "cara" => :caseworker
  else   => :applicant
}

fn details_for(size: Int) -> Details { Details { address: "4 Elm Street", size } }

// Adds a line to a household's history, at its end unless `skip` moves it. A decision's line keeps
// the month as it is, unless `keeps` says otherwise.
fn tell(
  edit db: State,
  id: Str,
  who: Str,
  what: Happening,
  at: Moment = now,
  skip: Int = 0,
  keeps: Evidence? = none,
) {
  number = db.events.count_under(id) + 1 + skip
  evidence = keeps else evidence_for(db, id, what)
  db.events.put((id, number), Private(id, Event { at, user_id: who, what, evidence }))
}

fn stub(id: Int, contents: Str = "pay") -> Document {
  file = attachments.fake_file(contents)
  Document { id, file: SavedFile { file, name: "stub.pdf", media_type: "application/pdf" } }
}

fn put_folder(edit db: State, date: YearMonth, documents: [Document], last_id: Int = 2) {
  db.folders.put(("ann", date), Private("ann", Folder { documents, last_id }))
}

fn put_household(edit db: State, id: Str, size: Int = 2, last_month: YearMonth = last) {
  details = details_for(size)
  db.households.put(id, Private(id, Household { details, applied_at: now, last_month }))
}

fn put_entry(
  edit db: State,
  id: Str,
  date: YearMonth,
  status: Status,
  amount: Amount = 100,
  step: Int = 1,
) {
  revision = (inside(db.entries.get((id, date)))?.revision else 0) + step
  entry = Entry { report: Report { amount }, status, handed_in_at: now, revision }
  db.entries.put((id, date), Private(id, entry))
}

// Returns the first rule that `user_id` would break by this edit, on January 1, 1970. Ann and Cara
// each have a household, with a month that's accepted, one that's waiting and one that's returned.
// Ann's waiting month has two documents. The `lines` are added to Ann's history, in the user's
// name.
fn broken_by(user_id: Str, make_edit: fn(edit State), lines: [Happening] = []) -> Text? {
  var before = State {}
  for id in ["ann", "cara"] {
    put_household(edit before, id)
    tell(edit before, id, id, :applied(details_for(2), last))
    put_entry(edit before, id, last, :accepted)
    put_entry(edit before, id, earlier, :waiting)
    put_entry(edit before, id, returned, :returned("Why"))
  }

  put_folder(edit before, earlier, [stub(1), stub(2)])
  var after = copy before
  var tx = saved_state.fake_tx(user_id, now, role_of(user_id).rank())
  make_edit(edit after)
  for what in lines { tell(edit after, "ann", user_id, what) }
  saved_state.run_rules(before, after, edit tx)
  tx.broken_rule.map(rule => "{rule.text()}")
}

test "only staff can set someone else's name" {
  expect broken_by(each("ann", "cara"), db => db.names.put("ann", "Ann")) is none
  expect broken_by("bo", db => db.names.put("ann", "Ann"))
    == "only staff can set someone else's name"
}

const first_bands = BandChange { at: now, user_id: "ada", before: [], after: example_bands }

fn set_first_bands(edit db: State, record: BandChange = first_bands, number: Int = 1) {
  db.bands = example_bands
  db.band_changes.put(number, record)
}

test "only an admin sets the bands, and only in order" {
  expect broken_by("ada", db => set_first_bands(edit db)) is none
  expect broken_by(each("ann", "cara"), db => db.bands = example_bands)
    == "only an admin sets the bands"

  rule = "each band has higher limits and gives less help than the one before"
  expect broken_by("ada", db => db.bands = example_bands.reversed()) == rule
  var overlapping = copy example_bands
  overlapping[1].limits = example_bands[0].limits
  expect broken_by("ada", db => db.bands = overlapping) == rule
}

const record_is_true = "a new record of the bands comes last, and says who changed what and when"

test "the bands never change without a true record" {
  expect broken_by("ada", db => db.bands = example_bands) == "each change to the bands is recorded"
  for number in [0, 2] {
    expect broken_by("ada", db => set_first_bands(edit db, number: number)) == record_is_true
  }

  untrue = each(
    BandChange { ..first_bands, at: now - 1s },
    BandChange { ..first_bands, user_id: "cara" },
    BandChange { ..first_bands, before: example_bands[..1] },
    BandChange { ..first_bands, after: example_bands[..2] },
  )
  expect broken_by("ada", db => set_first_bands(edit db, record: untrue)) == record_is_true
  expect broken_by("ada", db => db.band_changes.put(1, BandChange { ..first_bands, after: [] }))
    == record_is_true
}

test "a record of the bands is never rewritten" {
  var before = State {}
  set_first_bands(edit before)
  var after = copy before
  if each(true, false) {
    after.band_changes.put(1, BandChange { ..first_bands, user_id: "cara" })
  } else {
    after.band_changes.remove(1)
  }

  var tx = saved_state.fake_tx("ada", now, Role.admin.rank())
  saved_state.run_rules(before, after, edit tx)
  expect tx.broken_rule.map(rule => "{rule.text()}") == "a record of the bands is never rewritten"
}

// Returns the first rule that `user_id` would break by this edit of `before`.
fn broken_from(before: State, user_id: Str, make_edit: fn(edit State)) -> Text? {
  var after = copy before
  var tx = saved_state.fake_tx(user_id, now, role_of(user_id).rank())
  make_edit(edit after)
  saved_state.run_rules(before, after, edit tx)
  tx.broken_rule.map(rule => "{rule.text()}")
}

const winter = terms_of("1969-10", "1970-04", 2000)
const summer = terms_of("1970-05", "1970-09", 100)

fn set_season(edit db: State, id: Int, terms: Terms, who: Str = "ada") {
  saved = db.seasons.get(id)
  record = SeasonChange { at: now, user_id: who, season_id: id, before: saved?.terms, after: terms }
  db.seasons.put(id, SavedSeason { terms, awarded: saved?.awarded else 0 })
  db.season_changes.put(db.season_changes.size() + 1, record)
}

fn in_winter() -> State {
  var db = State {}
  set_season(edit db, 1, winter)
  db
}

test "only an admin sets a season, and its months are its own" {
  id = each(1, 2)
  expect broken_from(in_winter(), "ada", db => set_season(edit db, id, summer)) is none
  rule = "only an admin sets a season, and none is removed"
  expect broken_from(in_winter(), "cara", db => set_season(edit db, id, summer, who: "cara"))
    == rule
  expect broken_from(in_winter(), "ada", db => db.seasons.remove(1)) == rule

  wrong = each(Terms { ..summer, first: winter.last }, terms_of("1971-02", "1971-01", 5))
  expect broken_from(in_winter(), "ada", db => set_season(edit db, 2, wrong))
    == "a season's months are in order, and in no other season"
}

test "a season never changes without a true record, which is never rewritten" {
  record = SeasonChange { at: now, user_id: "ada", season_id: 1, before: winter, after: summer }
  (number, untrue) = each(
    (3, record),
    (2, SeasonChange { ..record, at: now - 1s }),
    (2, SeasonChange { ..record, user_id: "cara" }),
    (2, SeasonChange { ..record, season_id: 2 }),
    (2, SeasonChange { ..record, before: none }),
    (2, SeasonChange { ..record, after: Terms { ..summer, fund: 101 } }),
  )
  rule = "a new record of a season comes last, and says who changed what and when"
  expect broken_from(in_winter(), "ada", db => {
    db.seasons.put(1, SavedSeason { terms: summer })
    db.season_changes.put(number, untrue)
  }) == rule

  expect broken_from(in_winter(), "ada", db => set_season(edit db, 1, winter)) == rule

  expect broken_from(in_winter(), "ada", db => {
    set_season(edit db, 2, summer)
    db.seasons.put(1, SavedSeason { terms: Terms { ..winter, fund: 1 } })
  }) == "each change to a season is recorded"

  expect broken_from(in_winter(), "ada", db => db.season_changes.put(1, record))
    == "a record of a season is never rewritten"
}

test "a household's rows belong to its applicant, and aren't removed" {
  rule = "a household's rows belong to its applicant, and aren't removed"
  expect broken_by("bo", db => {
    put_household(edit db, "bo")
    tell(edit db, "bo", "bo", :applied(details_for(2), last))
  }) is none

  expect broken_by("bo", db => db.households.put("bo", db.households.get("ann") else never)) == rule
  expect broken_by(
    "ann",
    db => db.entries.put(("ann", earlier), db.entries.get(("cara", earlier)) else never),
  ) == rule
  expect broken_by("ann", db => db.folders.put(("ann", earlier), Private("bo", Folder {}))) == rule
  remover = each("ann", "ada")
  expect broken_by(remover, db => db.households.remove("ann")) == rule
  expect broken_by(remover, db => db.entries.remove(("ann", earlier))) == rule
  expect broken_by(remover, db => db.events.remove(("ann", 1))) == rule
}

test "only a caseworker decides on a month, and never their own" {
  rule = "only a caseworker decides on a month, and never their own"
  (decided, line) = each(
    (Status.accepted, Happening.accepted(earlier)),
    (Status.returned("Why"), Happening.returned(earlier, "Why")),
  )
  expect broken_by("cara", db => put_entry(edit db, "ann", earlier, decided), lines: [line]) is none
  expect broken_by(each("ann", "bo"), db => put_entry(edit db, "ann", earlier, decided)) == rule
  expect broken_by("cara", db => put_entry(edit db, "cara", earlier, decided)) == rule
}

test "only its applicant sets a month's amount" {
  rule = "only its applicant hands in a month or sets its amount"
  expect broken_by("ann", db => put_entry(edit db, "ann", earlier, :waiting, amount: 5), lines: [
    :handed_in(earlier, 5),
  ]) is none
  expect broken_by("bo", db => put_entry(edit db, "ann", earlier, :waiting, amount: 5)) == rule
  expect broken_by("cara", db => put_entry(edit db, "ann", earlier, :accepted, amount: 5)) == rule
  expect broken_by("cara", db => put_entry(edit db, "ann", returned, :waiting)) == rule

  blank = YearMonth { year: 1969, month: 1 }
  expect broken_by("cara", db => put_entry(edit db, "ann", blank, :accepted, amount: 0)) == rule
}

test "an accepted month stays as it is until it's returned" {
  expect broken_by("cara", db => put_entry(edit db, "ann", last, :returned("Why")), lines: [
    :returned(last, "Why"),
  ]) is none
  expect broken_by("ann", db => put_entry(edit db, "ann", last, :waiting))
    == "an accepted month stays as it is until it's returned"
  expect broken_by("cara", db => put_entry(edit db, "ann", last, :waiting))
    == "only its applicant hands in a month or sets its amount"
}

test "a returned month stays as it is until it's handed in again" {
  expect broken_by("ann", db => put_entry(edit db, "ann", returned, :waiting), lines: [
    :handed_in(returned, 100),
  ]) is none
  decided = each(Status.accepted, Status.returned("Another reason"))
  expect broken_by("cara", db => put_entry(edit db, "ann", returned, decided))
    == "a returned month stays as it is until it's handed in again"
}

test "each change to a month raises its revision" {
  step = each(0, -1)
  expect broken_by("ann", db => put_entry(edit db, "ann", returned, :waiting, step: step))
    == "each change to a month raises its revision"
}

test "only an application's twelve months change" {
  rule = "only an application's twelve months change"
  outside = each(YearMonth { year: 1969, month: 12 }, YearMonth { year: 1968, month: 11 })
  expect broken_by("ann", db => put_entry(edit db, "ann", outside, :waiting)) == rule
  expect broken_by("bo", db => put_entry(edit db, "bo", last, :waiting)) == rule
  expect broken_by("ann", db => db.folders.put(("ann", outside), Private("ann", Folder {})))
    == "only an application's twelve months take documents"
}

test "only its applicant applies for a household, though staff may correct it" {
  rule = "only its applicant applies for a household, though staff may correct it"
  expect broken_by("cara", db => put_household(edit db, "ann", size: 5), lines: [
    :changed_details(details_for(5)),
  ]) is none
  expect broken_by("bo", db => put_household(edit db, "ann", size: 5)) == rule
  expect broken_by("cara", db => put_household(edit db, "bo")) == rule
  expect broken_by("cara", db => put_household(edit db, "ann", last_month: earlier)) == rule
}

test "a household only applies again for a later month" {
  rule = "a household only applies again for a later month"
  later = YearMonth { year: 1969, month: 12 }
  expect broken_by("ann", db => put_household(edit db, "ann", last_month: later), lines: [
    :applied(details_for(2), later),
  ]) is none
  expect broken_by("ann", db => put_household(edit db, "ann", last_month: earlier)) == rule
  expect broken_by("ann", db => {
    was = inside(db.households.get("ann")) else never
    db.households.put("ann", Private("ann", Household { ..was, applied_at: now - 24h }))
  }) == rule
}

test "nobody resizes their own household once it has a result" {
  owner = each("ann", "cara")
  expect broken_by(owner, db => put_household(edit db, owner, size: 5))
    == "nobody resizes their own household once it has a result"
}

test "an application's months have ended" {
  this_month = YearMonth { year: 1970, month: 1 }
  expect broken_by("ann", db => put_household(edit db, "ann", last_month: this_month))
    == "an application's months have ended"
}

test "only its applicant changes a month's documents, until it's accepted" {
  rule = "only its applicant changes a month's documents, until it's accepted"
  folder = Private("ann", Folder { documents: [stub(1)], last_id: 2 })
  expect broken_by("ann", db => db.folders.put(("ann", earlier), folder)) is none
  expect broken_by(each("bo", "cara"), db => db.folders.put(("ann", earlier), folder)) == rule
  expect broken_by("ann", db => db.folders.put(("ann", last), folder)) == rule
}

test "a document never changes, and a new one has a new id and says when it came" {
  rule = "a document never changes, and a new one has a new id and says when it came"
  third = Document { ..stub(3), lines_before: 1 }
  expect broken_by("ann", db => put_folder(edit db, earlier, [stub(1), third], last_id: 3)) is none
  (added, last_id) = each(
    (Document { ..stub(2, contents: "altered"), lines_before: 1 }, 3),
    (Document { ..stub(2), lines_before: 1 }, 2),
    (Document { ..third, lines_before: 2 }, 3),
    (third, 2),
    (stub(2), 1),
  )
  expect broken_by("ann", db => put_folder(edit db, earlier, [stub(1), added], last_id: last_id))
    == rule
}

// Ann's month was returned with its first document, and the second came later. She leaves it with
// the documents `left`, and adds a line for each id that's `told`.
fn broken_by_removing(left: [Int], told: [Int], keeps: Evidence? = none) -> Text? {
  documents = [Document { ..stub(1), lines_before: 0 }, Document { ..stub(2), lines_before: 1 }]
  var before = State {}
  put_household(edit before, "ann")
  put_entry(edit before, "ann", last, :returned("Why"))
  tell(edit before, "ann", "cara", :returned(last, "Why"))
  tell(edit before, "ann", "cara", :accepted(earlier))
  put_folder(edit before, last, documents)

  var after = copy before
  var tx = saved_state.fake_tx("ann", now, Role.applicant.rank())
  for id in told {
    tell(edit after, "ann", "ann", :removed_document(last, id), keeps: keeps)
  }

  put_folder(edit after, last, documents.filter(it => left.has(it.id)))
  saved_state.run_rules(before, after, edit tx)
  tx.broken_rule.map(rule => "{rule.text()}")
}

test "removing a kept document has its own line of history, and no other removal has" {
  expect broken_by_removing([2], [1]) is none and broken_by_removing([1], []) is none
  expect broken_by_removing([2], []) == "removing a kept document has its own line of history"
  expect broken_by_removing([1], [2]) == line_is_true
  expect broken_by_removing([1, 2], [each(1, 3)]) == line_is_true
  expect broken_by_removing([2], [1], keeps: Evidence {})
    == "a new line of history keeps just what it rested on"
}

test "the history is never rewritten" {
  expect broken_by("ada", db => tell(edit db, "ann", "ada", :accepted(last), skip: -1))
    == "the history is never rewritten"
}

const line_is_true = "a new line of history comes last, and says who did what and when"

fn accept_earlier(edit db: State) { put_entry(edit db, "ann", earlier, :accepted) }

test "a new line of history can't name someone else or another time, or be out of its place" {
  (who, at, skip) =
    each(("ann", now, 0), ("cara", now - 1s, 0), ("cara", now, 1), ("cara", now, -2))
  expect broken_by("cara", db => {
    accept_earlier(edit db)
    tell(edit db, "ann", who, :accepted(earlier), at: at, skip: skip)
  }) == line_is_true
}

test "a new line of history can't tell of something that didn't happen" {
  invented = each(
    Happening.accepted(last),
    Happening.returned(earlier, "Why"),
    Happening.changed_details(details_for(2)),
    Happening.applied(details_for(2), last),
  )
  expect broken_by("cara", db => accept_earlier(edit db), lines: [:accepted(earlier), invented])
    == line_is_true
  expect broken_by("ann", db => put_entry(edit db, "ann", earlier, :waiting, amount: 5), lines: [
    :handed_in(earlier, 6),
  ]) == line_is_true
  expect broken_by("cara", db => put_entry(edit db, "ann", last, :returned("Why")), lines: [
    :returned(last, "Why not"),
  ]) == line_is_true
  expect broken_by("cara", db => put_household(edit db, "ann", size: 5), lines: [
    :changed_details(details_for(4)),
  ]) == line_is_true
}

fn broken_by_deciding(keeps: Evidence) -> Text? {
  (status, what) = each(
    (Status.accepted, Happening.accepted(earlier)),
    (Status.returned("Why"), Happening.returned(earlier, "Why")),
  )
  broken_by("cara", db => {
    put_entry(edit db, "ann", earlier, status)
    tell(edit db, "ann", "cara", what, keeps: keeps)
  })
}

test "a decision's line keeps the month's amount, note and documents, and no others" {
  whole = Evidence { report: Report { amount: 100 }, documents: [stub(1), stub(2)] }
  expect broken_by_deciding(whole) is none
  untrue = each(
    Evidence { ..whole, report: none },
    Evidence { ..whole, report: Report { amount: 101 } },
    Evidence { ..whole, report: Report { amount: 100, note: "Made up" } },
    Evidence { ..whole, documents: [stub(1)] },
    Evidence { ..whole, documents: [stub(1), stub(2, contents: "altered")] },
    Evidence { ..whole, documents: [stub(1), stub(2), stub(3)] },
  )
  expect broken_by_deciding(untrue) == "a new line of history keeps just what it rested on"
}

fn decide_two(edit db: State) {
  accept_earlier(edit db)
  put_entry(edit db, "ann", last, :returned("Why"))
}

test "each change to a household or a month has its own line of history" {
  rule = "each change to a household or a month has its own line of history"
  expect broken_by("cara", db => put_household(edit db, "ann", size: 5)) == rule
  expect broken_by("cara", db => accept_earlier(edit db)) == rule
  expect broken_by("cara", db => decide_two(edit db), lines: [:accepted(earlier)]) == rule
  expect broken_by("cara", db => decide_two(edit db), lines: [
    :accepted(earlier),
    :accepted(earlier),
  ]) == rule
  expect broken_by("cara", db => decide_two(edit db), lines: [
    :accepted(earlier),
    :returned(last, "Why"),
  ]) is none
}

// Has `who` resize Ann's household, when her history has this many lines, all of that age.
fn broken_by_resizing(who: Str, lines: Int, age: Duration) -> Text? {
  var before = State {}
  put_household(edit before, "ann")
  for _ in 0..lines {
    tell(edit before, "ann", "ann", :changed_details(details_for(2)), at: now - age)
  }

  var after = copy before
  var tx = saved_state.fake_tx(who, now, role_of(who).rank())
  put_household(edit after, "ann", size: 5)
  tell(edit after, "ann", who, :changed_details(details_for(5)))
  saved_state.run_rules(before, after, edit tx)
  tx.broken_rule.map(rule => "{rule.text()}")
}

test "an applicant can't add to their history without limit" {
  expect broken_by_resizing("ann", each(200, 500), each(0s, 24h - 1ms))
    == "an applicant can't add to their history without limit"
  expect broken_by_resizing("ann", 199, 0s) is none
  expect broken_by_resizing("ann", 200, 24h) is none
  expect broken_by_resizing("cara", 200, 0s) is none
}

// ## The rules in money_rules.stet

// Ann and Cara applied in winter, and each has $100 accepted, which gives $900.
fn with_results() -> State {
  var db = in_winter()
  set_season(edit db, 2, summer)
  db.bands = example_bands
  for id in ["ann", "cara"] {
    put_household(edit db, id)
    put_entry(edit db, id, last, :accepted)
  }

  db
}

const earned = Basis {
  size: 2,
  period: :one_month,
  last_month: last,
  amounts: [100],
  yearly: 1200,
  estimate: Estimate { band: 0, help: 900, limit: 16_000 },
}

const granted = SavedAward { season_id: 1, amount: 900, revision: 1 }

// Saves an award and moves its season's total to match. It adds a line if there's a `change`.
fn put_award(edit db: State, who: Str, award: SavedAward, change: AwardChange?, id: Str = "ann") {
  rise = award.amount - (inside(db.awards.get((award.season_id, id)))?.amount else 0)
  db.awards.put((award.season_id, id), Private(id, award))
  _ = db.seasons.update(award.season_id, season => { season.awarded += rise })
  if change is some(told) {
    tell(edit db, id, who, :changed_award(award.season_id, told))
  }
}

fn with_award(award: SavedAward = granted) -> State {
  var db = with_results()
  put_award(edit db, "cara", award, :granted(earned))
  db
}

fn broken_by_granting(
  award: SavedAward,
  basis: Basis,
  who: Str = "cara",
  id: Str = "ann",
) -> Text? {
  broken_from(with_results(), who, db => put_award(edit db, who, award, :granted(basis), id: id))
}

test "only a caseworker changes an award, and never their own" {
  expect broken_by_granting(granted, earned) is none
  (who, id) = each(("ann", "ann"), ("bo", "ann"), ("cara", "cara"))
  expect broken_by_granting(granted, earned, who: who, id: id)
    == "only a caseworker changes an award, and never their own"
}

test "an award is filed under its household and season, and isn't removed" {
  rule = "a household's rows belong to its applicant, and aren't removed"
  expect broken_from(with_award(), "cara", db => db.awards.remove((1, "ann"))) == rule
  (season_id, owner) = each((2, "ann"), (1, "bo"))
  expect broken_from(with_results(), "cara", db => {
    db.awards.put((season_id, "ann"), Private(owner, granted))
  }) == rule
}

test "an award only changes with a line that tells what was done" {
  expect broken_from(with_results(), "cara", db => put_award(edit db, "cara", granted, none))
    == "each change to an award has its own line of history"
  untold = each(SavedAward { ..granted, amount: 900.01 }, SavedAward { ..granted, revision: 0 })
  expect broken_by_granting(untold, earned) == line_is_true
  expect broken_from(with_award(), "cara", db => {
    put_award(edit db, "cara", SavedAward { ..granted, revision: 2 }, :granted(earned))
  }) == line_is_true
}

test "a grant is the help that the accepted months give, for the application's season" {
  rule = "a grant is the help that the accepted months give, for the application's season"
  untrue = each(
    Basis { ..earned, size: 3 },
    Basis { ..earned, period: :three_months },
    Basis { ..earned, last_month: earlier },
    Basis { ..earned, amounts: [101] },
    Basis { ..earned, yearly: 100 },
    Basis { ..earned, estimate: Estimate { ..earned.estimate, help: 950 } },
    Basis { ..earned, estimate: Estimate { ..earned.estimate, limit: 1 } },
  )
  expect broken_by_granting(SavedAward { ..granted, amount: untrue.estimate.help }, untrue) == rule
  expect broken_by_granting(SavedAward { ..granted, season_id: 2 }, earned) == rule

  var unreviewed = with_results()
  put_entry(edit unreviewed, "ann", last, :waiting)
  expect broken_from(
    unreviewed,
    "cara",
    db => put_award(edit db, "cara", granted, :granted(earned)),
  ) == rule
}

test "a season's awards add up to its total, and never exceed its fund" {
  expect broken_from(with_award(), "cara", db => db.seasons.put(1, SavedSeason { terms: winter }))
    == "a season's total is the sum of its awards"

  rule = "a season's awards never exceed its fund"
  short = Terms { ..winter, fund: 899.99 }
  expect broken_from(with_award(), "ada", db => set_season(edit db, 1, short)) == rule
  var poor = with_results()
  set_season(edit poor, 1, short)
  expect broken_from(poor, "cara", db => put_award(edit db, "cara", granted, :granted(earned)))
    == rule
}

const keeps_applications = "a season that has an award keeps its first month and its applications"

test "a season that has an award keeps its first month" {
  moved = terms_of(each("1969-09", "1969-11"), "1970-04", 900)
  expect broken_from(with_results(), "ada", db => set_season(edit db, 1, moved)) is none
  expect broken_from(with_award(), "ada", db => set_season(edit db, 1, moved)) == keeps_applications
}

fn broken_by_ending(before: State, month: Str) -> Text? {
  broken_from(before, "ada", db => set_season(edit db, 1, terms_of("1969-10", month, 2000)))
}

// Ann and Cara applied in December 1969.
test "a season that has an award is shortened no further than its applications and the present" {
  // It's still 1969 in Hawaii.
  expect broken_by_ending(with_award(), each("1970-01", "1969-12")) is none
  expect broken_by_ending(with_award(), "1969-11") == keeps_applications

  var earlier_applications = with_award()
  for id in ["ann", "cara"] {
    put_household(edit earlier_applications, id, last_month: earlier)
  }

  expect broken_by_ending(earlier_applications, "1969-11")
    == "a season that has an award isn't shortened into the past"
}

const payment = Payment { amount: 500, payee: "Valley Oil", reference: "1041" }
const part_paid = SavedAward { ..granted, payments: [Recorded { at: now, payment }] }

// Cara makes this of an award of $900, which has $500 paid.
fn broken_by_making(award: SavedAward, change: AwardChange) -> Text? {
  broken_from(with_award(award: part_paid), "cara", db => put_award(edit db, "cara", award, change))
}

fn with_payment(added: Payment) -> SavedAward {
  SavedAward { ..part_paid, payments: part_paid.payments + [Recorded { at: now, payment: added }] }
}

fn lowered_to(amount: Amount) -> SavedAward { SavedAward { ..part_paid, amount, revision: 2 } }

test "payments never exceed their award" {
  (rest, more) = (Payment { ..payment, amount: 400 }, Payment { ..payment, amount: 400.01 })
  expect broken_by_making(with_payment(rest), :paid(rest)) is none
  expect broken_by_making(lowered_to(500), :lowered(900, 500, "Why")) is none
  rule = "payments never exceed their award"
  expect broken_by_making(with_payment(more), :paid(more)) == rule
  expect broken_by_making(lowered_to(499.99), :lowered(900, 499.99, "Why")) == rule
}

test "a line about a lowering, a payment or a voiding tells all that was done" {
  small = Payment { ..payment, amount: 1 }
  voided = SavedAward { ..granted, payments: [Recorded { at: now, payment, voided_for: "Why" }] }
  expect broken_by_making(voided, :voided(0, payment, "Why")) is none
  (award, untrue) = each(
    (lowered_to(901), AwardChange.lowered(900, 901, "Why")),
    (lowered_to(600), AwardChange.lowered(900, 700, "Why")),
    (lowered_to(600), AwardChange.lowered(800, 600, "Why")),
    (SavedAward { ..lowered_to(600), payments: [] }, AwardChange.lowered(900, 600, "Why")),
    (with_payment(small), AwardChange.paid(Payment { ..small, payee: "Another" })),
    (SavedAward { ..with_payment(small), amount: 950 }, AwardChange.paid(small)),
    (
      SavedAward { ..granted, payments: [Recorded { at: now, payment: small }] },
      AwardChange.paid(small),
    ),
    (granted, AwardChange.voided(0, payment, "Why")),
    (voided, AwardChange.voided(0, small, "Why")),
    (voided, AwardChange.voided(0, payment, "Why not")),
    (voided, AwardChange.voided(1, payment, "Why")),
  )
  expect broken_by_making(award, untrue) == line_is_true
}
