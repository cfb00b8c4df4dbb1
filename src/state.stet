// What the server saves. Rows are held in memory, and each change is synced to a log on disk before
// the reply is sent.
part rules
part money_rules

import time { YearMonth }
import server/attachments
import server/backend_uploads { SavedFile }
import server/members
import server/private_rows { Private }
import server/saved_state
import server/store
import ../share/award { AwardChange, Recorded, Remark, total_paid }
import ../share/bands { Band }
import ../share/basis { Basis, basis_of }
import ../share/happening { Happening }
import ../share/household { Details }
import ../share/idle { idle_limit }
import ../share/money { Amount, Usd }
import ../share/month { Attachment, Reason, Report }
import ../share/periods { Standing, TwelveMonths }
import ../share/season { Budget, Terms }
import ./roles { Role }

// A form shows the message that follows each `where`.
pub type UserName = Text
  where not it.is_blank() and it.char_count() <= 100, "Enter a name of up to 100 characters."

// Every period ends with `last_month`, which is the last that had ended when they applied.
pub data Household { details: Details, applied_at: Moment, last_month: YearMonth }

pub fn Household.month_before(self, count: Int) -> YearMonth {
  claim result.months_until(@last_month) == count

  @last_month.plus_months(-count) else panic("nobody applied in the year 0")
}

// By the office's clock as it was then, so a later change of time zone doesn't move it. It's none
// only past the year 9999. A panic there would keep the rules that call this from being proved.
pub fn Household.applied_in(self) -> YearMonth? {
  claim if result is some(month) { @last_month.months_until(month) == 1 }
  claim (result is none) == (@last_month == YearMonth { year: 9999, month: 12 })

  @last_month.plus_months(1)
}

pub fn Household.covers(self, date: YearMonth) -> Bool {
  claim result
    == (date <= @last_month and (date.year + 1, date.month) > (@last_month.year, @last_month.month))

  0 <= date.months_until(@last_month) < 12
}

// Whether it applied in one of the months that a season loses at its end.
pub fn Household.falls_out(self, was: Terms, now: Terms) -> Bool {
  @applied_in() is some(month) and now.last < month <= was.last
}

pub type Status = waiting | accepted | returned(Reason)

// A month that has been handed in. A blank month has no entry.
pub data Entry { report: Report, status: Status, handed_in_at: Moment, revision: Int }

// `lines_before` is how long the history was when it was attached, so it was part of each later
// decision on its month. An earlier release didn't save that, and then any decision counts.
pub data Document { id: Int, file: SavedFile, lines_before: Size = 0 }

pub fn Document.attachment(self) -> Attachment { Attachment { id: @id, name: @file.name } }

// One month's documents, which may come before its entry does.
pub data Folder { documents: List<Document> = [], last_id: Int = 0 }

// What a decision rested on, or the document that was removed. A file stays on disk for as long as
// any row holds it, and no line of history is removed, so these are kept for good. Decisions that
// an earlier release saved have none.
pub data Evidence { report: Report? = none, documents: List<Document> = [] }

pub data Event { at: Moment, user_id: Text, what: Happening, evidence: Evidence = Evidence {} }

// Finds an award's lowerings, by its season and household, however long the history is.
pub data EventIndexes { lowerings: store.Index<(Int, Text)> }

pub EventIndexes is store.Indexes<(Text, Int), Private<Event>> {
  fn add_keys(edit self, key: (Text, Int), stored: Private<Event>) {
    if stored.read_for_index(@lowerings).what is :changed_award(season_id, :lowered(_, _, _)) {
      @lowerings.add((season_id, key.0))
    }
  }
}

pub data BandChange { at: Moment, user_id: Text, before: List<Band>, after: List<Band> }

// `awarded` is what the season's awards add up to.
pub data SavedSeason { terms: Terms, awarded: Usd = 0 }

pub fn SavedSeason.budget(self, id: Int) -> Budget {
  Budget { id, terms: @terms, awarded: @awarded }
}

pub data SavedAward {
  season_id: Int,
  amount: Amount = 0,
  revision: Int = 0,
  payments: List<Recorded> = [],
}

// A season that was added has no `before`.
pub data SeasonChange { at: Moment, user_id: Text, season_id: Int, before: Terms?, after: Terms }

// Twelve months that are each returned five times, and then accepted, take 144.
pub const max_lines_a_day = 200

// A household's id is its applicant's user id, and that's the owner of each of its private rows.
pub type State {
  pub names: store.Table<Text, UserName> = store.Table(),  // by user id
  // who last invited each user, by their ids
  pub inviters: store.Table<Text, Text> = store.Table(),
  pub bands: List<Band> = [],
  pub band_changes: store.Table<Int, BandChange> = store.Table(),      // numbered from 1
  pub seasons: store.Table<Int, SavedSeason> = store.Table(),          // numbered from 1
  pub season_changes: store.Table<Int, SeasonChange> = store.Table(),  // numbered from 1
  pub households: store.Table<Text, Private<Household>> = store.Table(),
  pub entries: store.Table<(Text, YearMonth), Private<Entry>> = store.Table(),
  pub folders: store.Table<(Text, YearMonth), Private<Folder>> = store.Table(),
  // numbered from 1
  pub events: store.Table<(Text, Int), Private<Event>, store.InMemory, EventIndexes> =
    store.Table(),
  // by season and household
  pub awards: store.Table<(Int, Text), Private<SavedAward>> = store.Table(),
}

pub State is store.Tables

pub const database = saved_state.Database<State>.new()

// Users sign in with an email address that they've shown is theirs. Their session is in a cookie.
pub const store_options: saved_state.Options = saved_state.Options {
  members: members.Options {
    token_transport: :cookie,
    names: :confirmed_emails,
    idle_timeout: idle_limit,
    // So that an admin who leaves can be removed by another. Any admin can then demote or disable
    // the rest.
    top_role: Role.admin.rank(),
  },
  // Anyone can join, so nobody may fill the disk.
  files: attachments.Options { max_bytes_per_owner: 500_000_000, max_files_per_owner: 1000 },
  // Nor the memory, where each save's reply is kept for a day. This lets a caseworker save every
  // six seconds for eight hours.
  max_idempotency_keys_per_caller: 5000,
}
