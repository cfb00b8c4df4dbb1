// The pay stubs and other proof that an applicant attaches to a month.
import calls
import time { YearMonth }
import server/backend { After, Request, Tx, User }
import server/backend_uploads { SavedFile }
import server/http
import server/private_rows { Private }
import ./access
import ./history
import ./history_search
import ./months
import ./state { Document, Evidence, Folder, State, database }

const max_per_month = 10

// The kinds of file that are taken, and how the name of each should end.
table ending_for(media_type: Str) -> Str? {
  "application/pdf" => ".pdf"
  "image/jpeg"      => ".jpg"
  "image/png"       => ".png"
  "image/gif"       => ".gif"
  "image/webp"      => ".webp"
  else              => none
}

export mutation attach(
  _user: User,
  date: YearMonth,
  file: calls.Upload<10_000_000>,
) -> After<NewDocument, ()> {
  run in background

  After(NewDocument { date, file })
}

data NewDocument { date: YearMonth, file: calls.Upload<10_000_000> }

NewDocument is backend_uploads.Change {
  fn save(self, user: User, edit db: State, edit tx: Tx, file: SavedFile) {
    var folder = folder_to_change(db, user, tx, @date)
    if ending_for(file.media_type) is none { fail calls.invalid("Choose a photo or a PDF.") }
    if folder.documents.size >= max_per_month {
      fail calls.invalid("A month can have up to {max_per_month} documents.")
    }

    folder.last_id += 1
    lines_before = db.events.count_under(tx.user_id)
    folder.documents.push(Document { id: folder.last_id, file, lines_before })
    db.folders.put((tx.user_id, @date), Private(tx.user_id, folder))
  }
}

// Whether the office would keep its copy if the user removed this document of theirs.
export query is_kept(user: User, db: State, date: YearMonth, id: Int) -> Bool {
  _ = access.household(db, user, user.id)
  history_search.is_kept(db, user, user.id, date, id)
}

// A document never changes and its id is never used again, so the id says all that was seen.
export mutation remove(user: User, edit db: State, edit tx: Tx, date: YearMonth, id: Int) {
  claim if succeeds {
    state.folder_of(db, tx.user_id, date).documents
      == state.folder_of(old db, tx.user_id, date).documents.filter(it => it.id != id)
  }

  var folder = folder_to_change(db, user, tx, date)
  adds_line = history_search.is_kept(db, user, tx.user_id, date, id)
  if adds_line {
    history.check_daily_limit(db, user, tx, tx.user_id)
    evidence = Evidence { documents: folder.documents.filter(document => document.id == id) }
    history.record(edit db, tx, tx.user_id, :removed_document(date, id), evidence: evidence)
  }

  folder.documents.retain(document => document.id != id)
  db.folders.put((tx.user_id, date), Private(tx.user_id, folder))
  prove if adds_line {
    state.has_happened(old db, db, tx.user_id, :removed_document(date, id))
  }
}

// A month's documents can change just when its income can.
fn folder_to_change(db: State, user: User, tx: Tx, date: YearMonth) -> Folder {
  _ = months.entry_to_hand_in(db, user, tx, date)
  access.whole_folder(db, user, tx.user_id, date)
}

pub fn send(
  caller: http.SignedIn<Text>,
  edit out: http.Stream,
  request: Request,
  household: Str,
  date: YearMonth,
  id: Int,
) {
  backend_uploads.send(
    request,
    caller,
    database.state(),
    database.upload_folder(),
    edit out,
    (db, user) => {
      file =
        history_search.document(db, user, household, date, id)?.file else fail calls.not_found()
      SavedFile { ..file, name: name_to_save_as(file) }
    },
  )
}

// A computer opens a download by how its name ends. The applicant chose the name, and a script can
// begin like a PDF.
fn name_to_save_as(file: SavedFile) -> Text {
  ending = ending_for(file.media_type) else panic("no other kind is taken")
  name = file.name.first_bytes(200)  // A name that's too long for a disk might lose its ending.
  if name.lower_ascii().ends_with(ending) { name } else { "{name}{ending}" }
}
