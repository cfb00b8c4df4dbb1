// The pay stubs and other proof that an applicant attaches to a month.
import calls
import time { YearMonth }
import server/backend { After, Request, Tx, User }
import server/backend_uploads { SavedFile }
import server/http
import server/private_rows { Private }
import ./access
import ./state { Document, State, database }

const max_per_month = 10

export mutation attach(
  _user: User,
  date: YearMonth,
  file: calls.Upload<10_000_000>,
) -> After<NewDocument, ()> {
  run in background

  After(NewDocument { date, file })
}

data NewDocument { date: YearMonth, file: calls.Upload<10_000_000> }

NewDocument is backend_uploads.Change {
  fn save(self, user: User, edit db: State, edit tx: Tx, file: SavedFile) {
    var folder = access.folder_to_change(db, user, tx, @date)
    if not file.is_picture() and file.media_type != "application/pdf" {
      fail calls.invalid("Choose a photo or a PDF.")
    }

    if folder.documents.size >= max_per_month {
      fail calls.invalid("A month can have up to {max_per_month} documents.")
    }

    folder.last_id += 1
    folder.documents.push(Document { id: folder.last_id, file })
    db.folders.put((tx.user_id, @date), Private(tx.user_id, folder))
  }
}

// A document never changes and its id is never used again, so the id says all that was seen.
export mutation remove(user: User, edit db: State, edit tx: Tx, date: YearMonth, id: Int) {
  var folder = access.folder_to_change(db, user, tx, date)
  folder.documents.retain(document => document.id != id)
  db.folders.put((tx.user_id, date), Private(tx.user_id, folder))
}

pub fn send(
  caller: http.SignedIn<Text>,
  edit out: http.Stream,
  request: Request,
  household: Str,
  date: YearMonth,
  id: Int,
) {
  backend_uploads.send(
    request,
    caller,
    database.state(),
    database.upload_folder(),
    edit out,
    (db, user) => {
      documents = access.folder(db, user, household, date).documents
      documents.first_where(document => document.id == id)?.file else fail calls.not_found()
    },
  )
}
