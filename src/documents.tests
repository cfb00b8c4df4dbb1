import codec
import test_tabs { css }
import server/attachments
import server/saved_state
import server/scenarios { TestClient, anonymous, kill, start, wait }
import ../share/household { Details }
import ../share/month { Report }
import ./main { play }
import ./reviews
import ./scenes {
  accept_waiting, applicant, application_of, attach_named, attach_stub, caseworker, february,
  hand_in_latest, month_of, open_case, pdf, seen_month, signed_in, skip_days,
}
import ./state { Entry, Event, Folder, Household }

with scenarios

test "an applicant attaches two stubs and removes one, and a caseworker opens the other"
    with test_tabs {
  play(() => {
    (ann, cara) = (applicant("ann"), caseworker())
    tab = ann.open_tab("/household")
    tab.click("Enter income for January 2027")
    expect tab.is_visible("A photo may show where it was taken.")
    for name in ["wrong.pdf", "right.pdf"] { tab.add_file(name, "application/pdf", "{pdf} {name}") }
    tab.drop_files(css(".attachments"), ["wrong.pdf", "right.pdf"])
    wait(5s)
    tab.click("Remove wrong.pdf")

    office = open_case(cara, ann)
    expect office.texts(css(".months li:nth-child(2) .attachment")) == ["right.pdf"]
    link = office.attribute(css(".attachment"), "href") else ""
    expect cara.get(link).body == "{pdf} right.pdf"
  })
}

test "an applicant is told that the office keeps its copy, before a kept document is removed"
    with test_tabs {
  play(() => {
    ann = applicant("ann")
    hand_in_latest(ann, [700])
    attach_named(ann, "a.pdf")
    tab = ann.open_tab("/household")
    tab.click("Change February 2027")
    caseworker().send(Server.reviews.send_back(seen_month(ann), "This stub looks altered"))
    attach_named(ann, "wrong.pdf")
    wait(3s)
    tab.click("Remove wrong.pdf")
    expect tab.count(css("dialog.confirm")) == 0

    tab.click("Remove a.pdf")
    expect tab.has_text(css("dialog.confirm"), "The office keeps its copy")
    tab.click(css("dialog.confirm button", text: "Cancel"))
    expect month_of(ann).attachments.map(it => it.name) == ["a.pdf"]
    tab.click("Remove a.pdf")
    tab.click("Remove it")
    expect month_of(ann).attachments.is_empty() and tab.count(css(".attachment")) == 0
  })
}

// These rows have only the fields that the first release saved.
fn returned_by_the_first_release(file: SavedFile) -> State {
  (at, details) = (Moment.epoch(), Details { address: "4 Elm Street", size: 2 })
  entry = Entry {
    report: Report { amount: 700 },
    status: :returned("Why?"),
    handed_in_at: at,
    revision: 2,
  }

  folder = Folder { documents: [Document { id: 1, file }], last_id: 1 }
  var db = State {}
  db.households.put("ann", Private("ann", Household {
    details,
    applied_at: at,
    last_month: february,
  }))

  db.entries.put(("ann", february), Private("ann", entry))
  db.folders.put(("ann", february), Private("ann", folder))
  db.events.put(("ann", 1), Private("ann", Event {
    at,
    user_id: "cara",
    what: :returned(february, "Why?"),
  }))

  db
}

test "a document is kept even if its month was returned before lines had any proof" {
  file = SavedFile {
    file: attachments.fake_file(pdf),
    name: "a.pdf",
    media_type: "application/pdf",
  }

  var db = returned_by_the_first_release(file), tx = saved_state.fake_tx("ann", Moment.epoch(), 0)
  ann = backend.fake_user("ann")
  expect is_kept(ann, db, february, 1)
  remove(ann, edit db, edit tx, february, 1)
  expect history.latest(ann, db, "ann", 9)
      .map(line => (line.what, line.report, line.attachments.size))
    == [(:removed_document(february, 1), none, 1), (:returned(february, "Why?"), none, 0)]
  expect history_search.document(db, ann, "ann", february, 1)?.file == file
}

test "kept documents count toward an account's 1,000 files, and deleted ones don't" {
  set_time_limit(5m)
  play(() => {
    var ann = applicant("ann"), cara = caseworker()
    attach_stub(ann)
    ann.send(Server.documents.remove(february, 1))
    for round in 0..100 {
      if round % 15 == 14 {
        skip_days(1)
        (ann, cara) = (signed_in("ann"), signed_in("cara"))
      }

      for _ in 0..10 { attach_stub(ann) }
      hand_in_latest(ann, [700])
      cara.send(Server.reviews.send_back(seen_month(ann), "Why?"))
      for kept in month_of(ann).attachments { ann.send(Server.documents.remove(february, kept.id)) }
    }

    expect attach_stub(ann) fails e and e.code == "too_many_files"
  })
}

test "a document outlasts a restart, and a stranger can't tell that it's there" {
  play(() => {
    (ann, bo) = (applicant("ann"), applicant("bo"))
    link: Text = "/documents/{application_of(ann).id}/2027-02/1"
    with_none = bo.get(link).body
    attach_stub(ann)
    kill()
    start([])
    expect ann.get(link).body == pdf
    expect bo.get(link).status() == 404 and bo.get(link).body == with_none
    expect anonymous().get(link).status() == 401
  })
}

test "only photos and PDFs are taken, and only ten for a month" {
  play(() => {
    ann = applicant("ann")
    expect attach_stub(ann, "<script>") fails e and e.message == "Choose a photo or a PDF."
    for _ in 0..10 { attach_stub(ann) }
    expect attach_stub(ann) fails e and e.message == "A month can have up to 10 documents."
  })
}

// Returns the name that a caseworker's browser would save the owner's first document under.
fn saved_as(owner: TestClient) -> Text {
  reply = caseworker().get("/documents/{application_of(owner).id}/2027-02/1")
  disposition = reply.header("content-disposition")
  Text(disposition.cut_text("filename*=UTF-8''").1 else panic("it has no name"))
}

test "a document with a fitting name keeps it" {
  play(() => {
    ann = applicant("ann")
    attach_stub(ann, name: "February.PDF")
    expect saved_as(ann) == "February.PDF"
  })
}

test "a program that begins like a PDF doesn't reach a caseworker as a program" {
  play(() => {
    ann = applicant("ann")
    attach_stub(ann, "%PDF-1.4\r\nstart calc.exe", name: "stub.pdf.bat")
    expect saved_as(ann) == "stub.pdf.bat.pdf"
  })
}

type Kind = pdf | png | jpeg | gif | webp

table first_bytes(kind: Kind) -> Str {
  :pdf  => "255044462d312e34"
  :png  => "89504e470d0a1a0a0000000d49484452"
  :jpeg => "ffd8ffe000104a464946"
  :gif  => "474946383961"
  :webp => "524946462400000057454250565038"
}

table NamePart | text: Str {
  word         | "Stub"
  accented     | "né"
  pdf          | ".pdf"
  capitals     | ".PDF"
  png          | ".png"
  jpg          | ".jpg"
  program      | ".exe"
  page         | ".html"
  dot          | "."
  space        | " "
  semicolon    | ";"
  reversal     | "\u{202e}"
  long         | "a name that goes on and on, so that a few of them come to more than a file's name may have"
}

test "whatever a document is called, it's saved as the kind of file that it is" (
  kind: Kind,
  parts: List<NamePart>,
) {
  play(() => {
    ann = applicant("ann")
    contents = codec.from_hex(first_bytes(kind)) else panic("that's hex")
    attach_stub(ann, contents, name: "a{parts.map(part => part.text).join("")}")
    ending = saved_as(ann).lower_ascii().cut_last('.').1
    expect ending == kind.name or (kind is :jpeg and ending == "jpg")
  })
}

test "the proof can't be swapped while a caseworker decides, or afterward" {
  play(() => {
    (ann, cara) = (applicant("ann"), caseworker())
    hand_in_latest(ann, [700])
    attach_stub(ann)
    seen = seen_month(ann)
    ann.send(Server.documents.remove(february, 1))
    attach_stub(ann)
    expect cara.send(Server.reviews.accept(seen)) fails e and e.code == "changed_elsewhere"

    accept_waiting(cara, ann)
    expect attach_stub(ann) fails e and e.message.contains("has been accepted")
    expect ann.send(Server.documents.remove(february, 2)) fails e
      and e.message.contains("has been accepted")
    expect month_of(ann).attachments.size == 1
  })
}
