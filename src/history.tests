import calls { Edit }
import tasks
import test_tabs { BrowserTab, css }
import time { YearMonth }
import server/scenarios { TestClient, anonymous, kill, start }
import ../share/month { Report }
import ./documents
import ./households
import ./main { play }
import ./months
import ./reviews
import ./scenes {
  accept_waiting, applicant, application_of, attach_named, caseworker, contents_of, february,
  hand_in_latest, hand_in_month, line_count, month_of, open_case, resize, seen_month,
  set_example_bands, signed_in, skip_days,
}

with scenarios, test_tabs

test "the history says who did what, newest first, and only to those who may see it" {
  play(() => {
    (ann, bo, cara) = (applicant("ann"), applicant("bo"), caseworker())
    hand_in_latest(ann, [700])
    cara.send(Server.reviews.send_back(seen_month(ann), "Add your tips."))
    hand_in_latest(ann, [760])
    accept_waiting(cara, ann)
    resize(cara, ann, 3)

    tab = ann.open_tab("/household")
    tab.click("History")
    expect tab.texts(css(".history span")) == [
      "cara changed the household to 3 people at 1 ann Street.",
      "cara accepted February 2027.",
      "ann handed in $760 for February 2027.",
      "cara returned February 2027: “Add your tips.”",
      "ann handed in $700 for February 2027.",
      "ann applied for 2 people, with income up to February 2027.",
    ]
    expect bo.send(Server.history.latest(application_of(ann).id, 9)) fails e
      and e.kind is :not_found
  })
}

// Rows are counted from 1, at the top.
fn evidence(tab: BrowserTab, row: Int) -> List<Text> {
  tab.texts(css(".history li:nth-child({row}) .evidence > *"))
}

// Follows a row's link to a document, and returns what the reader gets.
fn opened(reader: TestClient, tab: BrowserTab, row: Int, name: Str) -> Text {
  link = tab.attribute(css(".history li:nth-child({row}) a", text: name), "href")
  reader.get(link else panic("it isn't a link")).body
}

fn hand_in_february(owner: TestClient, report: Report) {
  _ = owner.send(Server.months.hand_in(february, Edit.of(month_of(owner).report(), report)))
}

test "a stub that was questioned and removed can still be seen, but only by those who may" {
  play(() => {
    set_example_bands()
    (ann, bo, cara) = (applicant("ann"), applicant("bo"), caseworker())
    hand_in_february(ann, Report { amount: 700, note: "Two shifts" })
    attach_named(ann, "a.pdf")
    accept_waiting(cara, ann)
    cara.send(Server.reviews.send_back(seen_month(ann), "This stub looks altered"))
    ann.send(Server.documents.remove(february, 1))
    attach_named(ann, "b.pdf")
    hand_in_february(ann, Report { amount: 1500, note: "Corrected" })
    accept_waiting(cara, ann)
    kill()
    start([])

    for (reader, tab) in [(ann, ann.open_tab("/household")), (cara, open_case(cara, ann))] {
      expect tab.texts(css(".verdict h2, .best .figure")) == ["$600 Band 2", "$18,000 a year"]
      expect tab.texts(css(".months .attachment")) == ["b.pdf"]
      tab.click("History")
      expect tab.texts(css(".history span")) == [
        "cara accepted February 2027.",
        "ann handed in $1,500 for February 2027.",
        "ann removed a.pdf from February 2027.",
        "cara returned February 2027: “This stub looks altered”",
        "cara accepted February 2027.",
        "ann handed in $700 for February 2027.",
        "ann applied for 2 people, with income up to February 2027.",
      ]
      expect evidence(tab, 1) == ["$1,500", "Corrected", "b.pdf"]
      expect opened(reader, tab, 1, "b.pdf") == contents_of("b.pdf")
      for row in [4, 5] { expect evidence(tab, row) == ["$700", "Two shifts", "a.pdf"] }
      for row in [3, 4, 5] {
        expect opened(reader, tab, row, "a.pdf") == contents_of("a.pdf")
      }
    }

    folder: Text = "/documents/{application_of(ann).id}/2027-02"
    for (reader, address) in [
      (bo, "{folder}/9"),
      (ann, "{folder}/9"),
      (bo, "/documents/x/2027-02/1"),
    ] {
      (kept, unreal) = (bo.get("{folder}/1"), reader.get(address))
      expect kept.status() == 404 and unreal.status() == 404 and kept.body == unreal.body
    }

    expect anonymous().get("{folder}/1").status() == 401
  })
}

test "a document that was never part of a decision is deleted, with no line" {
  (returned_before, returned_after) = each((none, none), (some(0), none), (none, some(1)))
  play(() => {
    (ann, cara) = (applicant("ann"), caseworker())
    hand_in_latest(ann, [700, 800])
    attach_named(ann, "january.pdf", date: YearMonth { year: 2027, month: 1 })
    if returned_before is some(back) {
      cara.send(Server.reviews.send_back(seen_month(ann, back), "Why?"))
    }

    attach_named(ann, "wrong.pdf")
    if returned_after is some(back) {
      cara.send(Server.reviews.send_back(seen_month(ann, back), "Why?"))
    }

    lines = line_count(ann)
    ann.send(Server.documents.remove(february, 1))
    expect line_count(ann) == lines
    for reader in [ann, cara] {
      expect reader.get("/documents/{application_of(ann).id}/2027-02/1").status() == 404
    }
  })
}

test "of a return and two removals at once, whatever was returned is kept, with one line" {
  play(() => {
    (ann, cara) = (applicant("ann"), caseworker())
    hand_in_latest(ann, [700])
    attach_named(ann, "a.pdf")
    (seen, id) = (seen_month(ann), application_of(ann).id)
    simulate(only: [], () => {
      is_saved = tasks.map_index(3, i => match i {
        0 => cara.post_call(Server.reviews.send_back(seen, "Why?")).status() == 200
        else => ann.post_call(Server.documents.remove(february, 1)).status() == 200
      })

      expect is_saved[1] and is_saved[2] and month_of(ann).attachments.is_empty()
      reply = cara.get("/documents/{id}/2027-02/1")
      if is_saved[0] {
        expect reply.body == contents_of("a.pdf") and line_count(ann) == 4
      } else {
        expect reply.status() == 404 and line_count(ann) == 2
      }
    })
  })
}

test "removing a kept document counts toward the day's lines, and removing another doesn't" {
  set_time_limit(5m)
  play(() => {
    ann = applicant("ann")
    hand_in_latest(ann, [700])
    for name in ["a.pdf", "b.pdf"] { attach_named(ann, name) }
    caseworker().send(Server.reviews.send_back(seen_month(ann), "Why?"))
    attach_named(ann, "wrong.pdf")
    for i in 3..199 { resize(ann, ann, 3 + i % 2) }
    ann.send(Server.documents.remove(february, 1))
    expect line_count(ann) == 200
    expect ann.send(Server.documents.remove(february, 2)) fails e
      and e.message.contains("Try again tomorrow")
    ann.send(Server.documents.remove(february, 3))
    expect month_of(ann).attachments.map(it => it.name) == ["b.pdf"]
  })
}

test "Accept all keeps each month's own proof, which outlasts the twelve months" {
  play(() => {
    ann = applicant("ann")
    hand_in_month(ann, 11, 0)
    attach_named(ann, "old.pdf", date: YearMonth { year: 2026, month: 3 })
    hand_in_latest(ann, [700])
    office = open_case(caseworker(), ann)
    office.click("Accept all 2 waiting months")
    office.click("Accept them")
    office.click("History")
    expect office.texts(css(".history span"))[..2]
      == ["cara accepted March 2026.", "cara accepted February 2027."]
    expect evidence(office, 1) == ["$0", "old.pdf"]
      and evidence(office, 2) == ["$700", "No documents"]
    expect office.count(css(".evidence")) == 2
    office.close()

    skip_days(31)
    (owner, staff) = (signed_in("ann"), signed_in("cara"))
    owner.send(Server.households.apply_again(YearMonth { year: 2027, month: 3 }))
    tab = owner.open_tab("/household")
    expect tab.texts(css(".months .name")).last() == "April 2026"
    tab.click("History")
    expect evidence(tab, 2) == ["$0", "old.pdf"]
    for reader in [owner, staff] {
      expect opened(reader, tab, 2, "old.pdf") == contents_of("old.pdf")
    }
  })
}

test "a return's line opens all ten of its documents, after one has made room for another" {
  play(() => {
    (ann, cara) = (applicant("ann"), caseworker())
    hand_in_latest(ann, [700])
    names = List.filled_by(10, i => "week-{i}.pdf")
    for name in names { attach_named(ann, name) }
    cara.send(Server.reviews.send_back(seen_month(ann), "One is blurred."))

    ann.send(Server.documents.remove(february, 10))
    attach_named(ann, "clear.pdf")
    expect attach_named(ann, "more.pdf") fails e
      and e.message == "A month can have up to 10 documents."
    expect month_of(ann).attachments.map(it => it.name) == names[..9] + ["clear.pdf"]

    tab = open_case(cara, ann)
    tab.click("History")
    expect evidence(tab, 2)[1..] == names
    for name in names { expect opened(cara, tab, 2, name) == contents_of(name) }
  })
}

test "a long history is shown a hundred lines at a time" {
  play(() => {
    ann = applicant("ann")
    for i in 0..100 { resize(ann, ann, 3 + i % 2) }
    tab = ann.open_tab("/household")
    tab.click("History")
    expect tab.count(css(".history li")) == 100
    tab.click("Show older")
    expect tab.count(css(".history li")) == 101 and not tab.is_visible("Show older")
  })
}

test "one applicant can't fill the server with history" {
  set_time_limit(5m)
  play(() => {
    ann = applicant("ann")
    for i in 1..200 { resize(ann, ann, 3 + i % 2) }
    expect resize(ann, ann, 5) fails e and e.message.contains("Try again tomorrow")
    expect hand_in_latest(ann, [700]) fails e and e.message.contains("Try again tomorrow")
    expect ann.send(Server.history.latest(application_of(ann).id, 999)).size == 200

    // That holds up nobody else, and only lasts a day.
    hand_in_latest(applicant("bo"), [700])
    resize(caseworker(), ann, 5)
    skip_days(1)
    hand_in_latest(signed_in("ann"), [700])
  })
}

test "a whole year can be returned five times and then accepted, all in one day" {
  set_time_limit(5m)
  play(() => {
    (ann, cara) = (applicant("ann"), caseworker())
    for _ in 0..5 {
      hand_in_latest(ann, [700; 12])
      for back in 0..12 {
        cara.send(Server.reviews.send_back(seen_month(ann, back), "Why?"))
      }
    }

    hand_in_latest(ann, [700; 12])
    accept_waiting(cara, ann)
    expect application_of(ann).months.all(month => month.is_accepted())
  })
}
