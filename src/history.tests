import test_tabs { css }
import server/scenarios
import ./account { signed_in }
import ./households { applicant, application_of, resize, skip_days }
import ./main { play }
import ./months { hand_in_latest }
import ./reviews { accept_waiting, caseworker, seen_month }

with scenarios, test_tabs

test "the history says who did what, newest first, and only to those who may see it" {
  play(() => {
    (ann, bo, cara) = (applicant("ann"), applicant("bo"), caseworker())
    hand_in_latest(ann, [700])
    cara.send(Server.reviews.send_back(seen_month(ann), "Add your tips."))
    hand_in_latest(ann, [760])
    accept_waiting(cara, ann)
    resize(cara, ann, 3)

    tab = ann.open_tab("/household")
    tab.click("History")
    expect tab.texts(css(".history span")) == [
      "cara changed the household to 3 people at 1 ann Street.",
      "cara accepted February 2027.",
      "ann handed in $760 for February 2027.",
      "cara returned February 2027: “Add your tips.”",
      "ann handed in $700 for February 2027.",
      "ann applied for 2 people, with income up to February 2027.",
    ]
    expect bo.send(Server.history.latest(application_of(ann).id, 9)) fails e
      and e.kind is :not_found
  })
}

test "a long history is shown a hundred lines at a time" {
  play(() => {
    ann = applicant("ann")
    for i in 0..100 { resize(ann, ann, 3 + i % 2) }
    tab = ann.open_tab("/household")
    tab.click("History")
    expect tab.count(css(".history li")) == 100
    tab.click("Show older")
    expect tab.count(css(".history li")) == 101 and not tab.is_visible("Show older")
  })
}

test "one applicant can't fill the server with history" {
  set_time_limit(5m)
  play(() => {
    ann = applicant("ann")
    for i in 1..200 { resize(ann, ann, 3 + i % 2) }
    expect resize(ann, ann, 5) fails e and e.message.contains("Try again tomorrow")
    expect hand_in_latest(ann, [700]) fails e and e.message.contains("Try again tomorrow")
    expect ann.send(Server.history.latest(application_of(ann).id, 999)).size == 200

    // That holds up nobody else, and only lasts a day.
    hand_in_latest(applicant("bo"), [700])
    resize(caseworker(), ann, 5)
    skip_days(1)
    hand_in_latest(signed_in("ann"), [700])
  })
}

test "a whole year can be returned five times and then accepted, all in one day" {
  set_time_limit(5m)
  play(() => {
    (ann, cara) = (applicant("ann"), caseworker())
    for _ in 0..5 {
      hand_in_latest(ann, [700; 12])
      for back in 0..12 {
        cara.send(Server.reviews.send_back(seen_month(ann, back), "Why?"))
      }
    }

    hand_in_latest(ann, [700; 12])
    accept_waiting(cara, ann)
    expect application_of(ann).months.all(month => month.is_accepted())
  })
}
