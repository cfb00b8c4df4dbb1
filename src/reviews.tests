import calls { Edit }
import tasks
import test_tabs { BrowserTab, css }
import server/scenarios { TestClient, wait }
import ../share/month { Report }
import ./documents
import ./main { play }
import ./scenes {
  accept_waiting, applicant, attach_stub, caseworker, february, hand_in_latest, hand_in_month,
  hand_in_own, month_of, open_case, resize, seen_month, set_example_bands,
}

with scenarios

test "an accepted month is locked until it's returned, and then waits again" {
  play(() => {
    (ann, cara) = (applicant("ann"), caseworker())
    hand_in_latest(ann, [700])
    accept_waiting(cara, ann)
    expect hand_in_latest(ann, [1]) fails e and e.message.contains("ask the office to return it")

    cara.send(Server.reviews.send_back(seen_month(ann), "Tips are missing."))
    expect month_of(ann).standing == :returned(700) and month_of(ann).reason == "Tips are missing."
    expect cara.send(Server.reviews.accept(seen_month(ann))) fails e
      and e.message == "That month has been returned, and has to be handed in again."

    hand_in_latest(ann, [750])
    expect month_of(ann).standing == :waiting(750) and month_of(ann).reason == ""
  })
}

test "a blank month can't be accepted" {
  play(() => {
    expect caseworker().send(Server.reviews.accept(seen_month(applicant("ann")))) fails e
      and e.message == "That month hasn't been handed in."
  })
}

test "a decision can't be about no month, or about one twice" {
  play(() => {
    (ann, cara) = (applicant("ann"), caseworker())
    hand_in_latest(ann, [700])
    for count in [0, 2] {
      review = Review { ..seen_month(ann).value, months: List.filled(count, month_of(ann)) }
      expect cara.send(Server.reviews.accept(Seen.of(review))) fails e and e.kind is :invalid
    }

    accept_waiting(cara, ann)
    expect cara.send(Server.reviews.accept(seen_month(ann))) fails e
      and e.message == "That month has been accepted already."
  })
}

test "an applicant can't decide on a month, and nor can a caseworker on their own" {
  play(() => {
    (ann, bo, cara) = (applicant("ann"), applicant("bo"), caseworker())
    hand_in_latest(ann, [700])
    hand_in_own(cara, [700])
    for (caller, owner) in [(ann, ann), (bo, ann), (cara, cara)] {
      expect caller.send(Server.reviews.accept(seen_month(owner))) fails e and e.kind is :forbidden
      all = Seen.of(AllWaiting { review: seen_month(owner).value })
      expect caller.send(Server.reviews.accept_all(all)) fails e and e.kind is :forbidden
      expect caller.send(Server.reviews.send_back(seen_month(owner), "No")) fails e
        and e.kind is :forbidden
    }
  })
}

test "nothing is accepted if one amount has changed since the caseworker saw it" {
  play(() => {
    ann = applicant("ann")
    hand_in_latest(ann, [700, 800])
    both = Review { ..seen_month(ann).value, months: [month_of(ann, 0), month_of(ann, 1)] }
    hand_in_latest(ann, [700, 8])
    expect caseworker().send(Server.reviews.accept(Seen.of(both))) fails e
      and e.code == "changed_elsewhere"
    expect month_of(ann).standing == :waiting(700)
  })
}

test "a late Return doesn't undo a month that was handed in again as it was" {
  play(() => {
    (ann, cara) = (applicant("ann"), caseworker())
    hand_in_latest(ann, [700])
    returning = Server.reviews.send_back(seen_month(ann), "Is that all?")
    cara.send(returning)
    hand_in_latest(ann, [700])
    expect cara.send(returning) fails e and e.code == "changed_elsewhere"
  })
}

test "of an acceptance, a return and a correction at once, no unseen amount is accepted" {
  play(() => {
    (ann, cara, dev) = (applicant("ann"), caseworker(), caseworker("dev"))
    hand_in_latest(ann, [700])
    (seen, correction) = (seen_month(ann), Edit.of(month_of(ann).report(), Report { amount: 1 }))
    simulate(only: [], () => {
      is_saved = tasks.map_index(3, i => match i {
        0 => cara.post_call(Server.reviews.accept(seen)).status() == 200
        1 => dev.post_call(Server.reviews.send_back(seen, "Why?")).status() == 200
        else => ann.post_call(Server.months.hand_in(february, correction)).status() == 200
      })

      match month_of(ann).standing {
        :accepted(amount) => expect amount == 700 and is_saved == [true, false, false]
        :waiting(amount) => expect amount == 1 and is_saved[2] and not is_saved[0]
        else => panic("the correction is only refused by an acceptance")
      }
    })
  })
}

test "a decision is saved whole and once, even if the server crashes or its disk fails" {
  set_time_limit(5m)
  play(() => {
    (ann, cara) = (applicant("ann"), caseworker())
    hand_in_latest(ann, [700, 800])
    both = Review { ..seen_month(ann).value, months: [month_of(ann, 0), month_of(ann, 1)] }
    same_call = cara.with_header("idempotency-key", "accept-both")
    _ = simulate(() => same_call.post_call(Server.reviews.accept(Seen.of(both))))
    same_call.send(Server.reviews.accept(Seen.of(both)))
    expect month_of(ann, 0).standing == :accepted(700)
      and month_of(ann, 1).standing == :accepted(800)
    expect ann.send(Server.history.latest(both.household_id, 9)).size == 5
  })
}

// ## Through the page

test "a caseworker accepts one month, returns another, and accepts the rest" with test_tabs {
  play(() => {
    set_example_bands()
    ann = applicant("ann")
    hand_in_latest(ann, [2500, 0, 100, 40])
    tab = open_case(caseworker(), ann)
    tab.click("Accept February 2027")
    expect tab.texts(css(".verdict h2")) == ["$350 Band 3"]
    expect tab.has_text(css(".toasts"), "February 2027 is accepted.")

    tab.click("Return November 2026")
    tab.type("What should they fix?", " ")
    tab.click("Return the month")
    expect tab.is_visible("Say what to fix, in up to 500 characters.")
    tab.type("What should they fix?", "Did you mean $400?")
    tab.click("Return the month")

    tab.click("Accept all 2 waiting months")
    expect tab.is_visible("Accept these 2 months, for 2 people?")
    expect tab.is_visible("Jan 2027: No income · Dec 2026: $100")
    tab.click("Accept them")
    expect tab.texts(css(".verdict h2")) == ["$900 Band 1"]
    expect tab.texts(css(".months .standing"))[..5]
      == ["Accepted", "Accepted", "Accepted", "Returned", "Not handed in"]
  })
}

test "a caseworker reopens a month that they accepted by mistake" with test_tabs {
  play(() => {
    (ann, cara) = (applicant("ann"), caseworker())
    hand_in_latest(ann, [2500])
    accept_waiting(cara, ann)
    tab = open_case(cara, ann)
    tab.click("Return February 2027")
    tab.type("What should they fix?", "That was January's pay.")
    tab.click("Return the month")
    expect tab.is_visible("To fix: That was January's pay.") and tab.count(css(".best")) == 0
  })
}

test "Accept is stopped once if the amount changes on the screen" with test_tabs {
  play(() => {
    ann = applicant("ann")
    hand_in_latest(ann, [2500])
    tab = open_case(caseworker(), ann)
    hand_in_latest(ann, [25])
    wait(3s)
    tab.click("Accept February 2027")
    expect tab.has_text(css("body"), "has changed since") and month_of(ann).is_waiting()
    tab.click("Accept February 2027")
    expect month_of(ann).standing == :accepted(25)
  })
}

test "Accept all is refused if an amount changes behind its question" with test_tabs {
  play(() => {
    ann = applicant("ann")
    hand_in_latest(ann, [2500, 900])
    tab = open_case(caseworker(), ann)
    tab.click("Accept all 2 waiting months")
    hand_in_latest(ann, [25])
    wait(3s)
    tab.click("Accept them")
    expect tab.has_text(css("body"), "changed since") and month_of(ann).is_waiting()
  })
}

test "Accept all is stopped once if the size has changed on the screen" with test_tabs {
  play(() => {
    set_example_bands()
    ann = applicant("ann")
    hand_in_latest(ann, [2500, 2500])
    tab = open_case(caseworker(), ann)
    resize(ann, ann, 12)
    wait(3s)
    press_accept_all(tab)
    expect tab.has_text(css("body"), "has changed since") and month_of(ann).is_waiting()
    press_accept_all(tab)
    expect tab.texts(css(".verdict h2")) == ["$900 Band 1"]
  })
}

fn press_accept_all(tab: BrowserTab) {
  tab.click(css(".to-review > .row button"))
  tab.click("Accept them")
}

type Switch = size | amount | note | document
type Button = accept | accept_all | send_back

fn make_switch(ann: TestClient, switch: Switch) {
  match switch {
    :size => resize(ann, ann, 12)
    :amount => hand_in_latest(ann, [25])
    :note => _ = ann.send(Server.months.hand_in(february, Edit.of(month_of(ann).report(), Report {
      amount: 2500,
      note: "Half is a loan",
    })))
    :document => {
      ann.send(Server.documents.remove(february, 1))
      attach_stub(ann)
    }
  }
}

fn decide_february(tab: BrowserTab, button: Button) {
  match button {
    :accept => tab.click("Accept February 2027")
    :accept_all => press_accept_all(tab)
    :send_back => {
      if tab.count(css("dialog")) == 0 { tab.click("Return February 2027") }
      tab.type("What should they fix?", "Why?")
      tab.click("Return the month")
    }
  }
}

// Another month may come with the switch, and that changes which buttons there are.
test "whatever is switched on a caseworker's screen, each button is stopped once" with test_tabs {
  set_time_limit(5m)
  (switch, button) = (each(Switch.all), each(Button.all))
  (months_before, months_after) = each((2, 2), (2, 3), (1, 2))
  play(() => {
    ann = applicant("ann")
    for back in 0..months_before { hand_in_month(ann, back, 2500) }
    attach_stub(ann)
    tab = open_case(caseworker(), ann)
    make_switch(ann, switch)
    for back in months_before..months_after { hand_in_month(ann, back, 2500) }
    wait(3s)
    decide_february(tab, button)
    expect month_of(ann).is_waiting()
    wait(1s)
    decide_february(tab, button)
    expect if button is :send_back {
      month_of(ann).is_missing()
    } else {
      month_of(ann).is_accepted()
    }
  })
}

// A month that has just come in has new buttons, which nothing stops.
test "a caseworker is told beside the buttons if the size has changed" with test_tabs {
  play(() => {
    ann = applicant("ann")
    tab = open_case(caseworker(), ann)
    resize(ann, ann, 12)
    hand_in_latest(ann, [2500])
    wait(3s)
    expect not tab.is_visible("Accept all 1 waiting months")
    expect tab.texts(css(".to-review .alert"))
      == ["Since you opened this household, it has changed from 2 people to 12."]
  })
}

test "an applicant can't open a case, and a caseworker has no buttons on their own" with test_tabs {
  play(() => {
    cara = caseworker()
    hand_in_own(cara, [700, 800])
    own = open_case(cara, cara)
    expect own.is_visible("Another caseworker has to review your own household.")
    expect own.count(css(".months button, .result button")) == 0
    expect open_case(applicant("ann"), cara).is_visible("That's only for the office's caseworkers.")
  })
}
