import tasks
import test_tabs { BrowserTab, css, open_tab }
import server/scenarios { TestClient, anonymous, checkpoint, kill, start, wait }
import ./main { play }
import ./results
import ./reviews
import ./scenes {
  accept_waiting, applicant, application_of, caseworker, february, hand_in_latest, join_by_form,
  joined, month_of, open_case, resize, seen_month, set_example_bands, signed_in, skip_days,
}

test "a newcomer joins and applies, after a mistake is explained" with scenarios, test_tabs {
  play(() => {
    tab = open_tab("/")
    join_by_form(tab, "ann")
    tab.type("Home address", "4 Elm Street")
    tab.type("People in the household", "0")
    tab.click("Start my application")
    expect tab.is_visible("Enter a number from 1 to 30, counting the applicant.")
    tab.type("People in the household", "3")
    tab.click("Start my application")
    expect tab.is_visible("3 people · Applied Mar 1, 2027 · 4 Elm Street")
  })
}

test "an account has one household, which is its own" with scenarios {
  play(() => {
    ann = applicant("ann", size: 3)
    expect ann.send(Server.households.apply(Details { address: "Elsewhere", size: 9 })) fails e
      and e.message == "You've already applied."
    expect application_of(ann).details.size == 3
    expect joined("bo").send(Server.results.mine()) is none
    expect anonymous().send(Server.results.mine()) fails e and e.kind is :signed_out
  })
}

test "once there's a result, only a caseworker changes the size, which moves the band"
    with scenarios, test_tabs {
  play(() => {
    set_example_bands()
    (ann, cara) = (applicant("ann"), caseworker())
    hand_in_latest(ann, [1500])
    accept_waiting(cara, ann)
    own = ann.open_tab("/household")
    own.click("Edit details")
    own.type("People in the household", "3")
    own.click("Save")
    expect own.has_text(css("dialog"), "so ask the office to change it.")
    own.type("People in the household", "2")
    own.type("Home address", "8 New Road")
    own.click("Save")
    expect application_of(ann).details == Details { address: "8 New Road", size: 2 }
    expect resize(applicant("bo"), ann, 3) fails e and e.kind is :not_found

    office = open_case(cara, ann)
    expect office.texts(css(".verdict h2")) == ["$600 Band 2"]
    office.click("Edit details")
    office.type("People in the household", "3")
    office.click("Save")
    expect office.texts(css(".verdict h2")) == ["$900 Band 1"]
  })
}

test "a size can't be slipped past a caseworker who is about to accept" with scenarios {
  play(() => {
    ann = applicant("ann")
    hand_in_latest(ann, [1500])
    seen = seen_month(ann)
    resize(ann, ann, 12)
    expect caseworker().send(Server.reviews.accept(seen)) fails e and e.code == "changed_elsewhere"
  })
}

test "of an acceptance and a new size at once, just one is saved" with scenarios {
  play(() => {
    (ann, cara) = (applicant("ann"), caseworker())
    hand_in_latest(ann, [1500])
    (seen, shown) = (seen_month(ann), application_of(ann))
    change = Edit.of(shown.details, Details { ..shown.details, size: 12 })
    simulate(only: [], () => {
      is_saved = tasks.map_index(2, i => match i {
        0 => cara.post_call(Server.reviews.accept(seen)).status() == 200
        else => ann.post_call(Server.households.update(shown.id, change)).status() == 200
      })

      after = application_of(ann)
      expect is_saved == [after.months[0].is_accepted(), after.details.size == 12]
      expect is_saved[0] != is_saved[1]
    })
  })
}

// The server keeps each reply for a day, in case the page has to ask again.
test "one account can't fill the server with replies to saves that change nothing" with scenarios {
  set_time_limit(5m)
  play(() => {
    ann = applicant("ann")
    shown = application_of(ann)
    same = Server.households.update(shown.id, Edit.of(shown.details, shown.details))
    var saved = 0
    while saved < 6000
        and ann.with_header("idempotency-key", "try-{saved}").post_call(same).status() == 200 {
      saved += 1
    }

    expect 4990 <= saved <= 5000
    hand_in_latest(applicant("bo"), [700])
  })
}

test "a result stays as the months go by, until its applicant applies again"
    with scenarios, test_tabs {
  play(() => {
    set_example_bands()
    ann = applicant("ann")
    hand_in_latest(ann, [1500])
    accept_waiting(caseworker(), ann)
    skip_days(61)

    tab = signed_in("ann").open_tab("/household")
    expect tab.texts(css(".verdict h2")) == ["$600 Band 2"]
    tab.click("Apply again")
    expect tab.has_text(css("dialog"), "Your periods will end with April 2027.")
    tab.click("Replace it")
    expect tab.texts(css(".verdict h2")) == ["No result yet"] and tab.count(css(".renewal")) == 0
    expect tab.texts(css(".three_months .missing button")) == ["Apr 2027", "Mar 2027"]
    expect month_of(signed_in("ann"), 2).standing == :accepted(1500)
  })
}

test "nobody applies again for a month of their own choosing" with scenarios {
  play(() => {
    _ = applicant("ann")
    skip_days(61)
    ann = signed_in("ann")
    for month in [1, 2, 3, 5] {
      expect ann.send(Server.households.apply_again(YearMonth { year: 2027, month })) fails e
        and e.kind is :invalid
    }

    expect month_of(ann).date == february
  })
}

test "a month ends by the office's clock" with scenarios {
  play(() => {
    kill()
    start(["TZ=HST10"])  // It's still February 28 in Hawaii.
    expect month_of(applicant("ann")).date == YearMonth { year: 2027, month: 1 }
  })
}
