import test_tabs { css }
import server/scenarios { TestClient, kill, start, wait }
import ../share/money { Amount }
import ./main { play }
import ./reviews
import ./scenes {
  accept_waiting, applicant, application_of, caseworker, february, hand_in_latest, joined, month_of,
  seen_month,
}

fn first_report(amount: Amount) -> Edit<Report?> { Edit<Report?>.of(none, Report { amount }) }

test "only the twelve months that had ended can be handed in" with scenarios {
  play(() => {
    ann = applicant("ann")
    for outside in [
      YearMonth { year: 2027, month: 3 },
      YearMonth { year: 2026, month: 2 },
      YearMonth { year: 9999, month: 12 },
    ] {
      expect ann.send(Server.months.hand_in(outside, first_report(5))) fails e
        and e.message == "That month isn't one of this application's twelve."
    }

    _ = ann.send(Server.months.hand_in(YearMonth { year: 2026, month: 3 }, first_report(5)))
    _ = ann.send(Server.months.hand_in(february, first_report(0)))
    expect month_of(ann, 11).standing == :waiting(5) and month_of(ann, 0).standing == :waiting(0)
    expect application_of(ann).months.count(month => month.standing is :blank) == 10
  })
}

test "a blank report is refused, and so is one from someone who hasn't applied" with scenarios {
  play(() => {
    ann = applicant("ann")
    expect ann.send(Server.months.hand_in(february, Edit<Report?>.of(none, none))) fails e
      and e.kind is :invalid
    expect month_of(ann).standing is :blank
    expect joined("bo").send(Server.months.hand_in(february, first_report(5))) fails e
      and e.kind is :not_found
  })
}

test "a screen that's behind can't overwrite a month" with scenarios {
  play(() => {
    ann = applicant("ann")
    hand_in_latest(ann, [700])
    expect ann.send(Server.months.hand_in(february, first_report(0))) fails e
      and e.code == "changed_elsewhere"
    expect month_of(ann).standing == :waiting(700)
  })
}

test "a month outlasts a restart, and saving it unchanged keeps its place" with scenarios {
  play(() => {
    ann = applicant("ann")
    hand_in_latest(ann, [700])
    as_it_was = month_of(ann)
    kill()
    start([])
    hand_in_latest(ann, [700])
    expect month_of(ann) == as_it_was
  })
}

// ## Through the page

test "an amount, no income and a blank month each show as what they are" with scenarios, test_tabs {
  play(() => {
    tab = applicant("ann").open_tab("/household")
    tab.click("Enter income for February 2027")
    tab.type("Income before tax", "1,250.50")
    tab.type("Note for the caseworker (optional)", "Snow clearing")
    tab.click("Hand in")
    tab.click("I had none in January 2027")

    expect tab.texts(css(".months .income"))[..3] == ["$1,250.50", "No income", "—"]
    expect tab.texts(css(".months .standing"))[1..3] == ["Waiting for review", "Not handed in"]
    expect tab.texts(css(".months .name")).last() == "March 2026"
    expect tab.is_visible("Snow clearing")
  })
}

test "an amount that's blank or makes no sense isn't handed in" with scenarios, test_tabs {
  play(() => {
    ann = applicant("ann")
    tab = ann.open_tab("/household")
    tab.click("Enter income for February 2027")
    tab.type("Note for the caseworker (optional)", "Not sure")
    for typed in ["", " ", "lots", "1.005", "-5"] {
      tab.type("Income before tax", typed)
      tab.click("Hand in")
      expect tab.count(css(".field-error")) == 1 and month_of(ann).standing is :blank
    }

    expect tab.is_visible("Enter an amount from $0 to $1,000,000.")
  })
}

test "a month is handed in once, whatever the network does" with scenarios, test_tabs {
  play(() => {
    ann = applicant("ann")
    tab = ann.open_tab("/household")
    tab.click("Enter income for February 2027")
    tab.type("Income before tax", "700")
    tab.set_network(each(:lost_request(1), :lost_reply(1), :repeat(5s)))
    tab.click("Hand in")
    wait(45s)
    expect month_of(ann).standing == :waiting(700) and month_of(ann).revision == 1
    expect tab.count(css("dialog")) == 0
  })
}

test "an applicant reads why a month was returned, and fixes it" with scenarios, test_tabs {
  button = each(css(".months [aria-label='Fix February 2027']"), css(".next button"))
  play(() => {
    ann = applicant("ann")
    hand_in_latest(ann, [700])
    caseworker().send(Server.reviews.send_back(seen_month(ann), "Tips are missing."))
    tab = ann.open_tab("/household")
    expect tab.is_visible("To fix: Tips are missing.")
    tab.click(button)
    tab.type("Income before tax", "760")
    tab.click("Hand in")
    expect month_of(ann).standing == :waiting(760)
  })
}

test "a month that's accepted while it's being corrected stays, and the form says so"
    with scenarios, test_tabs {
  play(() => {
    ann = applicant("ann")
    hand_in_latest(ann, [700])
    tab = ann.open_tab("/household")
    tab.click("Change February 2027")
    tab.type("Income before tax", "70")
    accept_waiting(caseworker(), ann)
    wait(2s)
    tab.click("Hand in")
    expect tab.has_text(css("dialog"), "That month has been accepted.")
    expect month_of(ann).standing == :accepted(700)
  })
}
