// Each scene has the example bands, which give two people $900 up to $16,000, $600 up to $24,000
// and $350 up to $32,000, and a season from October 2026 to April 2027 with a fund of $2,000.
import calls { Edit }
import tasks
import test_tabs { BrowserTab, css }
import time { YearMonth }
import server/scenarios { TestClient, checkpoint, kill, last_as_reply, start, wait }
import ../share/money { Amount, Usd }
import ../share/season { Terms }
import ./households
import ./main { play, play_winter }
import ./reviews
import ./scenes {
  accept_waiting, add_season, amounts_awarded, applicant, application_of, caseworker, change_season,
  earning, grant_to, granted, hand_in_latest, hand_in_month, hand_in_own, helping, left_to_award,
  line_count, lower_for, next_step, next_winter, open_case, own_page, pay_for, resize,
  rule_for_months, save_bands, seen_award, seen_month, seen_offer, set_example_bands, signed_in,
  skip_days, terms_of, to_valley_oil, void_for, winter,
}
import ./seasons

with scenarios

test "a better result needs another grant, which takes only the difference" with test_tabs {
  play_winter(cara => {
    ann = earning("ann", 1500, cara)
    expect amounts_awarded(ann) == []
    grant_to(cara, ann)
    expect amounts_awarded(ann) == [600] and left_to_award(cara) == 1400

    hand_in_month(ann, 1, 1000)
    hand_in_month(ann, 2, 500)
    accept_waiting(cara, ann)
    expect application_of(ann).assessment.outcome.estimate()?.help == 900
    expect amounts_awarded(ann) == [600]
    grant_to(cara, ann)
    expect grant_to(cara, ann) fails e
      and e.message == "The result gives no more than the present award."
    expect amounts_awarded(ann) == [900] and left_to_award(cara) == 1100

    tab = ann.open_tab("/household")
    tab.click("History")
    expect tab.texts(css(".history li:has(.basis) :is(span, .basis p)")) == [
      "cara granted $900 for the October 2026 season.",
      "2 people · Last 3 months",
      "February 2027: $1,500 · January 2027: $1,000 · December 2026: $500",
      "$12,000 a year · Band 1, with a limit of $16,000",
      "cara granted $600 for the October 2026 season.",
      "2 people · Last month",
      "February 2027: $1,500",
      "$18,000 a year · Band 2, with a limit of $24,000",
    ]
  })
}

test "a grant waits for a fund that covers all of it, and a fund never falls below its awards" {
  play_winter(cara => {
    for name in ["ann", "bo"] { grant_to(cara, earning(name, 700, cara)) }
    di = earning("di", 2500, cara)
    expect grant_to(cara, di) fails e
      and e.message == "That needs $350, and the fund has only $200 left."
    expect line_count(di) == 3 and amounts_awarded(di) == []

    expect change_season(Terms { ..winter, fund: 1799.99 }) fails e
      and e.message == "The fund can't go below the $1,800 that's awarded."
    change_season(Terms { ..winter, fund: 2150 })
    expect cara.send(Server.seasons.records(9)).map(it => it.after.fund) == [2150, 2000]
    grant_to(cara, di)
    expect amounts_awarded(di) == [350] and left_to_award(cara) == 0
  })
}

test "once a season has an award, its first month is fixed and its last can't move into the past" {
  play_winter(cara => {
    grant_to(cara, earning("ann", 700, cara))
    for (first, last) in [("2026-09", "2027-04"), ("2026-11", "2027-05"), ("2026-10", "2027-02")] {
      expect change_season(terms_of(first, last, 2000)) fails e and e.message == rule_for_months
    }

    change_season(terms_of("2026-10", "2027-05", 900))
    expect amounts_awarded(signed_in("ann")) == [900] and left_to_award(cara) == 0
  })
}

type Switch = help | limit | size | another_period | accepted_anew

test "a grant is refused if anything that it rests on has changed, even if the help hasn't" {
  switch = each(Switch.all)
  play_winter(cara => {
    ann = earning("ann", 700, cara)
    seen = seen_offer(cara, ann)
    match switch {
      :help => save_bands(signed_in("admin"), helping(800))
      :limit => {
        var wider = helping(900)
        wider[0].limits[1] = 16_001
        save_bands(signed_in("admin"), wider)
      }
      :size => resize(cara, ann, 3)
      :another_period => for back in 1..=2 { hand_in_month(ann, back, 0) }
      :accepted_anew => {
        cara.send(Server.reviews.send_back(seen_month(ann), "Is that all?"))
        hand_in_latest(ann, [700])
      }
    }

    accept_waiting(cara, ann)
    expect cara.send(Server.awards.grant(seen)) fails e and e.code == "changed_elsewhere"
    expect amounts_awarded(ann) == [] and left_to_award(cara) == 2000
  })
}

fn amounts_paid(owner: TestClient) -> List<Usd> {
  application_of(owner).awards.map(it => it.paid())
}

test "payments stay within the award, which stays above them, and each step has its line"
    with test_tabs {
  play_winter(cara => {
    ann = granted("ann", cara)
    pay_for(cara, ann, to_valley_oil(500))
    expect pay_for(cara, ann, to_valley_oil(400.01)) fails e
      and e.message == "This award has only $400 left."
    pay_for(cara, ann, to_valley_oil(400, reference: "1042"))
    void_for(cara, ann, 0)
    expect void_for(cara, ann, 0) fails e and e.message == "That payment has been voided already."
    expect void_for(cara, ann, 2) fails e and e.kind is :not_found
    expect amounts_paid(ann) == [400] and left_to_award(cara) == 1100

    expect lower_for(cara, ann, 399.99) fails e
      and e.message == "It can't go below the $400 that's paid."
    for amount in [Amount(900), 901] {
      expect lower_for(cara, ann, amount) fails e
        and e.message == "Enter less than the present $900."
    }

    lower_for(cara, ann, 400)
    expect amounts_awarded(ann) == [400] and left_to_award(cara) == 1600

    tab = ann.open_tab("/household")
    tab.click("History")
    expect tab.texts(css(".history :is(span, .evidence p)"))[..11] == [
      "cara lowered the award for the October 2026 season from $900 to $400: “Moved away”",
      "cara voided a payment of $500 for the October 2026 season: “Wrong account”",
      "Paid to Valley Oil",
      "Reference 1041",
      "cara recorded a payment of $400 for the October 2026 season.",
      "Paid to Valley Oil",
      "Reference 1042",
      "cara recorded a payment of $500 for the October 2026 season.",
      "Paid to Valley Oil",
      "Reference 1041",
      "cara granted $900 for the October 2026 season.",
    ]
  })
}

test "a late grant doesn't undo a lowering, nor a late lowering a new grant" {
  play_winter(cara => {
    ann = granted("ann", cara)
    lowering = Server.awards.lower(seen_award(ann), 0, "Moved away")
    cara.send(lowering)
    granting = Server.awards.grant(seen_offer(cara, ann))
    cara.send(granting)
    expect cara.send(lowering) fails e and e.code == "changed_elsewhere"
    lower_for(cara, ann, 0)
    expect cara.send(granting) fails e and e.code == "changed_elsewhere"
    expect amounts_awarded(ann) == [0] and left_to_award(cara) == 2000
    expect change_season(terms_of("2026-11", "2027-04", 2000)) fails e and e.kind is :invalid
  })
}

test "a grant or a lowering sends the usual mail, and a payment or a voiding none" {
  play_winter(cara => {
    ann = earning("ann", 700, cara)
    wait(20m)
    since = checkpoint()
    grant_to(cara, ann)
    wait(20m)
    pay_for(cara, ann, to_valley_oil(500))
    void_for(cara, ann, 0)
    wait(20m)
    expect since.outgoing_calls("MAIL ann@example.com").size == 1
    lower_for(cara, ann, 400)
    wait(20m)
    sent = since.outgoing_calls("MAIL ann@example.com")
    expect sent.size == 2 and not last_as_reply(sent).body.chars.any(c => c.is_digit())
  })
}

test "nobody grants, lowers, pays or voids for their own household, and an applicant never does"
    with test_tabs {
  play_winter(cara => {
    (admin, ann) = (signed_in("admin"), applicant("ann"))
    hand_in_own(cara, [700])
    accept_waiting(admin, cara)
    granting = Server.awards.grant(seen_offer(cara, cara))
    for caller in [cara, ann] {
      expect caller.send(granting) fails e and e.kind is :forbidden
    }

    page = ann.open_tab("/household").screen()
    admin.send(granting)
    expect ann.open_tab("/household").screen() == page
    pay_for(admin, cara, to_valley_oil(100))
    for caller in [cara, ann] {
      expect lower_for(caller, cara, 100) fails e and e.kind is :forbidden
      expect pay_for(caller, cara, to_valley_oil(1)) fails e and e.kind is :forbidden
      expect void_for(caller, cara, 0) fails e and e.kind is :forbidden
    }

    expect amounts_awarded(cara) == [900] and amounts_paid(cara) == [100]
    expect pay_for(cara, ann, to_valley_oil(1)) fails e and e.kind is :not_found
  })
}

// ## People acting at once, and crashes

test "of two grants that the fund can't both cover just one is saved, and so of two payments" {
  set_time_limit(5m)
  play_winter(cara => {
    change_season(Terms { ..winter, fund: 1000 })
    (staff, owners) =
      ([cara, signed_in("admin")], [earning("ann", 700, cara), earning("bo", 700, cara)])
    offers = owners.map(owner => seen_offer(cara, owner))
    simulate(only: [], () => {
      is_granted = tasks.map_index(2, i => {
        staff[i].post_call(Server.awards.grant(offers[i])).status() == 200
      })

      expect is_granted[0] != is_granted[1]
      winner = if is_granted[0] { 0 } else { 1 }
      paying = Server.awards.pay(offers[winner].value.household_id, 1, to_valley_oil(500))
      is_paid = tasks.map_index(2, i => staff[i].post_call(paying).status() == 200)
      expect is_paid[0] != is_paid[1]

      for is_restarted in [false, true] {
        if is_restarted {
          kill()
          start([])
        }

        expect amounts_awarded(owners[winner]) == [900] and amounts_paid(owners[winner]) == [500]
        expect amounts_awarded(owners[1 - winner]) == [] and left_to_award(cara) == 100
      }
    })
  })
}

test "of a payment and a lowering below it at once, just one is saved" {
  play_winter(cara => {
    (ann, admin) = (granted("ann", cara), signed_in("admin"))
    seen = seen_award(ann)
    simulate(only: [], () => {
      is_saved = tasks.map_index(2, i => match i {
        0 => cara.post_call(Server.awards.pay(seen.value.household_id, 1, to_valley_oil(500)))
            .status()
          == 200
        else => admin.post_call(Server.awards.lower(seen, 400, "Moved away")).status() == 200
      })

      expect is_saved[0] != is_saved[1]
      expect amounts_awarded(ann) == [if is_saved[0] { 900 } else { 400 }]
      expect amounts_paid(ann) == [if is_saved[0] { 500 } else { 0 }]
    })
  })
}

test "of a grant and a cut to the fund below it at once, just one is saved" {
  play_winter(cara => {
    (ann, admin) = (earning("ann", 700, cara), signed_in("admin"))
    (seen, cut) = (seen_offer(cara, ann), Edit.of(winter, Terms { ..winter, fund: 899 }))
    simulate(only: [], () => {
      is_saved = tasks.map_index(2, i => match i {
        0 => cara.post_call(Server.awards.grant(seen)).status() == 200
        else => admin.post_call(Server.seasons.update(1, cut)).status() == 200
      })

      expect is_saved[0] != is_saved[1]
      expect left_to_award(cara) == if is_saved[0] { 1100 } else { 899 }
    })
  })
}

test "a grant and a payment are each saved whole and once, even if the server crashes" {
  set_time_limit(5m)
  is_grant_hit = each(true, false)
  play_winter(cara => {
    ann = earning("ann", 700, cara)
    seen = seen_offer(cara, ann)
    granter = cara.with_header("idempotency-key", "grant")
    payer = cara.with_header("idempotency-key", "payment")
    paying = Server.awards.pay(seen.value.household_id, 1, to_valley_oil(100))
    if is_grant_hit {
      _ = simulate(() => granter.post_call(Server.awards.grant(seen)))
    }

    granter.send(Server.awards.grant(seen))
    if not is_grant_hit { _ = simulate(() => payer.post_call(paying)) }
    payer.send(paying)
    expect amounts_awarded(ann) == [900] and amounts_paid(ann) == [100]
    expect left_to_award(cara) == 1100 and line_count(ann) == 5
  })
}

// ## Through the page

// The result's heading, its help, and how that stands to the award.
fn grant_status(tab: BrowserTab) -> List<Text> {
  tab.texts(css(".verdict :is(.eyebrow, h2, .granted)"))
}

test "a result is called an estimate until a caseworker grants it" with test_tabs {
  play_winter(cara => {
    ann = earning("ann", 1500, cara)
    (own, office) = (ann.open_tab("/household"), open_case(cara, ann))
    expect grant_status(own) == [
      "Estimate of heating help",
      "$600 Band 2",
      "This is an estimate, and hasn't been granted.",
    ]
    office.click("Grant")
    expect office.is_visible("Grant $600?")
      and office.is_visible(
        "2 people · Last month. February 2027: $1,500. $18,000 a year · Band 2, with a limit of $24,000."
      )
    office.click("Grant it")
    wait(3s)
    expect grant_status(own) == ["Heating help", "$600 Band 2", "This has been granted."]
    expect next_step(office) == ["There's nothing to grant."]

    hand_in_month(ann, 1, 1000)
    hand_in_month(ann, 2, 500)
    accept_waiting(cara, ann)
    wait(3s)
    expect grant_status(own)[1..] == ["$900 Band 1", "This is an estimate. The award is $600."]
    expect next_step(own)[0].contains("Your estimate is already the most help")
    expect next_step(office) == ["Granting this result takes $300 from the fund.", "Grant"]
    office.click("Grant")
    office.click("Grant it")
    expect amounts_awarded(ann) == [900]
  })
}

test "until there's a season, nothing is an estimate or can be granted" with test_tabs {
  play(() => {
    set_example_bands()
    cara = caseworker()
    ann = earning("ann", 700, cara)
    office = open_case(cara, ann)
    expect grant_status(office) == ["Heating help", "$900 Band 1"] and next_step(office) == []
    expect grant_to(cara, ann) fails e and e.kind is :invalid
  })
}

test "new bands and a returned month change the result, but not the award or its line"
    with test_tabs {
  play_winter(cara => {
    (ann, bo) = (granted("ann", cara), earning("bo", 700, cara))
    (id, seen) = (application_of(ann).id, seen_offer(cara, bo))
    line = copy ann.send(Server.history.latest(id, 1))[0]
    save_bands(signed_in("admin"), helping(800))
    expect cara.send(Server.awards.grant(seen)) fails e and e.code == "changed_elsewhere"
    expect grant_status(own_page("ann"))
      == ["Heating help", "$800 Band 1", "The award is still $900."]

    cara.send(Server.reviews.send_back(seen_month(ann), "Tips are missing."))
    expect grant_status(own_page("ann"))
      == ["Heating help", "No result yet", "The award is still $900."]
    expect ann.send(Server.history.latest(id, 2))[1] == line
  })
}

type Meanwhile = new_help | new_size | returned | returned_and_lower

test "Grant is stopped if the result changes behind its question" with test_tabs {
  meanwhile = each(Meanwhile.all)
  play_winter(cara => {
    ann = earning("ann", 700, cara)
    office = open_case(cara, ann)
    office.click("Grant")
    match meanwhile {
      :new_help => save_bands(signed_in("admin"), helping(800))
      :new_size => resize(cara, ann, 3)
      :returned | :returned_and_lower => cara.send(Server.reviews.send_back(seen_month(ann), "No"))
    }

    wait(3s)
    if meanwhile is :returned_and_lower {
      hand_in_latest(ann, [1500])
      accept_waiting(cara, ann)
      wait(3s)
    }

    if meanwhile is :returned | :returned_and_lower {
      expect office.count(css("dialog")) == 0  // The question went with the result.
    } else {
      office.click("Grant it")
      expect office.screen().contains("changed since")
    }

    expect amounts_awarded(ann) == []
  })
}

test "only an unexpired application from a season is granted, but any award is paid"
    with test_tabs {
  play_winter(cara => {
    for name in ["ann", "bo"] { _ = earning(name, 700, cara) }
    skip_days(61)  // to May 1
    di = earning("di", 700, signed_in("cara"))
    expect application_of(di).assessment.outcome.estimate()?.help == 900
    outside = "This application was made outside a season, so it can't be granted."
    expect grant_to(signed_in("cara"), di) fails e and e.message == outside
    skip_days(30)  // to May 31
    grant_to(signed_in("cara"), signed_in("ann"))

    skip_days(1)
    (staff, ann, bo) = (signed_in("cara"), signed_in("ann"), signed_in("bo"))
    expired = "This application has expired, so it can't be granted."
    expect grant_to(staff, bo) fails e and e.message == expired
    expect next_step(open_case(staff, bo)) == [expired]
    expect next_step(open_case(staff, signed_in("di"))) == [outside]
    expect next_step(own_page("bo"))[0].starts_with("Your application has expired")
    expect next_step(own_page("di"))[0].starts_with("You applied outside a season")
    pay_for(staff, ann, to_valley_oil(900))
    void_for(staff, ann, 0)
    lower_for(staff, ann, 1)
    expect amounts_awarded(ann) == [1] and left_to_award(staff) == 1999
  })
}

fn award_figures(tab: BrowserTab) -> List<Text> { tab.texts(css(".award :is(h2, dd)")) }

fn enter_payment(tab: BrowserTab, amount: Str, reference: Str) {
  tab.type("Amount paid", amount)
  tab.type("Who was paid", "Valley Oil")
  tab.type("Payment reference", reference)
  tab.click("Record it")
}

test "a caseworker pays, voids and lowers, and the applicant sees the same" with test_tabs {
  play_winter(cara => {
    ann = granted("ann", cara)
    office = open_case(cara, ann)
    expect office.is_visible("No payment has been recorded yet.")
    office.click("Record a payment")
    enter_payment(office, "0", "1041")
    expect office.is_visible("Enter an amount above $0, up to what's left.")
    enter_payment(office, "500", " ")
    expect office.is_visible("Fill this in, with up to 500 characters.")
    enter_payment(office, "500", "1041")
    office.click("Record a payment")
    enter_payment(office, "400.01", "1042")
    expect office.is_visible("This award has only $400 left.")
    enter_payment(office, "400", "1042")
    expect not office.is_visible("Record a payment")
    office.click("Void payment 1, of $500")
    office.type("Reason, which the applicant sees", "Wrong account")
    office.click("Void it")

    own = ann.open_tab("/household")
    for tab in [own, office] {
      expect award_figures(tab) == ["Award for October 2026 to April 2027", "$900", "$400", "$500"]
      expect tab.texts(css(".award td:nth-child(-n+5)")).join("|")
        == "Mar 1, 2027|$500|Valley Oil|1041|Voided Wrong account|"
          + "Mar 1, 2027|$400|Valley Oil|1042|Paid"
    }

    expect own.count(css(".award :is(.row, td) button")) == 0
    office.click("Lower the award")
    office.type("New award", "399.99")
    office.type("Reason, which the applicant sees", "Moved away")
    office.click("Lower it")
    expect office.is_visible("It can't go below the $400 that's paid.")
    office.type("New award", "400")
    office.click("Lower it")
    expect award_figures(office)[1..] == ["$400", "$400", "$0"]
  })
}

test "an award shows its latest lowering's reason, until it's granted again" with test_tabs {
  play_winter(cara => {
    (ann, bo) = (granted("ann", cara), granted("bo", cara))
    tabs = [ann.open_tab("/household"), open_case(cara, ann), open_case(cara, bo)]
    expect reasons_shown(tabs) == ["", "", ""]
    lower_for(cara, ann, 400)
    expect reasons_shown(tabs) == ["Lowered Moved away", "Lowered Moved away", ""]
    lower_for(cara, ann, 300, reason: "Heat is in the rent")
    pay_for(cara, ann, to_valley_oil(100))
    void_for(cara, ann, 0)
    expect reasons_shown(tabs) == ["Lowered Heat is in the rent", "Lowered Heat is in the rent", ""]

    grant_to(cara, ann)
    expect reasons_shown(tabs) == ["", "", ""]
    tabs[0].click("History")
    expect tabs[0].has_text(css(".history"), "from $400 to $300: “Heat is in the rent”")
  })
}

fn reasons_shown(tabs: [BrowserTab]) -> List<Text> {
  wait(3s)
  tabs.map(tab => tab.texts(css(".award .lowering")).join("|"))
}

test "every payment can be reached, and a caseworker has no buttons on their own award"
    with test_tabs {
  play_winter(cara => {
    admin = signed_in("admin")
    hand_in_own(cara, [700])
    accept_waiting(admin, cara)
    expect not open_case(cara, cara).is_visible("Grant")
    grant_to(admin, cara)
    for i in 1..=30 { pay_for(admin, cara, to_valley_oil(1, reference: "no. {i}")) }
    own = open_case(cara, cara)
    expect own.count(css(".award :is(.row, td) button")) == 0
    own.click("Next page")
    expect own.is_visible("no. 30")
  })
}

test "applying again leaves an award alone, and the next season has its own" with test_tabs {
  play_winter(cara => {
    _ = granted("ann", cara)
    skip_days(31)  // to April 1
    var ann = signed_in("ann"), staff = signed_in("cara")
    ann.send(Server.households.apply_again(YearMonth { year: 2027, month: 3 }))
    hand_in_latest(ann, [0])
    accept_waiting(staff, ann)
    expect grant_to(staff, ann) fails e
      and e.message == "The result gives no more than the present award."
    expect add_season(terms_of("2027-04", "2027-09", 5000)) fails e and e.kind is :invalid
    add_season(next_winter)

    skip_days(183)  // to October 1
    ann = signed_in("ann")
    staff = signed_in("cara")
    own = own_page("ann")
    expect next_step(own)[1..]
      == ["Apply again for the season that's open, October 2027 to April 2028.", "Apply again"]
    own.click("Apply again")
    own.click("Replace it")
    hand_in_latest(ann, [1500])
    accept_waiting(staff, ann)
    wait(3s)
    expect grant_status(own)[1..]
      == ["$600 Band 2", "This is an estimate, and hasn't been granted."]
    grant_to(staff, ann)
    pay_for(staff, ann, to_valley_oil(250))
    wait(3s)
    expect award_figures(own) == [
      "Award for October 2027 to April 2028", "$600", "$0", "$600",
      "Award for October 2026 to April 2027", "$900", "$250", "$650",
    ]
    expect left_to_award(staff, id: 2) == 4400 and left_to_award(staff) == 1100
  })
}
