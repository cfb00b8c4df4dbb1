import tasks
import test_tabs { css }
import server/scenarios { TestClient, anonymous, kill, start, wait }
import ../share/money { Usd }
import ./caseload
import ./main { play, play_winter }
import ./scenes {
  add_season, amounts_awarded, applicant, budget_of, caseworker, change_season, earning, grant_to,
  helping, invited, joined, left_to_award, next_winter, rule_for_months, save_bands, signed_in,
  skip_days, terms_of, winter,
}

with scenarios

test "seasons may touch, but never overlap or run backward" {
  play(() => {
    add_season(next_winter)
    add_season(winter)
    overlap = "Those months overlap another season's."
    for (first, last) in [
      ("2027-04", "2027-09"), ("2026-01", "2026-10"), ("2026-12", "2026-12"),
      ("2020-01", "9999-12"),
    ] {
      expect add_season(terms_of(first, last, 1)) fails e and e.message == overlap
    }

    expect change_season(terms_of("2026-10", "2027-10", 2000), id: 2) fails e
      and e.message == overlap
    expect add_season(terms_of("2027-07", "2027-06", 1)) fails e
      and e.message == "The last month can't be before the first."

    add_season(terms_of("2027-05", "2027-09", 100_000_000))
    change_season(terms_of("2027-04", "2027-04", 0), id: 2)
    expect joined("ann").send(Server.seasons.calendar()).map(it => "{it.first} {it.last}")
      == ["2027-04 2027-04", "2027-05 2027-09", "2027-10 2028-04"]
  })
}

test "only an admin sets a season, and not over a change that they haven't seen" {
  play(() => {
    add_season(winter)
    changing = Server.seasons.update(1, Edit.of(winter, Terms { ..winter, fund: 1 }))
    for other in [joined("ann"), caseworker()] {
      expect other.send(Server.seasons.add(next_winter)) fails e and e.kind is :forbidden
      expect other.send(changing) fails e and e.message == "Only an admin can set the seasons."
    }

    change_season(Terms { ..winter, fund: 3000 })
    admin = signed_in("admin")
    expect admin.send(changing) fails e and e.code == "changed_elsewhere"
    expect admin.send(Server.seasons.update(2, Edit.of(winter, winter))) fails e
      and e.kind is :not_found
  })
}

test "only a save that changes a season is recorded, and only staff get funds or records" {
  play(() => {
    (ann, cara, richer) = (joined("ann"), caseworker(), Terms { ..winter, fund: 2150 })
    expect ann.send(Server.seasons.budgets()) fails e and e.kind is :forbidden
    add_season(winter)
    change_season(richer)
    change_season(richer)
    expect add_season(winter) fails e and e.kind is :invalid
    kill()
    start([])

    expect budget_of(cara).terms == richer
    expect cara.send(Server.seasons.records(9)).map(it => (it.who, it.before, it.after))
      == [("Admin", some(winter), richer), ("Admin", none, winter)]
    expect ann.send(Server.seasons.budgets()) fails e and e.kind is :forbidden
    expect ann.send(Server.seasons.records(9)) fails e and e.kind is :forbidden
    expect anonymous().send(Server.seasons.calendar()) fails e and e.kind is :signed_out
  })
}

test "of two overlapping seasons that are added at once, just one is saved" {
  play(() => {
    admins = [signed_in("admin"), invited("ada", :admin).0]
    wanted = [winter, terms_of("2027-04", "2027-09", 10)]
    simulate(only: [], () => {
      is_saved = tasks.map_index(2, i => {
        admins[i].post_call(Server.seasons.add(wanted[i])).status() == 200
      })

      expect is_saved[0] != is_saved[1]
      saved = wanted[if is_saved[0] { 0 } else { 1 }]
      expect admins[0].send(Server.seasons.budgets()).map(it => it.terms) == [saved]
      expect admins[0].send(Server.seasons.records(9)).map(it => it.after) == [saved]
    })
  })
}

test "an admin adds and changes a season, staff see what changed, and an applicant its months"
    with test_tabs {
  play(() => {
    (ann, cara) = (joined("ann"), caseworker())
    expect not ann.open_tab("/").is_visible("Seasons")
    tab = signed_in("admin").open_tab("/")
    tab.click("Seasons")
    expect tab.is_visible("The office hasn't set a season yet.")
    tab.click("Add a season")
    tab.type("First month", "2026-10")
    tab.type("Last month", "2027-03")
    tab.type("Fund", "100,000,000.01")
    tab.click("Save the season")
    expect tab.is_visible("Enter a fund from $0 to $100,000,000.")
    tab.type("Fund", "100,000,000")
    tab.click("Save the season")
    tab.click("Change October 2026 to March 2027")
    tab.type("Last month", "2027-04")
    tab.type("Fund", "2150")
    tab.click("Save the season")

    office = cara.open_tab("/seasons")
    expect office.texts(css("tbody td")) == ["October 2026 to April 2027", "$2,150", "$0", "$2,150"]
    expect not office.is_visible("Add a season")
    expect office.texts(css("h3")) == ["Admin changed a season", "Admin added a season"]
    expect office.texts(css(".terms dd")) == [
      "October 2026", "was March 2027 now April 2027", "was $100,000,000 now $2,150",
      "now October 2026", "now March 2027", "now $100,000,000",
    ]

    own = ann.open_tab("/")
    own.click("Seasons")
    expect own.texts(css("main li")) == ["October 2026 to April 2027"]
    expect not own.screen().contains("$") and not own.screen().contains("Changes")
  })
}

test "the seasons' records are shown ten at a time" with test_tabs {
  play(() => {
    for year in 2030..=2040 { add_season(terms_of("{year}-01", "{year}-02", 5)) }
    tab = signed_in("admin").open_tab("/seasons")
    expect tab.count(css(".season-records article")) == 10
    tab.click("Show older")
    expect tab.count(css(".season-records article")) == 11 and not tab.is_visible("Show older")
  })
}

test "an open screen offers older records once there are eleven, of the bands or the seasons"
    with test_tabs {
  set_time_limit(2m)
  (address, oldest) =
    each(("/bands", "Admin set the first bands"), ("/seasons", "Admin added a season"))
  play_winter(cara => {
    for count in 1..=9 { change_bands_and_fund(count) }
    tab = cara.open_tab(address)
    expect tab.count(css("article")) == 10 and not tab.is_visible("Show older")
    change_bands_and_fund(10)
    wait(3s)
    expect tab.count(css("article")) == 10 and tab.is_visible("Show older")
    tab.click("Show older")
    expect tab.count(css("article")) == 11 and tab.texts(css("article h3")).last() == oldest
  })
}

fn change_bands_and_fund(cents: Int) {
  save_bands(signed_in("admin"), helping(Usd.units(90_000 + cents)))
  change_season(Terms { ..winter, fund: Usd.units(200_000 + cents) })
}

// ## Shortening a season that has an award

test "a mistyped last month can be corrected after an award, but not to the past" with test_tabs {
  play_winter(cara => {
    mistyped = terms_of("2026-10", "9999-12", 2000)
    change_season(mistyped)
    ann = earning("ann", 700, cara)
    grant_to(cara, ann)
    for (first, last) in [("2026-10", "2027-02"), ("2026-11", "9999-12"), ("2026-10", "2026-09")] {
      expect change_season(terms_of(first, last, 2000)) fails e and e.message == rule_for_months
    }

    expect cara.send(Server.seasons.records(9)).map(it => it.after) == [mistyped, winter]

    tab = signed_in("admin").open_tab("/seasons")
    tab.click("Change October 2026 to December 9999")
    tab.type("Last month", "2027-03")
    tab.click("Save the season")
    expect tab.texts(css(".terms dd"))[..3]
      == ["October 2026", "was December 9999 now March 2027", "$2,000"]
    expect amounts_awarded(ann) == [900] and left_to_award(cara) == 1100
    add_season(next_winter)
  })
}

test "a season can't be shortened past an application of the present month" {
  play_winter(cara => {
    grant_to(cara, earning("ann", 700, cara))
    skip_days(40)  // to April 10
    staff = signed_in("cara")
    _ = earning("bo", 700, staff)
    expect change_season(terms_of("2026-10", "2027-03", 2000)) fails e
      and e.message == rule_for_months
    listed = staff.send(Server.caseload.list(1)).households
    expect listed.filter(it => it.work.has(:to_grant)).map(it => it.name) == ["bo"]
  })
}

test "the present month is the office's, and setting its clock back loses no application" {
  has_applied = each(true, false)
  play_winter(cara => {
    grant_to(cara, earning("ann", 700, cara))
    skip_days(31)  // to April 1
    if has_applied { _ = applicant("bo") }
    shorter = terms_of("2026-10", "2027-03", 2000)
    expect change_season(shorter) fails e and e.message == rule_for_months
    kill()
    start(["TZ=HST10"])  // It's still March 31 in Hawaii.
    if has_applied {
      expect change_season(shorter) fails e
        and e.message == "{rule_for_months} It also has to keep each month that has an application."
    } else {
      change_season(shorter)
    }

    expect budget_of(signed_in("cara")).terms == if has_applied { winter } else { shorter }
  })
}
