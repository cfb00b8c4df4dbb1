import test_tabs { BrowserTab, css }
import server/scenarios { TestClient, anonymous, checkpoint, kill, start, wait }
import ../share/household { Details }
import ../share/season { Terms }
import ./main { play, play_winter }
import ./reviews
import ./scenes {
  accept_waiting, add_season, applicant, application_of, apply_again_with, caseworker,
  change_season, each_award, earning, fund_figures, grant_to, granted, hand_in_latest,
  hand_in_month, hand_in_own, helping, joined, left_to_award, lower_for, next_winter, open_case,
  pay_for, queued, rule_for_months, save_bands, seen_month, set_example_bands, signed_in, skip_days,
  terms_of, to_valley_oil, void_for, winter,
}

with scenarios

// Returns the caseworker of four households. Di has waited longest, though she also handed in last.
fn busy_caseworker() -> TestClient {
  set_example_bands()
  cara = caseworker()
  (ann, bo, cy, di) = (applicant("ann"), applicant("bo", size: 7), applicant("cy"), applicant("di"))
  for client in [ann, bo, cy] {
    hand_in_latest(client, [3000])
    accept_waiting(cara, client)
  }

  for back in 1..=2 { hand_in_month(ann, back, 1000) }
  accept_waiting(cara, ann)
  hand_in_latest(di, [10, 20])
  cara.send(Server.reviews.send_back(seen_month(di, 1), "Is that all?"))
  wait(24h)
  hand_in_month(signed_in("bo"), 1, 0)
  wait(1s)
  hand_in_month(signed_in("di"), 2, 30)
  signed_in("cara")
}

test "a caseworker lands on every household, with the longest wait first" with test_tabs {
  play(() => {
    tab = busy_caseworker().open_tab("/")
    expect tab.texts(css(".stats dd")) == ["3", "4", "2", "$1,500"]
    expect tab.texts(css(".row-link")) == ["di", "bo", "ann", "cy"]
    expect tab.texts(css("tbody td:not(:first-child)")).join("|")
      == "2 months, since Mar 1|2|Feb 2027|||No result yet||"
        + "1 month, since Mar 2|7|Feb 2027|Last month|$36,000|Band 1|$900|"
        + "|2|Feb 2027|Last 3 months|$20,000|Band 2|$600|"
        + "|2|Feb 2027|Last month|$36,000|Over the limit|"

    tab.type("Search", "1 bo street")
    wait(1s)
    expect tab.texts(css(".row-link")) == ["bo"]
    tab.click("bo")
    expect tab.is_visible("Accept January 2027")
  })
}

test "a new office is told what it lacks" with test_tabs {
  play(() => {
    tab = caseworker().open_tab("/")
    expect tab.texts(css(".stats dd")) == ["0", "0", "0", "$0"]
    expect tab.is_visible("Nobody has applied yet.")
    expect tab.has_text(css(".alert"), "until an admin sets the income bands")
  })
}

test "the spreadsheet has the same figures, and only staff get either" {
  play(() => {
    expect busy_caseworker().get("/households.csv").body.lines()[1..].join("\n") == """
      di,1 di Street,2,2,2027-02,,,No result yet,
      bo,1 bo Street,7,1,2027-02,Last month,36000.00,Band 1,900.00
      ann,1 ann Street,2,0,2027-02,Last 3 months,20000.00,Band 2,600.00
      cy,1 cy Street,2,0,2027-02,Last month,36000.00,Over the limit,
      """

    eve = applicant("eve")
    expect eve.get("/households.csv").status() == 403
    expect anonymous().get("/households.csv").status() == 401
    expect eve.send(Server.caseload.list(none)) fails e and e.kind is :forbidden
  })
}

// The names under To grant, Above result and To pay.
fn work_of(staff: TestClient, season: Int? = none) -> List<Text> {
  listed = staff.send(Server.caseload.list(season)).households
  Work.all.map(work => listed.filter(it => it.work.has(work)).map(it => it.name).sorted().join(" "))
}

test "the list and the spreadsheet have the season's fund, awards and payments" with test_tabs {
  play_winter(cara => {
    (ann, _) = (granted("ann", cara), earning("bo", 700, cara))
    pay_for(cara, ann, to_valley_oil(500))
    pay_for(cara, ann, to_valley_oil(400, reference: "1042"))
    expect work_of(cara) == ["bo", "", ""]
    void_for(cara, ann, 0)

    tab = cara.open_tab("/")
    expect fund_figures(tab) == ["$2,000", "$900", "$400", "$1,100"]
    expect not tab.is_visible("Help in all")
    expect tab.texts(css("tbody td:nth-child(n+8)"))
      == ["$900", "$900", "$400", "$900 estimate", "", ""]
    for (filter, names) in [
      ("To pay (1)", "ann"), ("To grant (1)", "bo"), ("Above result (0)", ""), ("All", "ann bo"),
    ] {
      tab.click(filter)
      expect tab.texts(css(".row-link")).join(" ") == names
    }

    lower_for(cara, ann, 400)
    wait(3s)
    expect fund_figures(tab) == ["$2,000", "$400", "$400", "$1,600"]
    expect cara.get("/households.csv").body.lines()[1..].join("\n") == """
      ann,1 ann Street,2,0,2027-02,Last month,8400.00,Band 1,900.00,400.00,400.00
      bo,1 bo Street,2,0,2027-02,Last month,8400.00,Band 1,900.00,,
      """
    expect cara.get("/households.csv").body.lines()[0].ends_with("Help,Awarded,Paid")
  })
}

test "the filters follow each result, and only To pay outlasts the application" {
  play_winter(cara => {
    (ann, bo) = (earning("ann", 1500, cara), granted("bo", cara))
    _ = (earning("cy", 9000, cara), applicant("di"))
    expect work_of(cara) == ["ann", "", "bo"]
    grant_to(cara, ann)
    expect work_of(cara) == ["", "", "ann bo"]
    hand_in_month(ann, 1, 1000)
    hand_in_month(ann, 2, 500)
    accept_waiting(cara, ann)
    save_bands(signed_in("admin"), helping(800))
    expect work_of(cara) == ["ann", "bo", "ann bo"]
    cara.send(Server.reviews.send_back(seen_month(bo), "Tips are missing."))
    expect work_of(cara) == ["ann", "bo", "ann bo"]

    skip_days(91)  // to May 31
    expect work_of(signed_in("cara")) == ["ann", "bo", "ann bo"]
    skip_days(1)
    expect work_of(signed_in("cara")) == ["", "", "ann bo"]
  })
}

test "a lowered award stays out of To grant until it's granted again, in its own season only" {
  play_winter(cara => {
    (ann, _) = (granted("ann", cara), granted("bo", cara))
    lower_for(cara, ann, 400)
    expect work_of(cara)[0] == ""
    save_bands(signed_in("admin"), helping(950))
    expect work_of(cara)[0] == "bo"
    grant_to(cara, ann)
    save_bands(signed_in("admin"), helping(1000))
    expect work_of(cara)[0] == "ann bo"

    lower_for(cara, ann, 0)
    add_season(terms_of("2027-05", "2027-09", 2000))
    skip_days(31)  // to April 1
    apply_again_with("ann", 700)
    expect work_of(signed_in("cara"))[0] == "bo"
    skip_days(30)  // to May 1
    apply_again_with("ann", 700)
    expect work_of(signed_in("cara"), season: 2)[0] == "ann"
    grant_to(signed_in("cara"), signed_in("ann"))
    expect application_of(signed_in("ann")).awards.map(it => it.lowered_for)
      == [some("Moved away"), none]
  })
}

test "an award of $0 is still an award, but is never above its result" {
  play_winter(cara => {
    ann = granted("ann", cara)
    cara.send(Server.reviews.send_back(seen_month(ann), "Tips are missing."))
    expect work_of(cara) == ["", "ann", "ann"]
    lower_for(cara, ann, 0.01)
    expect work_of(cara) == ["", "ann", "ann"]
    lower_for(cara, ann, 0)
    expect work_of(cara) == ["", "", ""]
    expect cara.get("/households.csv").body.lines()[1].ends_with("No result yet,,0.00,0.00")
    expect change_season(terms_of("2026-11", "2027-04", 2000)) fails e
      and e.message == rule_for_months
  })
}

test "the list starts on the latest season that has begun, and its download follows the choice"
    with test_tabs {
  play_winter(cara => {
    (_, _) = (granted("ann", cara), earning("bo", 700, cara))
    add_season(next_winter)
    add_season(terms_of("2025-10", "2026-04", 70))
    tab = cara.open_tab("/caseload")
    expect fund_figures(tab)[0] == "$2,000"
    tab.type("Season", "October 2027 to April 2028")
    expect fund_figures(tab) == ["$5,000", "$0", "$0", "$5,000"]
    expect tab.texts(css(".row-link")) == ["ann", "bo"] and work_of(cara, season: 2) == ["", "", ""]

    link = tab.attribute("Download", "href") else panic("it isn't a link")
    expect cara.get(link).body.lines()[1].ends_with("Band 1,900.00,,")
    expect cara.get("/households.csv?season=1").body.lines()[1].ends_with("900.00,900.00,0.00")
    expect cara.get("/households.csv?season=4").status() == 404
    expect cara.send(Server.caseload.list(4)) fails e and e.kind is :not_found
  })
}

test "the queue to grant has each rise under To grant, in the order of the applications" {
  play_winter(cara => {
    (di, bo) = (earning("di", 1500, cara), granted("bo", cara))
    _ = (earning("cy", 700, cara), earning("ed", 9000, cara), earning("ann", 2500, cara))
    grant_to(cara, di)
    lower_for(cara, bo, 400)
    for back in 1..=2 { hand_in_month(di, back, 0) }
    accept_waiting(cara, di)
    add_season(next_winter)

    plan = cara.send(Server.caseload.grant_plan(1))
    expect plan.covered.map(it => (it.name, it.rise)) == [("di", 300)] and plan.left == 700
    expect plan.uncovered.map(it => (it.name, it.rise)) == [("cy", 900), ("ann", 350)]
    expect cara.send(Server.caseload.grant_plan(2))
      == Plan { covered: [], uncovered: [], left: 5000 }
    expect cara.send(Server.caseload.grant_plan(3)) fails e and e.kind is :not_found
    for season in [1, 3] {
      expect di.send(Server.caseload.grant_plan(season)) fails e and e.kind is :forbidden
    }
  })
}

// ## Grant all, through the page

fn to_grant(staff: TestClient) -> BrowserTab { staff.open_tab("/caseload?work=to_grant") }

// Presses a button, and returns what the dialog then says.
fn said_after(tab: BrowserTab, button: Str) -> List<Text> {
  tab.click(button)
  tab.texts(css("dialog :is(h2, p, td)"))
}

test "Grant all asks, and then gives each household its award, its line and its mail"
    with test_tabs {
  play_winter(cara => {
    var owners = queued([("ann", 700), ("bo", 1500), ("di", 2500), ("ed", 9000)], cara)
    owners.push(applicant("flo"))
    hand_in_latest(owners[4], [700])
    wait(20m)  // for the mail about their months
    (tab, since) = (cara.open_tab("/caseload"), checkpoint())
    for filter in ["Above result (0)", "All"] {
      tab.click(filter)
      expect not tab.is_visible("Grant all")
    }

    tab.click("To grant (3)")
    question: List<Text> = [
      "Grant 3 households?",
      "That takes $1,850 from the fund. 0 households would be left to grant.",
    ]
    expect said_after(tab, "Grant all") == question
    expect said_after(tab, "Cancel") == [] and left_to_award(cara) == 2000
    expect said_after(tab, "Grant all") == question
    expect said_after(tab, "Grant them")
      == ["Granted 3 households, for $1,850", "Nobody was left out."]
    expect said_after(tab, "Close") == []
    expect each_award(owners) == [some(900), some(600), some(350), none, none]
    expect fund_figures(tab)[3] == "$150"
    expect tab.is_visible("To grant (0)") and not tab.is_visible("Grant all")

    own = owners[1].open_tab("/household")
    own.click("History")
    expect own.texts(css(".history li:has(.basis) :is(span, .basis p)")) == [
      "cara granted $600 for the October 2026 season.",
      "2 people · Last month",
      "February 2027: $1,500",
      "$18,000 a year · Band 2, with a limit of $24,000",
    ]

    wait(20m)
    names = ["ann", "bo", "di", "ed", "flo"]
    expect names.map(name => since.outgoing_calls("MAIL {name}@example.com").size)
      == [1, 1, 1, 0, 0]
  })
}

test "Grant all stops at the first rise that the fund can't cover, and says so" with test_tabs {
  play_winter(cara => {
    change_season(Terms { ..winter, fund: 1300 })
    owners = queued([("bo", 1500), ("ann", 700), ("di", 2500)], cara)
    tab = to_grant(cara)
    expect said_after(tab, "Grant all") == [
      "Grant 1 household?",
      "That takes $600 from the fund. 2 households would be left to grant.",
    ]
    shortfall = "The fund stopped at ann, who needs $900. Only $700 is left."
    expect said_after(tab, "Grant them") == [
      "Granted 1 household, for $600", shortfall,
      "ann", "Needs more than is left.", "di", "Comes after ann.",
    ]
    tab.click("Close")
    expect said_after(tab, "Grant all") == ["No household can be granted", shortfall]
    tab.click("Close")
    expect each_award(owners) == [some(600), none, none]

    change_season(Terms { ..winter, fund: 1850 })
    tab.click("Grant all")
    expect said_after(tab, "Grant them")[0] == "Granted 2 households, for $1,250"
    expect each_award(owners) == [some(600), some(900), some(350)] and left_to_award(cara) == 0
  })
}

test "To grant is in Grant all's order, and the rest of the list too once no month waits"
    with test_tabs {
  play_winter(cara => {
    change_season(Terms { ..winter, fund: 1000 })
    (ann, bo, di, ed) = (joined("ann"), joined("bo"), joined("di"), joined("ed"))
    for owner in [ed, bo, ann, di] {
      wait(1m)
      owner.send(Server.households.apply(Details { address: "1 Elm", size: 2 }))
      hand_in_latest(owner, [if application_of(owner).name == "ed" { 9000 } else { 700 }])
      accept_waiting(cara, owner)
    }

    hand_in_month(di, 1, 700)
    tab = cara.open_tab("/caseload")
    expect tab.texts(css(".row-link")) == ["di", "ed", "bo", "ann"]
    expect cara.get("/households.csv").body.lines()[1..].map(line => Text(line.cut(',').0))
      == ["di", "ed", "bo", "ann"]
    tab.click("To grant (3)")
    expect tab.texts(css(".row-link")) == ["bo", "ann", "di"]
    expect tab.is_visible("The earliest applications come first.")
    tab.click("Applicant")
    expect tab.texts(css(".row-link")) == ["ann", "bo", "di"]

    tab.click("Grant all")
    expect said_after(tab, "Grant them")[1].starts_with("The fund stopped at ann,")
    expect each_award([bo, ann, di]) == [some(900), none, none]
  })
}

test "Grant all takes only the rise of an award" with test_tabs {
  play_winter(cara => {
    ann = earning("ann", 1500, cara)
    grant_to(cara, ann)
    hand_in_month(ann, 1, 1000)
    hand_in_month(ann, 2, 500)
    accept_waiting(cara, ann)
    (owners, tab) = ([ann] + queued([("bo", 700)], cara), to_grant(cara))
    expect said_after(tab, "Grant all") == [
      "Grant 2 households?",
      "That takes $1,200 from the fund. 0 households would be left to grant.",
    ]
    tab.click("Grant them")
    expect each_award(owners) == [some(900), some(900)] and left_to_award(cara) == 200
  })
}

test "Grant all leaves a lowered award to its case" with test_tabs {
  play_winter(cara => {
    owners = queued([("ann", 700), ("bo", 700)], cara)
    grant_to(cara, owners[0])
    lower_for(cara, owners[0], 400)
    tab = to_grant(cara)
    tab.click("Grant all")
    tab.click("Grant them")
    expect each_award(owners) == [some(400), some(900)] and left_to_award(cara) == 700

    save_bands(signed_in("admin"), helping(950))
    expect to_grant(cara).texts(css(".row-link")) == ["bo"]
    office = open_case(cara, owners[0])
    expect office.has_text(css(".award"), "Moved away")
    office.click("Grant")
    office.click("Grant it")
    expect each_award(owners) == [some(950), some(900)] and left_to_award(cara) == 150
    expect not office.has_text(css(".award"), "Moved away")
  })
}

test "Grant all takes every household, whatever the search or the page" with test_tabs {
  set_time_limit(5m)
  play_winter(cara => {
    change_season(Terms { ..winter, fund: 30_000 })
    owners = queued(List.filled_by(30, i => ("home{i.zero_pad(2)}", 700)), cara)
    tab = to_grant(cara)
    tab.type("Search", "home17")
    wait(1s)
    expect tab.texts(css(".row-link")) == ["home17"]
    expect said_after(tab, "Grant all") == [
      "Grant 30 households?",
      "That takes $27,000 from the fund. 0 households would be left to grant.",
    ]
    tab.click("Grant them")
    expect fund_figures(tab)[3] == "$3,000"
    kill()
    start([])
    expect each_award(owners).all(it => it == 900) and left_to_award(cara) == 3000

    // Everyone who wasn't granted can be reached, though they take more than a page.
    tab.click("Close")
    save_bands(signed_in("admin"), helping(2900))
    again = to_grant(cara)
    again.click("Grant all")
    expect said_after(again, "Grant them")[2..4] == ["home01", "Needs more than is left."]
    again.click(css("dialog [aria-label='Next page']"))
    expect again.has_text(css("dialog"), "home29")
  })
}

test "Grant all says why it leaves a caseworker's own household" with test_tabs {
  play_winter(cara => {
    hand_in_own(cara, [700])
    accept_waiting(signed_in("admin"), cara)
    (tab, own) = (to_grant(cara), "Another caseworker has to grant your own household.")
    expect said_after(tab, "Grant all") == ["No household can be granted", own]
    tab.click("Close")

    _ = queued([("ann", 700), ("bo", 700)], cara)
    expect said_after(tab, "Grant all")[1].ends_with("2 households would be left to grant.")
    expect said_after(tab, "Grant them") == [
      "Granted 1 household, for $900",
      "The fund stopped at bo, who needs $900. Only $200 is left after $900 for your own household.",
      "cara",
      own,
      "bo",
      "Needs more than is left.",
    ]
  })
}

test "Grant all is stopped by a change behind its question, and follows the chosen season"
    with test_tabs {
  play_winter(cara => {
    _ = queued([("ann", 700), ("bo", 700)], cara)
    add_season(terms_of("2027-05", "2027-09", 5000))
    skip_days(61)  // to May 1
    staff = signed_in("cara")
    di = earning("di", 700, staff)
    tab = to_grant(staff)
    tab.type("Season", "October 2026 to April 2027")
    expect said_after(tab, "Grant all")[0] == "Grant 2 households?"
    save_bands(signed_in("admin"), helping(950))
    wait(3s)
    tab.click("Grant them")
    expect tab.screen().contains("have changed since you were asked, so none was granted")
    expect left_to_award(staff) == 2000

    tab.click("Grant all")
    expect said_after(tab, "Grant them")[0] == "Granted 2 households, for $1,900"
    expect each_award([signed_in("ann"), signed_in("bo"), di]) == [some(950), some(950), none]
  })
}
