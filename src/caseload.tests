import test_tabs { BrowserTab, css }
import server/scenarios { TestClient, anonymous, checkpoint, kill, start, wait }
import ../share/household { Details }
import ./households
import ./main { play, play_winter }
import ./reviews
import ./scenes {
  accept_waiting, add_season, applicant, application_of, apply_again_with, caseworker,
  change_season, earning, fund_figures, grant_to, granted, hand_in_latest, hand_in_month, helping,
  joined, lower_for, next_winter, pay_for, queued, rule_for_months, save_bands, seen_month,
  set_example_bands, signed_in, skip_days, terms_of, to_valley_oil, void_for, winter,
}

with scenarios

// Returns the caseworker of four households. Di has waited longest, though she also handed in last.
fn busy_caseworker() -> TestClient {
  set_example_bands()
  cara = caseworker()
  (ann, bo, cy, di) = (applicant("ann"), applicant("bo", size: 7), applicant("cy"), applicant("di"))
  for client in [ann, bo, cy] {
    hand_in_latest(client, [3000])
    accept_waiting(cara, client)
  }

  for back in 1..=2 { hand_in_month(ann, back, 1000) }
  accept_waiting(cara, ann)
  hand_in_latest(di, [10, 20])
  cara.send(Server.reviews.send_back(seen_month(di, 1), "Is that all?"))
  wait(24h)
  hand_in_month(signed_in("bo"), 1, 0)
  wait(1s)
  hand_in_month(signed_in("di"), 2, 30)
  signed_in("cara")
}

test "a caseworker lands on every household, with the longest wait first" with test_tabs {
  play(() => {
    tab = busy_caseworker().open_tab("/")
    expect tab.texts(css(".stats dd")) == ["3", "4", "2", "$1,500"]
    expect tab.texts(css(".row-link")) == ["di", "bo", "ann", "cy"]
    expect tab.texts(css("tbody td:not(:first-child)")).join("|")
      == "2 months, since Mar 1|2|Feb 2027|||No result yet||"
        + "1 month, since Mar 2|7|Feb 2027|Last month|$36,000|Band 1|$900|"
        + "|2|Feb 2027|Last 3 months|$20,000|Band 2|$600|"
        + "|2|Feb 2027|Last month|$36,000|Over the limit|"

    tab.type("Search", "1 bo street")
    wait(1s)
    expect tab.texts(css(".row-link")) == ["bo"]
    tab.click("bo")
    expect tab.is_visible("Accept January 2027")
  })
}

// Opens the list, and returns its names under this filter.
fn names_under(filter: Str, staff: TestClient) -> List<Text> {
  tab = staff.open_tab("/caseload")
  tab.click(filter)
  tab.texts(css(".row-link"))
}

test "a correction starts a month's wait again, and a return ends it" with test_tabs {
  play_winter(cara => {
    [_, bo, di] = queued([("ann", 700), ("bo", 700), ("di", 700)], cara) else panic("it has three")
    hand_in_month(di, 1, 500)
    wait(1m)
    hand_in_month(bo, 1, 500)
    expect names_under("All", cara) == ["di", "bo", "ann"]
    wait(1m)
    hand_in_month(di, 1, 550)
    expect names_under("All", cara) == ["bo", "di", "ann"]

    cara.send(Server.reviews.send_back(seen_month(bo, 1), "Is that all?"))
    expect names_under("All", cara) == ["di", "ann", "bo"]
    expect cara.get("/households.csv").body.lines()[1..].map(line => Text(line.cut(',').0))
      == ["di", "ann", "bo"]
    expect names_under("To grant (3)", cara) == ["ann", "bo", "di"]
  })
}

test "a new office is told what it lacks" with test_tabs {
  play(() => {
    tab = caseworker().open_tab("/")
    expect tab.texts(css(".stats dd")) == ["0", "0", "0", "$0"]
    expect tab.is_visible("Nobody has applied yet.")
    expect tab.has_text(css(".alert"), "until an admin sets the income bands")
  })
}

test "the spreadsheet has the same figures, and only staff get either" {
  play(() => {
    expect busy_caseworker().get("/households.csv").body.lines()[1..].join("\n") == """
      di,1 di Street,2,2,2027-02,,,No result yet,
      bo,1 bo Street,7,1,2027-02,Last month,36000.00,Band 1,900.00
      ann,1 ann Street,2,0,2027-02,Last 3 months,20000.00,Band 2,600.00
      cy,1 cy Street,2,0,2027-02,Last month,36000.00,Over the limit,
      """

    eve = applicant("eve")
    expect eve.get("/households.csv").status() == 403
    expect anonymous().get("/households.csv").status() == 401
    expect eve.send(Server.caseload.list(none)) fails e and e.kind is :forbidden
  })
}

// The names under To grant, Above result and To pay.
fn work_of(staff: TestClient, season: Int? = none) -> List<Text> {
  listed = staff.send(Server.caseload.list(season)).households
  Work.all.map(work => listed.filter(it => it.work.has(work)).map(it => it.name).sorted().join(" "))
}

test "the list and the spreadsheet have the season's fund, awards and payments" with test_tabs {
  play_winter(cara => {
    (ann, _) = (granted("ann", cara), earning("bo", 700, cara))
    pay_for(cara, ann, to_valley_oil(500))
    pay_for(cara, ann, to_valley_oil(400, reference: "1042"))
    expect work_of(cara) == ["bo", "", ""]
    void_for(cara, ann, 0)

    tab = cara.open_tab("/")
    expect fund_figures(tab) == ["$2,000", "$900", "$400", "$1,100"]
    expect not tab.is_visible("Help in all")
    expect tab.texts(css("tbody td:nth-child(n+8)"))
      == ["$900", "$900", "$400", "$900 estimate", "", ""]
    for (filter, names) in [
      ("To pay (1)", "ann"), ("To grant (1)", "bo"), ("Above result (0)", ""), ("All", "ann bo"),
    ] {
      tab.click(filter)
      expect tab.texts(css(".row-link")).join(" ") == names
    }

    lower_for(cara, ann, 400)
    wait(3s)
    expect fund_figures(tab) == ["$2,000", "$400", "$400", "$1,600"]
    expect cara.get("/households.csv").body.lines()[1..].join("\n") == """
      ann,1 ann Street,2,0,2027-02,Last month,8400.00,Band 1,900.00,400.00,400.00
      bo,1 bo Street,2,0,2027-02,Last month,8400.00,Band 1,900.00,,
      """
    expect cara.get("/households.csv").body.lines()[0].ends_with("Help,Awarded,Paid")
  })
}

test "the filters follow each result, and only To pay outlasts the application" {
  play_winter(cara => {
    (ann, bo) = (earning("ann", 1500, cara), granted("bo", cara))
    _ = (earning("cy", 9000, cara), applicant("di"))
    expect work_of(cara) == ["ann", "", "bo"]
    grant_to(cara, ann)
    expect work_of(cara) == ["", "", "ann bo"]
    hand_in_month(ann, 1, 1000)
    hand_in_month(ann, 2, 500)
    accept_waiting(cara, ann)
    save_bands(signed_in("admin"), helping(800))
    expect work_of(cara) == ["ann", "bo", "ann bo"]
    cara.send(Server.reviews.send_back(seen_month(bo), "Tips are missing."))
    expect work_of(cara) == ["ann", "bo", "ann bo"]

    skip_days(91)  // to May 31
    expect work_of(signed_in("cara")) == ["ann", "bo", "ann bo"]
    skip_days(1)
    expect work_of(signed_in("cara")) == ["", "", "ann bo"]
  })
}

test "a lowered award stays out of To grant until it's granted again, in its own season only" {
  play_winter(cara => {
    (ann, _) = (granted("ann", cara), granted("bo", cara))
    lower_for(cara, ann, 400)
    expect work_of(cara)[0] == ""
    save_bands(signed_in("admin"), helping(950))
    expect work_of(cara)[0] == "bo"
    grant_to(cara, ann)
    save_bands(signed_in("admin"), helping(1000))
    expect work_of(cara)[0] == "ann bo"

    lower_for(cara, ann, 0)
    add_season(terms_of("2027-05", "2027-09", 2000))
    skip_days(31)  // to April 1
    apply_again_with("ann", 700)
    expect work_of(signed_in("cara"))[0] == "bo"
    skip_days(30)  // to May 1
    apply_again_with("ann", 700)
    expect work_of(signed_in("cara"), season: 2)[0] == "ann"
    grant_to(signed_in("cara"), signed_in("ann"))
    expect application_of(signed_in("ann")).awards.map(it => it.lowered_for)
      == [some("Moved away"), none]
  })
}

test "an award of $0 is still an award, but is never above its result" {
  play_winter(cara => {
    ann = granted("ann", cara)
    cara.send(Server.reviews.send_back(seen_month(ann), "Tips are missing."))
    expect work_of(cara) == ["", "ann", "ann"]
    lower_for(cara, ann, 0.01)
    expect work_of(cara) == ["", "ann", "ann"]
    lower_for(cara, ann, 0)
    expect work_of(cara) == ["", "", ""]
    expect cara.get("/households.csv").body.lines()[1].ends_with("No result yet,,0.00,0.00")
    expect change_season(terms_of("2026-11", "2027-04", 2000)) fails e
      and e.message == rule_for_months
  })
}

test "the list starts on the latest season that has begun, and its download follows the choice"
    with test_tabs {
  play_winter(cara => {
    (_, _) = (granted("ann", cara), earning("bo", 700, cara))
    add_season(next_winter)
    add_season(terms_of("2025-10", "2026-04", 70))
    tab = cara.open_tab("/caseload")
    expect fund_figures(tab)[0] == "$2,000"
    tab.type("Season", "October 2027 to April 2028")
    expect fund_figures(tab) == ["$5,000", "$0", "$0", "$5,000"]
    expect tab.texts(css(".row-link")) == ["ann", "bo"] and work_of(cara, season: 2) == ["", "", ""]

    link = tab.attribute("Download", "href") else panic("it isn't a link")
    expect cara.get(link).body.lines()[1].ends_with("Band 1,900.00,,")
    expect cara.get("/households.csv?season=1").body.lines()[1].ends_with("900.00,900.00,0.00")
    expect cara.get("/households.csv?season=4").status() == 404
    expect cara.send(Server.caseload.list(4)) fails e and e.kind is :not_found
  })
}

test "the spreadsheet is named for its season, has its columns, and runs no formula" {
  play(() => {
    set_example_bands()
    (ann, cara) = (joined("ann"), caseworker())
    ann.send(Server.households.apply(Details { address: `=1+1, "Rear"`, size: 2 }))
    hand_in_latest(ann, [700])
    accept_waiting(cara, ann)
    titles = "Applicant,Address,People,Months waiting,Income up to,Period,Yearly figure,Result,Help"
    row = `"ann","'=1+1, ""Rear""","2","0","2027-02","Last month","8400.00","Band 1","900.00"`
    plain = cara.get("/households.csv")
    expect plain.header("content-disposition").contains(`filename="households.csv"`)
    expect plain.body.lines() == [titles, row]

    add_season(winter)
    seasonal = cara.get("/households.csv")
    expect seasonal.header("content-disposition").contains(`filename="households-2026-10.csv"`)
    expect seasonal.body.lines() == ["{titles},Awarded,Paid", row + `,"",""`]
  })
}
