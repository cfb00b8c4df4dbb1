// Grant all and its queue. Each scene has the example bands, which give two people $900 up to
// $16,000, $600 up to $24,000 and $350 up to $32,000, and a season with a fund of $2,000.
import calls { Edit }
import tasks
import test_tabs { BrowserTab, css }
import server/scenarios { TestClient, checkpoint, kill, start, wait }
import ../share/household { Details }
import ../share/money { Amount, Usd }
import ../share/queue { Plan }
import ../share/season { Terms }
import ./awards
import ./caseload
import ./households
import ./main { play_winter }
import ./reviews
import ./scenes {
  accept_waiting, add_season, amounts_awarded, applicant, application_of, apply_again_with,
  change_season, each_award, earning, fund_figures, grant_to, granted, hand_in_latest,
  hand_in_month, hand_in_own, helping, joined, left_to_award, line_count, lower_for, next_winter,
  open_case, queued, save_bands, seen_award, seen_batch, seen_month, seen_offer, signed_in,
  skip_days, terms_of, winter,
}
import ./seasons

with scenarios

test "the queue to grant has each rise under To grant, in the order of the applications" {
  play_winter(cara => {
    (di, bo) = (earning("di", 1500, cara), granted("bo", cara))
    _ = (earning("cy", 700, cara), earning("ed", 9000, cara), earning("ann", 2500, cara))
    grant_to(cara, di)
    lower_for(cara, bo, 400)
    for back in 1..=2 { hand_in_month(di, back, 0) }
    accept_waiting(cara, di)
    add_season(next_winter)

    plan = cara.send(Server.caseload.grant_plan(1))
    expect plan.covered.map(it => (it.name, it.rise)) == [("di", 300)] and plan.left == 700
    expect plan.uncovered.map(it => (it.name, it.rise)) == [("cy", 900), ("ann", 350)]
    expect cara.send(Server.caseload.grant_plan(2))
      == Plan { covered: [], uncovered: [], left: 5000 }
    expect cara.send(Server.caseload.grant_plan(3)) fails e and e.kind is :not_found
    for season in [1, 3] {
      expect di.send(Server.caseload.grant_plan(season)) fails e and e.kind is :forbidden
    }
  })
}

// Returns the names of those who were granted, and then of those who weren't.
fn grant_all_by(staff: TestClient) -> List<Text> {
  plan = staff.send(Server.awards.grant_all(seen_batch(staff)))
  [plan.grants(), plan.not_granted()].map(turns => turns.map(it => it.name).join(" "))
}

test "Grant all goes by the present application, and Grant on a case needn't" {
  play_winter(cara => {
    change_season(Terms { ..winter, fund: 1000 })
    _ = queued([("ann", 700), ("bo", 700)], cara)
    skip_days(31)  // to April 1
    apply_again_with("ann", 700)
    staff = signed_in("cara")
    expect grant_all_by(staff) == ["bo", "ann"]
    expect each_award([signed_in("ann"), signed_in("bo")]) == [none, some(900)]

    change_season(Terms { ..winter, fund: 1250 })
    di = earning("di", 2500, staff)
    expect grant_all_by(staff) == ["", "ann di"]
    grant_to(staff, di)
    expect left_to_award(staff) == 0
  })
}

test "Grant all keeps a caseworker's own household in its place, for another to grant" {
  play_winter(cara => {
    admin = signed_in("admin")
    hand_in_own(cara, [700])
    accept_waiting(admin, cara)
    owners = [cara] + queued([("ann", 700), ("bo", 700)], cara)
    admins = seen_batch(admin)
    expect cara.send(Server.awards.grant_all(admins)) fails e and e.code == "changed_elsewhere"
    expect owners[1].send(Server.awards.grant_all(admins)) fails e and e.kind is :forbidden

    expect grant_all_by(cara) == ["ann", "cara bo"]
    expect each_award(owners) == [none, some(900), none]
    expect grant_all_by(admin) == ["cara", "bo"]
    expect each_award(owners) == [some(900), some(900), none]
  })
}

type Upset = new_help | returned | granted_on_its_case | lowered | newcomer | smaller_fund | expired

test "Grant all grants nobody if what it would grant has changed since it asked" {
  upset = each(Upset.all)
  play_winter(cara => {
    owners = queued([("ann", 700), ("bo", 1500)], cara)
    seen = seen_batch(cara)
    match upset {
      :new_help => save_bands(signed_in("admin"), helping(950))
      :returned => cara.send(Server.reviews.send_back(seen_month(owners[0]), "Is that all?"))
      :granted_on_its_case | :lowered => grant_to(cara, owners[0])
      :newcomer => _ = earning("di", 2500, cara)
      :smaller_fund => change_season(Terms { ..winter, fund: 1499.99 })
      :expired => skip_days(92)  // to June 1
    }

    if upset is :lowered { lower_for(cara, owners[0], 0) }
    staff = signed_in("cara")
    left = left_to_award(staff)
    expect staff.send(Server.awards.grant_all(seen)) fails e and e.code == "changed_elsewhere"
    expect left_to_award(staff) == left and amounts_awarded(signed_in("bo")) == []
  })
}

test "Grant all isn't stopped by a change that only leaves one more household waiting" {
  play_winter(cara => {
    owners = queued([("ann", 700), ("bo", 1500)], cara)
    seen = seen_batch(cara)
    di = earning("di", 700, cara)
    expect cara.send(Server.awards.grant_all(seen)).uncovered.map(it => it.name) == ["di"]
    expect each_award(owners + [di]) == [some(900), some(600), none]
  })
}

// ## People acting at once, and crashes

type Rival = another_grant_all | later_case | lowering | cut_to_the_fund

test "of Grant all and a change to its queue at once, neither overdraws the fund or undoes the other" {
  set_time_limit(5m)
  rival = each(Rival.all)
  play_winter(cara => {
    (admin, owners) = (signed_in("admin"), queued([("ann", 1500), ("bo", 700), ("di", 700)], cara))
    grant_to(cara, owners[0])
    for back in 1..=2 { hand_in_month(owners[0], back, 0) }
    accept_waiting(cara, owners[0])
    (batch, offer, award) = (seen_batch(cara), seen_offer(cara, owners[2]), seen_award(owners[0]))
    cut = Edit.of(winter, Terms { ..winter, fund: 1799 })
    simulate(only: [], () => {
      is_saved = tasks.map_index(2, i => {
        reply = match (i, rival) {
          (0, _) => cara.post_call(Server.awards.grant_all(batch))
          (_, :another_grant_all) => admin.post_call(Server.awards.grant_all(batch))
          (_, :later_case) => admin.post_call(Server.awards.grant(offer))
          (_, :lowering) => admin.post_call(Server.awards.lower(award, 400, "Moved away"))
          (_, :cut_to_the_fund) => admin.post_call(Server.seasons.update(1, cut))
        }

        reply.status() == 200
      })

      expect is_saved[0] != is_saved[1]
      expected: (List<Amount?>, Usd) = match (is_saved[0], rival) {
        (true, _) | (_, :another_grant_all) => ([900, 900, none], 200)
        (_, :later_case) => ([600, none, 900], 500)
        (_, :lowering) => ([400, none, none], 1600)
        (_, :cut_to_the_fund) => ([600, none, none], 1199)
      }

      expect (each_award(owners), left_to_award(cara)) == expected
    })
  })
}

test "Grant all is saved whole and once, even if the server crashes" {
  set_time_limit(5m)
  play_winter(cara => {
    owners = queued([("ann", 700), ("bo", 1500), ("di", 700)], cara)
    (granter, seen) = (cara.with_header("idempotency-key", "grant all"), seen_batch(cara))
    _ = simulate(() => granter.post_call(Server.awards.grant_all(seen)))
    expect (each_award(owners), left_to_award(cara)) is ([none, none, none], 2000)
      | ([some(900), some(600), none], 500)

    expect granter.send(Server.awards.grant_all(seen)).total() == 1500
    expect each_award(owners) == [some(900), some(600), none] and left_to_award(cara) == 500
    expect owners.map(owner => line_count(owner)) == [4, 4, 3]
  })
}

// ## Through the page

fn to_grant(staff: TestClient) -> BrowserTab { staff.open_tab("/caseload?work=to_grant") }

// Presses a button, and returns what the dialog then says.
fn said_after(tab: BrowserTab, button: Str) -> List<Text> {
  tab.click(button)
  tab.texts(css("dialog :is(h2, p, td)"))
}

test "Grant all asks, and then gives each household its award, its line and its mail"
    with test_tabs {
  play_winter(cara => {
    var owners = queued([("ann", 700), ("bo", 1500), ("di", 2500), ("ed", 9000)], cara)
    owners.push(applicant("flo"))
    hand_in_latest(owners[4], [700])
    wait(20m)  // for the mail about their months
    (tab, since) = (cara.open_tab("/caseload"), checkpoint())
    for filter in ["Above result (0)", "All"] {
      tab.click(filter)
      expect not tab.is_visible("Grant all")
    }

    tab.click("To grant (3)")
    question: List<Text> = [
      "Grant 3 households?",
      "That takes $1,850 from the fund. 0 households would be left to grant.",
    ]
    expect said_after(tab, "Grant all") == question
    expect said_after(tab, "Cancel") == [] and left_to_award(cara) == 2000
    expect said_after(tab, "Grant all") == question
    expect said_after(tab, "Grant them")
      == ["Granted 3 households, for $1,850", "Nobody was left out."]
    expect said_after(tab, "Close") == []
    expect each_award(owners) == [some(900), some(600), some(350), none, none]
    expect fund_figures(tab)[3] == "$150"
    expect tab.is_visible("To grant (0)") and not tab.is_visible("Grant all")

    own = owners[1].open_tab("/household")
    own.click("History")
    expect own.texts(css(".history li:has(.basis) :is(span, .basis p)")) == [
      "cara granted $600 for the October 2026 season.",
      "2 people · Last month",
      "February 2027: $1,500",
      "$18,000 a year · Band 2, with a limit of $24,000",
    ]

    wait(20m)
    names = ["ann", "bo", "di", "ed", "flo"]
    expect names.map(name => since.outgoing_calls("MAIL {name}@example.com").size)
      == [1, 1, 1, 0, 0]
  })
}

test "Grant all stops at the first rise that the fund can't cover, and says so" with test_tabs {
  play_winter(cara => {
    change_season(Terms { ..winter, fund: 1300 })
    owners = queued([("bo", 1500), ("ann", 700), ("di", 2500)], cara)
    tab = to_grant(cara)
    expect said_after(tab, "Grant all") == [
      "Grant 1 household?",
      "That takes $600 from the fund. 2 households would be left to grant.",
    ]
    shortfall = "The fund stopped at ann, who needs $900. Only $700 is left."
    expect said_after(tab, "Grant them") == [
      "Granted 1 household, for $600", shortfall,
      "ann", "Needs more than is left.", "di", "Comes after ann.",
    ]
    tab.click("Close")
    expect said_after(tab, "Grant all") == ["No household can be granted", shortfall]
    tab.click("Close")
    expect each_award(owners) == [some(600), none, none]

    change_season(Terms { ..winter, fund: 1850 })
    tab.click("Grant all")
    expect said_after(tab, "Grant them")[0] == "Granted 2 households, for $1,250"
    expect each_award(owners) == [some(600), some(900), some(350)] and left_to_award(cara) == 0
  })
}

test "To grant is in Grant all's order, and the rest of the list too once no month waits"
    with test_tabs {
  play_winter(cara => {
    change_season(Terms { ..winter, fund: 1000 })
    (ann, bo, di, ed) = (joined("ann"), joined("bo"), joined("di"), joined("ed"))
    for owner in [ed, bo, ann, di] {
      wait(1m)
      owner.send(Server.households.apply(Details { address: "1 Elm", size: 2 }))
      hand_in_latest(owner, [if application_of(owner).name == "ed" { 9000 } else { 700 }])
      accept_waiting(cara, owner)
    }

    hand_in_month(di, 1, 700)
    tab = cara.open_tab("/caseload")
    expect tab.texts(css(".row-link")) == ["di", "ed", "bo", "ann"]
    expect cara.get("/households.csv").body.lines()[1..].map(line => Text(line.cut(',').0))
      == ["di", "ed", "bo", "ann"]
    tab.click("To grant (3)")
    expect tab.texts(css(".row-link")) == ["bo", "ann", "di"]
    expect tab.is_visible("The earliest applications come first.")
    tab.click("Applicant")
    expect tab.texts(css(".row-link")) == ["ann", "bo", "di"]

    tab.click("Grant all")
    expect said_after(tab, "Grant them")[1].starts_with("The fund stopped at ann,")
    expect each_award([bo, ann, di]) == [some(900), none, none]
  })
}

test "Grant all takes only the rise of an award" with test_tabs {
  play_winter(cara => {
    ann = earning("ann", 1500, cara)
    grant_to(cara, ann)
    hand_in_month(ann, 1, 1000)
    hand_in_month(ann, 2, 500)
    accept_waiting(cara, ann)
    (owners, tab) = ([ann] + queued([("bo", 700)], cara), to_grant(cara))
    expect said_after(tab, "Grant all") == [
      "Grant 2 households?",
      "That takes $1,200 from the fund. 0 households would be left to grant.",
    ]
    tab.click("Grant them")
    expect each_award(owners) == [some(900), some(900)] and left_to_award(cara) == 200
  })
}

test "Grant all, the list, Seasons and a case agree on what's left, to the cent" with test_tabs {
  play_winter(cara => {
    ann = earning("ann", 1500, cara)
    grant_to(cara, ann)
    hand_in_month(ann, 1, 1000)
    hand_in_month(ann, 2, 500)
    accept_waiting(cara, ann)
    owners = [ann] + queued([("bo", 700)], cara)
    change_season(Terms { ..winter, fund: 1799.99 })

    tab = to_grant(cara)
    tab.click("Grant all")
    expect said_after(tab, "Grant them")[..2] == [
      "Granted 1 household, for $300",
      "The fund stopped at bo, who needs $900. Only $899.99 is left.",
    ]
    tab.click("Close")
    expect fund_figures(tab)[3] == "$899.99"
    expect cara.open_tab("/seasons").texts(css("tbody td"))[3] == "$899.99"

    office = open_case(cara, owners[1])
    office.click("Grant")
    office.click("Grant it")
    expect office.screen().contains("That needs $900, and the fund has only $899.99 left.")
    expect each_award(owners) == [some(900), none]
  })
}

test "Grant all leaves a lowered award to its case" with test_tabs {
  play_winter(cara => {
    owners = queued([("ann", 700), ("bo", 700)], cara)
    grant_to(cara, owners[0])
    lower_for(cara, owners[0], 400)
    tab = to_grant(cara)
    tab.click("Grant all")
    tab.click("Grant them")
    expect each_award(owners) == [some(400), some(900)] and left_to_award(cara) == 700

    save_bands(signed_in("admin"), helping(950))
    expect to_grant(cara).texts(css(".row-link")) == ["bo"]
    office = open_case(cara, owners[0])
    expect office.has_text(css(".award"), "Moved away")
    office.click("Grant")
    office.click("Grant it")
    expect each_award(owners) == [some(950), some(900)] and left_to_award(cara) == 150
    expect not office.has_text(css(".award"), "Moved away")
  })
}

test "Grant all takes every household, whatever the search or the page" with test_tabs {
  set_time_limit(5m)
  play_winter(cara => {
    change_season(Terms { ..winter, fund: 30_000 })
    owners = queued(List.filled_by(30, i => ("home{i.zero_pad(2)}", 700)), cara)
    tab = to_grant(cara)
    tab.type("Search", "home17")
    wait(1s)
    expect tab.texts(css(".row-link")) == ["home17"]
    expect said_after(tab, "Grant all") == [
      "Grant 30 households?",
      "That takes $27,000 from the fund. 0 households would be left to grant.",
    ]
    tab.click("Grant them")
    expect fund_figures(tab)[3] == "$3,000"
    kill()
    start([])
    expect each_award(owners).all(it => it == 900) and left_to_award(cara) == 3000

    // Everyone who wasn't granted can be reached, though they take more than a page.
    tab.click("Close")
    save_bands(signed_in("admin"), helping(2900))
    again = to_grant(cara)
    again.click("Grant all")
    expect said_after(again, "Grant them")[2..4] == ["home01", "Needs more than is left."]
    again.click(css("dialog [aria-label='Next page']"))
    expect again.has_text(css("dialog"), "home29")
  })
}

test "Grant all says why it leaves a caseworker's own household" with test_tabs {
  play_winter(cara => {
    hand_in_own(cara, [700])
    accept_waiting(signed_in("admin"), cara)
    (tab, own) = (to_grant(cara), "Another caseworker has to grant your own household.")
    expect said_after(tab, "Grant all") == ["No household can be granted", own]
    tab.click("Close")

    _ = queued([("ann", 700), ("bo", 700)], cara)
    expect said_after(tab, "Grant all")[1].ends_with("2 households would be left to grant.")
    expect said_after(tab, "Grant them") == [
      "Granted 1 household, for $900",
      "The fund stopped at bo, who needs $900. Only $200 is left after $900 for your own household.",
      "cara",
      own,
      "bo",
      "Needs more than is left.",
    ]
  })
}

test "Grant all is stopped by a change behind its question, and follows the chosen season"
    with test_tabs {
  play_winter(cara => {
    _ = queued([("ann", 700), ("bo", 700)], cara)
    add_season(terms_of("2027-05", "2027-09", 5000))
    skip_days(61)  // to May 1
    staff = signed_in("cara")
    di = earning("di", 700, staff)
    tab = to_grant(staff)
    tab.type("Season", "October 2026 to April 2027")
    expect said_after(tab, "Grant all")[0] == "Grant 2 households?"
    save_bands(signed_in("admin"), helping(950))
    wait(3s)
    tab.click("Grant them")
    expect tab.screen().contains("have changed since you were asked, so none was granted")
    expect left_to_award(staff) == 2000

    tab.click("Grant all")
    expect said_after(tab, "Grant them")[0] == "Granted 2 households, for $1,900"
    expect each_award([signed_in("ann"), signed_in("bo"), di]) == [some(950), some(950), none]
  })
}
