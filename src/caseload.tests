import test_tabs { css }
import server/scenarios { TestClient, anonymous, wait }
import ./households { applicant }
import ./main { play }
import ./months { hand_in_latest, hand_in_month }
import ./office { set_example_bands }
import ./reviews { accept_waiting, caseworker, seen_month }

with scenarios

// Returns the caseworker of four households. Di has waited longest, though she also handed in last.
fn busy_caseworker() -> TestClient {
  set_example_bands()
  cara = caseworker()
  (ann, bo, cy, di) = (applicant("ann"), applicant("bo", size: 7), applicant("cy"), applicant("di"))
  for client in [ann, bo, cy] {
    hand_in_latest(client, [3000])
    accept_waiting(cara, client)
  }

  for back in 1..=2 { hand_in_month(ann, back, 1000) }
  accept_waiting(cara, ann)
  hand_in_latest(di, [10, 20])
  cara.send(Server.reviews.send_back(seen_month(di, 1), "Is that all?"))
  wait(24h)
  hand_in_month(bo, 1, 0)
  wait(1s)
  hand_in_month(di, 2, 30)
  cara
}

test "a caseworker lands on every household, with the longest wait first" with test_tabs {
  play(() => {
    tab = busy_caseworker().open_tab("/")
    expect tab.texts(css(".stats dd")) == ["3", "4", "2", "$1,500"]
    expect tab.texts(css(".row-link")) == ["di", "bo", "ann", "cy"]
    expect tab.texts(css("tbody td:not(:first-child)")).join("|")
      == "2 months, since Mar 1|2|Feb 2027|||No result yet||"
        + "1 month, since Mar 2|7|Feb 2027|Last month|$36,000|Band 1|$900|"
        + "|2|Feb 2027|Last 3 months|$20,000|Band 2|$600|"
        + "|2|Feb 2027|Last month|$36,000|Over the limit|"

    tab.type("Search", "1 bo street")
    wait(1s)
    expect tab.texts(css(".row-link")) == ["bo"]
    tab.click("bo")
    expect tab.is_visible("Accept January 2027")
  })
}

test "a new office is told what it lacks" with test_tabs {
  play(() => {
    tab = caseworker().open_tab("/")
    expect tab.texts(css(".stats dd")) == ["0", "0", "0", "$0"]
    expect tab.is_visible("Nobody has applied yet.")
    expect tab.has_text(css(".alert"), "until an admin sets the income bands")
  })
}

test "the spreadsheet has the same figures, and only staff get either" {
  play(() => {
    expect busy_caseworker().get("/households.csv").body.lines()[1..].join("\n") == """
      di,1 di Street,2,2,2027-02,,,No result yet,
      bo,1 bo Street,7,1,2027-02,Last month,36000.00,Band 1,900.00
      ann,1 ann Street,2,0,2027-02,Last 3 months,20000.00,Band 2,600.00
      cy,1 cy Street,2,0,2027-02,Last month,36000.00,Over the limit,
      """

    eve = applicant("eve")
    expect eve.get("/households.csv").status() == 403
    expect anonymous().get("/households.csv").status() == 401
    expect eve.send(Server.caseload.list()) fails e and e.kind is :forbidden
  })
}
