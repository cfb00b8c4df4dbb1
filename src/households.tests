import test_tabs { css, open_tab }
import server/scenarios { TestClient, anonymous }
import ./account { join_by_form, joined }
import ./main { play }
import ./results { Application }

// Returns someone who has joined and applied. A scene starts on March 1, 2027, so their last month
// is February.
pub fn applicant(name: Str, size: Int = 2) -> TestClient {
  client = joined(name)
  client.send(Server.households.apply(Details { address: "1 {name} Street", size }))
  client
}

pub fn application_of(client: TestClient) -> Application {
  client.send(Server.results.mine()) else panic("they haven't applied")
}

test "a newcomer joins and applies, after a mistake is explained" with scenarios, test_tabs {
  play(() => {
    tab = open_tab("/")
    join_by_form(tab, "ann")
    tab.type("Home address", "4 Elm Street")
    tab.type("People in the household", "0")
    tab.click("Start my application")
    expect tab.is_visible("Enter a number from 1 to 30, counting the applicant.")
    tab.type("People in the household", "3")
    tab.click("Start my application")
    expect tab.is_visible("4 Elm Street · 3 people · Applied Mar 1, 2027")
  })
}

test "an account has one household, which is its own" with scenarios {
  play(() => {
    ann = applicant("ann", size: 3)
    expect ann.send(Server.households.apply(Details { address: "Elsewhere", size: 9 })) fails e
      and e.message == "You've already applied."
    expect application_of(ann).details.size == 3
    expect joined("bo").send(Server.results.mine()) is none
    expect anonymous().send(Server.results.mine()) fails e and e.kind is :signed_out
  })
}
