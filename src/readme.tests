// The example in README.md, step by step. Change the two together.
import test_tabs { BrowserTab, css, open_tab }
import server/scenarios { wait }
import ./main { play }
import ./scenes { fund_figures, join_by_form, sign_in_by_form }

fn result_shown(tab: BrowserTab) -> List<Text> { tab.texts(css(".verdict :is(h2, .granted)")) }

test "one household goes from an empty server to a grant" with scenarios, test_tabs {
  set_time_limit(2m)
  play(() => {
    office = open_tab("/")
    sign_in_by_form(office, "admin", "a-password")
    for button in ["Income bands", "Set the bands", "Start from an example", "Save the bands"] {
      office.click(button)
    }

    office.click("Seasons")
    office.click("Add a season")
    for field in ["First month", "Last month"] { office.type(field, "2027-03") }
    office.type("Fund", "2000")
    office.click("Save the season")

    own = open_tab("/", browser: "private window")
    join_by_form(own, "Ann")
    own.type("Home address", "4 Elm Street")
    own.type("People in the household", "2")
    own.click("Start my application")
    for (month, amount) in [
      ("February 2027", "1500"), ("January 2027", "1000"), ("December 2026", "500"),
    ] {
      own.click("Enter income for {month}")
      own.type("Income before tax", amount)
      own.click("Hand in")
    }

    expect result_shown(own) == ["No result yet"]

    estimate = "This is an estimate, and hasn't been granted."
    office.click("Households")
    office.click("Ann")
    office.click("Accept February 2027")
    expect office.texts(css(".best .figure")) == ["$18,000 a year"]
    expect result_shown(office) == ["$600 Band 2", estimate]
    office.click("Accept all 2 waiting months")
    office.click("Accept them")
    expect office.texts(css(".best .figure")) == ["$12,000 a year"]
    expect result_shown(office) == ["$900 Band 1", estimate]

    office.click("Grant")
    office.click("Grant it")
    office.click("Households")
    expect fund_figures(office) == ["$2,000", "$900", "$0", "$1,100"]
    wait(3s)  // for the grant to reach her open screen
    expect result_shown(own) == ["$900 Band 1", "This has been granted."]
    expect own.texts(css(".award dd")) == ["$900", "$0", "$900"]
  })
}
