// These scenes read back what a household is told. Each answer was worked out by hand, for two
// people, who get $900 up to $16,000, $600 up to $24,000 and $350 up to $32,000.
import test_tabs { BrowserTab, css }
import server/scenarios { becomes_true, kill, start }
import ../share/money { Amount }
import ./main { play }
import ./reviews
import ./scenes {
  accept_waiting, add_season, applicant, application_of, caseworker, change_season, hand_in_latest,
  hand_in_month, next_step, next_winter, own_page, seen_month, set_example_bands, signed_in,
  skip_days, terms_of, winter,
}

with scenarios, test_tabs

// Opens the page of someone whose latest months are accepted, with some waiting before those.
fn page_with(accepted: [Amount], waiting: [Amount] = []) -> BrowserTab {
  set_example_bands()
  ann = applicant("ann")
  hand_in_latest(ann, accepted)
  accept_waiting(caseworker(), ann)
  for i, amount in waiting { hand_in_month(ann, accepted.size + i, amount) }
  ann.open_tab("/household")
}

// The help, the reason for it, and the advice.
fn result_of(tab: BrowserTab) -> List<Text> { tab.texts(css(".verdict h2, .why, .advice")) }

test "three lean months beat a busy last one, and the year's missing months are named" {
  play(() => {
    tab = page_with([3000, 0, 2000.25], waiting: [1000])
    expect result_of(tab) == [
      "$600 Band 2",
      "The lowest yearly figure is $20,001, from the last 3 months. Band 2 goes up to $24,000 for 2 people.",
      "Hand in 8 months to open up the 12-month period.",
    ]
    expect tab.texts(css(".best h3")) == ["Last 3 months"]
    expect tab.texts(css(".period.one_month p")) == ["$36,000 a year", "$3,000 in 1 month × 12"]
    expect tab.texts(css(".period.three_months p"))
      == ["$20,001 a year", "$5,000.25 in 3 months × 4"]
    expect tab.texts(css(".period.twelve_months p")) == [
      "Doesn't count yet",
      "3 of 12 accepted, 1 waiting for review",
      "If the missing months add up to $9,999.75 or less, the help rises to at least $900.",
    ]
    expect tab.texts(css(".missing button")).join(", ")
      == "Oct 2026, Sep 2026, Aug 2026, Jul 2026, Jun 2026, May 2026, Apr 2026, Mar 2026"
    tab.click("Aug 2026")
    expect tab.texts(css("dialog h2")) == ["August 2026"]
  })
}

test "a steady income is a tie, which the last month wins" {
  play(() => {
    tab = page_with([2000; 12])
    expect tab.texts(css(".figure")) == ["$24,000 a year", "$24,000 a year", "$24,000 a year"]
    expect tab.texts(css(".best h3")) == ["Last month"] and result_of(tab)[0] == "$600 Band 2"
    expect result_of(tab)[2] == "Nothing more is needed. No other period could get you more help."
  })
}

test "twelve blank months give no result, where one month of nothing gives the most help" {
  play(() => {
    tab = page_with([])
    expect result_of(tab) == [
      "No result yet",
      "Every period includes February 2027, so that month has to be accepted first.",
      "Hand in 1 month to open up the 1-month period.",
    ]
    tab.click("Hand in February 2027")
    expect tab.texts(css("dialog h2")) == ["February 2027"]
  })

  play(() => {
    tab = page_with([0])
    expect result_of(tab)[0] == "$900 Band 1"
      and result_of(tab)[2].contains("already get the most help")
  })
}

test "a next step that was returned says so and why, and a blank one doesn't" {
  play(() => {
    set_example_bands()
    (ann, bo) = (applicant("ann"), applicant("bo"))
    hand_in_latest(ann, [700])
    caseworker().send(Server.reviews.send_back(seen_month(ann), "Send the stub"))
    expect next_step(ann.open_tab("/household")) == [
      "February 2027 was returned: “Send the stub”",
      "Fix it to open up the 1-month period.",
      "Fix February 2027",
    ]
    expect next_step(bo.open_tab("/household"))
      == ["Hand in 1 month to open up the 1-month period.", "Hand in February 2027"]
  })
}

test "of a blank month and a returned one, the later is the next step" {
  play(() => {
    set_example_bands()
    (ann, bo, cara) = (applicant("ann"), applicant("bo"), caseworker())
    for (owner, back) in [(ann, 1), (bo, 2)] {
      hand_in_latest(owner, [2500])
      accept_waiting(cara, owner)
      hand_in_month(owner, back, 0)
      cara.send(Server.reviews.send_back(seen_month(owner, back), "Nothing at all?"))
    }

    expect next_step(ann.open_tab("/household")) == [
      "January 2027 was returned: “Nothing at all?”",
      "It's one of 2 months that the 3-month period still needs.",
      "Fix January 2027",
    ]
    expect next_step(bo.open_tab("/household"))
      == ["Hand in 2 months to open up the 3-month period.", "Hand in January 2027"]
  })
}

test "someone who is over the limit is told what their waiting months would do" {
  play(() => {
    tab = page_with([5000], waiting: [1500, 1500, 24_000.01])
    expect result_of(tab) == [
      "Over the income limit",
      "The lowest yearly figure is $60,000, from the last month. The highest band ends at $32,000 for 2 people.",
      "Nothing for now. A caseworker has 3 months to review.",
    ]
    expect tab.texts(css(".prospect")) == [
      "If what's waiting is accepted, the help rises to at least $350.",
      "On the amounts so far, this period wouldn't raise the help.",
    ]
  })
}

test "an open page follows new bands, and a month that's returned stops counting" {
  play(() => {
    (ann, cara) = (applicant("ann"), caseworker())
    hand_in_latest(ann, [2500, 0, 0])
    accept_waiting(cara, ann)
    tab = ann.open_tab("/household")
    expect result_of(tab)[1].ends_with("The office hasn't set its bands yet.")
    set_example_bands()
    expect becomes_true(5s, () => result_of(tab)[0] == "$900 Band 1")
    cara.send(Server.reviews.send_back(seen_month(ann, 2), "Your employer reports pay."))
    expect becomes_true(5s, () => result_of(tab)[0] == "$350 Band 3")
    expect tab.texts(css(".three_months .missing button")) == ["Dec 2026"]
    expect tab.is_visible(
      "If the missing month comes to $3,500 or less, the help rises to at least $600."
    )
  })
}

test "the chart draws each month to scale, and tells a blank one from one with no income" {
  play(() => {
    tab = page_with([2000, 0, 500], waiting: [1500])
    expect tab.texts(css(".column .label")).join(" ")
      == "Mar Apr May Jun Jul Aug Sep Oct Nov Dec Jan Feb"
    expect tab.texts(css(".plot")).join(" ") == "? ? ? ? ? ? ? ? $1,500 $500 $0 $2,000"
    for (column, percent) in [(9, 75), (10, 25), (11, 0), (12, 100)] {
      style = tab.attribute(css(".column:nth-child({column}) .bar"), "style") else ""
      expect style.contains(" {percent}%")
    }

    expect tab.texts(css(".column.waiting .label")) == ["Nov"]
    expect tab.texts(css(".bracket.chosen")) == ["Last 3 months"]
  })
}

test "an application keeps its result when it expires, by the office's clock" {
  play(() => {
    add_season(winter)
    in_march = page_with([700])
    expect in_march.texts(css(".season")) == ["Season: October 2026 to April 2027"]
    in_march.close()  // or it would call the stopped server all through the wait
    skip_days(92)     // to June 1
    tab = own_page("ann")
    expect result_of(tab)[0] == "$900 Band 1"
    expect next_step(tab) == [
      "Your application has expired, so it can't be granted any more.",
      "No season is open now.",
    ]

    kill()
    start(["TZ=HST10"])  // It's still May 31 in Hawaii.
    expect next_step(own_page("ann"))[0].starts_with("Nothing more is needed.")
    kill()
    start(["TZ=UTC0"])
    change_season(terms_of("2026-10", "2027-05", 2000))
    expect application_of(signed_in("ann")).timing is :in_time(_)
  })
}

test "someone who applied outside a season is told so, and to apply again once one is open" {
  play(() => {
    add_season(next_winter)
    outside = "You applied outside a season, so this application can't be granted."
    in_march = page_with([700])
    expect next_step(in_march) == [outside, "No season is open now."]
    in_march.close()
    skip_days(214)  // to October 1
    tab = own_page("ann")
    expect next_step(tab) == [
      outside,
      "Apply again for the season that's open, October 2027 to April 2028.",
      "Apply again",
    ]
    tab.click("Apply again")
    expect not tab.has_text(css("dialog"), "season")
    tab.click("Replace it")
    expect next_step(tab)[1] == "Hand in September 2027"
  })
}

fn question_for(name: Str) -> Text {
  tab = own_page(name)
  tab.click("Apply again")
  question = tab.texts(css("dialog")).join("")
  tab.close()
  question
}

test "the question before applying again warns just if that would leave the season" {
  play(() => {
    add_season(winter)
    _ = applicant("ann")
    skip_days(60)  // to April 30
    expect not question_for("ann").contains("season")
    skip_days(1)
    leaving = "You would leave the season October 2026 to April 2027, and nothing more could be granted for it. Any award for it stays."
    expect question_for("ann").contains("{leaving} No season is open, so the new application")
    add_season(terms_of("2027-05", "2027-09", 10))
    expect question_for("ann").contains("{leaving} Your periods will end with April 2027.")
  })
}
