// What holds for every form that opens over a screen.
import test_tabs { css }
import server/scenarios { TestClient }
import ./main { play_winter }
import ./scenes { application_of, granted, line_count, pay_for, signed_in, to_valley_oil }
import ./seasons

with scenarios, test_tabs

table Form   | user: Str | button: Str                         | field: Str {
  payment    | "cara"    | "Record a payment"                  | "Amount paid"
  lowering   | "cara"    | "Lower the award"                   | "New award"
  voiding    | "cara"    | "Void payment 1, of $100"           | "Reason, which the applicant sees"
  returning  | "cara"    | "Return February 2027"              | "What should they fix?"
  details    | "cara"    | "Edit details"                      | "Home address"
  income     | "ann"     | "Enter income for January 2027"     | "Income before tax"
  new_season | "admin"   | "Add a season"                      | "Fund"
  season     | "admin"   | "Change October 2026 to April 2027" | "Fund"
}

fn address_for(user: Str, ann: TestClient) -> Text {
  match user {
    "cara" => "/caseload/{application_of(ann).id}"
    "ann" => "/household"
    else => "/seasons"
  }
}

test "Cancel and Escape close a form, save nothing, and forget what was typed" {
  set_time_limit(2m)
  form = each(Form.all)
  play_winter(cara => {
    ann = granted("ann", cara)
    pay_for(cara, ann, to_valley_oil(100))
    tab = signed_in(form.user).open_tab(address_for(form.user, ann))
    tab.click(form.button)
    untouched = tab.value(form.field)
    for is_escape in [false, true] {
      tab.type(form.field, "123")
      if is_escape { tab.press("escape") } else { tab.click("Cancel") }
      expect tab.count(css("dialog")) == 0
      expect line_count(ann) == 5 and cara.send(Server.seasons.records(9)).size == 1
      tab.click(form.button)
      expect tab.value(form.field) == untouched
    }
  })
}
