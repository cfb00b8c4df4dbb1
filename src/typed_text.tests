// A browser draws right-to-left letters, and whatever follows some invisible marks, in another
// order. These hold that to what was typed, so that it never reaches the app's own words.
import test_tabs { BrowserTab, css }
import server/scenarios { TestClient, anonymous, checkpoint, wait }
import ../share/household { Details }
import ../share/season { Terms }
import ./account { mailed_code, signed_in }
import ./awards { earning, play_winter }
import ./households
import ./months { hand_in_latest }
import ./people
import ./reset
import ./reviews { accept_waiting }
import ./seasons { change_season, winter }

with scenarios, test_tabs

// Returns an applicant who signs in as Ann, and whose $700 has been accepted.
fn applicant_named(name: Str, staff: TestClient, address: Str = "1 Elm") -> TestClient {
  since = checkpoint()
  staff.send(Server.people.invite(name, "ann@example.com", :applicant))
  anonymous().send(Server.reset.set_password(mailed_code("ann", since), "a-password"))
  ann = signed_in("ann")
  ann.send(Server.households.apply(Details { address, size: 2 }))
  hand_in_latest(ann, [700])
  accept_waiting(staff, ann)
  ann
}

// U+2068 and U+2069 draw what's between them by itself, in the direction of its first letter.
test "a name can't garble Grant all's answer, and still reads properly" {
  (name, shown) = each(
    ("Ann\u{202e}", "Ann"),
    ("שרה כהן", "\u{2068}שרה כהן\u{2069}"),
    ("ليلى (2)", "\u{2068}ليلى (2)\u{2069}"),
  )
  play_winter(cara => {
    change_season(Terms { ..winter, fund: 1000 })
    _ = (earning("Bo", 700, cara), applicant_named(name, cara), earning("Di", 700, cara))
    tab = cara.open_tab("/caseload?work=to_grant")
    tab.click("Grant all")
    tab.click("Grant them")
    shortfall: Text = "The fund stopped at {shown}, who needs $900. Only $100 is left."
    expect tab.texts(css("dialog :is(h2, p)")) == ["Granted 1 household, for $900", shortfall]
    expect tab.texts(css("dialog td"))[2..] == ["Di", "Comes after {shown}."]
    tab.click("Close")
    tab.click("Grant all")
    expect tab.texts(css("dialog :is(h2, p)")) == ["No household can be granted", shortfall]
  })
}
