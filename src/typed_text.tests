// A browser draws right-to-left letters, and whatever follows some invisible marks, in another
// order. These hold that to what was typed, so that it never reaches the app's own words.
import calls { Edit }
import test_tabs { BrowserTab, css }
import server/scenarios { TestClient, anonymous, checkpoint, wait }
import ../share/award { Payment }
import ../share/household { Details }
import ../share/month { Report }
import ../share/season { Terms }
import ./awards
import ./households
import ./main { play, play_winter }
import ./months
import ./people
import ./reset
import ./reviews
import ./scenes {
  accept_waiting, application_of, attach_named, change_season, earning, february, grant_to,
  hand_in_latest, mailed_code, month_of, open_case, pay_for, resize, seen_award, seen_month,
  signed_in, winter,
}

with scenarios, test_tabs

// Returns an applicant who signs in as Ann, and whose $700 has been accepted.
fn applicant_named(name: Str, staff: TestClient, address: Str = "1 Elm") -> TestClient {
  since = checkpoint()
  staff.send(Server.people.invite(name, "ann@example.com", :applicant))
  anonymous().send(Server.reset.set_password(mailed_code("ann", since), "a-password"))
  ann = signed_in("ann")
  ann.send(Server.households.apply(Details { address, size: 2 }))
  hand_in_latest(ann, [700])
  accept_waiting(staff, ann)
  ann
}

// U+2068 and U+2069 draw what's between them by itself, in the direction of its first letter.
test "a name can't garble Grant all's answer, and still reads properly" {
  (name, shown) = each(
    ("Ann\u{202e}", "Ann"),
    ("שרה כהן", "\u{2068}שרה כהן\u{2069}"),
    ("ليلى (2)", "\u{2068}ليلى (2)\u{2069}"),
  )
  play_winter(cara => {
    change_season(Terms { ..winter, fund: 1000 })
    _ = (earning("Bo", 700, cara), applicant_named(name, cara), earning("Di", 700, cara))
    tab = cara.open_tab("/caseload?work=to_grant")
    tab.click("Grant all")
    tab.click("Grant them")
    shortfall: Text = "The fund stopped at {shown}, who needs $900. Only $100 is left."
    expect tab.texts(css("dialog :is(h2, p)")) == ["Granted 1 household, for $900", shortfall]
    expect tab.texts(css("dialog td"))[2..] == ["Di", "Comes after {shown}."]
    tab.click("Close")
    tab.click("Grant all")
    expect tab.texts(css("dialog :is(h2, p)")) == ["No household can be granted", shortfall]
  })
}

table Piece | text: Str {
  override  | "\u{202e}"
  hebrew    | "שרה"
  arabic    | "ليلى"
  embedding | "\u{202b}"
  mark      | "\u{200f}"
  opening   | "\u{2067}"
  closing   | "\u{2069}"
  paragraph | "\u{2029}"
  figure    | " (12)"
}

type Pieces = List<Piece> where 1 <= it.size <= 2

// The elements whose text is drawn as one run. A bdi is a box of its own, by style.css.
const runs = "body *:not(:has(:not(span, strong, bdi, bdi *, svg, svg *))), .field-error, "
  + ":is(h1, h2, p, a, span, small):not(:has(bdi))"

// In these tests, all that's typed begins with qq and ends with zz. Returns the runs in which the
// app's words follow such a text, and it's neither plain nor shut in.
fn garbled(tab: BrowserTab) -> List<Text> {
  boxed = tab.texts(css("bdi"))
  with_boxes = tab.texts(css("span:has(> bdi), h3:has(> bdi)"))
  tab.texts(css(runs)).filter(whole => {
    var run = copy whole
    if with_boxes.has(whole) {
      for text in boxed { run = run.replace(text, "") }
    }

    parts = run.split_text("qq").list()
    List.filled_by(parts.size - 1, i => is_loose(parts[i], parts[i + 1])).has(true)
  })
}

fn is_loose(before: Str, rest: Str) -> Bool {
  (typed, some(after)) = rest.cut_text("zz") else return false
  is_shut_in = before.ends_with("\u{2068}")
    and after.starts_with("\u{2069}")
    and not typed.chars.any(c => c is '\u{2066}'..='\u{2069}')
  not after.is_empty() and not is_shut_in and typed.bytes.any(byte => byte > 127)
}

fn expect_legible_after(tab: BrowserTab, buttons: [Str]) {
  for button in buttons {
    tab.click(button)
    expect garbled(tab) == []
  }

  expect tab.screen().contains("qq")
}

test "a name or an address can't garble the size, the history or a question" {
  reversal = "\u{202e}"
  play(() => {
    admin = signed_in("admin")
    ann = applicant_named("qqAnn{reversal}zz", admin, address: "qq4 Elm Street{reversal}zz")
    resize(admin, ann, 12)

    tab = open_case(admin, ann)
    expect garbled(tab) == []
    expect_legible_after(tab, ["History"])
    expect tab.count(css(".history li")) == 4
    expect_legible_after(tab, ["Households"])
    tab.visit("/people")
    expect_legible_after(tab, ["Change ann@example.com", "Make caseworker"])
    expect not tab.texts(css("dialog")).join("").contains(reversal)
  })
}

test "nothing that's typed reaches the words after it, on any screen" (pieces: Pieces) {
  set_time_limit(5m)
  middle = pieces.map(it => it.text).join("")
  typed: Text = "qq{middle}zz"
  file: Text = "qq-{middle}zz"
  play_winter(cara => {
    change_season(Terms { ..winter, fund: 800 })
    ann = applicant_named("qq.{middle}zz", cara)
    (id, was) = (application_of(ann).id, application_of(ann).details)
    _ = earning("Di", 700, cara)
    office = cara.open_tab("/caseload")
    expect_legible_after(office, ["To grant (2)", "Grant all"])

    // Someone else's change is quoted in a form that was open.
    own = ann.open_tab("/household")
    own.click("Edit details")
    own.type("Home address", "9 Oak")
    _ = cara.send(Server.households.update(id, Edit.of(was, Details { ..was, address: typed })))
    wait(3s)
    expect_legible_after(own, ["Save", "Use theirs", "Cancel"])

    change_season(winter)
    grant_to(cara, ann)
    pay_for(cara, ann, Payment { amount: 100, payee: typed, reference: typed })
    cara.send(Server.awards.void(id, 1, 0, typed))
    cara.send(Server.awards.lower(seen_award(ann), 400, typed))
    cara.send(Server.reviews.send_back(seen_month(ann), typed))
    attach_named(ann, file)
    wait(3s)
    expect_legible_after(own, [css(".next button")])
    own.type("Note for the caseworker (optional)", "Tips")
    noted = Edit<Report?>.of(month_of(ann).report(), Report { amount: 700, note: typed })
    _ = ann.send(Server.months.hand_in(february, noted))
    cara.send(Server.reviews.send_back(seen_month(ann), typed))
    wait(3s)
    expect_legible_after(own, ["Hand in", css(".attachments .row > .end"), "Remove it"])

    expect_legible_after(open_case(cara, ann), ["Months", "History"])
    admin = signed_in("admin")
    admin.send(Server.people.invite(typed, "qqשרה@example.zz", :applicant))
    expect_legible_after(admin.open_tab("/people"), ["Change qqשרה@example.zz", "Make admin"])
  })
}
