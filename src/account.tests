import test_tabs { BrowserTab, css, open_tab }
import server/scenarios {
  Checkpoint, Reply, TestClient, anonymous, as_user, becomes_true, checkpoint, kill, last_as_reply,
  start, wait,
}
import ./main { play, play_winter }
import ./scenes {
  accept_waiting, applicant, application_of, attach_stub, earning, grant_to, hand_in_latest,
  hand_in_month, joined, mailed_code, post_join, sign_in_by_form, signed_in,
}

test "signing in takes the right password, which its owner can change" with scenarios, test_tabs {
  play(() => {
    (_, tab) = (joined("ann"), open_tab("/"))
    sign_in_by_form(tab, "ann", "a-wrong-one")
    expect tab.is_visible("Those details don't match an account.")
    sign_in_by_form(tab, "ann", "a-password")
    tab.visit("/account")
    tab.type("Current password", "a-password")
    tab.type("New password", "another-password")
    tab.click("Change password")
    expect tab.is_visible("Your password has been changed.")
  })
}

test "nobody joins without the code that was mailed to their address" with scenarios {
  play(() => {
    since = checkpoint()
    _ = post_join("ann", none)
    expect post_join("bo", mailed_code("ann", since)).contains("That code is wrong")
    expect anonymous().send(Server.account.sign_in("bo@example.com", "a-password")) fails _
  })
}

// ## A sign-in that's left unused

const ann_address = "1 ann Street"

test "a sign-in lasts while it's used, and is over when its browser is next opened"
    with scenarios, test_tabs {
  (name, screen) = each(("ann", "/household"), ("cara", "/caseload"))
  play_winter(cara => {
    ann = applicant("ann")
    hand_in_latest(ann, [700])
    attach_stub(ann)
    accept_waiting(cara, ann)
    (user, stub) = (signed_in(name), "/documents/{application_of(ann).id}/2027-02/1")
    for _ in 0..6 {
      wait(20m)
      tab = user.open_tab(screen)
      expect tab.screen().contains(ann_address) and not tab.is_visible("Sign in")
      expect user.get(stub).status() == 200
      tab.close()
    }

    wait(35m)
    tab = user.open_tab(screen)
    expect tab.is_visible("Sign in")
    expect not tab.screen().contains(ann_address) and not tab.screen().contains("$")
    expect user.get(stub).status() == 401
  })
}

test "a screen that's left open hides itself, and keeps what was typed" with scenarios, test_tabs {
  set_time_limit(2m)
  play_winter(cara => {
    (tab, bo) = (earning("ann", 700, cara).open_tab("/household"), applicant("bo"))
    tab.click("Edit details")
    tab.type("Home address", "9 Oak")
    for back in 0..7 {
      wait(5m)
      hand_in_month(bo, back, 700)
      accept_waiting(cara, bo)
    }

    expect tab.is_visible("Sign in")
    for private in [ann_address, "9 Oak", "$"] { expect not tab.screen().contains(private) }
    sign_in_by_form(tab, "ann", "a-password")
    expect tab.value("Home address") == "9 Oak"
    tab.click("Save")
    expect application_of(signed_in("ann")).details.address == "9 Oak"
  })
}

test "what was typed comes back for the same person, and never for the next"
    with scenarios, test_tabs {
  set_time_limit(2m)
  (amount, note) = ("Income before tax", "Note for the caseworker (optional)")
  play_winter(cara => {
    (tab, _) = (earning("ann", 700, cara).open_tab("/household"), applicant("bo"))
    tab.click("Enter income for January 2027")
    tab.type(amount, "1234")
    tab.type(note, "Night shifts")
    wait(35m)
    sign_in_by_form(tab, "ann", "a-password")
    expect tab.value(amount) == "1234" and tab.value(note) == "Night shifts"

    wait(35m)
    sign_in_by_form(tab, "bo", "a-password")
    expect tab.screen().contains("1 bo Street") and tab.count(css("dialog")) == 0
    for hers in [ann_address, "$700", "1234", "Night shifts"] {
      expect not tab.screen().contains(hers)
    }

    tab.click("Enter income for January 2027")
    expect tab.value(amount) == "" and tab.value(note) == ""
  })
}

// Each is left open with a form, a question or a menu over it, if it has one.
table Place   | user: Str | address: Str              | button: Str? {
  own_month   | "ann"     | "/household"              | "Enter income for January 2027"
  own_account | "ann"     | "/account"                | none
  list        | "cara"    | "/caseload?work=to_grant" | "Grant all"
  case        | "cara"    | "/caseload"               | "ann"
  people      | "admin"   | "/people"                 | "Change ann@example.com"
  seasons     | "admin"   | "/seasons"                | "Add a season"
  bands       | "admin"   | "/bands"                  | "Set the bands"
}

// None of these is a use of the page.
type Meanwhile = nothing | a_grant | a_restart | hidden | offline

test "any screen shows only the sign-in form after 30 minutes without use, and no sooner" (
  place: Place,
  meanwhile: Meanwhile,
) with scenarios, test_tabs {
  set_time_limit(5m)
  play_winter(cara => {
    ann = earning("ann", 700, cara)
    tab = signed_in(place.user).open_tab(place.address)
    if place.button is some(button) { tab.click(button) }
    wait(15m)
    match meanwhile {
      :nothing => {}
      :a_grant => grant_to(cara, ann)
      :a_restart => {
        kill()
        start([])
      }
      :hidden => tab.hide()
      :offline => tab.set_network(:offline)
    }

    wait(14m)
    expect not tab.is_visible("Sign in")
    wait(2m)
    if meanwhile is :hidden { tab.show() }
    expect tab.is_visible("Sign in") and tab.title() == "Sign in again"
    expect tab.texts(css(":is(h1, h2, p, a, td, label, button):not(.sign-in-again *)"))
      .all(it => it == "Dismiss")
  })
}

test "staff's forms keep what was typed too" with scenarios, test_tabs {
  (address, buttons, field) = each(
    ("/seasons", "Change October 2026 to April 2027", "Fund"),
    ("/caseload", "ann|Record a payment", "Who was paid"),
    ("/caseload", "ann|Return February 2027", "What should they fix?"),
    ("/account", "People", "Their name"),
  )
  play_winter(cara => {
    grant_to(cara, earning("ann", 700, cara))
    tab = signed_in("admin").open_tab(address)
    for button in buttons.split('|') { tab.click(button) }
    tab.type(field, "1234")
    wait(35m)
    sign_in_by_form(tab, "admin", "a-password")
    expect tab.value(field) == "1234"
  })
}

test "typing and clicking count as use, though nothing is saved" with scenarios, test_tabs {
  play(() => {
    tab = applicant("ann").open_tab("/household")
    wait(25m)
    tab.click("Edit details")
    wait(25m)
    tab.type("Home address", "9 Oak")
    wait(25m)
    tab.click("Save")
    expect tab.has_text(css("hgroup"), "9 Oak") and not tab.is_visible("Sign in")
  })
}

test "a tab that's left open stays while another is used, and doesn't keep the sign-in alive"
    with scenarios, test_tabs {
  play(() => {
    ann = applicant("ann")
    (left, used) = (ann.open_tab("/household"), ann.open_tab("/household"))
    wait(20m)
    used.click("Income bands")
    wait(29m)
    expect left.is_visible("Edit details")
    wait(2m)
    expect left.is_visible("Sign in") and used.is_visible("Sign in")
  })
}

test "a screen that hid itself offline also keeps what was typed" with scenarios, test_tabs {
  play(() => {
    tab = applicant("ann").open_tab("/household")
    tab.click("Edit details")
    tab.type("Home address", "9 Oak")
    tab.set_network(:offline)
    wait(35m)
    expect not tab.screen().contains(ann_address)
    tab.set_network(:ok)
    sign_in_by_form(tab, "ann", "a-password")
    expect tab.value("Home address") == "9 Oak" and not tab.is_visible("Sign in")
  })
}

test "the sign-in form says how long a sign-in lasts" with scenarios, test_tabs {
  play(() => {
    expect open_tab("/").has_text(
      css(".sign-in"),
      "You're signed out after 30 minutes without use. On a shared computer, sign out before you leave.",
    )
  })
}
