import test_tabs { css }
import server/scenarios
import ../share/bands { example_bands }
import ./account { joined, signed_in }
import ./main { play }
import ./people { invited }

// For two people, these give $900 up to $16,000, $600 up to $24,000 and $350 up to $32,000.
pub fn set_example_bands() {
  admin = signed_in("admin")
  change = Edit.of(admin.send(Server.office.income_bands()), example_bands)
  _ = admin.send(Server.office.set_bands(change))
}

test "an admin adapts the example, and an applicant reads the bands" with scenarios, test_tabs {
  play(() => {
    (reader, tab) = (joined("ann").open_tab("/bands"), signed_in("admin").open_tab("/bands"))
    expect reader.is_visible("The office hasn't set its bands yet.")
    expect not reader.is_visible("Set the bands")
    tab.click("Set the bands")
    tab.click("Start from an example")
    tab.click("Remove Band 2")
    tab.type("Band 2: Heating help", "950")
    tab.click("Save the bands")
    expect tab.is_visible("Band 2 has to give less help than Band 1.")
    tab.type("Band 2: Heating help", "412.50")
    tab.click("Save the bands")

    reader.reload()
    expect reader.texts(css("tbody td")).join(" ")
      == "Band 1 $900 $12,000 $16,000 $20,000 $24,000 $28,000 $32,000 +$4,000 "
        + "Band 2 $412.50 $24,000 $32,000 $40,000 $48,000 $56,000 $64,000 +$6,000"
  })
}

test "an admin types a band from scratch" with scenarios, test_tabs {
  play(() => {
    tab = signed_in("admin").open_tab("/bands/edit")
    tab.click("Add a band")
    tab.type("Band 1: Heating help", "500")
    tab.type("Band 1: Limit for 1 person", "1,000")
    for size in 2..=6 { tab.type("Band 1: Limit for {size} people", "{size}000") }
    tab.type("Band 1: Each extra person", "700")
    tab.click("Save the bands")
    expect tab.texts(css("tbody td")).join(" ")
      == "Band 1 $500 $1,000 $2,000 $3,000 $4,000 $5,000 $6,000 +$700"
  })
}

test "only an admin sets the bands, and not over a change that they haven't seen" with scenarios {
  play(() => {
    setting = Server.office.set_bands(Edit.of(List<Band>(), [example_bands[0]]))
    for other in [joined("ann"), invited("cara", :caseworker).0] {
      expect other.send(setting) fails e and e.message == "Only an admin can set the bands."
    }

    set_example_bands()
    expect signed_in("admin").send(setting) fails e and e.code == "changed_elsewhere"
  })
}
