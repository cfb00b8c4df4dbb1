import tasks
import test_tabs { BrowserTab, css }
import server/scenarios { TestClient, anonymous, kill, start, wait }
import ../share/money { Amount, Usd }
import ../share/bands { example_bands }
import ./main { play }
import ./scenes {
  accept_waiting, applicant, application_of, caseworker, hand_in_latest, helping, invited, joined,
  save_bands, set_example_bands, signed_in,
}

test "an admin adapts the example, and an applicant reads the bands" with scenarios, test_tabs {
  play(() => {
    (reader, tab) = (joined("ann").open_tab("/bands"), signed_in("admin").open_tab("/bands"))
    expect reader.is_visible("The office hasn't set its bands yet.")
    expect not reader.is_visible("Set the bands")
    tab.click("Set the bands")
    tab.click("Start from an example")
    tab.click("Remove Band 2")
    tab.type("Band 2: Heating help", "950")
    tab.click("Save the bands")
    expect tab.is_visible("Band 2 has to give less help than Band 1.")
    tab.type("Band 2: Heating help", "412.50")
    tab.click("Save the bands")

    reader.reload()
    expect reader.texts(css("tbody td")).join(" ")
      == "Band 1 $900 $12,000 $16,000 $20,000 $24,000 $28,000 $32,000 +$4,000 "
        + "Band 2 $412.50 $24,000 $32,000 $40,000 $48,000 $56,000 $64,000 +$6,000"
  })
}

test "an admin types a band from scratch" with scenarios, test_tabs {
  play(() => {
    tab = signed_in("admin").open_tab("/bands/edit")
    tab.click("Add a band")
    tab.type("Band 1: Heating help", "500")
    tab.type("Band 1: Limit for 1 person", "1,000")
    for size in 2..=6 { tab.type("Band 1: Limit for {size} people", "{size}000") }
    tab.type("Band 1: Each extra person", "700")
    tab.click("Save the bands")
    expect tab.texts(css("table[aria-label='Income bands'] tbody td")).join(" ")
      == "Band 1 $500 $1,000 $2,000 $3,000 $4,000 $5,000 $6,000 +$700"
  })
}

test "only an admin sets the bands, and not over a change that they haven't seen" with scenarios {
  play(() => {
    setting = Server.office.set_bands(Edit.of(List<Band>(), [example_bands[0]]))
    for other in [joined("ann"), invited("cara", :caseworker).0] {
      expect other.send(setting) fails e and e.message == "Only an admin can set the bands."
    }

    set_example_bands()
    expect signed_in("admin").send(setting) fails e and e.code == "changed_elsewhere"
  })
}

test "only a save that changes the bands is recorded, and only staff get the records"
    with scenarios {
  play(() => {
    set_example_bands()
    var ann = applicant("ann"), cara = caseworker()
    hand_in_latest(ann, [700])
    accept_waiting(cara, ann)
    expect application_of(ann).assessment.outcome.estimate()?.help == 900

    wait(1h)
    (ann, cara) = (signed_in("ann"), signed_in("cara"))
    admin = signed_in("admin")
    save_bands(admin, helping(950))
    save_bands(admin, helping(950))
    save_bands(admin, helping(950).map(band => Band { ..band, id: band.id + 10 }))
    expect save_bands(admin, helping(500)) fails e and e.kind is :invalid
    kill()
    start([])

    expect application_of(ann).assessment.outcome.estimate()?.help == 950
    records = cara.send(Server.office.band_records(9))
    expect records.map(it => (it.who, it.before, it.after))
      == [("Admin", example_bands, helping(950)), ("Admin", [], example_bands)]
    expect 1h <= records[0].at - records[1].at < 61m
    expect ann.send(Server.office.band_records(9)) fails e and e.kind is :forbidden
    expect anonymous().send(Server.office.band_records(9)) fails e and e.kind is :signed_out
  })
}

test "of two admins who save at once, the one whose bands stand has the record" with scenarios {
  play(() => {
    set_example_bands()
    admins = [signed_in("admin"), invited("ada", :admin).0]
    wanted = [helping(950), helping(990)]
    simulate(only: [], () => {
      is_saved = tasks.map_index(2, i => {
        admins[i].post_call(Server.office.set_bands(Edit.of(example_bands, wanted[i]))).status()
          == 200
      })

      expect is_saved[0] != is_saved[1]
      (who, saved) = if is_saved[0] { ("Admin", wanted[0]) } else { ("ada", wanted[1]) }
      expect admins[0].send(Server.office.income_bands()) == saved
      expect admins[0].send(Server.office.band_records(9)).map(it => (it.who, it.after))
        == [(who, saved), ("Admin", example_bands)]
    })
  })
}

test "new bands and their record are saved together and once, even if the server crashes"
    with scenarios {
  set_time_limit(5m)
  play(() => {
    admin = signed_in("admin")
    same_call = admin.with_header("idempotency-key", "first-bands")
    setting = Server.office.set_bands(Edit.of(List<Band>(), example_bands))
    _ = simulate(() => same_call.post_call(setting))
    _ = same_call.send(setting)
    expect admin.send(Server.office.band_records(9)).map(it => it.after) == [example_bands]
  })
}

// Records are counted from 1, at the top.
fn in_record(tab: BrowserTab, place: Int, selector: Str) -> List<Text> {
  tab.texts(css(".band-records article:nth-of-type({place}) {selector}"))
}

test "a caseworker sees which figures changed, and an applicant only the present bands"
    with scenarios, test_tabs {
  play(() => {
    tab = caseworker().open_tab("/bands")
    expect tab.is_visible("No change has been recorded yet.")
    set_example_bands()
    save_bands(signed_in("admin"), helping(950))
    wait(3s)
    expect tab.texts(css(".band-records h3"))
      == ["Admin changed the bands", "Admin set the first bands"]
    expect in_record(tab, 1, "hgroup p")[0].starts_with("Mar 1, 2027")
    expect in_record(tab, 1, "tbody td").join(" ")
      == "Band 1 was $900 now $950 $12,000 $16,000 $20,000 $24,000 $28,000 $32,000 +$4,000 "
        + "Band 2 $600 $18,000 $24,000 $30,000 $36,000 $42,000 $48,000 +$5,000 "
        + "Band 3 $350 $24,000 $32,000 $40,000 $48,000 $56,000 $64,000 +$6,000"
    expect in_record(tab, 1, "del") == ["was $900"] and in_record(tab, 1, "ins") == ["now $950"]
    expect in_record(tab, 2, "hgroup p")[0].ends_with("There were none before.")
    expect in_record(tab, 2, "del").is_empty() and in_record(tab, 2, "ins").size == 24
    expect in_record(tab, 2, "ins")[0] == "now $900"

    page = joined("ann").open_tab("/bands").screen()
    expect page.contains("$950") and not page.contains("$900") and not page.contains("Changes")
  })
}

test "a record shows a changed limit, and the whole of a band that was removed"
    with scenarios, test_tabs {
  play(() => {
    set_example_bands()
    var fewer = example_bands[..2].list()
    fewer[1].limits[2] = 30_000.01
    fewer[1].per_extra_person = 5500
    admin = signed_in("admin")
    save_bands(admin, fewer)
    tab = admin.open_tab("/bands")
    expect in_record(tab, 1, "ins") == ["now $30,000.01", "now +$5,500"]
    expect in_record(tab, 1, "tbody tr:nth-child(3) td").join(" ").replace("was ", "")
      == "Band 3 Removed $350 $24,000 $32,000 $40,000 $48,000 $56,000 $64,000 +$6,000"
  })
}

test "the records are shown ten at a time" with scenarios, test_tabs {
  play(() => {
    admin = signed_in("admin")
    for i in 0..11 { save_bands(admin, helping(Usd.units(90_000 + i * 100))) }
    tab = admin.open_tab("/bands")
    expect tab.count(css(".band-records article")) == 10
      and in_record(tab, 1, "ins") == ["now $910"]
    tab.click("Show older")
    expect tab.count(css(".band-records article")) == 11 and not tab.is_visible("Show older")
  })
}
