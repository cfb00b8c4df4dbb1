// Where an admin sets the income bands.
import editing { Draft }
import icons { Icon }
import router
import widgets/toasts
import ../../share/bands { Band, band_name, example_bands, listed_sizes, max_bands }
import ../../src/account
import ../../src/office
import ./layout { MoneyField, Shell }
import ./words { people_count }

view BandsEditor() at "/bands/edit" in Shell {
  live saved = await Server.office.income_bands()
  live is_admin = await Server.account.is_admin()

  <title>"Set the bands"</title>
  <hgroup>
    <h1>"Set the bands"</h1>
    <p>
      "Begin with the lowest incomes, which get the most help. Saving applies to every household at once."
    </p>
  </hgroup>
  if @is_admin {
    <BandsForm saved={@saved}/>
  } else {
    <p class="empty">"Only an admin can set the bands."</p>
  }
}

view BandsForm(saved: List<Band>) {
  var draft = Draft.of(saved)

  fn add_band() {
    var band = Draft<Band>.blank()
    band.id.set(Random.below(1 << 50))
    for _ in 0..listed_sizes { _ = band.limits.add() }
    @draft.push(band)
  }

  <form
    class="bands-form"
    edits={edit @draft}
    key={1}
    on.submit={
      await Server.office.set_bands(form)
      toasts.show("The bands are saved.", kind: :success)
      router.push("/bands")
    }
  >
    if @draft.is_empty() {
      <div class="empty">
        <p>"Add your first band, or begin with made-up figures and change them."</p>
        <button type="button" on.click={@draft.set(example_bands)}>"Start from an example"</button>
      </div>
    }
    for i, band in @draft {
      <BandFields name={band_name(i)} band={edit @draft[i]} on.remove={_ = @draft.remove(i)}/>
    }
    <div class="row">
      <button type="button" disabled={@draft.size >= max_bands} on.click={add_band()}>
        <Icon name={icons.plus}/>"Add a band"
      </button>
      <button type="button" class="ghost end" on.click={router.push("/bands")}>"Cancel"</button>
      <button class="primary">"Save the bands"</button>
    </div>
  </form>
}

view BandFields(name: Str, edit band: Draft<Band>, on.remove) {
  <div class="card stack" role="group" aria-label={name}>
    <div class="row">
      <h2>{name}</h2>
      <button
        type="button"
        class="ghost small end"
        aria-label="Remove {name}"
        on.click={on.remove()}
      >
        "Remove"
      </button>
    </div>
    <div class="band-fields">
      <MoneyField label="Heating help" aria-label="{name}: Heating help" value={edit @band.help}/>
      for i in 0..@band.limits.size {
        label = "Limit for {people_count(i + 1)}"
        <MoneyField label={label} aria-label="{name}: {label}" value={edit @band.limits[i]}/>
      }
      <MoneyField
        label="Each extra person"
        aria-label="{name}: Each extra person"
        value={edit @band.per_extra_person}
      />
    </div>
  </div>
}
