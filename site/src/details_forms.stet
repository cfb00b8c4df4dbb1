// The forms for a household's address and size.
import editing { Draft }
import ../../share/household { Details }
import ../../src/households
import ./form_dialog { FormButtons, FormDialog }
import ./layout { Field, TextNotices }

pub view ApplyForm() {
  var draft = Draft<Details>.blank()

  <form
    class="card apply"
    edits={edit @draft}
    key={1}
    on.submit={await Server.households.apply(form)}
  >
    <hgroup>
      <h1>"Apply for help with heating"</h1>
      <p>"Start with your home. Next you'll hand in your income, one month at a time."</p>
    </hgroup>
    <DetailsFields details={edit @draft}/>
    <button class="primary">"Start my application"</button>
  </form>
}

pub view DetailsDialog(id: Text, details: Details, on.close) {
  var draft = Draft.of(details)

  <FormDialog label="Household details" on.close={on.close()}>
    <form
      edits={edit @draft}
      key={id}
      on.submit={
        await Server.households.update(id, form)
        on.close()
      }
    >
      <h2>"Household details"</h2>
      <DetailsFields details={edit @draft}/>
      <FormButtons accept="Save" on.cancel={on.close()}/>
    </form>
  </FormDialog>
}

view DetailsFields(edit details: Draft<Details>) {
  <Field
    label="Home address"
    value={edit @details.address}
    required
    autocomplete="street-address"
    aria-describedby="address-notices"
  />
  <TextNotices field="address"/>
  <Field
    label="People in the household"
    hint="Count everyone who lives there, including children."
    inputmode="numeric"
    value={edit @details.size}
    required
  />
}
