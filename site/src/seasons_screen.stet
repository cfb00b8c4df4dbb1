// The seasons. Everyone who is signed in can read their months, and staff their funds and changes.
import editing { Draft }
import icons { Icon }
import extra/data_table
import widgets/toasts
import ../../share/season { Budget, Terms }
import ../../src/account
import ../../src/seasons
import ./change_records { ChangeRecord, ChangeRecords, Figure, records_at_a_time }
import ./form_dialog { FormButtons, FormDialog }
import ./layout { Field, MoneyField, Shell }
import ./words { dollars, month_name, months_from, season_name }

view SeasonsScreen() at "/seasons" in Shell {
  live calendar = await Server.seasons.calendar()
  live is_admin = await Server.account.is_admin()
  live is_staff = await Server.account.is_staff()
  var is_adding = false

  <title>"Seasons"</title>
  <header>
    <hgroup>
      <h1>"Seasons"</h1>
      <p>
        "An application belongs to the season in which it was made, and expires a month after that season ends."
      </p>
    </hgroup>
    if @is_admin {
      <button class="primary" on.click={@is_adding = true}>
        <Icon name={icons.plus}/>"Add a season"
      </button>
    }
  </header>
  if @calendar.is_empty() {
    <p class="empty">"The office hasn't set a season yet."</p>
  } else if @is_staff {
    <Budgets is_admin={@is_admin}/>
  } else {
    <ul class="list">
      for season in @calendar { <li>{season_name(season)}</li> }
    </ul>
  }
  if @is_staff { <SeasonRecords/> }
  if @is_adding { <AddSeason on.close={@is_adding = false}/> }
}

view Budgets(is_admin: Bool) {
  live budgets = Server.seasons.budgets()
  live columns = budget_columns(is_admin)
  live table = data_table.table(@budgets, it => "{it.id}", @columns)
  var changing: Int? = none

  <data_table.Table table={@table} label="Seasons">
    view cell(budget, field) {
      name = months_from(budget.terms.first, budget.terms.last)
      match field {
        "terms.first" => <strong>{name}</strong>
        "terms.fund" => "{dollars(budget.terms.fund)}"
        "awarded" => "{dollars(budget.awarded)}"
        "left" => "{dollars(budget.left_to_award())}"
        else => <button class="small" aria-label="Change {name}" on.click={@changing = budget.id}>
          "Change"
        </button>
      }
    }
  </data_table.Table>
  if @table.page_count > 1 { <data_table.Footer table={@table}/> }
  for budget in @budgets else [] if budget.id == @changing {
    <ChangeSeason budget={budget} on.close={@changing = none}/>
  }
}

fn budget_columns(is_admin: Bool) -> List<data_table.Column> {
  var all: List<data_table.Column> = [
    data_table.column("terms.first", "Season"),
    data_table.column("terms.fund", "Fund"),
    data_table.column("awarded", "Awarded"),
    data_table.column("left", "Left to award", numeric: true, has_data: false),
  ]
  if is_admin { all.push(data_table.actions_column("Changes", width: 110)) }
  all
}

view AddSeason(on.close) {
  var draft = Draft<Terms>.blank()

  <FormDialog label="New season" on.close={on.close()}>
    <form
      edits={edit @draft}
      key={0}
      on.submit={
        await Server.seasons.add(form)
        toasts.show("The season is added.", kind: :success)
        on.close()
      }
    >
      <h2>"New season"</h2>
      <TermsFields terms={edit @draft} on.cancel={on.close()}/>
    </form>
  </FormDialog>
}

view ChangeSeason(budget: Budget, on.close) {
  var draft = Draft.of(budget.terms)

  <FormDialog label="Change the season" on.close={on.close()}>
    <form
      edits={edit @draft}
      key={budget.id}
      on.submit={
        await Server.seasons.update(budget.id, form)
        toasts.show("The season is saved.", kind: :success)
        on.close()
      }
    >
      <hgroup>
        <h2>"Change the season"</h2>
        <p>
          "Once a season has an award, its first month is fixed, and it can only be shortened to end in the present month or later."
        </p>
      </hgroup>
      <TermsFields terms={edit @draft} on.cancel={on.close()}/>
    </form>
  </FormDialog>
}

// The placeholder is for the browsers that have no picker for a month.
view TermsFields(edit terms: Draft<Terms>, on.cancel) {
  <Field label="First month" type="month" placeholder="YYYY-MM" value={edit @terms.first} required/>
  <Field label="Last month" type="month" placeholder="YYYY-MM" value={edit @terms.last} required/>
  <MoneyField label="Fund" value={edit @terms.fund} required/>
  <FormButtons accept="Save the season" on.cancel={on.cancel()}/>
}

view SeasonRecords() {
  var count = records_at_a_time
  live records = Server.seasons.records(@count)

  <ChangeRecords
    class="season-records"
    title="Changes to the seasons"
    numbers={@records?.map(it => it.number)}
    count={edit @count}
  >
    for record in @records else [] {
      did = if record.before is none { "added a season" } else { "changed a season" }
      <ChangeRecord who={record.who} did={did} at={record.at}>
        <ChangedTerms was={record.before} now={record.after}/>
      </ChangeRecord>
    }
  </ChangeRecords>
}

view ChangedTerms(was: Terms?, now: Terms) {
  <dl class="terms">
    <div>
      <dt>"First month"</dt>
      <dd><Figure was={was.map(it => month_name(it.first))} now={month_name(now.first)}/></dd>
    </div>
    <div>
      <dt>"Last month"</dt>
      <dd><Figure was={was.map(it => month_name(it.last))} now={month_name(now.last)}/></dd>
    </div>
    <div>
      <dt>"Fund"</dt>
      <dd><Figure was={was.map(it => dollars(it.fund))} now={dollars(now.fund)}/></dd>
    </div>
  </dl>
}
