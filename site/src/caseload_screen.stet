// The caseworkers' first screen, which lists every household.
import icons { Icon }
import locale
import extra/data_table { DataTable }
import ../../share/season { Budget }
import ../../share/summary { Summary, listed_under }
import ../../share/work { Work }
import ../../src/caseload
import ../../src/office
import ../../src/seasons
import ./grant_all { GrantAll }
import ./layout { Shell }
import ./words { dollars, month_count, season_name, short_month_name }

view CaseloadScreen(edit season: Int? = none, edit work: Work? = none) at "/caseload" in Shell {
  live caseload = await Server.caseload.list(@season)
  live calendar = await Server.seasons.calendar()
  live bands = await Server.office.income_bands()

  <title>"Households"</title>
  <header>
    <hgroup><h1>"Households"</h1><p>{order_of(@work)}</p></hgroup>
    if @caseload.budget is some(budget) {
      <select aria-label="Season" value={budget.id} on.change={@season = value}>
        for listed in @calendar.reversed() {
          <option value={listed.id}>{season_name(listed)}</option>
        }
      </select>
    }
    <a class="button" href={sheet_for(@caseload.budget)} download="">
      <Icon name={icons.download}/>"Download"
    </a>
  </header>
  if @bands.is_empty() {
    <p class="alert warning">
      <span>
        "Nobody gets a result until an admin sets the "<a href="/bands">"income bands"</a>"."
      </span>
    </p>
  }
  <Totals households={@caseload.households} budget={@caseload.budget}/>
  <HouseholdsTable
    households={@caseload.households}
    season_id={@caseload.budget?.id}
    work={edit @work}
  />
}

table order_of(work: Work?) -> Str {
  some(:to_grant) => "The earliest applications come first."
  else            => "The longest waits for review come first, then the earliest applications."
}

fn sheet_for(budget: Budget?) -> Href {
  if budget is some(shown) { "/households.csv?season={shown.id}" } else { "/households.csv" }
}

view Totals(households: List<Summary>, budget: Budget?) {
  live estimates = households.filter_map(it => it.help)

  <dl class="stats">
    <div><dt>"Months to review"</dt><dd>{households.sum(it => it.waiting).with_commas()}</dd></div>
    <div><dt>"Households"</dt><dd>{households.size.with_commas()}</dd></div>
    <div><dt>"Getting help"</dt><dd>{@estimates.size.with_commas()}</dd></div>
    if budget is none {
      <div>
        <dt>"Help in all"</dt><dd class="ember">{dollars(@estimates.sum(help => help))}</dd>
      </div>
    }
  </dl>
  if budget is some(shown) {
    <dl class="stats fund">
      <div><dt>"Fund"</dt><dd>{dollars(shown.terms.fund)}</dd></div>
      <div><dt>"Awarded"</dt><dd>{dollars(shown.awarded)}</dd></div>
      <div>
        <dt>"Paid"</dt><dd>{dollars(households.filter_map(it => it.paid).sum(paid => paid))}</dd>
      </div>
      <div>
        <dt>"Left to award"</dt><dd class="ember">{dollars(shown.left_to_award())}</dd>
      </div>
    </dl>
  }
}

view HouseholdsTable(households: List<Summary>, season_id: Int?, edit work: Work?) {
  live has_season = season_id is not none
  live rows = listed_under(households, @work)
  live table = data_table.table(@rows, it => it.id, columns(@has_season))
  live empty = if households.is_empty() {
    "Nobody has applied yet."
  } else {
    "There's no such work."
  }

  <DataTable
    table={@table}
    label="Households"
    class.with-awards={@has_season}
    empty={@empty}
    cell={Cell}
  >
    view filters() {
      if @has_season {
        <div class="segmented" role="group" aria-label="Work">
          <button aria-pressed={@work is none} on.click={@work = none}>"All"</button>
          for kind in Work.all {
            <button aria-pressed={@work == kind} on.click={@work = kind}>
              "{kind.title} ({households.count(it => it.work.has(kind)).with_commas()})"
            </button>
          }
        </div>
      }
    }
    view buttons() {
      if season_id is some(id) {
        <GrantAll season_id={id} is_offered={@work == :to_grant and not @rows.is_empty()}/>
      }
    }
  </DataTable>
}

fn columns(has_season: Bool) -> List<data_table.Column> {
  var all: List<data_table.Column> = [
    data_table.column("name", "Applicant", cell_class: "wrap", also_shows: ["address"]),
    data_table.column("waiting_since", "To review"),
    data_table.column("size", "People"),
    data_table.column("last_month", "Income up to"),
    data_table.column("period", "Best period"),
    data_table.column("yearly", "Yearly figure"),
    data_table.column("outcome", "Result", filter: true),
    data_table.column("help", "Help"),
  ]
  if has_season {
    all.extend([data_table.column("awarded", "Award"), data_table.column("paid", "Paid")])
  }

  all
}

view Cell(household: Summary, field: Text) {
  match field {
    "name" => {
      <a class="row-link" href="/caseload/{household.id}">{household.name}</a>
      <small class="muted under">{household.address}</small>
    }
    "waiting_since" => if household.waiting_since is some(since) {
      <span class="badge warning">
        "{month_count(household.waiting)}, since {locale.moment_date(since, :month_and_day)}"
      </span>
    }
    "size" => "{household.size}"
    "last_month" => "{short_month_name(household.last_month)}"
    "period" => "{household.period}"
    "yearly" => if household.yearly is some(yearly) { "{dollars(yearly)}" }
    "help" => if household.help is some(help) {
      <strong>{dollars(help)}</strong>
      if household.is_estimate { " "<small class="muted under">"estimate"</small> }
    }
    "awarded" => if household.awarded is some(awarded) {
      <strong class="ember">{dollars(awarded)}</strong>
    }
    "paid" => if household.paid is some(paid) { "{dollars(paid)}" }
    else => "{household.outcome}"
  }
}
