// The caseworkers' first screen, which lists every household.
import icons { Icon }
import locale
import extra/data_table { DataTable }
import ../../share/summary { Summary }
import ../../src/caseload
import ../../src/office
import ./layout { Shell }
import ./words { dollars, month_count, short_month_name }

view CaseloadScreen() at "/caseload" in Shell {
  live households = await Server.caseload.list()
  live bands = await Server.office.income_bands()

  <title>"Households"</title>
  <header>
    <hgroup><h1>"Households"</h1><p>"Those who have waited longest come first."</p></hgroup>
    <a class="button" href="/households.csv" download=""><Icon name={icons.download}/>"Download"</a>
  </header>
  if @bands.is_empty() {
    <p class="alert warning">
      <span>
        "Nobody gets a result until an admin sets the "<a href="/bands">"income bands"</a>"."
      </span>
    </p>
  }
  <Totals households={@households}/>
  <HouseholdsTable households={@households}/>
}

view Totals(households: List<Summary>) {
  live estimates = households.filter_map(it => it.help)

  <dl class="stats">
    <div><dt>"Months to review"</dt><dd>{households.sum(it => it.waiting).with_commas()}</dd></div>
    <div><dt>"Households"</dt><dd>{households.size.with_commas()}</dd></div>
    <div><dt>"Getting help"</dt><dd>{@estimates.size.with_commas()}</dd></div>
    <div><dt>"Help in all"</dt><dd class="ember">{dollars(@estimates.sum(help => help))}</dd></div>
  </dl>
}

view HouseholdsTable(households: List<Summary>) {
  live columns = [
    data_table.column("name", "Applicant", cell_class: "wrap", also_shows: ["address"]),
    data_table.column("waiting_since", "To review"),
    data_table.column("size", "People"),
    data_table.column("last_month", "Income up to"),
    data_table.column("period", "Best period"),
    data_table.column("yearly", "Yearly figure"),
    data_table.column("outcome", "Result", filter: true),
    data_table.column("help", "Help"),
  ]
  live table = data_table.table(households, it => it.id, @columns)

  <DataTable table={@table} label="Households" empty="Nobody has applied yet." cell={Cell}/>
}

view Cell(household: Summary, field: Text) {
  match field {
    "name" => {
      <a class="row-link" href="/caseload/{household.id}">{household.name}</a>
      <small class="muted under">{household.address}</small>
    }
    "waiting_since" => if household.waiting_since is some(since) {
      <span class="badge warning">
        "{month_count(household.waiting)}, since {locale.moment_date(since, :month_and_day)}"
      </span>
    }
    "size" => "{household.size}"
    "last_month" => "{short_month_name(household.last_month)}"
    "period" => "{household.period}"
    "yearly" => if household.yearly is some(yearly) { "{dollars(yearly)}" }
    "help" => if household.help is some(help) { <strong>{dollars(help)}</strong> }
    else => "{household.outcome}"
  }
}
