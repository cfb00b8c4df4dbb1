// The office's income bands, which everyone who is signed in can read, and their changes, for
// staff.
import fields
import locale
import extra/data_table
import ../../share/bands { Band, band_name, listed_sizes }
import ../../src/account
import ../../src/office
import ./layout { Shell }
import ./welcome { HowItWorks }
import ./words { dollars, people_count }

view BandsScreen() at "/bands" in Shell {
  live saved = await Server.office.income_bands()
  live is_admin = await Server.account.is_admin()
  live is_staff = await Server.account.is_staff()

  <title>"Income bands"</title>
  <header>
    <hgroup>
      <h1>"Income bands"</h1>
      <p>"Each limit is the highest yearly figure that's in the band."</p>
    </hgroup>
    if @is_admin {
      <a class="button primary" href="/bands/edit">"Set the bands"</a>
    }
  </header>
  if @saved.is_empty() {
    <p class="empty">"The office hasn't set its bands yet."</p>
  } else {
    <BandsTable label="Income bands" before={@saved} after={@saved}/>
  }
  <section>
    <h2>"How your band is chosen"</h2>
    <HowItWorks/>
  </section>
  if @is_staff { <BandRecords/> }
}

pub const records_at_a_time = 10

view BandRecords() {
  var count = records_at_a_time
  live records = Server.office.band_records(@count)

  <section class="band-records">
    <h2>"Changes to the bands"</h2>
    if @records is some(records) {
      if records.is_empty() { <p class="empty">"No change has been recorded yet."</p> }
      for record in records {
        <article class="stack">
          <hgroup>
            <h3>
              <bdi>{record.who}</bdi>
              if record.before.is_empty() { " set the first bands" } else { " changed the bands" }
            </h3>
            <p>
              {locale.date_time(record.at)}
              if record.before.is_empty() { " · There were none before." }
            </p>
          </hgroup>
          <BandsTable label="Change {record.number}" before={record.before} after={record.after}/>
        </article>
      }
      if records.last() is some(oldest) and oldest.number > 1 {
        <button on.click={@count += records_at_a_time}>"Show older"</button>
      }
    }
  </section>
}

data BandRow { position: Size, name: Text }
BandRow is fields.Fields

// Marks each figure that differs. Bands are matched by their place, which is how people know them.
view BandsTable(label: Str, before: List<Band>, after: List<Band>) {
  live rows = List.filled_by(max(before.size, after.size), position => BandRow {
    position,
    name: band_name(position),
  })

  live table = data_table.table(@rows, row => row.name, columns())

  <data_table.Table table={@table} label={label}>
    view cell(row, field) {
      if field == "name" {
        <strong>{row.name}</strong>
        if row.position >= before.size { " "<span class="badge success">"Added"</span> }
        if row.position >= after.size { " "<span class="badge danger">"Removed"</span> }
      } else {
        <Figure
          is_help={field == "help"}
          was={figure(before, row.position, field)}
          now={figure(after, row.position, field)}
        />
      }
    }
  </data_table.Table>
}

pub view Figure(was: Text?, now: Text?, is_help: Bool = false) {
  if was != now {
    <span class="changed">
      if was is some(text) { <del><span class="sr-only">"was "</span>{text}</del> }
      if now is some(text) { <ins><span class="sr-only">" now "</span>{text}</ins> }
    </span>
  } else if now is some(text) {
    if is_help { <strong class="ember">{text}</strong> } else { "{text}" }
  }
}

fn figure(saved: [Band], position: Size, field: Str) -> Text? {
  band = try saved.get(position)
  match field {
    "help" => dollars(band.help)
    "extra" => "+{dollars(band.per_extra_person)}"
    else => dollars(band.limit(try field.to_int()))
  }
}

// A limit's column is named by its household size.
fn columns() -> List<data_table.Column> {
  var all: List<data_table.Column> = [data_table.column("name", "Band", sortable: false)]
  all.push(money_column("help", "Heating help"))
  for size in 1..=listed_sizes { all.push(money_column("{size}", people_count(size))) }
  all.push(money_column("extra", "Each extra person"))
  all
}

fn money_column(field: Str, label: Str) -> data_table.Column {
  data_table.column(field, label, numeric: true, has_data: false)
}
