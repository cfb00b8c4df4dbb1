// The office's income bands, which everyone who is signed in can read, and their changes, for
// staff.
import fields
import extra/data_table
import ../../share/bands { Band, band_name, listed_sizes }
import ../../src/account
import ../../src/office
import ./change_records { ChangeRecord, ChangeRecords, Figure, records_at_a_time }
import ./layout { Shell }
import ./welcome { HowItWorks }
import ./words { dollars, people_count }

view BandsScreen() at "/bands" in Shell {
  live saved = await Server.office.income_bands()
  live is_admin = await Server.account.is_admin()
  live is_staff = await Server.account.is_staff()

  <title>"Income bands"</title>
  <header>
    <hgroup>
      <h1>"Income bands"</h1>
      <p>"Each limit is the highest yearly figure that's in the band."</p>
    </hgroup>
    if @is_admin {
      <a class="button primary" href="/bands/edit">"Set the bands"</a>
    }
  </header>
  if @saved.is_empty() {
    <p class="empty">"The office hasn't set its bands yet."</p>
  } else {
    <BandsTable label="Income bands" before={@saved} after={@saved}/>
  }
  <section>
    <h2>"How your band is chosen"</h2>
    <HowItWorks/>
  </section>
  if @is_staff { <BandRecords/> }
}

view BandRecords() {
  var count = records_at_a_time
  live records = Server.office.band_records(@count)

  <ChangeRecords
    class="band-records"
    title="Changes to the bands"
    numbers={@records?.map(it => it.number)}
    count={edit @count}
  >
    for record in @records else [] {
      is_first = record.before.is_empty()
      <ChangeRecord
        who={record.who}
        did={if is_first { "set the first bands" } else { "changed the bands" }}
        at={record.at}
        remark={if is_first { "There were none before." } else { none }}
      >
        <BandsTable label="Change {record.number}" before={record.before} after={record.after}/>
      </ChangeRecord>
    }
  </ChangeRecords>
}

data BandRow { position: Size, name: Text }
BandRow is fields.Fields

// Marks each figure that differs. Bands are matched by their place, which is how people know them.
view BandsTable(label: Str, before: List<Band>, after: List<Band>) {
  live rows = List.filled_by(max(before.size, after.size), position => BandRow {
    position,
    name: band_name(position),
  })

  live table = data_table.table(@rows, row => row.name, columns())

  <data_table.Table table={@table} label={label}>
    view cell(row, field) {
      if field == "name" {
        <strong>{row.name}</strong>
        if row.position >= before.size { " "<span class="badge success">"Added"</span> }
        if row.position >= after.size { " "<span class="badge danger">"Removed"</span> }
      } else {
        <Figure
          is_help={field == "help"}
          was={figure(before, row.position, field)}
          now={figure(after, row.position, field)}
        />
      }
    }
  </data_table.Table>
}

fn figure(saved: [Band], position: Size, field: Str) -> Text? {
  band = try saved.get(position)
  match field {
    "help" => dollars(band.help)
    "extra" => "+{dollars(band.per_extra_person)}"
    else => dollars(band.limit(try field.to_int()))
  }
}

// A limit's column is named by its household size.
fn columns() -> List<data_table.Column> {
  var all: List<data_table.Column> = [data_table.column("name", "Band", sortable: false)]
  all.push(money_column("help", "Heating help"))
  for size in 1..=listed_sizes { all.push(money_column("{size}", people_count(size))) }
  all.push(money_column("extra", "Each extra person"))
  all
}

fn money_column(field: Str, label: Str) -> data_table.Column {
  data_table.column(field, label, numeric: true, has_data: false)
}
