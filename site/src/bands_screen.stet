// The office's income bands, which everyone who is signed in can read.
import fields
import extra/data_table
import ../../share/bands { Band, band_name, listed_sizes }
import ../../src/account
import ../../src/office
import ./layout { Shell }
import ./welcome { HowItWorks }
import ./words { dollars, people_count }

view BandsScreen() at "/bands" in Shell {
  live saved = await Server.office.income_bands()
  live is_admin = await Server.account.is_admin()

  <title>"Income bands"</title>
  <header>
    <hgroup>
      <h1>"Income bands"</h1>
      <p>"Each limit is the highest yearly figure that's in the band."</p>
    </hgroup>
    if @is_admin {
      <a class="button primary" href="/bands/edit">"Set the bands"</a>
    }
  </header>
  if @saved.is_empty() {
    <p class="empty">"The office hasn't set its bands yet."</p>
  } else {
    <BandsTable saved={@saved}/>
  }
  <section>
    <h2>"How your band is chosen"</h2>
    <HowItWorks/>
  </section>
}

data BandRow { position: Size, name: Text }
BandRow is fields.Fields

view BandsTable(saved: List<Band>) {
  live rows =
    List.filled_by(saved.size, position => BandRow { position, name: band_name(position) })
  live table = data_table.table(@rows, row => row.name, columns())

  <data_table.Table table={@table} label="Income bands">
    view cell(row, field) {
      band = saved.get(row.position) else return
      match field {
        "name" => <strong>{row.name}</strong>
        "help" => <strong class="ember">{dollars(band.help)}</strong>
        "extra" => "+{dollars(band.per_extra_person)}"
        else => if field.to_int() is some(size) { "{dollars(band.limit(size))}" }
      }
    }
  </data_table.Table>
}

// A limit's column is named by its household size.
fn columns() -> List<data_table.Column> {
  var all: List<data_table.Column> = [data_table.column("name", "Band", sortable: false)]
  all.push(money_column("help", "Heating help"))
  for size in 1..=listed_sizes { all.push(money_column("{size}", people_count(size))) }
  all.push(money_column("extra", "Each extra person"))
  all
}

fn money_column(field: Str, label: Str) -> data_table.Column {
  data_table.column(field, label, numeric: true, has_data: false)
}
