// The staff's list of accounts. For anyone else the query is refused, and they get the error page.
import fields
import icons { Icon }
import extra/data_table { DataTable }
import widgets/dialog
import widgets/menus
import ../../src/account
import ../../src/people { Person }
import ../../src/roles { Role }
import ./layout { Field, Shell }
import ./typed_text { isolated }

data Row { name: Text, email: Text, role: Text }
Row is fields.Fields

view PeopleScreen() at "/people" in Shell {
  live everyone = await Server.people.list()
  live is_admin = await Server.account.is_admin()
  live rows = @everyone.map(it => Row { name: it.name, email: it.email, role: it.role.name })
  live columns = [
    data_table.column("name", "Name"),
    data_table.column("email", "Email"),
    data_table.column("role", "Role", filter: true),
    data_table.actions_column("Changes"),
  ]
  live table = data_table.table(@rows, row => row.email, @columns)

  <title>"People"</title>
  <h1>"People"</h1>
  <DataTable table={@table} label="People">
    view cell(row, field) {
      person = @everyone.first_where(it => it.email == row.email) else return
      match field {
        "actions" => if person.may_change { <PersonMenu person={person} is_admin={@is_admin}/> }
        "role" => {
          "{row.role} "
          if person.is_invited { <span class="badge">"invited"</span> }
          if person.is_disabled { <span class="badge danger">"disabled"</span> }
        }
        else => "{@table.cell_text(row, field)}"
      }
    }
  </DataTable>
  <h2>"Invite someone"</h2>
  <InviteForm is_admin={@is_admin}/>
}

view InviteForm(is_admin: Bool) {
  <form
    class="card"
    on.submit={
      await Server.people.invite(form)
      form.reset()
    }
  >
    <Field label="Their name" name="name" required autocomplete="off"/>
    <Field label="Their email" name="email" type="email" required autocomplete="off"/>
    <label>
      "Their role"
      <select name="role">
        for role in Role.all.filter(it => is_admin or it is :applicant) key role {
          <option value={role}>{role.name}</option>
        }
      </select>
    </label>
    if is_admin {
      <p class="muted">"{powers(:caseworker)} {powers(:admin)}"</p>
    }
    <button class="primary">"Invite"</button>
  </form>
}

table powers(role: Role) -> Str {
  :applicant  => "An applicant sees only their own household."
  :caseworker => "A caseworker sees every household's income."
  :admin      => "An admin sees every household, sets the bands and the seasons, and can demote or disable you."
}

view PersonMenu(person: Person, is_admin: Bool) {
  <menus.Menu class="ghost icon" aria-label="Change {person.email}">
    view label() { <Icon name={icons.ellipsis}/> }
    for role in Role.all.filter(it => is_admin and it != person.role) key role {
      <menus.MenuItem on.click={give_role(person, role)}>"Make {role.name}"</menus.MenuItem>
    }
    <menus.MenuItem on.click={Server.people.set_disabled(person.id, not person.is_disabled)}>
      if person.is_disabled { "Enable" } else { "Disable" }
    </menus.MenuItem>
    if person.is_invited {
      <menus.MenuItem on.click={Server.people.withdraw(person.id)}>
        "Withdraw the invitation"
      </menus.MenuItem>
    }
  </menus.Menu>
}

// One slip here would show everyone's income to an applicant, so it asks first.
action give_role(person: Person, role: Role) {
  queue if running

  if await dialog.confirm(
    "Change the role of {isolated(person.email)} to {role.name}?",
    detail: powers(role),
    accept: "Change it",
  ) {
    await Server.people.set_role(person.id, role)
  }
}
