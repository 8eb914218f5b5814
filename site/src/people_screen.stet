// The list of accounts. For a customer the query is refused, and they get the error page.
import fields
import icons { Icon }
import extra/data_table
import widgets/menus
import ../../src/account
import ../../src/people { Person }
import ../../src/roles { Role }
import ./layout { Described, Field, Shell }

view PeopleScreen() at "/people" in Shell {
  live everyone = await Server.people.list()
  live is_admin = await Server.account.is_admin()

  <title>"People"</title>
  <main class="flow">
    <h1>"People"</h1>
    <div class="columns">
      <div class="wide"><PeopleTable everyone={@everyone} is_admin={@is_admin}/></div>
      <div><InviteForm is_admin={@is_admin}/></div>
    </div>
  </main>
}

// A stand's saved role is a customer's, but here it has one of its own.
type ShownRole = customer | stand | clerk | admin

table shown_role(role: Role, is_stand: Bool) -> ShownRole {
  _         | true  => :stand
  :customer | false => :customer
  :clerk    | false => :clerk
  :admin    | false => :admin
}

// `status` is what the Role cell says. A search goes by that, and the order and the filter by
// `role`.
data Row { person: Person, role: ShownRole, status: Text }

Row is fields.Fields

fn row_of(person: Person) -> Row {
  role = shown_role(person.role, person.is_stand)
  var status: Text = role.name
  if person.is_invited { status += ", invited" }
  if person.is_disabled { status += ", disabled" }
  Row { person, role, status }
}

view PeopleTable(everyone: List<Person>, is_admin: Bool) {
  live rows = everyone.map(row_of)
  live columns = [
    data_table.column("person.name", "Name", cell_class: "wrap", also_shows: [
      "person.email", "status",
    ]),
    data_table.column("role", "Role", filter: true, cell_class: "card-top", searchable: false),
    data_table.actions_column("Actions"),
  ]
  live table = data_table.table(@rows, row => row.person.id, @columns, default_sort: "-role")

  <data_table.DataTable table={@table} label="Accounts">
    view cell(row, field) {
      match field {
        "person.name" => <Described title={row.person.name} detail={row.person.email}/>
        "role" => "{row.status}"
        else => if row.person.may_change { <PersonMenu person={row.person} is_admin={is_admin}/> }
      }
    }
  </data_table.DataTable>
}

type Change = role(Role) | stand(Bool) | disabled(Bool)

action change(id: Text, to: Change) {
  queue if running for id  // so that each press is a new write

  match to {
    :role(role) => await Server.people.set_role(id, role)
    :stand(is_stand) => await Server.people.set_stand(id, is_stand)
    :disabled(is_disabled) => await Server.people.set_disabled(id, is_disabled)
  }
}

view PersonMenu(person: Person, is_admin: Bool) {
  <menus.Menu class="ghost icon" aria-label="Actions for {person.email}">
    view label() { <Icon name={icons.ellipsis}/> }
    for role in Role.all.filter(it => is_admin and not person.is_stand and it != person.role)
        key role {
      <menus.MenuItem on.click={change(person.id, :role(role))}>"Make {role.name}"</menus.MenuItem>
    }
    if is_admin and person.role is :customer {
      <menus.MenuItem on.click={change(person.id, :stand(not person.is_stand))}>
        if person.is_stand { "Make customer" } else { "Make stand" }
      </menus.MenuItem>
    }
    <menus.MenuItem on.click={change(person.id, :disabled(not person.is_disabled))}>
      if person.is_disabled { "Enable" } else { "Disable" }
    </menus.MenuItem>
    if person.is_invited {
      <menus.MenuItem on.click={await Server.people.withdraw(person.id)}>
        "Withdraw the invitation"
      </menus.MenuItem>
    }
  </menus.Menu>
}

view InviteForm(is_admin: Bool) {
  var is_sent = false

  action invite(name: account.UserName, email: Text, role: Role) {
    queue if running  // so that each press is a new write

    @is_sent = false
    await Server.people.invite(name, email, role)
    @is_sent = true
  }

  // allow(form-timing): the handler waits for the action, which can't reach the form itself.
  <form
    class="card"
    on.submit={
      invite(form)
      await until not invite.running
      if @is_sent { form.reset() }
    }
  >
    <h2>"Invite someone"</h2>
    <Field label="Their name" name="name" required autocomplete="off"/>
    <Field label="Their email" name="email" type="email" required autocomplete="off"/>
    <label>
      "Their role"
      <select name="role">
        for role in Role.all.filter(it => is_admin or it is :customer) key role {
          <option value={role}>{role.name}</option>
        }
      </select>
    </label>
    if is_admin {
      <p class="hint">
        "A clerk can read every customer's reason. An admin can also demote or disable any other admin, including you."
      </p>
    }
    <button class="primary">"Invite"</button>
  </form>
}
