// The list of accounts. For a customer the query is refused, and they get the error page.
import icons { Icon }
import extra/data_table
import widgets/menus
import ../../src/account
import ../../src/people { Person }
import ../../src/roles { Role }
import ./layout { Described, Field, Shell }

view PeopleScreen() at "/people" in Shell {
  live everyone = await Server.people.list()
  live is_admin = await Server.account.is_admin()

  <title>"People"</title>
  <main class="flow">
    <h1>"People"</h1>
    <div class="columns">
      <div class="wide"><PeopleTable everyone={@everyone} is_admin={@is_admin}/></div>
      <div><InviteForm is_admin={@is_admin}/></div>
    </div>
  </main>
}

view PeopleTable(everyone: List<Person>, is_admin: Bool) {
  live columns = [
    data_table.column("name", "Name", cell_class: "wrap", also_shows: ["email"]),
    data_table.column("role", "Role", filter: true, cell_class: "card-top"),
    data_table.actions_column("Actions"),
  ]
  live table = data_table.table(everyone, person => person.id, @columns, default_sort: "-role")

  <data_table.DataTable table={@table} label="Accounts">
    view cell(person, field) {
      match field {
        "name" => <Described title={person.name} detail={person.email}/>
        "role" => {
          if person.is_stand { "stand" } else { "{person.role.name}" }
          if person.is_invited { ", invited" }
          if person.is_disabled { ", disabled" }
        }
        else => if person.may_change { <PersonMenu person={person} is_admin={is_admin}/> }
      }
    }
  </data_table.DataTable>
}

view PersonMenu(person: Person, is_admin: Bool) {
  <menus.Menu class="ghost icon" aria-label="Actions for {person.email}">
    view label() { <Icon name={icons.ellipsis}/> }
    for role in Role.all.filter(it => is_admin and not person.is_stand and it != person.role)
        key role {
      <menus.MenuItem on.click={await Server.people.set_role(person.id, role)}>
        "Make {role.name}"
      </menus.MenuItem>
    }
    if is_admin and person.role is :customer {
      <menus.MenuItem on.click={await Server.people.set_stand(person.id, not person.is_stand)}>
        if person.is_stand { "Make customer" } else { "Make stand" }
      </menus.MenuItem>
    }
    <menus.MenuItem on.click={await Server.people.set_disabled(person.id, not person.is_disabled)}>
      if person.is_disabled { "Enable" } else { "Disable" }
    </menus.MenuItem>
    if person.is_invited {
      <menus.MenuItem on.click={await Server.people.withdraw(person.id)}>
        "Withdraw the invitation"
      </menus.MenuItem>
    }
  </menus.Menu>
}

view InviteForm(is_admin: Bool) {
  <form
    class="card"
    on.submit={
      await Server.people.invite(form)
      form.reset()
    }
  >
    <h2>"Invite someone"</h2>
    <Field label="Their name" name="name" required autocomplete="off"/>
    <Field label="Their email" name="email" type="email" required autocomplete="off"/>
    <label>
      "Their role"
      <select name="role">
        for role in Role.all.filter(it => is_admin or it is :customer) key role {
          <option value={role}>{role.name}</option>
        }
      </select>
    </label>
    if is_admin {
      <p class="hint">
        "A clerk can read every customer's reason. An admin can also demote or disable any other admin, including you."
      </p>
    }
    <button class="primary">"Invite"</button>
  </form>
}
