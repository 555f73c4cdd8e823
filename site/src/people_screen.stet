// The clerks' list of accounts. For anyone else the query is refused, and they get the error page.
import icons { Icon }
import extra/data_table
import widgets/menus { Menu, MenuItem }
import widgets/toasts
import ../../share/names
import ../../src/account
import ../../src/people { Person }
import ../../src/roles { Role }
import ./layout { Field, Shell }

view PeopleScreen() at "/people" in Shell {
  live everyone = await Server.people.list()
  live is_admin = await Server.account.is_admin()

  <title>"People"</title>
  <header>
    <hgroup>
      <h1>"People"</h1>
      <p>"Clerks set out cases, and can seat anyone here on a panel."</p>
    </hgroup>
  </header>
  <div class="with-aside">
    <PeopleTable everyone={@everyone}/>
    <InviteForm is_admin={@is_admin}/>
  </div>
}

table role_label(role: Role) -> Str {
  :judge => "Judge"
  :clerk => "Clerk"
  :admin => "Admin"
}

view PeopleTable(everyone: List<Person>) {
  live columns = [
    data_table.column("name", "Name"),
    data_table.column("email", "Email"),
    data_table.column("role", "Role"),
    data_table.actions_column("Changes"),
  ]
  live table = data_table.table(everyone, person => person.id, @columns, default_sort: "name")

  <div class="stack">
    <data_table.Search table={@table}/>
    <data_table.Table table={@table} label="People">
      view cell(person, field) {
        match field {
          "name" => "{names.alone(person.name)}"
          "role" => <RoleBadges person={person}/>
          "actions" => if person.may_change { <PersonMenu person={person}/> }
          else => "{@table.cell_text(person, field)}"
        }
      }
    </data_table.Table>
    <data_table.Footer table={@table}/>
  </div>
}

view RoleBadges(person: Person) {
  <span class="badge" class.primary={person.role is not :judge}>{role_label(person.role)}</span>
  if person.is_invited { <small class="muted">" Invited"</small> }
  if person.is_disabled { <small class="danger">" Disabled"</small> }
}

view PersonMenu(person: Person) {
  <Menu class="ghost icon small" aria-label="Change {person.email}">
    view label() { <Icon name={icons.ellipsis}/> }
    for role in Role.all.filter(it => it != person.role) key role {
      <MenuItem on.click={await Server.people.set_role(person.id, role)}>
        "Make {role.name}"
      </MenuItem>
    }
    <MenuItem on.click={await Server.people.set_disabled(person.id, not person.is_disabled)}>
      if person.is_disabled { "Enable" } else { "Disable" }
    </MenuItem>
    if person.is_invited {
      <MenuItem on.click={await Server.people.withdraw(person.id)}>"Withdraw invitation"</MenuItem>
    }
  </Menu>
}

view InviteForm(is_admin: Bool) {
  <form
    class="card"
    on.submit={
      await Server.people.invite(form)
      form.reset()
      toasts.show("Their invitation is on its way.", kind: :success)
    }
  >
    <h2>"Invite someone"</h2>
    <Field label="Their name" name="name" required autocomplete="off"/>
    <Field label="Their email" name="email" type="email" required autocomplete="off"/>
    <label>
      "Their role"
      <select name="role">
        for role in Role.all.filter(it => is_admin or it is :judge) key role {
          <option value={role}>{role_label(role)}</option>
        }
      </select>
    </label>
    if is_admin {
      <p class="muted">"An admin can demote or disable any other admin, including you."</p>
    }
    <button class="primary">"Invite"</button>
  </form>
}
