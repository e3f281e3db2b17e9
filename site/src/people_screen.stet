// The guides' list of accounts. For a diver the query is refused, and they get the error page.
import icons { Icon }
import extra/data_table
import widgets/menus { Menu, MenuItem }
import /src/account
import /src/people { Person }
import /src/roles { Role }
import ./layout { Field, Shell }

view PeopleScreen() at "/people" in Shell {
  live everyone = await Server.people.list()
  live me = await Server.account.profile()
  live columns = [
    data_table.column("name", "Name"),
    data_table.column("email", "Email"),
    data_table.column("role", "Role", options: Role.all.map(role => data_table.FilterOption {
      value: role.name,
      label: role.label,
    })),
    data_table.actions_column("Actions"),
  ]
  live table =
    data_table.table(@everyone, person => person.id, @columns, default_sort: "-role,name")

  <title>"People"</title>
  <header>
    <hgroup>
      <h1>"People"</h1>
      <p>
        "Divers read the book. Guides propose signals and write briefings. The head guide approves."
      </p>
    </hgroup>
  </header>
  <data_table.DataTable table={@table} label="People">
    view cell(person, field) {
      match field {
        "role" => <RoleCell person={person}/>
        "actions" => <PersonMenu person={person} gives_roles={@me.is_head_guide}/>
        else => "{@table.cell_text(person, field)}"
      }
    }
  </data_table.DataTable>
  <section><h2>"Invite someone"</h2><InvitationForm gives_roles={@me.is_head_guide}/></section>
}

view RoleCell(person: Person) {
  "{person.role.label} "
  if person.is_invited { <span class="badge">"Invited"</span> }
  if person.is_disabled { <span class="badge danger">"Disabled"</span> }
}

view PersonMenu(person: Person, gives_roles: Bool) {
  if not person.may_change { return }
  <Menu class="ghost icon" aria-label="Manage {person.email}">
    view label() { <Icon name={icons.ellipsis}/> }
    for role in Role.all.filter(it => gives_roles and it != person.role) key role {
      <MenuItem on.click={await Server.people.set_role(person.id, role)}>
        "Make {role.label.lower_ascii()}"
      </MenuItem>
    }
    <MenuItem on.click={await Server.people.set_disabled(person.id, not person.is_disabled)}>
      if person.is_disabled { "Enable" } else { "Disable" }
    </MenuItem>
    if person.is_invited {
      <MenuItem on.click={await Server.people.withdraw(person.id)}>
        "Withdraw the invitation"
      </MenuItem>
    }
  </Menu>
}

view InvitationForm(gives_roles: Bool) {
  <form
    class="short-form"
    on.submit={
      await Server.people.invite(form)
      form.reset()
    }
  >
    <Field label="Their name" name="name" required autocomplete="off"/>
    <Field label="Their email" name="email" type="email" required autocomplete="off"/>
    <label>
      "Their role"
      <select name="role">
        for role in Role.all.filter(it => gives_roles or it is :diver) key role {
          <option value={role}>{role.label}</option>
        }
      </select>
    </label>
    if gives_roles {
      <p class="muted">"A head guide can demote or disable any other, including you."</p>
    }
    <button class="primary">"Invite"</button>
  </form>
}
