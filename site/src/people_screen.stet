// The officers' table of accounts. For anyone else the query is refused.
import icons { Icon }
import locale
import extra/data_table { DataTable }
import widgets/dialog
import widgets/menus { Menu, MenuItem }
import ../../src/account
import ../../src/people { Person }
import ../../src/roles { Role }
import ./layout { Field, Shell }

view PeopleScreen() at "/people" in Shell {
  live everyone = await Server.people.list()
  live me = await Server.account.me()
  live columns = [
    data_table.column("name", "Name", cell_class: "wrap", also_shows: ["email"]),
    data_table.column("role", "Role", filter: true),
    data_table.column("last_answered", "Last answered"),
    data_table.actions_column("Actions"),
  ]
  live table = data_table.table(@everyone, person => person.id, @columns, default_sort: "name")
  var is_inviting = false

  <title>"People"</title>
  <header>
    <hgroup>
      <h1>"People"</h1>
      <p>"You can see who is taking part. Their answers go into the crew's totals."</p>
    </hgroup>
    <button class="primary" on.click={@is_inviting = true}>
      <Icon name={icons.user_plus}/>
      "Invite someone"
    </button>
  </header>
  <DataTable table={@table} label="People">
    view cell(person, field) {
      match field {
        "name" => <div class="cell-lines">
          <span>{person.name}</span><small class="muted">{person.email}</small>
        </div>
        "role" => <RoleCell person={person}/>
        "last_answered" => "{person.last_answered.map(day => locale.date(day)) else "Never"}"
        else => if person.may_change { <PersonMenu person={person} is_admin={@me.is_admin}/> }
      }
    }
  </DataTable>
  if @is_inviting {
    <InviteDialog is_admin={@me.is_admin} on.close={@is_inviting = false}/>
  }
}

table label_of(role: Role) -> Str {
  :worker  => "Worker"
  :officer => "Officer"
  :admin   => "Admin"
}

view RoleCell(person: Person) {
  <span class="row">
    {label_of(person.role)}
    if person.is_invited { <span class="badge warning">"Invited"</span> }
    if person.is_disabled { <span class="badge">"Disabled"</span> }
  </span>
}

view PersonMenu(person: Person, is_admin: Bool) {
  <Menu class="ghost icon" aria-label="Change {person.email}">
    view label() { <Icon name={icons.ellipsis}/> }
    for role in Role.all.filter(it => is_admin and it != person.role) key role {
      <MenuItem on.click={Server.people.set_role(person.id, role)}>"Make {role.name}"</MenuItem>
    }
    <MenuItem on.click={Server.people.set_disabled(person.id, not person.is_disabled)}>
      if person.is_disabled { "Enable" } else { "Disable" }
    </MenuItem>
    if person.is_invited {
      <MenuItem on.click={Server.people.withdraw(person.id)}>"Cancel the invitation"</MenuItem>
    }
  </Menu>
}

// This stays open after each invitation, since a crew is invited in one sitting.
view InviteDialog(is_admin: Bool, on.close) {
  var is_sent = false

  <dialog.Dialog aria-label="Invitation" on.close={on.close()}>
    <form
      on.submit={
        @is_sent = false
        await Server.people.invite(form)
        form.reset()
        @is_sent = true
      }
    >
      <h2>"Invite someone"</h2>
      <Field label="Their name" name="name" required autocomplete="off"/>
      <Field label="Their email" name="email" type="email" required autocomplete="off"/>
      <label>
        "Their role"
        <select name="role">
          for role in Role.all.filter(it => is_admin or it is :worker) key role {
            <option value={role}>{label_of(role)}</option>
          }
        </select>
      </label>
      if is_admin {
        <p class="muted">"An admin can demote or disable any other admin, including you."</p>
      }
      <p role="status" class="success">
        if @is_sent { "Their link is on its way. You can invite someone else." }
      </p>
      <footer>
        <button type="button" on.click={on.close()}>"Done"</button>
        <button class="primary">"Invite"</button>
      </footer>
    </form>
  </dialog.Dialog>
}
