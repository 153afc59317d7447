// The officers' table of accounts. For anyone else the query is refused.
import editing { Draft }
import icons { Icon }
import locale
import extra/data_table { DataTable, FilterOption }
import widgets/dialog
import widgets/menus { Menu, MenuItem }
import ../../share/stand_in { StandIn }
import ../../src/account
import ../../src/area { Area }
import ../../src/areas
import ../../src/people { Person }
import ../../src/roles { Role }
import ./area_parts { AreaPicker, names_of }
import ./layout { Field, Shell }

view PeopleScreen() at "/people" in Shell {
  live everyone = await Server.people.list()
  live me = await Server.account.me()
  live all_areas = await Server.areas.list()
  live area_options = @all_areas.map(it => FilterOption { value: it.id, label: it.name })
  live columns = [
    data_table.column("name", "Name", cell_class: "wrap", also_shows: ["email"]),
    data_table.column("role", "Role", filter: true),
    data_table.column("last_answered", "Last answered"),
    data_table.column(
      "area_ids",
      "Areas",
      sortable: false,
      options: @area_options,
      cell_class: "wrap",
      searchable: false,
    ),
    data_table.actions_column("Actions"),
  ]
  live table = data_table.table(@everyone, person => person.id, @columns, default_sort: "name")
  var is_inviting = false
  var placing_id: Text? = none

  <title>"People"</title>
  <header>
    <hgroup>
      <h1>"People"</h1>
      <p>"You can see who is taking part. Their answers go into the crew's totals."</p>
    </hgroup>
    <button class="primary" on.click={@is_inviting = true}>
      <Icon name={icons.user_plus}/>
      "Invite someone"
    </button>
  </header>
  <DataTable table={@table} label="People">
    view cell(person, field) {
      match field {
        "name" => <div class="cell-lines">
          <span>{person.name}</span><small class="muted">{person.email}</small>
        </div>
        "role" => <RoleCell person={person}/>
        "last_answered" => "{person.last_answered.map(day => locale.date(day)) else "Never"}"
        "area_ids" => if person.area_ids.is_empty() {
          <span class="muted">{StandIn.no_area.label}</span>
        } else {
          "{names_of(@all_areas, person.area_ids)}"
        }
        else => <PersonMenu
          person={person}
          is_admin={@me.is_admin}
          on.place={@placing_id = person.id}
        />
      }
    }
  </DataTable>
  if @is_inviting {
    <InviteDialog all_areas={@all_areas} is_admin={@me.is_admin} on.close={@is_inviting = false}/>
  }
  if @everyone.first_where(it => it.id == @placing_id) is some(person) {
    <AreasDialog person={person} all_areas={@all_areas} on.close={@placing_id = none}/>
  }
}

table label_of(role: Role) -> Str {
  :worker  => "Worker"
  :officer => "Officer"
  :admin   => "Admin"
}

view RoleCell(person: Person) {
  <span class="row">
    {label_of(person.role)}
    if person.is_invited { <span class="badge warning">"Invited"</span> }
    if person.is_disabled { <span class="badge">"Disabled"</span> }
  </span>
}

view PersonMenu(person: Person, is_admin: Bool, on.place) {
  <Menu class="ghost icon" aria-label="Change {person.email}">
    view label() { <Icon name={icons.ellipsis}/> }
    <MenuItem on.click={on.place()}>"Set work areas"</MenuItem>
    if person.may_change {
      for role in Role.all.filter(it => is_admin and it != person.role) key role {
        <MenuItem on.click={Server.people.set_role(person.id, role)}>"Make {role.name}"</MenuItem>
      }
      <MenuItem on.click={Server.people.set_disabled(person.id, not person.is_disabled)}>
        if person.is_disabled { "Enable" } else { "Disable" }
      </MenuItem>
      if person.is_invited {
        <MenuItem on.click={Server.people.cancel_invitation(person.id)}>
          "Cancel the invitation"
        </MenuItem>
      }
    }
  </Menu>
}

view AreasField(edit area_ids: Draft<List<Text>>, all_areas: List<Area>) {
  <div>
    <AreaPicker
      all_areas={all_areas}
      ids={@area_ids.value() else []}
      form-part={edit @area_ids}
      on.choose={@area_ids.set(value)}
    />
    <small class="muted">"Someone with no area gets every lesson."</small>
  </div>
}

view AreasDialog(person: Person, all_areas: List<Area>, on.close) {
  var draft = Draft.of(person.area_ids)

  <dialog.Dialog aria-label="Their work areas" on.close={on.close()}>
    <form
      edits={edit @draft}
      key={person.id}
      on.submit={
        await Server.people.set_areas(person.id, form)
        await on.close()
      }
    >
      <hgroup><h2>"Where {person.name} works"</h2><p>{person.email}</p></hgroup>
      <AreasField area_ids={edit @draft} all_areas={all_areas}/>
      <footer>
        <button type="button" on.click={on.close()}>"Cancel"</button>
        <button class="primary">"Save"</button>
      </footer>
    </form>
  </dialog.Dialog>
}

// This stays open after each invitation, since a crew is invited in one sitting.
view InviteDialog(all_areas: List<Area>, is_admin: Bool, on.close) {
  var is_sent = false
  var area_ids = Draft<List<Text>>.blank()

  <dialog.Dialog aria-label="Invitation" on.close={on.close()}>
    <form
      edits={edit @area_ids}
      key={1}
      on.submit={
        @is_sent = false
        await Server.people.invite(form)
        form.reset()
        @is_sent = true
      }
    >
      <h2>"Invite someone"</h2>
      <Field label="Their name" name="name" required autocomplete="off"/>
      <Field label="Their email" name="email" type="email" required autocomplete="off"/>
      <label>
        "Their role"
        <select name="role">
          for role in Role.all.filter(it => is_admin or it is :worker) key role {
            <option value={role}>{label_of(role)}</option>
          }
        </select>
      </label>
      if is_admin {
        <p class="muted">"An admin can demote or disable any other admin, including you."</p>
      }
      <AreasField area_ids={edit @area_ids} all_areas={all_areas}/>
      <p role="status" class="success">
        if @is_sent { "Their link is on its way. You can invite someone else." }
      </p>
      <footer>
        <button type="button" on.click={on.close()}>"Done"</button>
        <button class="primary">"Invite"</button>
      </footer>
    </form>
  </dialog.Dialog>
}
