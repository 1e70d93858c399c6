// The manager's list of accounts. For anyone else the query is refused.
import icons { Icon }
import extra/data_table { DataTable }
import widgets/menus
import ../../src/carriers
import ../../src/people { Person }
import ./layout { Shell }
import ./people_dialogs { InviteDialog, PositionDialog, report_withdrawn }

view PeopleScreen() at "/people" in Shell {
  live everyone = await Server.people.list()
  live all_carriers = await Server.carriers.list()
  live newcomers =
    @everyone.count(person => person.position.role is :newcomer and not person.is_disabled)
  var is_inviting = false
  var edited_id: Text? = none

  <title>"People"</title>
  <header>
    <h1>"People"</h1>
    <button class="primary" on.click={@is_inviting = true}>"Invite someone"</button>
  </header>
  if @newcomers > 0 {
    <p class="alert warning">
      "{@newcomers.with_noun("newcomer is", "newcomers are")} waiting for a role. Go by their email, since they choose their own name."
    </p>
  }
  <PeopleTable everyone={@everyone} on.edit={@edited_id = value}/>
  if @is_inviting {
    <InviteDialog choices={@all_carriers} on.close={@is_inviting = false}/>
  }
  if @everyone.first_where(person => @edited_id == person.id) is some(person) {
    <PositionDialog person={person} choices={@all_carriers} on.close={@edited_id = none}/>
  }
}

view PeopleTable(everyone: List<Person>, on.edit: Text) {
  live columns = [
    data_table.column("name", "Name"),
    data_table.column("email", "Email"),
    data_table.column("title", "Role or carrier", filter: true),
    data_table.actions_column("Actions"),
  ]
  live table = data_table.table(everyone, person => person.id, @columns, default_sort: "name")

  <DataTable table={@table} label="Accounts">
    view cell(person, field) {
      match field {
        "title" => <Title person={person}/>
        "actions" => if person.may_change {
          <PersonMenu person={person} on.edit={on.edit(person.id)}/>
        }
        else => "{@table.cell_text(person, field)}"
      }
    }
  </DataTable>
}

view Title(person: Person) {
  <span class="row title">
    <span class.warning={person.position.role is :newcomer}>{person.title}</span>
    if person.is_invited { <span class="badge">"Invited"</span> }
    if person.is_disabled { <span class="badge danger">"Disabled"</span> }
  </span>
}

view PersonMenu(person: Person, on.edit) {
  <menus.Menu class="ghost icon small" aria-label="Manage {person.email}">
    view label() { <Icon name={icons.ellipsis}/> }
    <menus.MenuItem on.click={on.edit()}>"Change role…"</menus.MenuItem>
    <menus.MenuItem
      on.click={report_withdrawn(
        await Server.people.set_disabled(person.id, not person.is_disabled)
      )}
    >
      if person.is_disabled { "Enable" } else { "Disable" }
    </menus.MenuItem>
    if person.is_invited {
      <menus.MenuItem on.click={Server.people.withdraw(person.id)}>
        "Withdraw the invitation"
      </menus.MenuItem>
    }
  </menus.Menu>
}
