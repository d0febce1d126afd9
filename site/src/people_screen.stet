// The editors' list of accounts. For anyone else the query is refused, and they get the error page.
import icons { Icon }
import extra/data_table { DataTable }
import widgets/menus
import ../../src/account
import ../../src/languages
import ../../src/people { Person }
import ./layout { Heading, Layout }
import ./people_forms { InviteDialog, JobDialog }

view PeopleScreen() at "/people" in Layout {
  live everyone = await Server.people.list()
  live choices = await Server.languages.list()
  live me = await Server.account.signed_in_as()
  live is_admin = @me.role is :admin
  live columns = [
    data_table.column("name", "Name", also_shows: ["email"]),
    data_table.column("job.role", "Role", filter: true),
    data_table.column("language_names", "Languages", cell_class: "wrap"),
    data_table.actions_column("Actions"),
  ]
  live table = data_table.table(@everyone, person => person.id, @columns, default_sort: "name")
  var is_inviting = false
  var edited_id = ""

  <Heading title="People">
    "Each language needs a translator, and a checker who hasn't read the English."
    view buttons() {
      <button class="primary" on.click={@is_inviting = true}>
        <Icon name={icons.user_plus}/>"Invite someone"
      </button>
    }
  </Heading>
  <DataTable table={@table} label="Team">
    view cell(person, field) {
      match field {
        "name" => <NameCell person={person}/>
        "job.role" => "{person.job.role.label}"
        "actions" => if person.may_change {
          <PersonMenu person={person} on.edit_job={@edited_id = person.id}/>
        }
        else => "{@table.cell_text(person, field)}"
      }
    }
  </DataTable>
  if @is_inviting {
    <InviteDialog choices={@choices} is_admin={@is_admin} on.close={@is_inviting = false}/>
  }
  if @everyone.first_where(it => it.id == @edited_id) is some(person) {
    <JobDialog person={person} choices={@choices} is_admin={@is_admin} on.close={@edited_id = ""}/>
  }
}

view NameCell(person: Person) {
  <div class="titled">
    <strong>
      {person.name}
      if person.is_invited { " " <span class="badge">"Invited"</span> }
      if person.is_disabled { " " <span class="badge danger">"Disabled"</span> }
    </strong>
    <small class="muted">{person.email}</small>
  </div>
}

view PersonMenu(person: Person, on.edit_job) {
  <menus.Menu aria-label="Change {person.name}" class="ghost icon">
    view label() { <Icon name={icons.ellipsis}/> }
    <menus.MenuItem on.click={on.edit_job()}>"Role and languages"</menus.MenuItem>
    <menus.MenuItem on.click={Server.people.set_disabled(person.id, not person.is_disabled)}>
      if person.is_disabled { "Enable account" } else { "Disable account" }
    </menus.MenuItem>
    if person.is_invited {
      <menus.MenuItem on.click={Server.people.withdraw(person.id)}>
        "Withdraw invitation"
      </menus.MenuItem>
    }
  </menus.Menu>
}
