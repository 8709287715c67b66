// The organizers' list of everyone's account and manager.
import fields
import icons { Icon }
import extra/data_table { DataTable }
import widgets/dialog
import widgets/menus
import widgets/toasts
import ../../src/account
import ../../src/people { Person }
import ../../src/roles { Role }
import ./import_dialog { ImportDialog }
import ./layout { Shell }
import ./parts { Who }
import ./people_forms { InviteDialog, DetailsDialog, role_label }

data Row { id: Text, name: Text, email: Text, job_title: Text, manager: Text, role: Text }

Row is fields.Fields

fn Row.new(person: Person) -> Row {
  Row {
    id: person.id,
    name: person.name,
    email: person.email,
    job_title: person.details.job_title,
    manager: person.manager_name else "No manager",
    role: role_label(person.role),
  }
}

view PeopleScreen() at "/people" in Shell {
  live everyone = await Server.people.list()
  live is_admin = await Server.account.is_admin()
  live by_id = Map.of(@everyone, person => (person.id, person))
  live columns = [
    data_table.column("name", "Name", also_shows: ["email"]),
    data_table.column("job_title", "Job title"),
    data_table.column("manager", "Manager", filter: true),
    data_table.column("role", "Role", filter: true),
    data_table.actions_column("Actions"),
  ]
  live table = data_table.table(
    @everyone.map(person => Row(person)),
    row => row.id,
    @columns,
    default_sort: "name",
  )
  var is_inviting = false
  var is_importing = false
  var last_import = ""
  var edited_id: Text? = none

  <title>"People"</title>
  <header>
    <hgroup>
      <h1>"People"</h1>
      <p>"A person's manager approves their reviewers. If they have none, an organizer does."</p>
    </hgroup>
    <div class="row">
      <a class="button ghost" href="/people.csv" download="">
        <Icon name={icons.download}/>"Download the list"
      </a>
      <button on.click={(@is_importing, @last_import) = (true, "")}>
        <Icon name={icons.upload}/>"Import a list"
      </button>
      <button class="primary" on.click={@is_inviting = true}>"Invite someone"</button>
    </div>
  </header>
  if not @last_import.is_empty() { <p class="alert success" role="status">{@last_import}</p> }
  <DataTable table={@table} label="People">
    view cell(row, field) {
      person = @by_id.get(row.id) else return
      match field {
        "name" => <Who name={row.name} detail={row.email}/>
        "role" => <Standing person={person}/>
        "actions" => <PersonMenu
          person={person}
          is_admin={@is_admin}
          on.edit={@edited_id = row.id}
        />
        else => "{@table.cell_text(row, field)}"
      }
    }
  </DataTable>
  if @is_inviting {
    <InviteDialog is_admin={@is_admin} on.close={@is_inviting = false}/>
  }
  if @is_importing {
    <ImportDialog
      on.done={(@is_importing, @last_import) = (false, import_dialog.summary(value))}
      on.close={@is_importing = false}
    />
  }
  if @edited_id is some(id) and @by_id.get(id) is some(person) {
    <DetailsDialog person={person} everyone={@everyone} on.close={@edited_id = none}/>
  }
}

view Standing(person: Person) {
  <span>"{role_label(person.role)} "</span>
  if person.is_disabled {
    <span class="badge beside">"Disabled"</span>
  } else if person.is_invited {
    <span class="badge warning beside">"Invited"</span>
  }
}

fn set_disabled(person: Person, is_disabled: Bool) {
  detail =
    "They'll be signed out. Any form by them or about them that isn't filled in will be declined."
  if not is_disabled
      or await dialog.confirm(
        "Disable {person.name}?",
        detail: detail,
        accept: "Disable",
        is_destructive: true,
      ) {
    await Server.people.set_disabled(person.id, is_disabled)
  }
}

fn invite_again(person: Person) {
  await Server.people.invite_again(person.id)
  toasts.show("A new invitation is on its way to {person.name}.", kind: :success)
}

view PersonMenu(person: Person, is_admin: Bool, on.edit) {
  <menus.Menu class="ghost icon" aria-label="Change {person.name}">
    view label() { <Icon name={icons.ellipsis}/> }
    <menus.MenuItem on.click={on.edit()}>"Edit details"</menus.MenuItem>
    if person.may_change {
      if person.is_invited and not person.is_disabled {
        <menus.MenuItem on.click={await invite_again(person)}>"Invite again"</menus.MenuItem>
      }
      for role in Role.all.filter(it => is_admin and it != person.role) key role {
        <menus.MenuItem on.click={await Server.people.set_role(person.id, role)}>
          "Make {role_label(role).lower_ascii()}"
        </menus.MenuItem>
      }
      <menus.MenuItem on.click={await set_disabled(person, not person.is_disabled)}>
        if person.is_disabled { "Enable account" } else { "Disable account" }
      </menus.MenuItem>
      if person.is_invited {
        <menus.MenuItem on.click={await Server.people.withdraw(person.id)}>
          "Withdraw invitation"
        </menus.MenuItem>
      }
    }
  </menus.Menu>
}
