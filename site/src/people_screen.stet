// The admins' list of accounts.
import calls
import fields
import icons { Icon }
import extra/data_table { DataTable }
import widgets/dialog
import widgets/menus
import widgets/toasts
import ../../src/departments { ManagedDepartment }
import ../../src/people { Person, SeenRole }
import ../../src/roles { Role }
import ./admin_lists { AdminLists }
import ./layout { Field, NeedsServer, Shell }

table role_label(role: Role) -> Str {
  :reader     => "Reader"
  :technician => "Technical staff"
  :admin      => "Admin"
}

data PersonRow { person: Person, role: Text, edits: Text, status: Text }

PersonRow is fields.Fields

fn PersonRow.new(person: Person, all: [ManagedDepartment]) -> PersonRow {
  status = if person.is_disabled {
    "Disabled"
  } else if person.is_invited {
    "Invited"
  } else {
    "Active"
  }

  edits = all.filter(it => it.details.editors.has(person.id)).map(it => Text(it.details.name))
  PersonRow { person, role: role_label(person.role), edits: edits.join(", "), status }
}

view PeopleScreen() at "/people" in Shell {
  <NeedsServer name="People"><AdminLists screen={PeoplePage}/></NeedsServer>
}

view PeoplePage(everyone: List<Person>, all_departments: List<ManagedDepartment>) {
  live rows = everyone.map(person => PersonRow(person, all_departments))
  live columns = [
    data_table.column("person.name", "Name"),
    data_table.column("person.email", "Email"),
    data_table.column("role", "Role", filter: true),
    data_table.column("edits", "Editor of", cell_class: "wrap"),
    data_table.column("status", "Status", filter: true),
    data_table.actions_column("Actions"),
  ]
  live table = data_table.table(@rows, row => row.person.id, @columns, default_sort: "person.name")
  var is_inviting = false

  <title>"People"</title>
  <main class="flow">
    <header>
      <hgroup>
        <h1>"People"</h1>
        <p>"Everyone here can read the binder. Editors are chosen under Departments."</p>
      </hgroup>
      <button class="primary" on.click={@is_inviting = true}>
        <Icon name={icons.user_plus}/>
        "Invite someone"
      </button>
    </header>
    <DataTable table={@table} label="People">
      view cell(row, field) {
        match field {
          "actions" => if row.person.may_change { <PersonMenu person={row.person}/> }
          else => "{@table.cell_text(row, field)}"
        }
      }
    </DataTable>
    if @is_inviting { <InviteDialog on.close={@is_inviting = false}/> }
  </main>
}

view PersonMenu(person: Person) {
  live decision = calls.deciding_on(SeenRole { id: person.id, role: person.role })

  <menus.Menu class="ghost icon" aria-label="Change {person.email}">
    view label() { <Icon name={icons.ellipsis}/> }
    for role in Role.all key role {
      <menus.RadioItem
        checked={role == person.role}
        on.click={await Server.people.set_role(@decision.seen, role)}
      >
        {role_label(role)}
      </menus.RadioItem>
    }
    <hr/>
    // As a single item, another admin's change would reverse its meaning while it had the focus.
    if person.is_disabled {
      <menus.MenuItem on.click={await Server.people.set_disabled(person.id, false)}>
        "Enable account"
      </menus.MenuItem>
    } else {
      <menus.MenuItem on.click={await Server.people.set_disabled(person.id, true)}>
        "Disable account"
      </menus.MenuItem>
    }
    if person.is_invited {
      <menus.MenuItem on.click={await Server.people.withdraw(person.id)}>
        "Withdraw invitation"
      </menus.MenuItem>
    }
  </menus.Menu>
}

view InviteDialog(on.close) {
  <dialog.Dialog aria-label="Invite someone" on.close={on.close()}>
    <form
      on.submit={
        await Server.people.invite(form)
        toasts.show("The invitation is on its way.", kind: :success)
        on.close()
      }
    >
      <h2>"Invite someone"</h2>
      <Field label="Their name" name="name" required autocomplete="off" autofocus/>
      <Field label="Their email" name="email" type="email" required autocomplete="off"/>
      <label>
        "Their role"
        <select name="role">
          for role in Role.all key role { <option value={role}>{role_label(role)}</option> }
        </select>
      </label>
      <p class="muted">"An admin can demote or disable any other admin, including you."</p>
      <footer>
        <button type="button" on.click={on.close()}>"Cancel"</button>
        <button class="primary">"Invite"</button>
      </footer>
    </form>
  </dialog.Dialog>
}
