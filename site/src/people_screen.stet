// The staff's list of accounts. For anyone else the query is refused, and they get the error page.
import editing { Draft }
import fields
import icons { Icon }
import extra/data_table
import extra/data_table { DataTable }
import widgets/dialog
import widgets/menus
import widgets/toasts
import ../../src/account
import ../../src/people { Person }
import ../../src/roles { Role }
import ./layout { Field, Shell }

table role_label(role: Role) -> Str {
  :landowner  => "Landowner"
  :agent      => "Land agent"
  :supervisor => "Supervisor"
}

view PeopleScreen() at "/people" in Shell {
  live everyone = await Server.people.list()
  live me = await Server.account.me()
  var is_inviting = false

  <title>"People"</title>
  <main class="flow">
    <header>
      <hgroup>
        <h1>"People"</h1>
        <p>"Landowners see only their own gates. Land agents and supervisors see them all."</p>
      </hgroup>
      <button class="primary" on.click={@is_inviting = true}>
        <Icon name={icons.user_plus}/>"Invite someone"
      </button>
    </header>
    <PeopleTable everyone={@everyone} is_supervisor={@me.is_supervisor}/>
    if @is_inviting {
      <InviteDialog is_supervisor={@me.is_supervisor} on.close={@is_inviting = false}/>
    }
  </main>
}

// What the table sorts, searches and filters by.
data Row { id: Text, name: Text, email: Text, role: Text, status: Text }

Row is fields.Fields

fn row_for(person: Person) -> Row {
  status = if person.is_disabled {
    "Disabled"
  } else if person.is_invited {
    "Invited"
  } else {
    "Active"
  }

  Row {
    id: person.id,
    name: person.name,
    email: person.email,
    role: role_label(person.role),
    status,
  }
}

view PeopleTable(everyone: [Person], is_supervisor: Bool) {
  live columns = [
    data_table.column("name", "Name"),
    data_table.column("email", "Email"),
    data_table.column("role", "Role", filter: true),
    data_table.column("status", "Status", filter: true),
    data_table.actions_column("Actions"),
  ]
  live table =
    data_table.table(everyone.map(row_for), row => row.id, @columns, default_sort: "name")

  <DataTable table={@table} label="People">
    view cell(row, field) {
      if field != "actions" {
        "{@table.cell_text(row, field)}"
      } else if everyone.first_where(it => it.id == row.id) is some(person)
          and (person.may_change or is_supervisor) {
        <PersonMenu key={person.id} person={person} is_supervisor={is_supervisor}/>
      }
    }
  </DataTable>
}

view PersonMenu(person: Person, is_supervisor: Bool) {
  var is_renaming = false

  <menus.Menu class="ghost icon" aria-label="Change {person.email}">
    view label() { <Icon name={icons.ellipsis}/> }
    if is_supervisor {
      <menus.MenuItem on.click={@is_renaming = true}>"Rename"</menus.MenuItem>
    }
    if person.may_change {
      for role in Role.all if is_supervisor and role != person.role {
        <menus.MenuItem on.click={await Server.people.set_role(person.id, role)}>
          "Make {role_label(role).lower_ascii()}"
        </menus.MenuItem>
      }
      <menus.MenuItem
        on.click={await Server.people.set_disabled(person.id, not person.is_disabled)}
      >
        if person.is_disabled { "Enable" } else { "Disable" }
      </menus.MenuItem>
      if person.is_invited {
        <menus.MenuItem on.click={await Server.people.withdraw(person.id)}>
          "Withdraw invitation"
        </menus.MenuItem>
      }
    }
  </menus.Menu>
  if @is_renaming {
    <RenameDialog person={person} on.close={@is_renaming = false}/>
  }
}

view RenameDialog(person: Person, on.close) {
  var draft = Draft.of(person.name)

  <dialog.Dialog aria-label="Rename someone" on.close={on.close()}>
    <form
      edits={edit @draft}
      key={person.id}
      on.submit={
        await Server.people.rename(person.id, form)
        on.close()
      }
    >
      <h2>"Rename {person.email}"</h2>
      <Field label="Their name" value={edit @draft} required autofocus/>
      <footer>
        <button class="primary">"Save"</button>
        <button type="button" on.click={on.close()}>"Cancel"</button>
      </footer>
    </form>
  </dialog.Dialog>
}

view InviteDialog(is_supervisor: Bool, on.close) {
  <dialog.Dialog aria-label="Send an invitation" on.close={on.close()}>
    <form
      on.submit={
        await Server.people.invite(form)
        toasts.show("They've been sent a link for choosing a password.", kind: :success)
        on.close()
      }
    >
      <h2>"Send an invitation"</h2>
      <Field label="Their name" name="name" required autocomplete="off" autofocus/>
      <Field label="Their email" name="email" type="email" required autocomplete="off"/>
      <label>
        "Their role"
        <select name="role">
          for role in Role.all if is_supervisor or role is :landowner {
            <option value={role}>{role_label(role)}</option>
          }
        </select>
      </label>
      if is_supervisor {
        <p class="muted">"A supervisor can demote or disable any other, including you."</p>
      }
      <footer>
        <button class="primary">"Invite"</button>
        <button type="button" on.click={on.close()}>"Cancel"</button>
      </footer>
    </form>
  </dialog.Dialog>
}
