// The office's list of accounts. For anyone else the query is refused, and they get the error page.
import fields
import extra/data_table { DataTable }
import widgets/dialog
import widgets/toasts
import ../../src/account
import ../../src/people { Person }
import ../../src/roles { Role }
import ./layout { Field, Shell }

data Row { person: Person, role: Text, status: Text }

Row is fields.Fields

const columns = [
  data_table.column("person.name", "Name", also_shows: ["person.email"]),
  data_table.column("role", "Role", filter: true),
  data_table.column("status", "Status", filter: true),
  data_table.actions_column("Changes", width: 400),
]

// The cooperative calls its staff the office.
table role_name(role: Role) -> Str {
  :member => "member"
  :staff  => "office"
  :admin  => "admin"
}

fn row_for(person: Person) -> Row {
  status = if person.is_disabled {
    "disabled"
  } else if person.is_invited {
    "invited"
  } else {
    "active"
  }

  Row { person, role: role_name(person.role), status }
}

view PeopleScreen() at "/people" in Shell {
  live everyone = await Server.people.list()
  live is_admin = await Server.account.is_admin()
  live table = data_table.table(
    @everyone.map(row_for),
    row => row.person.id,
    columns,
    default_sort: "person.name",
  )
  var is_inviting = false

  <title>"People"</title>
  <header>
    <h1>"People"</h1>
    <button class="primary" on.click={@is_inviting = true}>"Invite someone"</button>
  </header>
  <DataTable table={@table} label="People">
    view cell(row, field) {
      match field {
        "person.name" => <div>{row.person.name}<small class="under">{row.person.email}</small></div>
        "actions" => if row.person.may_change {
          <Changes person={row.person} is_admin={@is_admin}/>
        }
        else => "{@table.cell_text(row, field)}"
      }
    }
  </DataTable>
  if @is_inviting {
    <InviteDialog is_admin={@is_admin} on.close={@is_inviting = false}/>
  }
}

view InviteDialog(is_admin: Bool, on.close) {
  <dialog.Dialog aria-label="Invitation" on.close={on.close()}>
    <h2>"Invite someone"</h2>
    <form
      on.submit={
        await Server.people.invite(form)
        toasts.show("The invitation is on its way.", kind: :success)
        await on.close()
      }
    >
      <Field label="Their name" name="name" required autocomplete="off"/>
      <Field label="Their email" name="email" type="email" required autocomplete="off"/>
      <label>
        "Their role"
        <select name="role">
          for role in Role.all.filter(it => is_admin or it is :member) key role {
            <option value={role}>{role_name(role)}</option>
          }
        </select>
      </label>
      if is_admin {
        <p class="muted">"An admin can demote or disable any other admin, including you."</p>
      }
      <footer>
        <button type="button" on.click={on.close()}>"Cancel"</button>
        <button class="primary">"Invite"</button>
      </footer>
    </form>
  </dialog.Dialog>
}

view Changes(person: Person, is_admin: Bool) {
  <div class="row changes">
    for role in Role.all.filter(it => is_admin and it != person.role) key role {
      <button
        class="small"
        aria-label="Make {person.email} {role_name(role)}"
        on.click={await Server.people.set_role(person.id, role)}
      >
        "Make {role_name(role)}"
      </button>
    }
    verb = if person.is_disabled { "Enable" } else { "Disable" }
    <button class="small" aria-label="{verb} {person.email}" on.click={await switch_access(person)}>
      {verb}
    </button>
    if person.is_invited {
      <button
        class="small"
        aria-label="Delete {person.email}"
        on.click={await Server.people.withdraw(person.id)}
      >
        "Delete"
      </button>
    }
  </div>
}

fn switch_access(person: Person) {
  detail = "They're signed out, their listing leaves the board, and any swap of theirs that isn't yet approved ends. You can then delete their listing, under Office and Listings."
  if person.is_disabled
      or await dialog.confirm(
        "Disable {person.name}?",
        detail: detail,
        accept: "Yes, disable",
        is_destructive: true,
      ) {
    await Server.people.set_disabled(person.id, not person.is_disabled)
  }
}
