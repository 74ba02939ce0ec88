// The coordinator's list of accounts. For anyone else the query is refused, and they get the error
// page.
import fields
import icons { Icon }
import extra/data_table
import widgets/dialog
import widgets/menus
import ../../src/people { Person }
import ../../src/roles { Role }
import ./invite_dialog { InviteDialog }
import ./role_words { role_summary, role_title }
import ./shell { Shell }

// The table sorts and searches by the words that it shows.
data PersonRow { person: Person, role: Text, status: Text }

PersonRow is fields.Fields

fn row_for(person: Person) -> PersonRow {
  status = if person.is_disabled {
    "Disabled"
  } else if person.is_invited {
    "Invited"
  } else {
    "Active"
  }

  PersonRow { person, role: role_title(person.role), status }
}

view PeopleScreen() at "/people" in Shell {
  live everyone = await Server.people.list()
  live columns = [
    data_table.column("person.name", "Name"),
    data_table.column("person.email", "Email", cell_class: "wrap"),
    data_table.column("role", "Role"),
    data_table.column("status", "Status"),
    data_table.actions_column("Change"),
  ]
  live table = data_table.table(
    @everyone.map(row_for),
    row => row.person.id,
    @columns,
    default_sort: "person.name",
  )
  var is_inviting = false

  <title>"People"</title>
  <header>
    <hgroup>
      <h1>"People"</h1>
      <p>
        "Only the people you invite can sign in. If someone leaves, disable them, and their reports stay."
      </p>
    </hgroup>
    <div class="row">
      <data_table.Search table={@table}/>
      <button class="primary" on.click={@is_inviting = true}>
        <Icon name={icons.user_plus}/>"Invite someone"
      </button>
    </div>
  </header>
  if @is_inviting { <InviteDialog on.close={@is_inviting = false}/> }
  <data_table.Table table={@table} label="People">
    view cell(row, field) {
      match field {
        "status" => <span
          class="status"
          class.success={not row.person.is_disabled and not row.person.is_invited}
        >
          {row.status}
        </span>
        "actions" => if row.person.may_change { <PersonMenu person={row.person}/> }
        else => "{@table.cell_text(row, field)}"
      }
    }
  </data_table.Table>
  <data_table.Footer table={@table}/>
}

view PersonMenu(person: Person) {
  action give_role(role: Role) {
    skip if running

    question = "Make {person.name} {with_article(role)}?"
    if await dialog.confirm(question, detail: role_summary(role), accept: "Change role") {
      await Server.people.set_role(person.id, role)
    }
  }

  <menus.Menu class="ghost icon small" aria-label="Change {person.email}">
    view label() { <Icon name={icons.ellipsis}/> }
    for role in Role.all if role != person.role key role {
      <menus.MenuItem on.click={give_role(role)}>"Make {with_article(role)}"</menus.MenuItem>
    }
    <menus.MenuItem on.click={Server.people.set_disabled(person.id, not person.is_disabled)}>
      if person.is_disabled { "Enable" } else { "Disable" }
    </menus.MenuItem>
    if person.is_invited {
      <menus.MenuItem on.click={Server.people.withdraw(person.id)}>
        "Withdraw the invitation"
      </menus.MenuItem>
    }
  </menus.Menu>
}

fn with_article(role: Role) -> Text {
  "{if role is :worker { "an" } else { "a" }} {role_title(role).lower_ascii()}"
}
