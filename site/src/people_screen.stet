// The coordinator's list of accounts. For anyone else the query is refused, and they get the error
// page.
import fields
import icons { Icon }
import extra/data_table
import widgets/dialog
import widgets/menus
import widgets/toasts
import ../../share/shelter { Shelter }
import ../../src/people { Person }
import ../../src/roles { Role }
import ../../src/shelters
import ./assignment_dialog { AssignmentDialog }
import ./invite_dialog { InviteDialog }
import ./role_words { role_summary, role_title }
import ./shell { Shell }
import ./shelter_views { label_of }

// The table sorts and searches by the words that it shows.
data PersonRow { person: Person, role: Text, shelter: Text, status: Text }

PersonRow is fields.Fields

fn row_for(person: Person, listed: [Shelter]) -> PersonRow {
  status = if person.is_disabled {
    "Disabled"
  } else if person.is_invited {
    "Invited"
  } else {
    "Active"
  }

  theirs = listed.first_where(it => it.id == person.shelter).map(it => label_of(it))
  PersonRow { person, role: role_title(person.role), shelter: theirs else "", status }
}

view PeopleScreen() at "/people" in Shell {
  live everyone = await Server.people.list()
  live all_shelters = await Server.shelters.list()
  live has_shelters = not @all_shelters.is_empty()
  live assigned = @everyone.first_where(it => it.id == @assigned_id)
  live columns = [
    data_table.column("person.name", "Name", cell_class: "person"),
    data_table.column("person.email", "Email", cell_class: "wrap"),
    data_table.column("role", "Role"),
    data_table.column("shelter", "Shelter", cell_class: "wrap"),
    data_table.column("status", "Status"),
    data_table.actions_column("Change"),
  ].filter(it => it.field != "shelter" or @has_shelters)
  live table = data_table.table(
    @everyone.map(person => row_for(person, @all_shelters)),
    row => row.person.id,
    @columns,
    default_sort: "person.name",
  )
  var is_inviting = false
  var assigned_id: Text? = none

  <title>"People"</title>
  <header>
    <hgroup>
      <h1>"People"</h1>
      <p>
        "Only the people you invite can sign in. If someone leaves, disable them, and their reports stay."
      </p>
    </hgroup>
    <div class="row">
      <data_table.Search table={@table}/>
      <button class="primary" on.click={@is_inviting = true}>
        <Icon name={icons.user_plus}/>"Invite someone"
      </button>
    </div>
  </header>
  if @is_inviting {
    <InviteDialog shelters={@all_shelters} on.close={@is_inviting = false}/>
  }
  if @assigned is some(manager) {
    <AssignmentDialog manager={manager} shelters={@all_shelters} on.close={@assigned_id = none}/>
  }
  <data_table.Table table={@table} label="People">
    view cell(row, field) {
      match field {
        "status" => <span
          class="status"
          class.success={not row.person.is_disabled and not row.person.is_invited}
        >
          {row.status}
        </span>
        "actions" => if row.person.may_change {
          <PersonMenu
            person={row.person}
            has_shelters={@has_shelters}
            on.assign={@assigned_id = row.person.id}
          />
        }
        else => "{@table.cell_text(row, field)}"
      }
    }
  </data_table.Table>
  <data_table.Footer table={@table}/>
}

view PersonMenu(person: Person, has_shelters: Bool, on.assign) {
  action give_role(role: Role) {
    skip if running

    question = "Make {person.name} {with_article(role)}?"
    if await dialog.confirm(question, detail: role_summary(role), accept: "Change role") {
      tell_of_withdrawals(person.name, await Server.people.set_role(person.id, role))
    }
  }

  action set_disabled(is_disabled: Bool) {
    queue if running

    tell_of_withdrawals(person.name, await Server.people.set_disabled(person.id, is_disabled))
  }

  <menus.Menu class="ghost icon small" aria-label="Change {person.email}">
    view label() { <Icon name={icons.ellipsis}/> }
    if has_shelters and person.role is :manager {
      <menus.MenuItem on.click={on.assign()}>"Choose their shelter"</menus.MenuItem>
    }
    for role in Role.all if role != person.role key role {
      <menus.MenuItem on.click={give_role(role)}>"Make {with_article(role)}"</menus.MenuItem>
    }
    <menus.MenuItem on.click={set_disabled(not person.is_disabled)}>
      if person.is_disabled { "Enable" } else { "Disable" }
    </menus.MenuItem>
    if person.is_invited {
      <menus.MenuItem on.click={Server.people.withdraw(person.id)}>
        "Withdraw the invitation"
      </menus.MenuItem>
    }
  </menus.Menu>
}

// This stays until it's dismissed, since some of those people may need inviting again.
fn tell_of_withdrawals(sender: Str, addresses: [Text]) {
  if addresses.is_empty() { return }
  subject =
    addresses.size.with_noun("invitation from {sender} was", "invitations from {sender} were")
  toasts.show("{subject} withdrawn: {addresses.join(", ")}", kind: :warning, duration: 0s)
}

fn with_article(role: Role) -> Text {
  "{if role is :worker { "an" } else { "a" }} {role_title(role).lower_ascii()}"
}
