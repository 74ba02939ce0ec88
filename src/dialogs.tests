// What holds for each of the coordinator's dialogs.
import test_tabs { BrowserTab, css }
import server/scenarios { TestClient }
import ../share/obstacle { Obstacle }
import ../share/shelter { Shelter }
import ./main { play }
import ./obstacles
import ./people { Person }
import ./shelters
import ./helpers/networks { usual_network }

with scenarios

// `was` is the value of the dialog's first field when it opens.
table Dialog     | title: Str             | screen: Str  | field: Str      | was: Str {
  add_obstacle   | "Add an obstacle"      | "/obstacles" | "Name"          | ""
  edit_obstacle  | "Edit an obstacle"     | "/obstacles" | "Name"          | "Pets"
  add_shelter    | "Add a shelter"        | "/shelters"  | "Name"          | ""
  rename_shelter | "Rename a shelter"     | "/shelters"  | "Name"          | "North"
  invite         | "Invite someone"       | "/people"    | "Their name"    | ""
  choose_shelter | "Choose their shelter" | "/people"    | "Their shelter" | "1"
}

fn open(tab: BrowserTab, dialog: Dialog) {
  match dialog {
    :edit_obstacle => tab.click("Edit Pets")
    :rename_shelter => tab.click("Rename North")
    :choose_shelter => for it in ["Change nora@example.com", dialog.title] { tab.click(it) }
    :add_obstacle | :add_shelter | :invite => tab.click(dialog.title)
  }

  expect tab.texts(css("dialog h2")) == [dialog.title]
  expect tab.attribute(css("dialog"), "aria-label") == dialog.title
}

fn lists_of(admin: TestClient) -> (List<Obstacle>, List<Shelter>, List<Person>) {
  (
    admin.send(Server.obstacles.list()),
    admin.send(Server.shelters.list()),
    admin.send(Server.people.list()),
  )
}

test "Cancel closes a dialog, saves nothing and forgets what was entered" with test_tabs {
  play(() => {
    ((admin, _, _), dialog) = (usual_network(), each(Dialog.all))
    (tab, at_first) = (admin.open_tab(dialog.screen), lists_of(admin))
    open(tab, dialog)
    tab.type(dialog.field, if dialog is :choose_shelter { "South" } else { "Changed" })
    tab.click("Cancel")
    expect tab.count(css("dialog")) == 0 and lists_of(admin) == at_first
    open(tab, dialog)
    expect tab.value(dialog.field) == dialog.was
  })
}
