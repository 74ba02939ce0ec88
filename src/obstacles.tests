import test_tabs { css }
import server/scenarios { TestClient, anonymous }
import ../share/obstacle { ObstacleName }
import ./main { play }
import ./roles { Role }
import ./helpers/accounts { invited, joined, signed_in }
import ./helpers/networks { coordinator_with_list }

with scenarios

fn names(reader: TestClient) -> List<Text> {
  reader.send(Server.obstacles.list()).map(it => it.wording.name)
}

test "a coordinator adds an obstacle, and everyone who's signed in can read it" with test_tabs {
  play(() => {
    tab = signed_in("admin").open_tab("/obstacles")
    tab.click("Add an obstacle")
    tab.type("Name", " Pets ")
    tab.type("When to tick it", "No animals")
    tab.click("paw")
    tab.click("Add")
    expect tab.texts(css(".offered b")) == ["Pets"]

    wording = Wording { name: "Pets", hint: "No animals", symbol: :paw }
    expect joined("ann").send(Server.obstacles.list()) == [Obstacle { id: 1, wording }]
    expect anonymous().send(Server.obstacles.list()) fails e and e.kind is :signed_out
  })
}

test "a coordinator rewords an obstacle, retires it and brings it back" with test_tabs {
  play(() => {
    tab = coordinator_with_list().open_tab("/obstacles")
    tab.click("Edit Curfew")
    tab.type("Name", "stairs")
    tab.click("Save")
    expect tab.is_visible("There's already an obstacle with that name.")
    tab.type("Name", "Early curfew")
    tab.click("Save")
    tab.click("Retire Early curfew")
    expect tab.texts(css(".offered b")) == ["Pets", "Stairs"]
    expect tab.texts(css(".retired b")) == ["Early curfew"]
    tab.click("Bring back Early curfew")
    expect tab.texts(css(".offered b")) == ["Pets", "Early curfew", "Stairs"]
  })
}

test "a rewording doesn't overwrite another coordinator's" {
  play(() => {
    (admin, (ann, _)) = (coordinator_with_list(), invited("ann", :coordinator))
    seen = Wording { name: "Pets" }
    _ = ann.send(Server.obstacles.reword(1, Edit.of(seen, Wording { name: "Animals" })))
    expect admin.send(Server.obstacles.reword(1, Edit.of(seen, Wording { name: "Dogs" }))) fails _
    expect names(admin) == ["Animals", "Curfew", "Stairs"]
  })
}

test "the list stays in the order that it's given, and a new obstacle goes last" {
  play(() => {
    admin = coordinator_with_list()
    admin.send(Server.obstacles.move(3, 1))
    expect names(admin) == ["Stairs", "Pets", "Curfew"]
    admin.send(Server.obstacles.move(1, none))
    admin.send(Server.obstacles.add(Wording { name: "No ID" }))
    expect names(admin) == ["Stairs", "Curfew", "Pets", "No ID"]
    expect admin.send(Server.obstacles.move(9, 1)) fails e and e.kind is :not_found
  })
}

test "an obstacle that's moved to just before itself stays where it is" {
  play(() => {
    admin = coordinator_with_list()
    admin.send(Server.obstacles.move(2, 2))
    expect names(admin) == ["Pets", "Curfew", "Stairs"]
  })
}

test "every move puts an obstacle just where it was asked to, and moves no other" {
  play(() => {
    admin = coordinator_with_list()
    admin.send(Server.obstacles.move(3, 1))  // so that no obstacle's id is its position
    (was, id, before) = ([3, 1, 2], each(1..=3), each(none, some(1), some(2), some(3)))
    admin.send(Server.obstacles.move(id, before))
    now = admin.send(Server.obstacles.list()).map(it => it.id)
    expect now.filter(it => it != id) == was.filter(it => it != id)
    at = now.find(id) else panic("it has left the list")
    expect if before == id { was.find(id) == at } else { now.get(at + 1) == before }
  })
}

test "a coordinator moves an obstacle on the page" with test_tabs {
  play(() => {
    admin = coordinator_with_list()
    tab = admin.open_tab("/obstacles")
    tab.focus("Move Pets")
    for key in ["space", "arrowdown", "space"] { tab.press(key) }
    expect tab.texts(css(".offered b")) == ["Curfew", "Pets", "Stairs"]
    expect names(admin) == ["Curfew", "Pets", "Stairs"]
  })
}

test "a new network starts with the usual obstacles, which are only added once" with test_tabs {
  play(() => {
    admin = signed_in("admin")
    tab = admin.open_tab("/obstacles")
    tab.click("Start with the usual ones")
    admin.send(Server.obstacles.add_usual())
    expect tab.texts(css(".offered b"))[..4] == ["Pets", "Curfew", "Stairs", "Couples separated"]
    expect names(admin).size == usual_obstacles.all.size
  })
}

test "no two obstacles have the same name, however it's typed" {
  play(() => {
    admin = signed_in("admin")
    admin.send(Server.obstacles.add(Wording { name: "Pets" }))
    expect admin.send(Server.obstacles.add(Wording { name: " PETS" })) fails e
      and e.message == "There's already an obstacle with that name."
    expect admin.send(Server.obstacles.add(Wording { name: "something else" })) fails e
      and e.message == "The form always has that one."
  })
}

test "a second space or a pasted one doesn't make a name new" {
  play(() => {
    admin = signed_in("admin")
    admin.send(Server.obstacles.add(Wording { name: "ID required" }))
    for name in ["ID  required", "ID\u{a0}required", "ID required\u{200b}"] {
      expect admin.send(Server.obstacles.add(Wording { name })) fails e
        and e.message == "There's already an obstacle with that name."
    }

    expect admin.send(Server.obstacles.add(Wording { name: "Something  else" })) fails e
      and e.message == "The form always has that one."
    expect admin.send(Server.obstacles.add(Wording { name: "\u{200b}" })) fails e
      and e.message == "Enter a name of up to 40 characters."
  })
}

// A name, and a way of typing it that doesn't change how it reads.
data Typed { words: Words, gap: Gap, edge: Edge, is_shouted: Bool }

table Words      | text: Str {
  id_required    | "ID required"
  run_together   | "IDrequired"
  late_bus       | "Late bus"
  something_else | "Something else"
  blank          | ""
}

table Gap     | text: Str {
  space       | " "
  two_spaces  | "  "
  no_break    | "\u{a0}"
  tab_or_line | "\t\n"
  zero_width  | " \u{200b} "
}

table Edge    | text: Str {
  bare        | ""
  space       | " "
  soft_hyphen | "\u{ad}"
  mark        | "\u{200e} "
}

test "a name is accepted just when it reads differently from each one on the form" (
  names: List<Typed>,
) {
  var db = State {}, taken: List<Words> = [:something_else, :blank]
  for typed in names {
    text = typed.edge.text + typed.words.text.replace(" ", typed.gap.text) + typed.edge.text
    name = ObstacleName.of(if typed.is_shouted { unicode.upper(text) } else { text }) else continue
    if taken.has(typed.words) {
      expect append(edit db, Wording { name }) fails e and e.kind is :invalid
    } else {
      append(edit db, Wording { name })
      taken.push(typed.words)
    }
  }

  expect in_order(db).size == taken.size - 2
}

test "a worker or a manager can't change the list" {
  play(() => {
    (admin, (ann, _)) = (coordinator_with_list(), invited("ann", each(Role.worker, Role.manager)))
    for call in [
      Server.obstacles.add(Wording { name: "No ID" }),
      Server.obstacles.add_usual(),
      Server.obstacles.set_retired(1, true),
      Server.obstacles.move(1, none),
    ] {
      expect ann.send(call) fails e and e.kind is :forbidden
    }

    rewording = Edit.of(Wording { name: "Pets" }, Wording { name: "Dogs" })
    expect ann.send(Server.obstacles.reword(1, rewording)) fails e and e.kind is :forbidden
    expect names(admin) == ["Pets", "Curfew", "Stairs"]
  })
}
