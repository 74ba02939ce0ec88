import tasks
import test_tabs { css }
import server/scenarios { TestClient }
import ./account { joined, signed_in }
import ./main { play }
import ./obstacles { coordinator_with_list }
import ./people { invited }
import ./roles { Role }

with scenarios

pub const north = 1
pub const south = 2

// The coordinator, who has listed North and South, as well as Pets, Curfew and Stairs.
pub fn coordinator_with_shelters() -> TestClient {
  admin = coordinator_with_list()
  for name in ["North", "South"] { admin.send(Server.shelters.add(name)) }
  admin
}

test "a coordinator adds shelters, and renames, closes and reopens one" with test_tabs {
  play(() => {
    (tab, ann) = (signed_in("admin").open_tab("/shelters"), joined("ann"))
    expect tab.is_visible("No shelters yet")
    for name in [" South ", "north"] {
      tab.click("Add a shelter")
      tab.type("Name", name)
      tab.click("Add")
    }

    expect tab.texts(css(".shelters b")) == ["north", "South"]
    tab.click("Rename north")
    tab.type("Name", "south")
    tab.click("Save")
    expect tab.has_text(css("dialog"), "There's already a shelter with that name.")
    tab.type("Name", "North ")
    for control in ["Save", "Close North"] { tab.click(control) }
    expect tab.texts(css(".shelters .words")) == ["North Closed", "South"]
    expect ann.send(Server.shelters.list())
      == [Shelter { id: 2, name: "North", is_closed: true }, Shelter { id: 1, name: "South" }]
    tab.click("Reopen North")
    expect tab.texts(css(".shelters .words")) == ["North", "South"]
  })
}

test "a shelter can't have the name of another, even a closed one, or of another choice" {
  play(() => {
    admin = coordinator_with_shelters()
    admin.send(Server.shelters.set_closed(north, true))
    for name in [
      " north ",
      "Nor\u{200b}th",
      "\u{200b}",
      "no  particular shelter",
      "WHOLE NETWORK",
    ] {
      expect admin.send(Server.shelters.add(name)) fails e and e.kind is :invalid
      expect admin.send(Server.shelters.rename(south, Edit.of("South", name))) fails e
        and e.kind is :invalid
    }
  })
}

test "a name that two coordinators add at the same moment is listed once" {
  play(() => {
    both = [signed_in("admin"), invited("cy", :coordinator).0]
    replies = simulate(only: [], () => {
      tasks.map_index(2, i => both[i].post_call(Server.shelters.add("North")))
    })

    expect replies.map(it => it.status()).sorted() == [200, 400]
    expect both[0].send(Server.shelters.list()).size == 1
  })
}

test "a worker or a manager can't change the list" {
  play(() => {
    (_, (mo, _)) = (coordinator_with_shelters(), invited("mo", each(Role.worker, Role.manager)))
    for call in [Server.shelters.add("East"), Server.shelters.set_closed(north, true)] {
      expect mo.send(call) fails e and e.kind is :forbidden
    }

    expect mo.send(Server.shelters.rename(north, Edit.of("North", "East"))) fails e
      and e.kind is :forbidden
  })
}
