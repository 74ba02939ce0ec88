import test_tabs { css }
import server/scenarios { anonymous }
import ./account { joined, signed_in }
import ./main { play }
import ./people { invited }
import ./roles { Role }

with scenarios

test "a coordinator adds an obstacle, and everyone can read it" with test_tabs {
  play(() => {
    tab = signed_in("admin").open_tab("/")
    tab.type("Name", " Pets ")
    tab.click("Add")
    expect tab.texts(css("li b")) == ["Pets"]
    expect joined("ann").send(Server.obstacles.list()).map(it => it.wording.name) == ["Pets"]
    expect anonymous().send(Server.obstacles.list()) fails e and e.kind is :signed_out
  })
}

test "no two obstacles have the same name, however it's typed" {
  play(() => {
    admin = signed_in("admin")
    admin.send(Server.obstacles.add(Wording { name: "Pets" }))
    expect admin.send(Server.obstacles.add(Wording { name: " PETS" })) fails e
      and e.message == "There's already an obstacle with that name."
  })
}

test "a worker or a manager can't change the list" {
  play(() => {
    (ann, _) = invited("ann", each(Role.worker, Role.manager))
    expect ann.send(Server.obstacles.add(Wording { name: "Pets" })) fails e and e.kind is :forbidden
  })
}
