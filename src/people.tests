import tasks
import test_tabs { css }
import server/scenarios { TestClient, anonymous, checkpoint, wait }
import ../share/obstacle { Wording }
import ./main { play, restart }
import ./obstacles
import ./reset
import ./roles { Role }
import ./helpers/accounts { id_of, invited, mailed_code, move_manager, signed_in }
import ./helpers/filing { file_report, report_of }
import ./helpers/invitations { accept, ask_for_link, gets_in, send_invitation }
import ./helpers/networks { coordinator_with_shelters, north, south, usual_network }

test "a coordinator invites another, demotes them, and disables them" with scenarios, test_tabs {
  play(() => {
    (office, since) = (signed_in("admin").open_tab("/account"), checkpoint())
    office.click("People")
    office.click("Invite someone")
    office.type("Their name", "ann")
    office.type("Their email", "ann@example.com")
    office.click(css("input[value=coordinator]"))
    office.click("Invite")
    anonymous().send(Server.reset.set_password(mailed_code("ann", since), "a-password"))

    ann = signed_in("ann")
    expect ann.send(Server.people.list()).size == 2
    for control in ["Change ann@example.com", "Make an outreach worker", "Change role"] {
      office.click(control)
    }

    expect ann.send(Server.people.list()) fails e and e.kind is :forbidden
    for control in ["Change ann@example.com", "Disable"] { office.click(control) }
    expect ann.send(Server.people.list()) fails e and e.kind is :signed_out
    expect office.texts(css("tbody tr:nth-child(1) > *"))[..4]
      == ["ann", "ann@example.com", "Outreach worker", "Disabled"]
  })
}

test "an invitation that's withdrawn no longer works" with scenarios, test_tabs {
  play(() => {
    (admin, since) = (signed_in("admin"), checkpoint())
    admin.send(Server.people.invite("ann", "ann@example.com", :manager))
    (code, office) = (mailed_code("ann", since), admin.open_tab("/people"))
    expect office.is_visible("Invited") and not office.is_visible("Change admin@example.com")
    for control in ["Change ann@example.com", "Withdraw the invitation"] { office.click(control) }
    expect anonymous().send(Server.reset.set_password(code, "a-password")) fails _
  })
}

test "a worker or a manager can't invite anyone, give a role or disable anyone" with scenarios {
  play(() => {
    ((ann, ann_id), (_, bo_id)) = (invited("ann", each(Role.worker, Role.manager)), invited("bo"))
    expect ann.send(Server.people.invite("cy", "cy@example.com", :worker)) fails e
      and e.kind is :forbidden
    for call in [
      Server.people.set_role(ann_id, :coordinator),
      Server.people.set_disabled(bo_id, true),
    ] {
      expect ann.send(call) fails e and e.kind is :forbidden
    }
  })
}

test "a coordinator can disable another, even the first, but not themselves" with scenarios {
  play(() => {
    ((ann, ann_id), first) = (invited("ann", :coordinator), signed_in("admin"))
    _ = ann.send(Server.people.set_disabled(id_of(ann, "admin"), true))
    expect first.send(Server.people.list()) fails e and e.kind is :signed_out
    expect ann.send(Server.people.set_disabled(ann_id, true)) fails e and e.kind is :forbidden
  })
}

fn shelter_of(admin: TestClient, name: Str) -> Int? {
  admin.send(Server.people.list()).first_where(it => it.name == name)?.shelter
}

test "a coordinator gives a manager a shelter when inviting them, and another or none later"
    with scenarios, test_tabs {
  play(() => {
    admin = coordinator_with_shelters()
    admin.send(Server.shelters.set_closed(south, true))
    (_, office) = (invited("max", :manager, shelter: north), admin.open_tab("/people"))
    office.click("Invite someone")
    office.type("Their name", "mo")
    office.type("Their email", "mo@example.com")
    expect not office.is_visible("Their shelter")
    office.click(css("input[value=manager]"))
    office.type("Their shelter", "North")
    office.click("Invite")
    column = css("tbody tr > :nth-child(4)")
    expect office.texts(column) == ["", "North", "North"]

    for (choice, shown) in [("South (closed)", "South (closed)"), ("None", "")] {
      for control in ["Change mo@example.com", "Choose their shelter"] { office.click(control) }
      office.type("Their shelter", choice)
      office.click("Save")
      expect office.texts(column) == ["", "North", shown]
    }
  })
}

test "only a coordinator gives a shelter, only to a manager, and only from the list"
    with scenarios {
  play(() => {
    (admin, (_, ann_id)) = (coordinator_with_shelters(), invited("ann"))
    (mo, mo_id) = invited("mo", :manager, shelter: north)
    expect move_manager(mo, mo_id, north, south) fails e and e.kind is :forbidden
    expect move_manager(admin, mo_id, north, each(0, 3)) fails e and e.kind is :not_found
    expect move_manager(admin, mo_id, none, south) fails e and e.code == "changed_elsewhere"
    expect move_manager(admin, ann_id, none, south) fails e and e.kind is :invalid
    expect invited("bo", :worker, shelter: north) fails e and e.kind is :invalid
    expect admin.send(Server.people.list()).size == 3 and shelter_of(admin, "mo") == north
  })
}

test "someone who stops being a manager loses their shelter" with scenarios {
  play(() => {
    (admin, role) = (coordinator_with_shelters(), each(Role.all))
    admin.send(Server.people.invite("mo", "mo@example.com", :manager, shelter: north))
    (id, is_invited_again) = (id_of(admin, "mo"), each(false, true))
    if is_invited_again {
      admin.send(Server.people.invite("mo", "mo@example.com", role))
    } else {
      _ = admin.send(Server.people.set_role(id, role))
    }

    _ = admin.send(Server.people.set_role(id, :manager))
    expect shelter_of(admin, "mo")
      == if role is :manager and not is_invited_again { north } else { none }
  })
}

test "a manager keeps their shelter while they're disabled" with scenarios, test_tabs {
  play(() => {
    (admin, _, _) = usual_network()
    for is_disabled in [true, false] {
      _ = admin.send(Server.people.set_disabled(id_of(admin, "nora"), is_disabled))
    }

    tab = signed_in("nora").open_tab("/")
    expect tab.address() == "/what-if" and tab.value("Totals for") == "{north}"
  })
}

test "a manager who is moved and demoted at the same moment has no shelter" with scenarios {
  play(() => {
    (admin, (cy, _)) = (coordinator_with_shelters(), invited("cy", :coordinator))
    (_, id) = invited("mo", :manager)
    change = Edit.of(Assignment { shelter: none }, Assignment { shelter: north })
    simulate(only: [], () => {
      _ = tasks.map_index(2, i => if i == 0 {
        admin.post_call(Server.people.set_shelter(id, change))
      } else {
        cy.post_call(Server.people.set_role(id, :worker))
      })
    })

    expect shelter_of(admin, "mo") is none
  })
}

test "each role starts on its own screen, and is offered only what it may use"
    with scenarios, test_tabs {
  play(() => {
    tabs = Role.all.map(role => invited(role.name, role).0.open_tab("/"))
    expect tabs.map(tab => tab.address()) == ["/report", "/what-if", "/overview"]
    expect tabs.map(tab => tab.texts(css("header nav a")).join(", ")) == [
      "New report, Reports, What if, Overview",
      "What if, Overview",
      "New report, Reports, What if, Overview, Obstacles, Shelters, People",
    ]
  })
}

test "a coordinator's bar fits a phone, a tablet and a laptop" with scenarios, test_tabs {
  play(() => {
    tab = signed_in("admin").open_tab("/overview")
    for width in [360, 770, 1030, 1280] {
      tab.resize(width, 800)
      expect not tab.bounding_box("People").overlaps(tab.bounding_box("Your account"))
      expect not tab.overflows_horizontally(css("body"))
    }
  })
}

test "every screen fits a phone and a laptop, with the widest names that are allowed"
    with scenarios, test_tabs {
  set_time_limit(2m)
  play(() => {
    admin = signed_in("admin")
    _ = admin.send(Server.account.rename(Edit.of("Coordinator", "W".repeat(100))))
    for letter in ["W", "M"] {
      admin.send(Server.obstacles.add(Wording {
        name: letter.repeat(40),
        hint: letter.repeat(160),
      }))

      admin.send(Server.shelters.add(letter.repeat(100)))
    }

    _ = file_report(admin, report_of([1]))
    id = file_report(admin, report_of([1, 2], shelter: 1))
    _ = file_report(admin, report_of([2], shelter: 1))
    admin.send(Server.obstacles.set_retired(2, true))
    admin.send(
      Server.people.invite("M".repeat(100), "{"m".repeat(64)}@example.com", :manager, shelter: 1)
    )
    tab = admin.open_tab("/")
    var too_wide = List<Text>()
    for screen in [
      "overview",
      "overview?shelter=1",
      "what-if",
      "what-if?shelter=1",
      "report",
      "reports",
      "reports/{id}",
      "obstacles",
      "shelters",
      "people",
    ] {
      tab.visit("/{screen}")
      for width in [360, 1280] {
        tab.resize(width, 800)
        if tab.overflows_horizontally(css("main")) { too_wide.push("{screen} at {width}") }

        // A table that's too wide scrolls in a box of its own.
        table_box = css("main :has(> table)")
        if tab.count(table_box) > 0 and tab.overflows_horizontally(table_box) {
          too_wide.push("the table of {screen} at {width}")
        }
      }
    }

    expect too_wide == []
  })
}

// ## When a coordinator leaves

fn names_on_list(admin: TestClient) -> List<Text> {
  admin.send(Server.people.list()).map(it => it.name).sorted()
}

const notices = "[data-kind=warning]"

test "disabling a coordinator withdraws the invitations that they were the last to send"
    with scenarios, test_tabs {
  play(() => {
    (admin, (cy, cy_id)) = (signed_in("admin"), invited("cy", :coordinator))
    (a, c) = (send_invitation(cy, "a", :coordinator), send_invitation(cy, "c", :manager))
    expect accept(send_invitation(cy, "b"))
    _ = send_invitation(cy, "d")
    (d, e) = (send_invitation(admin, "d"), send_invitation(admin, "e"))
    restart()

    office = admin.open_tab("/people")
    for control in ["Change cy@example.com", "Disable"] { office.click(control) }
    expect not accept(a) and not accept(c)
    expect ask_for_link("a") is none and ask_for_link("c") is none and ask_for_link("b") is not none
    expect office.has_text(
      css(notices),
      "2 invitations from cy were withdrawn: a@example.com, c@example.com",
    )
    expect office.texts(css("tbody tr > :nth-child(1)")) == ["b", "Coordinator", "cy", "d", "e"]
    expect signed_in("b").send(Server.account.me()).name == "b" and accept(d) and accept(e)

    _ = admin.send(Server.people.set_disabled(cy_id, false))
    expect not accept(a) and not accept(c)
    expect names_on_list(admin) == ["Coordinator", "b", "cy", "d", "e"]
    expect accept(send_invitation(admin, "a"))
  })
}

test "a coordinator who is given another role loses their invitations too"
    with scenarios, test_tabs {
  play(() => {
    code = send_invitation(invited("cy", :coordinator).0, "a", :coordinator)
    office = signed_in("admin").open_tab("/people")
    choice = each("Make an outreach worker", "Make a shelter manager")
    for control in ["Change cy@example.com", choice, "Change role"] { office.click(control) }
    expect not accept(code)
    expect office.has_text(css(notices), "1 invitation from cy was withdrawn: a@example.com")
  })
}

test "a coordinator is told what was withdrawn even if the first reply is lost, and not if nothing was"
    with scenarios, test_tabs {
  play(() => {
    (_, (cy, _)) = (invited("bo", :coordinator), invited("cy", :coordinator))
    _ = send_invitation(cy, "a")
    office = signed_in("admin").open_tab("/people")
    for control in ["Change bo@example.com", "Disable"] { office.click(control) }
    expect office.count(css(notices)) == 0
    office.set_network(:lost_reply(1))
    for control in ["Change cy@example.com", "Disable"] { office.click(control) }
    wait(1m)
    expect office.has_text(css(notices), "1 invitation from cy was withdrawn: a@example.com")
  })
}

test "a long list of withdrawn invitations fits a phone" with scenarios, test_tabs {
  play(() => {
    (cy, _) = invited("cy", :coordinator)
    for i in 0..20 {
      cy.send(Server.people.invite("x", "{"w".repeat(60)}{i}@example.com", :worker))
    }

    office = signed_in("admin").open_tab("/people")
    office.resize(360, 700)
    for control in ["Change cy@example.com", "Disable"] { office.click(control) }
    wait(1s)
    expect office.bounding_box(css(notices)).height <= 350
    expect not office.overflows_horizontally(css(notices))
    office.click(css("{notices} button"))
  })
}

type Sender = cy | di
type Invitee = ann | bo | ed | flo

type StaffStep =
  | invite(Sender, Invitee, Role)
  | accept(Invitee)
  | withdraw(Invitee)
  | suspend(Invitee, Bool)
  | disable(Sender, Bool)
  | give_role(Sender, Role)

test "an invitation lets someone in just while its sender has stayed an enabled coordinator" (
  steps: [StaffStep; 20],
) with scenarios {
  set_time_limit(5m)
  play(() => {
    admin = signed_in("admin")
    ids = Map.of(Sender.all, it => (it, invited(it.name, :coordinator).1))
    var disabled = Set<Sender>(), demoted = Set<Sender>(), suspended = Set<Invitee>()
    var waiting = Map<Invitee, Sender>(), members = Set<Invitee>()
    var codes = Map<Invitee, List<Text>>()

    // Disabling an invitee ends their link, even once they're enabled, until they're invited again.
    var has_link = Set<Invitee>()
    first_steps: List<StaffStep> = [:invite(:cy, :ann, :coordinator), :invite(:di, :bo, :worker)]
    for step in first_steps + steps {
      var told = List<Text>()
      match step {
        :invite(sender, invitee, role) => {
          if disabled.has(sender) or demoted.has(sender) { continue }
          if members.has(invitee) or suspended.has(invitee) { continue }
          code = send_invitation(signed_in(sender.name), invitee.name, role)
          codes.get_or_insert(invitee, []).push(code)
          waiting[invitee] = sender
          has_link.add(invitee)
        }
        :accept(invitee) => {
          if not waiting.has(invitee) or not has_link.has(invitee) { continue }
          expect gets_in(invitee.name, codes.get(invitee) else [])
          _ = waiting.swap_remove(invitee)
          members.add(invitee)
        }
        :withdraw(invitee) => {
          if waiting.swap_remove(invitee) is none { continue }
          admin.send(Server.people.withdraw(id_of(admin, invitee.name)))
        }
        :suspend(invitee, is_disabled) => {
          if not waiting.has(invitee) { continue }
          _ = admin.send(Server.people.set_disabled(id_of(admin, invitee.name), is_disabled))
          if is_disabled { suspended.add(invitee) } else { suspended.swap_remove(invitee) }
          if is_disabled { has_link.swap_remove(invitee) }
        }
        :disable(sender, is_disabled) => {
          told = admin.send(Server.people.set_disabled(ids[sender], is_disabled))
          if is_disabled { disabled.add(sender) } else { disabled.swap_remove(sender) }
        }
        :give_role(sender, role) => {
          told = admin.send(Server.people.set_role(ids[sender], role))
          if role is :coordinator { demoted.swap_remove(sender) } else { demoted.add(sender) }
        }
      }

      ended = Invitee.all.filter(it => {
        waiting.get(it) is some(sender) and (disabled.has(sender) or demoted.has(sender))
      })

      expect told == ended.map(it => "{it.name}@example.com")
      waiting.retain((invitee, _) => not ended.has(invitee))
      suspended = Set.of(Invitee.all.filter(it => suspended.has(it) and waiting.has(it)))
    }

    for invitee in Invitee.all {
      expect names_on_list(admin).has(invitee.name)
        == (members.has(invitee) or waiting.has(invitee))
      if members.has(invitee) {
        expect signed_in(invitee.name).send(Server.account.me()).name == invitee.name
      } else {
        expect gets_in(invitee.name, codes.get(invitee) else [])
          == (waiting.has(invitee) and has_link.has(invitee))
      }
    }
  })
}

test "an invitation that's sent just as its sender leaves lets nobody in" with scenarios {
  play(() => {
    (admin, (cy, cy_id)) = (signed_in("admin"), invited("cy", :coordinator))
    removal = each(Server.people.set_disabled(cy_id, true), Server.people.set_role(cy_id, :worker))
    invitation = Server.people.invite("ann", "ann@example.com", :coordinator)
    simulate(only: [], () => {
      _ = tasks.map_index(2, i => {
        if i == 0 { cy.post_call(invitation) } else { admin.post_call(removal) }
      })
    })

    expect not gets_in("ann", []) and names_on_list(admin) == ["Coordinator", "cy"]
  })
}
