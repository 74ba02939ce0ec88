import calls { Seen }
import tasks
import test_tabs { BrowserTab, css }
import server/scenarios { becomes_true }
import ./main { play, restart }
import ./obstacles
import ./people
import ./reports
import ./roles { Role }
import ./totals
import ./helpers/accounts { invited, joined, move_manager, signed_in }
import ./helpers/filing { file_report, file_several, report_of }
import ./helpers/networks { coordinator_with_shelters, north, south }
import ./helpers/readings { shelter_rows, totals_refusal, unshared_on, without_pets }

with scenarios

test "a coordinator adds shelters, and renames, closes and reopens one" with test_tabs {
  play(() => {
    (tab, ann) = (signed_in("admin").open_tab("/shelters"), joined("ann"))
    expect tab.is_visible("No shelters yet")
    for name in [" South ", "north"] {
      tab.click("Add a shelter")
      tab.type("Name", name)
      tab.click("Add")
    }

    expect tab.texts(css(".shelters b")) == ["north", "South"]
    tab.click("Rename north")
    tab.type("Name", "south")
    tab.click("Save")
    expect tab.has_text(css("dialog"), "There's already a shelter with that name.")
    tab.type("Name", "North ")
    for control in ["Save", "Close North"] { tab.click(control) }
    expect tab.texts(css(".shelters .words")) == ["North Closed", "South"]
    expect ann.send(Server.shelters.list())
      == [Shelter { id: 2, name: "North", is_closed: true }, Shelter { id: 1, name: "South" }]
    tab.click("Reopen North")
    expect tab.texts(css(".shelters .words")) == ["North", "South"]
  })
}

test "a shelter can't have the name of another, even a closed one, or of another choice" {
  play(() => {
    admin = coordinator_with_shelters()
    admin.send(Server.shelters.set_closed(north, true))
    for name in [
      " north ",
      "Nor\u{200b}th",
      "\u{200b}",
      "no  particular shelter",
      "WHOLE NETWORK",
    ] {
      expect admin.send(Server.shelters.add(name)) fails e and e.kind is :invalid
      expect admin.send(Server.shelters.rename(south, Edit.of("South", name))) fails e
        and e.kind is :invalid
    }
  })
}

test "a name that two coordinators add at the same moment is listed once" {
  play(() => {
    both = [signed_in("admin"), invited("cy", :coordinator).0]
    replies = simulate(only: [], () => {
      tasks.map_index(2, i => both[i].post_call(Server.shelters.add("North")))
    })

    expect replies.map(it => it.status()).sorted() == [200, 400]
    expect both[0].send(Server.shelters.list()).size == 1
  })
}

test "a worker or a manager can't change the list" {
  play(() => {
    (_, (mo, _)) = (coordinator_with_shelters(), invited("mo", each(Role.worker, Role.manager)))
    for call in [Server.shelters.add("East"), Server.shelters.set_closed(north, true)] {
      expect mo.send(call) fails e and e.kind is :forbidden
    }

    expect mo.send(Server.shelters.rename(north, Edit.of("North", "East"))) fails e
      and e.kind is :forbidden
  })
}

// ## From a new network to a closed shelter

// The best single change and the best pair, each with what it resolves.
fn best_on(what_if: BrowserTab) -> List<Text> { what_if.texts(css(".best .score, .best .chips")) }

fn update_on(overview: BrowserTab, warning: Str) {
  expect unshared_on(overview) == "Workers and managers don't yet see 1 new attempt."
  overview.click("Update shared totals")
  expect overview.has_text(css("dialog"), warning)
  overview.click("Update")
}

test "each manager gets the answers for their own shelter, ten attempts at a time" with test_tabs {
  set_time_limit(2m)
  play(() => {
    (admin, ann) = (signed_in("admin"), joined("ann"))
    admin.send(Server.obstacles.add_usual())
    (pets, curfew, stairs, id_required, belongings, children, transport) = (1, 2, 3, 5, 7, 8, 9)
    for name in ["North", "South"] { admin.send(Server.shelters.add(name)) }
    (nora, nora_id) = invited("nora", :manager, shelter: north)
    (sam, max) = (invited("sam", :manager, shelter: south).0, invited("max", :manager).0)

    // A report needs a pick from the list, which only the coordinator keeps.
    form = ann.open_tab("/report")
    expect form.texts(css("option"))[1..] == ["North", "South", "No particular shelter"]
    for control in ["Pets", "File report"] { form.click(control) }
    expect form.value("Shelter") == ""
      and form.is_checked("Pets")
      and form.count(css(".field-error")) == 1
    expect file_report(ann, report_of([pets], shelter: 3)) fails e and e.kind is :invalid
    expect admin.send(Server.shelters.add(" north ")) fails e and e.kind is :invalid
    expect nora.send(Server.shelters.add("East")) fails e and e.kind is :forbidden
    expect move_manager(nora, nora_id, north, south) fails e and e.kind is :forbidden

    // Eighteen reports at two shelters share nothing, and North's tenth shares only North's.
    only_pets = file_several(ann, 4, report_of([pets], shelter: north))
    _ = file_several(ann, 3, report_of([pets, curfew], shelter: north))
    _ = file_several(ann, 2, report_of([stairs], shelter: north))
    _ = file_several(ann, 6, report_of([id_required], shelter: south))
    _ = file_several(ann, 3, report_of([pets], shelter: south))
    overview = admin.open_tab("/overview")
    expect overview.texts(css(".stats dd"))[0] == "18 attempts"
    expect shelter_rows(overview)[..2] == [
      "North | 9 attempts | Pets resolves 4 attempts | 9 attempts",
      "South | 9 attempts | ID required resolves 6 attempts | 9 attempts",
    ]
    for reader in [copy ann, copy nora, copy sam, copy max] { expect without_pets(reader) == "" }

    _ = file_several(ann, 1, report_of([transport], shelter: north))
    (noras, sams) = (nora.open_tab("/"), sam.open_tab("/"))
    expect noras.texts(css(".outcome .scope-title, .headline")) == ["North", "0 of 10 attempts"]
    expect best_on(noras) == ["Resolves 4 attempts", "Pets", "Resolves 7 attempts", "Pets + Curfew"]
    expect sams.is_visible("No totals yet")
    sams.type("Totals for", "Whole network")
    expect sams.texts(css(".headline")) == ["0 of 10 attempts"]

    // South's update doesn't take in North's deletion.
    ann.send(Server.reports.delete(Seen.of(only_pets[0])))
    restart()
    _ = file_several(ann, 1, report_of([id_required], shelter: south))
    sams.visit("/what-if")
    expect best_on(sams)[..2] == ["Resolves 7 attempts", "ID required"]
    readers = [copy nora, copy sam, copy ann, copy admin]
    expect readers.map(without_pets)
      == ["4 of 10 attempts", "3 of 10 attempts", "7 of 20 attempts", "6 of 19 attempts"]
    overview.reload()
    expect shelter_rows(overview)[..2] == [
      "North | 9 attempts | Pets resolves 3 attempts | 0 attempts",
      "South | 10 attempts | ID required resolves 7 attempts | 0 attempts",
    ]

    // Only its own manager gets South's totals.
    sams.click("Overview")
    sheet = sams.attribute("Download as a spreadsheet", "href") else panic("there's no link")
    expect sam.get(sheet).body.lines() == [
      "Obstacles,Attempts since 2026-04-01: South (one person may appear repeatedly)",
      `"ID required","7"`,
      "Pets,3",
    ]
    for other in [copy nora, copy max, copy ann] {
      expect other.open_tab("/overview?shelter={south}").is_visible(totals_refusal)
      expect other.send(Server.totals.of_period(:all_time, wanted: Scope.shelter(south))) fails e
        and e.kind is :forbidden
      expect other.get(sheet).status() == 403
    }

    // The coordinator's button goes by their choice.
    _ = file_several(ann, 1, report_of([children], shelter: north))
    last = file_several(ann, 1, report_of([belongings], shelter: south))[0]
    overview.type("Totals for", "North")
    update_on(overview, "This updates only “North”.")
    expect readers.map(without_pets)[..3]
      == ["3 of 10 attempts", "3 of 10 attempts", "6 of 20 attempts"]
    overview.type("Totals for", "Whole network")
    update_on(overview, "This updates every shelter")
    expect readers.map(without_pets)[1..3] == ["3 of 11 attempts", "6 of 21 attempts"]

    // A closed shelter takes no new reports, and keeps those that it has.
    admin.send(Server.shelters.set_closed(south, true))
    form.reload()
    expect form.texts(css("option"))[1..] == ["North", "No particular shelter"]
    expect file_report(ann, last.report) fails e and e.kind is :invalid
    (corrected, moved) = (report_of([curfew], shelter: south), report_of([curfew], shelter: north))
    expect ann.send(Server.reports.correct(last.id, Edit.of(last.report, corrected))) == corrected
    expect ann.send(Server.reports.correct(last.id, Edit.of(corrected, moved))) fails e
      and e.kind is :invalid
    sams.reload()
    expect sams.texts(css(".combinations .chips, .combinations .count"))
      == ["ID required", "7 attempts", "Pets", "3 attempts", "Belongings", "1 attempt"]
    expect admin.open_tab("/reports?filter=shelter:{south}").count(css("tbody tr")) == 11

    // A manager's open page follows a move, and a change of role takes their shelter away.
    noras.reload()
    move_manager(admin, nora_id, north, south)
    expect becomes_true(
      3s,
      () => noras.texts(css(".outcome .scope-title, .headline")) == ["South", "0 of 11 attempts"],
    )
    for role in [Role.worker, Role.manager] {
      _ = admin.send(Server.people.set_role(nora_id, role))
    }

    expect becomes_true(
      3s,
      () => noras.texts(css(".outcome .scope-title, .headline, select"))
        == ["Whole network", "0 of 21 attempts"],
    )
  })
}
