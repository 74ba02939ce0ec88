// Correcting and deleting a report.
import calls { Edit, Seen }
import tasks
import test_tabs { css }
import server/scenarios { wait }
import ../share/report { Report }
import ../share/shelter { no_shelter }
import ./main { play }
import ./obstacles
import ./people
import ./reports { FiledReport }
import ./roles { Role }
import ./shelters
import ./totals
import ./helpers/accounts { id_of, invited, joined }
import ./helpers/filing { file_report, latest_of, report_of }
import ./helpers/form { on_form, sleep_for }
import ./helpers/networks {
  coordinator_with_list, coordinator_with_shelters, north, south, usual_network,
}

with scenarios

test "nobody but its author can correct a report, and only a coordinator is told that it exists" {
  play(() => {
    (admin, ann) = (coordinator_with_list(), joined("ann"))
    (other, _) = invited("bo", each(Role.worker, Role.manager))
    id = file_report(ann, report_of([1]))
    correction = Server.reports.correct(id, Edit.of(report_of([1]), report_of([2])))
    deletion = Server.reports.delete(Seen.of(FiledReport { id, report: report_of([1]) }))

    expect other.send(Server.reports.to_correct(id)) fails e and e.kind is :not_found
    expect other.send(correction) fails e and e.kind is :not_found
    expect other.send(deletion) fails e and e.kind is :not_found
    expect admin.send(correction) fails e and e.message == "Only its author can correct a report."
    expect latest_of(ann) == [report_of([1])]
    ann.send(deletion)
    expect latest_of(ann).is_empty()
  })
}

test "a correction is checked as a new report is, but can keep a retired obstacle" {
  play(() => {
    (admin, ann, was) = (coordinator_with_list(), joined("ann"), report_of([1]))
    id = file_report(ann, was)
    for retired in [1, 2] { admin.send(Server.obstacles.set_retired(retired, true)) }
    for wrong in [report_of([]), report_of([1, 2]), report_of([1], on: "2027-03-05")] {
      expect ann.send(Server.reports.correct(id, Edit.of(was, wrong))) fails e
        and e.kind is :invalid
    }

    expect ann.send(Server.reports.correct(id, Edit.of(was, report_of([3, 1]))))
      == report_of([1, 3])
  })
}

test "a correction saves its date, its party's size and its obstacles" {
  play(() => {
    (_, ann, was) = (coordinator_with_list(), joined("ann"), report_of([1]))
    now = report_of([0, 2], on: "2026-12-31", party_size: 3)
    expect ann.send(Server.reports.correct(file_report(ann, was), Edit.of(was, now))) == now
    expect latest_of(ann) == [now]
  })
}

test "a screen that's out of date can't overwrite a correction, or delete or bring back a report" {
  play(() => {
    (admin, ann, was) = (coordinator_with_list(), joined("ann"), report_of([1]))
    id = file_report(ann, was)
    report = ann.send(Server.reports.correct(id, Edit.of(was, report_of([2]))))
    expect ann.send(Server.reports.correct(id, Edit.of(was, report_of([3])))) fails e
      and e.code == "changed_elsewhere"
    expect admin.send(Server.reports.delete(Seen.of(FiledReport { id, report: was }))) fails e
      and e.code == "changed_elsewhere"

    admin.send(Server.reports.delete(Seen.of(FiledReport { id, report })))
    expect ann.send(Server.reports.correct(id, Edit.of(report, was))) fails e
      and e.kind is :not_found
  })
}

test "if a correction and a deletion arrive together, one is saved and the other is refused" {
  play(() => {
    (admin, ann, was) = (coordinator_with_list(), joined("ann"), report_of([1]))
    id = file_report(ann, was)
    correction = Server.reports.correct(id, Edit.of(was, report_of([2])))
    deletion = Server.reports.delete(Seen.of(FiledReport { id, report: was }))
    replies = simulate(only: [], () => {
      tasks.map_index(2, i => {
        if i == 0 { ann.post_call(correction) } else { admin.post_call(deletion) }
      })
    })

    is_corrected = replies[0].status() == 200
    expect replies.map(it => it.status()) == if is_corrected { [200, 400] } else { [404, 200] }
    expect replies[1].contains("changed_elsewhere") == is_corrected
    expect latest_of(ann) == if is_corrected { [report_of([2])] } else { [] }
    expect admin.send(Server.totals.of_period(:all_time)).combinations.map(it => it.obstacles)
      == latest_of(ann).map(it => it.obstacles)
  })
}

// ## The screen

test "a worker corrects the report that they've just filed" with test_tabs {
  play(() => {
    (_, ann) = (coordinator_with_list(), joined("ann"))
    _ = file_report(ann, report_of([2], party_size: 2))
    tab = ann.open_tab("/report")
    tab.click("Correct the report of Mar 1, 2027")
    expect tab.is_checked("Curfew") and tab.value("Party size") == "2"
    for control in ["Pets", "Save"] { tab.click(control) }
    expect latest_of(ann) == [report_of([1, 2], party_size: 2)]
  })
}

test "a correction is still there after a reload, until it's canceled" with test_tabs {
  play(() => {
    (_, ann) = (coordinator_with_list(), joined("ann"))
    id = file_report(ann, report_of([2]))
    tab = ann.open_tab("/reports/{id}")
    for control in ["One more", "Pets"] { tab.click(control) }
    tab.reload()
    expect on_form(tab) == report_of([1, 2], party_size: 2)
    tab.click("Cancel")
    tab.visit("/reports/{id}")
    expect on_form(tab) == report_of([2])
  })
}

test "a correction that's been saved isn't offered again" with test_tabs {
  play(() => {
    (_, ann) = (coordinator_with_list(), joined("ann"))
    id = file_report(ann, report_of([2]))
    tab = ann.open_tab("/reports/{id}")
    for control in ["Pets", "Save"] { tab.click(control) }
    expect tab.stored_keys(:unsent).is_empty()
  })
}

test "a retired obstacle that's unticked by mistake in a correction can be ticked again"
    with test_tabs {
  play(() => {
    (admin, ann) = (coordinator_with_list(), joined("ann"))
    id = file_report(ann, report_of([2]))
    admin.send(Server.obstacles.set_retired(2, true))
    tab = ann.open_tab("/reports/{id}")
    for control in ["Curfew", "Curfew", "One more", "Save"] { tab.click(control) }
    expect latest_of(ann) == [report_of([2], party_size: 2)]
  })
}

test "a closed shelter's report can be corrected, but not moved" with test_tabs {
  play(() => {
    (admin, ann, was) = (coordinator_with_shelters(), joined("ann"), report_of([1], shelter: south))
    id = file_report(ann, was)
    admin.send(Server.shelters.set_closed(south, true))
    for shelter in [some(north), some(no_shelter.id), none] {
      expect ann.send(Server.reports.correct(id, Edit.of(was, Report { ..was, shelter }))) fails e
        and e.kind is :invalid
    }

    tab = ann.open_tab("/reports/{id}")
    expect tab.texts(css(".shelter b")) == ["South"] and tab.count(css("select")) == 0
    expect tab.is_visible("To change the shelter, delete this report and file it again.")
    for control in ["Curfew", "Save"] { tab.click(control) }
    expect latest_of(ann) == [report_of([1, 2], shelter: south)]
  })
}

test "a correction keeps its date, even if it's left for days with nothing ticked" with test_tabs {
  play(() => {
    (_, ann, _) = usual_network()
    tab = ann.open_tab("/reports/{file_report(ann, report_of([1], shelter: north))}")
    tab.click("Pets")
    sleep_for(2, tab)
    wait(1s)
    expect tab.value("Date") == "2027-03-01"
    for control in ["Curfew", "Save"] { tab.click(control) }
    expect latest_of(ann) == [report_of([2], on: "2027-03-01", shelter: north)]
  })
}

test "a worker who is made a manager can still correct their report, by its address"
    with test_tabs {
  play(() => {
    (admin, ann, _) = usual_network()
    id = file_report(ann, report_of([1], shelter: north))
    _ = admin.send(Server.people.set_role(id_of(admin, "ann"), :manager))
    tab = ann.open_tab("/reports/{id}")
    expect tab.texts(css("header nav a")) == ["What if", "Overview"]
    for control in ["Curfew", "Save"] { tab.click(control) }
    expect latest_of(ann) == [report_of([1, 2], shelter: north)]
  })
}

test "a link to someone else's report, or to a coordinator's screen, is refused in words"
    with test_tabs {
  play(() => {
    id = file_report(coordinator_with_list(), report_of([1]))
    tab = invited("mo", :manager).0.open_tab("/reports/{id}")
    expect tab.texts(css("h1")) == ["That report has been deleted, or isn't open to you."]
    tab.visit(each("/obstacles", "/shelters", "/people"))
    expect tab.texts(css("h1")) == ["You don't have permission to do that."]
  })
}
