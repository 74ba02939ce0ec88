// The form for a new report. Its date, matches and lost replies have files of their own.
import test_tabs { css }
import server/scenarios { wait }
import ./main { play }
import ./obstacles
import ./shelters
import ./helpers/accounts { invited, joined }
import ./helpers/filing { latest_of, report_of }
import ./helpers/form { enter, filed_notice, question_on }
import ./helpers/networks { coordinator_with_list, coordinator_with_shelters, north, south }

with scenarios

test "a worker files a report, and the form is ready for the next" with test_tabs {
  play(() => {
    (_, ann) = (coordinator_with_list(), joined("ann"))
    tab = ann.open_tab("/report")
    for control in [
      "Yesterday", "One more", "One more", "One fewer", "Something else", "Stairs", "Pets",
    ] {
      tab.click(control)
    }

    tab.click("File report")
    expect latest_of(ann) == [report_of([0, 1, 3], on: "2027-02-28", party_size: 2)]
    expect tab.texts(css(".latest .chips")) == ["Pets + Stairs + Something else"]
    expect tab.texts(css(".latest small")) == ["Feb 28, 2027 · Party of 2"]
    expect tab.value("Date") == "2027-03-01" and tab.value("Party size") == "1"
    expect not tab.is_checked("Pets")
  })
}

test "a mistake on the form is explained, and the ticks stay" with test_tabs {
  play(() => {
    (_, ann) = (coordinator_with_list(), joined("ann"))
    tab = ann.open_tab("/report")
    tab.click("File report")
    expect tab.is_visible("Tick at least one obstacle.")

    tab.click("Pets")
    tab.type("Party size", each("0", "31"))
    tab.type("Date", "1027-03-01")
    tab.click("File report")
    expect tab.is_visible("Enter a number from 1 to 30.") and tab.is_visible("Check the year.")
    expect tab.is_checked("Pets") and latest_of(ann).is_empty()
  })
}

test "an obstacle that's retired while it's ticked has to be unticked" with test_tabs {
  play(() => {
    (admin, ann) = (coordinator_with_list(), joined("ann"))
    tab = ann.open_tab("/report")
    for name in ["Pets", "Curfew"] { tab.click(name) }
    for id in [2, 3] { admin.send(Server.obstacles.set_retired(id, true)) }
    tab.click("File report")
    expect tab.has_text(css("form"), "“Curfew” has been retired.")

    wait(15s)
    tab.click("Curfew")
    expect tab.texts(css(".tile b")) == ["Pets", "Something else"]
    tab.click("File report")
    expect latest_of(ann) == [report_of([1])]
  })
}

test "a report that's half filled in is still there after a reload" with test_tabs {
  play(() => {
    (_, ann) = (coordinator_with_list(), joined("ann"))
    tab = ann.open_tab("/report")
    for control in ["One more", "Pets", "Stairs"] { tab.click(control) }
    tab.reload()
    expect tab.is_checked("Pets") and tab.value("Party size") == "2"
    tab.click("File report")
    expect latest_of(ann) == [report_of([1, 3], party_size: 2)]
  })
}

test "signing out takes an unfiled report off the device" with test_tabs {
  play(() => {
    (_, ann) = (coordinator_with_list(), joined("ann"))
    tab = ann.open_tab("/report")
    tab.click("Pets")
    expect tab.stored_keys(:unsent).size == 1
    tab.click("Sign out")
    expect tab.stored_keys(:unsent).is_empty()
  })
}

test "there's no form for a manager, or before there are obstacles" with test_tabs {
  play(() => {
    (worker, manager) =
      (joined("ann").open_tab("/report"), invited("mo", :manager).0.open_tab("/report"))
    expect worker.is_visible("Reporting can begin once the coordinator has listed the obstacles.")
    expect manager.is_visible("Only outreach workers and coordinators can file reports.")
    expect not manager.is_visible("New report")
  })
}

// ## Shelters

const prompt = "Where did the placement fail?"

test "the worker has to pick a shelter for each report" with test_tabs {
  play(() => {
    (_, ann) = (coordinator_with_shelters(), joined("ann"))
    tab = ann.open_tab("/report")
    expect tab.texts(css("option")) == [prompt, "North", "South", "No particular shelter"]
    expect tab.is_visible("File one report for each shelter that was tried.")
    for control in ["Pets", "File report"] { tab.click(control) }
    expect tab.is_visible("Pick a shelter, or “No particular shelter”.")
    expect tab.is_checked("Pets") and latest_of(ann).is_empty()

    (name, id) = each(("South", south), ("No particular shelter", 0))
    tab.type("Shelter", name)
    tab.reload()
    tab.click("File report")
    expect latest_of(ann) == [report_of([1], shelter: id)] and tab.value("Shelter") == ""
  })
}

test "a shelter that's closed while it's picked stays picked, even if it was the last"
    with test_tabs {
  play(() => {
    (admin, ann) = (coordinator_with_shelters(), joined("ann"))
    tab = ann.open_tab("/report")
    enter(tab, "South", ["Pets"])
    for id in [north, south] { admin.send(Server.shelters.set_closed(id, true)) }
    if each(true, false) { tab.reload() } else { wait(15s) }
    expect tab.texts(css("option")) == [prompt, "South (closed)", "No particular shelter"]
    tab.click("File report")
    expect tab.is_visible("“South” has been closed, and takes no new reports.")
    enter(tab, "No particular shelter", ["File report"])
    expect latest_of(ann) == [report_of([1])] and tab.count(css("select")) == 0
  })
}

// ## The notice that a report has been filed

test "the last report's notice isn't shown with the question about the next" with test_tabs {
  play(() => {
    (_, ann) = (coordinator_with_shelters(), joined("ann"))
    tab = ann.open_tab("/report")
    entries: List<(Int, List<Text>)> = [(5, ["Pets"]), (3, ["Pets", "Curfew"]), (2, ["Stairs"])]
    for (count, ticks) in entries {
      for i in 0..count {
        enter(tab, "North", ticks.map(it => it[..]))
        tab.click("File report")
        if i > 0 {
          expect question_on(tab) != "" and not tab.is_visible(filed_notice)
          tab.click("File anyway")
        }

        expect tab.is_visible(filed_notice)
      }
    }
  })
}

test "the notice never shows beside a report that isn't filed, whatever becomes of that"
    with test_tabs {
  play(() => {
    (_, ann) = (coordinator_with_shelters(), joined("ann"))
    tab = ann.open_tab("/report")
    enter(tab, "North", ["Pets", "File report"])
    if each(false, true) {
      tab.click("Overview")
      expect tab.is_visible(filed_notice)
      tab.back()
    }

    expect tab.is_visible(filed_notice)

    // The next is asked about, is refused or never arrives.
    shelter = each("North", "", "South")
    enter(tab, shelter, ["Pets"])
    always(
      () => not tab.is_visible(filed_notice),
      () => {
        if shelter == "South" { tab.set_network(:lost_request(1_000)) }
        tab.click("File report")
        wait(10s)
      },
    )

    expect latest_of(ann).size == 1
  })
}
