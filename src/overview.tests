// The overview.
import test_tabs { css }
import server/scenarios { becomes_true }
import ../share/obstacle { Wording }
import ./main { play }
import ./obstacles
import ./sharing
import ./shelters
import ./totals
import ./helpers/accounts { invited, joined, signed_in }
import ./helpers/filing { file_report, file_several, report_of }
import ./helpers/networks {
  busy_network, coordinator_with_list, coordinator_with_shelters, network_of_shelters, north, south,
}
import ./helpers/readings { bar_in, shelter_rows }

with scenarios

test "the overview charts the commonest combinations" with test_tabs {
  play(() => {
    tab = busy_network().1.open_tab("/overview")
    expect tab.texts(css(".stats dd"))
      == ["14 attempts", "9 attempts", "64% of attempts", "2 attempts", "14% of attempts"]
    expect tab.texts(css(".combinations .chips"))
      == ["Curfew + Stairs", "Pets", "Stairs + Something else", "Pets + Curfew", "Curfew"]
    expect tab.texts(css(".combinations .count"))
      == ["5 attempts", "4 attempts", "2 attempts", "2 attempts", "1 attempt"]
    expect bar_in(tab, ".combinations li:nth-child(1)") == ["tone-together width: 100%;"]
    expect bar_in(tab, ".combinations li:nth-child(2)") == ["tone-alone width: 80%;"]
  })
}

test "the overview counts attempts by obstacle and by month" with test_tabs {
  play(() => {
    tab = busy_network().1.open_tab("/overview")
    expect tab.texts(css(".each-obstacle .chips")) == ["Curfew", "Stairs", "Pets", "Something else"]
    expect tab.texts(css(".each-obstacle .count"))
      == ["8 attempts 1 alone", "7 attempts 0 alone", "6 attempts 4 alone", "2 attempts 0 alone"]
    expect bar_in(tab, ".each-obstacle li:nth-child(3)")
      == ["tone-alone width: 50%;", "tone-together width: 25%;"]

    expect tab.texts(css(".months small"))[8..] == ["Dec", "Jan", "Feb", "Mar"]
    expect tab.texts(css(".months b"))[8..] == ["4", "0", "9", "1"]
    expect tab.attribute(css(".months li:nth-child(9) .column"), "style") == "height: 44.4%;"
  })
}

test "a coordinator's overview also counts attempts by party size" with test_tabs {
  play(() => {
    tab = busy_network().0.open_tab("/overview")
    expect tab.texts(css(".parties .count")) == ["10 attempts", "2 attempts", "2 attempts"]
    expect bar_in(tab, ".parties li:nth-child(2)") == ["tone-plain width: 20%;"]
  })
}

test "a report that's alone in its period doesn't give away its party's size" with test_tabs {
  play(() => {
    (_, ann, (mo, _)) = (coordinator_with_list(), joined("ann"), invited("mo", :manager))
    _ = file_report(ann, report_of([1, 2, 3], party_size: 2))
    _ = file_several(ann, 9, report_of([1], on: "2026-06-01"))
    tab = mo.open_tab("/overview?period=three_months")
    expect tab.texts(css(".stats dd"))[0] == "1 attempt"
    expect tab.texts(css(".parties .count")) == []
    expect not mo.post_call(Server.totals.of_period(:three_months)).contains("three_or_more")
  })
}

test "the month chart says that it leaves out what's older than a year" with test_tabs {
  play(() => {
    admin = coordinator_with_list()
    _ = file_report(admin, report_of([1], on: "2024-05-05"))
    tab = admin.open_tab("/overview?period=all_time")
    expect tab.texts(css(".stats dd"))[0] == "1 attempt"
    expect tab.texts(css(".months b")).all(count => count == "0")
    expect tab.has_text(css(".by-month"), "The past year, whichever period is chosen.")
  })
}

test "the overview follows the period, and new reports once they're shared" with test_tabs {
  play(() => {
    (admin, mo) = busy_network()
    (tab, admins_tab) = (mo.open_tab("/overview"), admin.open_tab("/overview"))
    tab.click("3 months")
    expect tab.has_text(css("main"), "Since the start of January 2027.")
    expect tab.is_visible("10 attempts") and tab.count(css(".months .outside")) == 9
    _ = file_report(admin, report_of([1]))
    expect becomes_true(15s, () => admins_tab.is_visible("15 attempts"))
    admin.send(Server.sharing.update_now(:network))
    expect becomes_true(15s, () => tab.is_visible("11 attempts"))
  })
}

test "a long chart shows its first rows, and an empty one says why" with test_tabs {
  play(() => {
    admin = signed_in("admin")
    tab = admin.open_tab("/overview")
    expect tab.is_visible("Set up your network")
    admin.send(Server.obstacles.add_usual())
    tab.reload()
    expect tab.is_visible("No attempts in this period")

    for id in 1..=9 { _ = file_report(admin, report_of([id])) }
    tab.reload()
    expect tab.count(css(".combinations li")) == 8
    tab.click("Show all 9 combinations")
    expect tab.count(css(".combinations li")) == 9
  })
}

test "a long word in an obstacle's name doesn't push its count out of the chart" with test_tabs {
  play(() => {
    admin = signed_in("admin")
    admin.send(Server.obstacles.add(Wording { name: "W".repeat(40) }))
    _ = file_report(admin, report_of([1]))
    tab = admin.open_tab("/overview")
    tab.resize(1280, 800)
    expect not tab.overflows_horizontally(css(".each-obstacle"))
  })
}

test "the charts' headings say what they count, and so does each month to a screen reader"
    with test_tabs {
  play(() => {
    tab = busy_network().0.open_tab("/overview")
    expect tab.texts(css("h2"))
      == ["Commonest combinations", "Each obstacle", "Attempts by month", "Attempts by party size"]
    expect tab.name_of(css(".months li:nth-child(9)")) == "December 2026: 4 attempts"
    expect tab.name_of(css(".months li:nth-child(12)")) == "March 2027: 1 attempt"
  })
}

// ## The coordinator's table of shelters

test "a coordinator's overview of the network has a row for each shelter" with test_tabs {
  play(() => {
    (admin, (mo, _)) = (network_of_shelters(), invited("mo", :manager, shelter: north))
    _ = file_report(admin, report_of([1], on: "2020-01-01", shelter: north))
    admin.send(Server.shelters.set_closed(south, true))
    admin.send(Server.obstacles.set_retired(1, true))
    tab = admin.open_tab("/overview?period=all_time")
    expect shelter_rows(tab) == [
      "North | 5 attempts | Pets Retired resolves 4 attempts | 1 attempt",
      "South (closed) | 4 attempts | Curfew or Stairs resolves 2 attempts, in a tie of 2 | 0 attempts",
      "No particular shelter | 1 attempt | None would help | 0 attempts",
    ]

    tab.click("3 months")
    expect shelter_rows(tab)[..2] == [
      "North | 4 attempts | Pets Retired resolves 3 attempts | 1 attempt",
      "South (closed) | 2 attempts | Stairs resolves 2 attempts | 0 attempts",
    ]
    tab.click(css("a", text: "South (closed)"))
    expect tab.texts(css(".stats dd"))[0] == "2 attempts" and shelter_rows(tab) == []
    expect mo.open_tab("/overview?shelter=all").count(css(".by-shelter")) == 0
    expect mo.send(Server.totals.by_shelter(:all_time)) fails e and e.kind is :forbidden
  })
}

test "the table has “or” between the first three of a tie" with test_tabs {
  play(() => {
    admin = coordinator_with_shelters()
    admin.send(Server.obstacles.add(Wording { name: "Transport" }))
    for id in 1..=4 { _ = file_report(admin, report_of([id], shelter: north)) }
    expect shelter_rows(admin.open_tab("/overview"))[0]
      == "North | 4 attempts | Pets or Curfew or Stairs resolves 1 attempt, in a tie of 4 | 4 attempts"
  })
}

test "a shelter's long name leaves the table's figures in view on a laptop" with test_tabs {
  play(() => {
    admin = coordinator_with_shelters()
    admin.send(Server.shelters.add("W".repeat(100)))
    if each(false, true) { _ = file_report(admin, report_of([1], shelter: 3)) }
    tab = admin.open_tab("/overview")
    tab.resize(1280, 800)
    last = tab.bounding_box(css(".by-shelter thead th", text: "Waiting to be shared"))
    expect last.x + last.width <= 1280
  })
}
