// What holds on both the overview and What if.
import test_tabs { BrowserTab, css }
import server/scenarios { becomes_true, wait }
import ./main { play }
import ./obstacles
import ./people
import ./roles { Role }
import ./sharing
import ./helpers/accounts { invited, move_manager }
import ./helpers/filing { file_report, report_of }
import ./helpers/networks {
  busy_network, coordinator_with_list, network_of_shelters, north, south, ten_at_north,
}
import ./helpers/readings { shelter_rows, totals_refusal }

with scenarios

// ## Choosing a shelter

fn expect_all_titled(tab: BrowserTab, title: Str) {
  expect tab.texts(css("main > header .scope-title")) == [title]
  expect tab.texts(css(".scope-title")).all(it => it == title)
  expect tab.count(css(".card .scope-title")) == tab.count(css(".card"))
  expect words_for_people_in(tab) == []
}

test "a manager starts on their own shelter, and their choice is kept" with test_tabs {
  play(() => {
    (_, (mo, _)) = (network_of_shelters(), invited("mo", :manager, shelter: south))
    tab = mo.open_tab("/")
    expect tab.texts(css("option")) == ["Whole network", "South"] and tab.value("Totals for") == "2"
    expect tab.texts(css(".best-single .chips")) == ["Curfew", "Stairs"]
    expect_all_titled(tab, "South")

    tab.type("Totals for", "Whole network")
    expect tab.texts(css(".best-single .chips")) == ["Pets"]
    tab.click("Overview")
    tab.reload()
    expect tab.address() == "/overview?shelter=all"
      and tab.texts(css(".stats dd"))[0] == "9 attempts"
    expect_all_titled(tab, "Whole network")

    tab.type("Totals for", "South")
    expect tab.attribute("Download as a spreadsheet", "href")
      == "/attempts.csv?period=twelve_months&shelter=2"
    tab.click("What if")
    expect tab.address() == "/what-if?shelter=2"
      and tab.texts(css(".headline")) == ["0 of 4 attempts"]
  })
}

test "a coordinator starts on the network, and every chart follows their choice" with test_tabs {
  play(() => {
    tab = network_of_shelters().open_tab("/overview")
    expect tab.texts(css(".scope option"))
      == ["Whole network", "North", "South", "No particular shelter"]
    expect_all_titled(tab, "Whole network")
    tab.type("Totals for", "South")
    expect_all_titled(tab, "South")
    expect tab.texts(css(".combinations .chips, .each-obstacle .chips"))
      == ["Curfew", "Stairs", "Curfew", "Stairs"]
    expect tab.texts(css(".months b"))[8..] == ["2", "0", "0", "2"]
    expect tab.texts(css(".parties .count")) == ["2 attempts", "2 attempts", "0 attempts"]
    tab.type("Totals for", "No particular shelter")
    expect tab.texts(css(".combinations .chips")) == ["Something else"]
  })
}

test "a worker, or a manager with no shelter, has only the network" with test_tabs {
  play(() => {
    (_, (mo, _)) = (network_of_shelters(), invited("mo", each(Role.worker, Role.manager)))
    screen = each("/overview", "/what-if")
    tab = mo.open_tab(screen)
    expect tab.count(css("select")) == 0
    expect_all_titled(tab, "Whole network")
    for id in [0, north, 99] {
      tab.visit("{screen}?shelter={id}")
      expect tab.texts(css("main > * > *")) == [totals_refusal, "Go to the first screen"]
      tab.click("Overview")
      expect_all_titled(tab, "Whole network")
    }
  })
}

test "a shelter's figures leave an open page when its manager is moved or demoted" with test_tabs {
  play(() => {
    (admin, (mo, mo_id)) = (network_of_shelters(), invited("mo", :manager, shelter: north))
    screen = each("/overview", "/what-if")
    (usual, linked) = (mo.open_tab(screen), mo.open_tab("{screen}?shelter={north}"))
    wait(3s)
    title = each("South", "Whole network")
    if title == "South" {
      move_manager(admin, mo_id, north, south)
    } else {
      _ = admin.send(Server.people.set_role(mo_id, :worker))
    }

    expect becomes_true(
      3s,
      () => linked.is_visible(totals_refusal) and not usual.screen().contains("North"),
    )
    expect linked.count(css(".card, .stats")) == 0
    expect_all_titled(usual, title)
  })
}

// ## Attempts, and never people

const caution = "Totals are attempts, and not people, since one person may appear repeatedly."

const words_for_people: List<Text> = [
  "people", "person", "client", "guest", "individual", "household", "famil", "resident", "adult",
]

// This reads the whole screen, so it also covers a chart or a sentence that's added later.
fn words_for_people_in(tab: BrowserTab) -> List<Text> {
  menu_link = "[People]"
  shown = tab.screen().replace(caution, "").replace(menu_link, "").lower_ascii()
  words_for_people.filter(word => shown.contains(word))
}

test "each screen of totals says that they're attempts, and never calls them people"
    with test_tabs {
  play(() => {
    (admin, mo) = busy_network()
    tab = (if each(true, false) { admin } else { mo }).open_tab("/")
    for (address, covered) in [
      ("/overview", "Since the start of April 2026."),
      ("/overview?period=all_time", "Since reporting began."),
      ("/what-if", "Since the start of April 2026."),
      ("/what-if?without=2.3&period=three_months", "Since the start of January 2027."),
    ] {
      tab.visit(address)
      for width in [1280, 390] {
        tab.resize(width, 800)
        expect tab.texts(css("h1 + p")) == ["{covered} {caution}"]
        expect words_for_people_in(tab) == []
        expect tab.texts(css(".count, .score, .headline, .stats dd, .running-total"))
          .all(figure => figure.contains("attempt"))
      }
    }
  })
}

test "a screen with no totals doesn't call them people either" with test_tabs {
  play(() => {
    admin = coordinator_with_list()
    tab = invited("mo", :manager).0.open_tab(each("/overview", "/what-if"))
    expect tab.texts(css("h2")) == ["No totals yet"]
    expect tab.has_text(css("main"), caution) and words_for_people_in(tab) == []

    admin.send(Server.sharing.update_now(:network))
    tab.reload()
    expect tab.texts(css("h2")) == ["No attempts in this period"]
    expect tab.has_text(css("main"), caution) and words_for_people_in(tab) == []
  })
}

test "each figure stands beside the words that say what it is" with test_tabs {
  play(() => {
    tab = busy_network().0.open_tab("/overview")
    expect tab.texts(css(".stats dt"))
      == ["Failed placements", "Met more than one obstacle", "Met an obstacle that isn't listed"]
    expect tab.texts(css(".parties li > :first-child")) == ["Party of 1", "Party of 2", "3 or more"]

    tab.visit("/what-if?without=1.2")
    expect tab.texts(css(".best h2")) == ["Best single change", "Best pair"]
    expect tab.texts(css(".outcome dt")) == [
      "Resolved by one change",
      "Only by changes together",
      "Still blocked by another",
      "Not affected",
    ]
    expect tab.texts(css(".outcome dd")) == ["5 attempts", "2 attempts", "5 attempts", "2 attempts"]
  })
}

// ## Retired obstacles

test "a retired obstacle is marked where it's recommended, until it's brought back" with test_tabs {
  play(() => {
    (admin, nora) = ten_at_north()
    (what_if, overview) = (nora.open_tab("/what-if"), admin.open_tab("/overview"))
    for is_retired in [true, false] {
      admin.send(Server.obstacles.set_retired(1, is_retired))
      wait(15s)
      pets = if is_retired { "Pets Retired" } else { "Pets" }
      expect what_if.texts(css(".best .score")) == ["Resolves 5 attempts", "Resolves 8 attempts"]
      expect what_if.texts(css(".best .chips")) == [pets, "{pets} + Curfew"]
      expect what_if.texts(css(".partnerships .chips")) == ["{pets} + Curfew"]
      expect shelter_rows(overview)[0]
        == "North | 10 attempts | {pets} resolves 5 attempts | 0 attempts"
    }
  })
}

// This reads all of What if, so it also covers a recommendation that's added later.
test "whichever obstacles are retired, just those are marked in every recommendation"
    with test_tabs {
  set_time_limit(2m)
  retired = ["Pets", "Curfew", "Stairs"].filter(_ => each(false, true))
  play(() => {
    (admin, nora) = ten_at_north()
    for id in 2..=3 { _ = file_report(admin, report_of([id], shelter: south)) }  // a tie
    for obstacle in admin.send(Server.obstacles.list()) {
      admin.send(Server.obstacles.set_retired(obstacle.id, retired.has(obstacle.wording.name)))
    }

    shown = nora.open_tab("/what-if").texts(css(".obstacle-chip"))
      + admin.open_tab("/overview").texts(css(".by-shelter .obstacle-chip"))
    expect shown.size == 8
    for text in shown {
      (name, mark) = text.cut(' ')
      expect (mark else "") == if retired.has(name) { "Retired" } else { "" }
    }
  })
}
