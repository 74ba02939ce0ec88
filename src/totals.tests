import calls { Edit, Seen }
import test_tabs { BrowserTab, css }
import server/saved_state
import server/scenarios { anonymous, becomes_true, wait }
import ../share/obstacle { Wording }
import ../share/report { PartySize }
import ./main { play }
import ./people
import ./reports { FiledReport }
import ./sharing
import ./helpers/accounts { invited, joined, move_manager, signed_in }
import ./helpers/filing { file_report, file_several, report_of }
import ./helpers/networks {
  busy_network, coordinator_with_list, coordinator_with_shelters, network_of_shelters, north, south,
  ten_at_north,
}
import ./helpers/readings { shelter_rows, totals_refusal }

with scenarios

test "a new report can't be read off a manager's totals" {
  play(() => {
    (_, ann, (mo, _)) = (coordinator_with_list(), joined("ann"), invited("mo", :manager))
    before = mo.send(Server.totals.of_period(:all_time))
    _ = file_report(ann, report_of([1, 2, 3]))
    expect mo.send(Server.totals.of_period(:all_time)) == before
    expect not mo.get("/attempts.csv").contains("Pets")
  })
}

test "a report is one attempt, whatever its party's size and whoever filed it" {
  play(() => {
    (admin, ann, (mo, _)) = (coordinator_with_list(), joined("ann"), invited("mo", :manager))
    for size in [1, 2, 2, 3] { _ = file_report(ann, report_of([2, 1], party_size: size)) }
    _ = file_report(admin, report_of([3], party_size: 30))
    admin.send(Server.sharing.update_now(:network))

    totals = mo.send(Server.totals.of_period(:all_time))
    expect totals.combinations == [
      Combination { obstacles: [1, 2], attempts: 4 },
      Combination { obstacles: [3], attempts: 1 },
    ]
    expect totals.parties is none
    expect admin.send(Server.totals.of_period(:all_time)).parties
      == PartyTotals { one: 1, two: 2, three_or_more: 2 }
    expect anonymous().send(Server.totals.of_period(:all_time)) fails e and e.kind is :signed_out
  })
}

test "a shelter's totals are refused to all but a coordinator and its own managers" {
  play(() => {
    admin = coordinator_with_shelters()
    (mo, max) = (invited("mo", :manager, shelter: north).0, invited("max", :manager).0)
    readers = [admin, mo, max, joined("ann")]
    statuses = readers.map(reader => [0, north, south, 3].map(id => {
      reader.post_call(Server.totals.of_period(:all_time, wanted: Scope.shelter(id))).status()
    }))

    expect statuses
      == [[200, 200, 200, 404], [403, 200, 403, 403], [403, 403, 403, 403], [403, 403, 403, 403]]
    expect readers.map(it => it.send(Server.totals.of_period(:all_time)).scope)
      == [:network, :shelter(north), :network, :network]
  })
}

test "a period is whole months, up to and including this one" {
  play(() => {
    admin = coordinator_with_list()
    for day in ["2026-03-31", "2026-04-01", "2026-12-31", "2027-01-01", "2027-03-01"] {
      _ = file_report(admin, report_of([1], on: day))
    }

    all = Period.all.map(period => admin.send(Server.totals.of_period(period)))
    expect all.map(it => it.combinations[0].attempts) == [2, 4, 5]
    expect all.map(it => it.parties?.one else 0) == [2, 4, 5]
    expect all[0].last_year.map(it => it.attempts) == [1, 0, 0, 0, 0, 0, 0, 0, 1, 1, 0, 1]
  })
}

fn coordinator() -> Caller {
  access.writer(saved_state.fake_tx("admin", Moment.epoch(), Role.coordinator.rank()))
}

test "a report from where next month has already begun is counted" {
  now = time.parse("2027-03-31T20:00:00Z") else panic("not a time")
  var db = State {}
  early = SavedReport { date: report_of([], on: "2027-04-01").date, party_size: 1, obstacles: [1] }
  db.reports.insert("early", private_rows.Private("ann", early))
  totals = count(db, coordinator(), now, :three_months)
  expect totals.combinations.size == 1
  expect totals.last_year.last() == MonthTotal { month: early.date.year_month(), attempts: 1 }
}

// A report as a few small choices, so that generated ones often share a month or a combination.
data Drawn { months_ago: MonthsAgo, mask: Mask, party_size: PartySize, day: Day, author: Bool }
type MonthsAgo = Int where 0 <= it <= 13
type Mask = Int where 1 <= it <= 7
type Day = Int where 1 <= it <= 28

fn network_of(drawn: [Drawn]) -> State {
  var db = State {}
  for i, it in drawn {
    months = 2027 * 12 + 2 - it.months_ago
    date = time.Date.of(months / 12, months % 12 + 1, it.day) else panic("not a day")
    obstacles = [0, 1, 2].filter(id => ((it.mask >> id) & 1) == 1)
    saved = SavedReport { date, party_size: it.party_size, obstacles }
    db.reports.insert(i.zero_pad(6), Private(if it.author { "ann" } else { "bo" }, saved))
  }

  db
}

fn end_of_march() -> Moment { time.parse("2027-03-31T09:00:00Z") else panic("not a time") }

test "the month chart has each of the last twelve months, with its attempts" (
  drawn: List<Drawn>,
  period: Period,
) {
  months = count(network_of(drawn), coordinator(), end_of_march(), period).last_year
  expect months.map(it => it.month.month) == [4, 5, 6, 7, 8, 9, 10, 11, 12, 1, 2, 3]
  expect months.map(it => it.attempts)
    == List.filled_by(12, i => drawn.count(it => it.months_ago == 11 - i))
}

// This states rule 11 without `look_alike`, which the proof relies on.
test "no total changes if every report has another author and day, and another's party" (
  drawn: List<Drawn>,
  period: Period,
) {
  var disguised = List<Drawn>()
  for months_ago in 0..=13 {
    month = drawn.filter(it => it.months_ago == months_ago)
    for i, it in month {
      party_size = month[(i + 1) % month.size].party_size
      disguised.push(Drawn { ..it, party_size, day: 29 - it.day, author: i % 3 == 0 })
    }
  }

  expect count(network_of(drawn), coordinator(), end_of_march(), period)
    == count(network_of(disguised.reversed()), coordinator(), end_of_march(), period)
}

test "the totals follow corrections and deletions, and keep retired obstacles and those who've left" {
  play(() => {
    (admin, (ann, ann_id), report) = (coordinator_with_list(), invited("ann"), report_of([1]))
    (corrected, deleted) = (file_report(ann, report), file_report(ann, report))
    _ = ann.send(Server.reports.correct(corrected, Edit.of(report, report_of([2]))))
    ann.send(Server.reports.delete(Seen.of(FiledReport { id: deleted, report })))
    admin.send(Server.obstacles.set_retired(2, true))
    _ = admin.send(Server.people.set_disabled(ann_id, true))
    expect admin.send(Server.totals.of_period(:all_time)).combinations
      == [Combination { obstacles: [2], attempts: 1 }]
  })
}

// ## The overview

// The tone and the length of each part of a bar.
fn bar_in(tab: BrowserTab, place: Str) -> List<Text> {
  List.filled_by(tab.count(css("{place} .bar span")), i => {
    part = css("{place} .bar span:nth-child({i + 1})")
    "{tab.attribute(part, "class") else ""} {tab.attribute(part, "style") else ""}"
  })
}

test "the overview charts the commonest combinations" with test_tabs {
  play(() => {
    tab = busy_network().1.open_tab("/overview")
    expect tab.texts(css(".stats dd"))
      == ["14 attempts", "9 attempts", "64% of attempts", "2 attempts", "14% of attempts"]
    expect tab.texts(css(".combinations .chips"))
      == ["Curfew + Stairs", "Pets", "Stairs + Something else", "Pets + Curfew", "Curfew"]
    expect tab.texts(css(".combinations .count"))
      == ["5 attempts", "4 attempts", "2 attempts", "2 attempts", "1 attempt"]
    expect bar_in(tab, ".combinations li:nth-child(1)") == ["tone-together width: 100%;"]
    expect bar_in(tab, ".combinations li:nth-child(2)") == ["tone-alone width: 80%;"]
  })
}

test "the overview counts attempts by obstacle and by month" with test_tabs {
  play(() => {
    tab = busy_network().1.open_tab("/overview")
    expect tab.texts(css(".each-obstacle .chips")) == ["Curfew", "Stairs", "Pets", "Something else"]
    expect tab.texts(css(".each-obstacle .count"))
      == ["8 attempts 1 alone", "7 attempts 0 alone", "6 attempts 4 alone", "2 attempts 0 alone"]
    expect bar_in(tab, ".each-obstacle li:nth-child(3)")
      == ["tone-alone width: 50%;", "tone-together width: 25%;"]

    expect tab.texts(css(".months small"))[8..] == ["Dec", "Jan", "Feb", "Mar"]
    expect tab.texts(css(".months b"))[8..] == ["4", "0", "9", "1"]
    expect tab.attribute(css(".months li:nth-child(9) .column"), "style") == "height: 44.4%;"
  })
}

test "a coordinator's overview also counts attempts by party size" with test_tabs {
  play(() => {
    tab = busy_network().0.open_tab("/overview")
    expect tab.texts(css(".parties .count")) == ["10 attempts", "2 attempts", "2 attempts"]
    expect bar_in(tab, ".parties li:nth-child(2)") == ["tone-plain width: 20%;"]
  })
}

test "a report that's alone in its period doesn't give away its party's size" with test_tabs {
  play(() => {
    (_, ann, (mo, _)) = (coordinator_with_list(), joined("ann"), invited("mo", :manager))
    _ = file_report(ann, report_of([1, 2, 3], party_size: 2))
    _ = file_several(ann, 9, report_of([1], on: "2026-06-01"))
    tab = mo.open_tab("/overview?period=three_months")
    expect tab.texts(css(".stats dd"))[0] == "1 attempt"
    expect tab.texts(css(".parties .count")) == []
    expect not mo.post_call(Server.totals.of_period(:three_months)).contains("three_or_more")
  })
}

test "the month chart says that it leaves out what's older than a year" with test_tabs {
  play(() => {
    admin = coordinator_with_list()
    _ = file_report(admin, report_of([1], on: "2024-05-05"))
    tab = admin.open_tab("/overview?period=all_time")
    expect tab.texts(css(".stats dd"))[0] == "1 attempt"
    expect tab.texts(css(".months b")).all(count => count == "0")
    expect tab.has_text(css(".by-month"), "The past year, whichever period is chosen.")
  })
}

test "the overview follows the period, and new reports once they're shared" with test_tabs {
  play(() => {
    (admin, mo) = busy_network()
    (tab, admins_tab) = (mo.open_tab("/overview"), admin.open_tab("/overview"))
    tab.click("3 months")
    expect tab.has_text(css("main"), "Since the start of January 2027.")
    expect tab.is_visible("10 attempts") and tab.count(css(".months .outside")) == 9
    _ = file_report(admin, report_of([1]))
    expect becomes_true(15s, () => admins_tab.is_visible("15 attempts"))
    admin.send(Server.sharing.update_now(:network))
    expect becomes_true(15s, () => tab.is_visible("11 attempts"))
  })
}

test "a long chart shows its first rows, and an empty one says why" with test_tabs {
  play(() => {
    admin = signed_in("admin")
    tab = admin.open_tab("/overview")
    expect tab.is_visible("Set up your network")
    admin.send(Server.obstacles.add_usual())
    tab.reload()
    expect tab.is_visible("No attempts in this period")

    for id in 1..=9 { _ = file_report(admin, report_of([id])) }
    tab.reload()
    expect tab.count(css(".combinations li")) == 8
    tab.click("Show all 9 combinations")
    expect tab.count(css(".combinations li")) == 9
  })
}

test "a long word in an obstacle's name doesn't push its count out of the chart" with test_tabs {
  play(() => {
    admin = signed_in("admin")
    admin.send(Server.obstacles.add(Wording { name: "W".repeat(40) }))
    _ = file_report(admin, report_of([1]))
    tab = admin.open_tab("/overview")
    tab.resize(1280, 800)
    expect not tab.overflows_horizontally(css(".each-obstacle"))
  })
}

// ## What if

test "a manager ticks obstacles, and sees what they'd have resolved" with test_tabs {
  play(() => {
    tab = busy_network().1.open_tab("/what-if")
    expect tab.texts(css(".tile b")) == ["Pets", "Curfew", "Stairs"]
    expect tab.texts(css(".headline")) == ["0 of 14 attempts"]
    expect tab.texts(css(".tile small"))
      == ["Would resolve 4 attempts", "Would resolve 1 attempt", "No help without other changes"]

    tab.click("Stairs")
    expect tab.texts(css(".headline")) == ["0 of 14 attempts"]
    tab.click("Curfew")
    expect tab.texts(css(".headline")) == ["6 of 14 attempts"]
    expect tab.is_visible("would have been resolved (43%)")
    expect tab.texts(css(".outcome dd")) == ["1 attempt", "5 attempts", "4 attempts", "4 attempts"]
    expect bar_in(tab, ".outcome") == [
      "tone-alone width: 7.1%;",
      "tone-together width: 35.7%;",
      "tone-blocked width: 28.6%;",
      "tone-rest width: 28.6%;",
    ]
    expect tab.texts(css(".tile small")) == [
      "Would resolve another 6 attempts",
      "Needed to resolve 6 attempts",
      "Needed to resolve 5 attempts",
    ]

    // The two that met something else stay blocked, even with every box ticked.
    tab.click("Pets")
    expect tab.texts(css(".outcome dd")) == ["5 attempts", "7 attempts", "2 attempts", "0 attempts"]
    tab.click("Curfew")
    expect tab.texts(css(".headline")) == ["4 of 14 attempts"]
    tab.resize(390, 800)
    expect tab.texts(css(".running-total")) == ["4 of 14 attempts resolved"]
    tab.click("Clear")
    expect tab.texts(css(".headline")) == ["0 of 14 attempts"] and not tab.is_checked("Pets")
  })
}

test "a plan is kept in the address, which can't remove what isn't on the list" with test_tabs {
  play(() => {
    tab = busy_network().1.open_tab("/what-if")
    for control in ["Curfew", "Pets", "3 months"] { tab.click(control) }
    tab.reload()
    expect tab.is_checked("Pets") and tab.texts(css(".headline")) == ["3 of 10 attempts"]
    tab.visit("/what-if?without=0.3.99.x")
    expect tab.is_checked("Stairs") and tab.texts(css(".headline")) == ["0 of 14 attempts"]
  })
}

test "a retired obstacle can be ticked only if an attempt met it" with test_tabs {
  play(() => {
    (admin, mo) = busy_network()
    for name in ["ID required", "Transport"] { admin.send(Server.obstacles.add(Wording { name })) }
    for id in [1, 4] { admin.send(Server.obstacles.set_retired(id, true)) }
    tab = mo.open_tab("/what-if")
    expect tab.texts(css(".tile b")) == ["Pets", "Curfew", "Stairs", "Transport"]
    expect tab.texts(css(".tile small"))[3] == "No attempt met this"
  })
}

test "the best single change and the best pair are shown, and can be tried" with test_tabs {
  play(() => {
    tab = busy_network().1.open_tab("/what-if")
    expect tab.texts(css(".best .score")) == ["Resolves 4 attempts", "Resolves 7 attempts"]
    expect tab.texts(css(".best .chips")) == ["Pets", "Pets + Curfew"]
    tab.click("Stairs")
    tab.click(css(".best-pair button"))
    expect tab.texts(css(".headline")) == ["7 of 14 attempts"] and not tab.is_checked("Stairs")

    tab.click("3 months")
    expect tab.texts(css(".best .score")) == ["Resolves 1 attempt", "Resolves 6 attempts"]
    expect tab.texts(css(".best .chips")) == ["Curfew", "Curfew + Stairs"]
  })
}

test "the pairs that need each other are listed by what they gain" with test_tabs {
  play(() => {
    tab = busy_network().1.open_tab("/what-if")
    expect tab.texts(css(".partnerships .chips")) == ["Curfew + Stairs", "Pets + Curfew"]
    expect tab.texts(css(".partnerships .count"))
      == ["5 attempts only by both 6 attempts in all", "2 attempts only by both 7 attempts in all"]
    expect bar_in(tab, ".partnerships li:nth-child(1)")
      == ["tone-together width: 71.4%;", "tone-alone width: 14.3%;"]
    tab.click("Try Curfew and Stairs")
    expect tab.texts(css(".headline")) == ["6 of 14 attempts"]
  })
}

test "a change that doesn't help isn't recommended, and a tie is shown" with test_tabs {
  play(() => {
    admin = coordinator_with_list()
    _ = file_report(admin, report_of([1, 2, 3]))
    tab = admin.open_tab("/what-if")
    expect tab.is_visible("No single change would have resolved any attempt.")
    expect tab.is_visible("No pair of changes would have resolved any attempt.")
    expect tab.is_visible("No two changes would do more together than apart.")

    _ = file_report(admin, report_of([1]))
    tab.reload()
    expect tab.is_visible("No pair would have done better than the best single change.")

    _ = file_report(admin, report_of([3]))
    tab.reload()
    expect tab.texts(css(".best .score"))
      == ["Resolves 1 attempt, in a tie of 2", "Resolves 2 attempts"]
    expect tab.texts(css(".best .chips")) == ["Pets", "Stairs", "Pets + Stairs"]
  })
}

test "a large tie shows its first three options, and says how many there are" with test_tabs {
  play(() => {
    admin = coordinator_with_list()
    admin.send(Server.obstacles.add(Wording { name: "Transport" }))
    for id in 1..=4 { _ = file_report(admin, report_of([id])) }
    tab = admin.open_tab("/what-if")
    expect tab.texts(css(".best .score"))
      == ["Resolves 1 attempt, in a tie of 4", "Resolves 2 attempts, in a tie of 6"]
    expect tab.texts(css(".best-single .chips")) == ["Pets", "Curfew", "Stairs"]
    expect tab.texts(css(".best-pair .chips"))
      == ["Pets + Curfew", "Pets + Stairs", "Pets + Transport"]
  })
}

// ## Choosing a shelter

fn expect_all_cover(tab: BrowserTab, title: Str) {
  expect tab.texts(css("main > header .covers")) == [title]
  expect tab.texts(css(".covers")).all(it => it == title)
  expect tab.count(css(".card .covers")) == tab.count(css(".card"))
  expect words_for_people_in(tab) == []
}

test "a manager starts on their own shelter, and their choice is kept" with test_tabs {
  play(() => {
    (_, (mo, _)) = (network_of_shelters(), invited("mo", :manager, shelter: south))
    tab = mo.open_tab("/")
    expect tab.texts(css("option")) == ["Whole network", "South"] and tab.value("Totals for") == "2"
    expect tab.texts(css(".best-single .chips")) == ["Curfew", "Stairs"]
    expect_all_cover(tab, "South")

    tab.type("Totals for", "Whole network")
    expect tab.texts(css(".best-single .chips")) == ["Pets"]
    tab.click("Overview")
    tab.reload()
    expect tab.address() == "/overview?shelter=all"
      and tab.texts(css(".stats dd"))[0] == "9 attempts"
    expect_all_cover(tab, "Whole network")

    tab.type("Totals for", "South")
    expect tab.attribute("Download as a spreadsheet", "href")
      == "/attempts.csv?period=twelve_months&shelter=2"
    tab.click("What if")
    expect tab.address() == "/what-if?shelter=2"
      and tab.texts(css(".headline")) == ["0 of 4 attempts"]
  })
}

test "a phone's floating total says which totals it covers, and fits with the widest name"
    with test_tabs {
  play(() => {
    (admin, (mo, _)) = (network_of_shelters(), invited("mo", :manager, shelter: north))
    widest = "W".repeat(100)
    _ = admin.send(Server.shelters.rename(north, Edit.of("North", widest)))
    tab = mo.open_tab("/what-if?without=1")
    tab.resize(360, 800)
    expect tab.texts(css(".running-total")) == ["{widest} 3 of 4 attempts resolved"]
    pill = tab.bounding_box(css(".running-total"))
    expect pill.x >= 0 and pill.x + pill.width <= 360 and pill.height < 80

    tab.type("Totals for", "Whole network")
    expect tab.texts(css(".running-total")) == ["Whole network 3 of 9 attempts resolved"]
  })
}

test "a coordinator starts on the network, and every chart follows their choice" with test_tabs {
  play(() => {
    tab = network_of_shelters().open_tab("/overview")
    expect tab.texts(css(".scope option"))
      == ["Whole network", "North", "South", "No particular shelter"]
    expect_all_cover(tab, "Whole network")
    tab.type("Totals for", "South")
    expect_all_cover(tab, "South")
    expect tab.texts(css(".combinations .chips, .each-obstacle .chips"))
      == ["Curfew", "Stairs", "Curfew", "Stairs"]
    expect tab.texts(css(".months b"))[8..] == ["2", "0", "0", "2"]
    expect tab.texts(css(".parties .count")) == ["2 attempts", "2 attempts", "0 attempts"]
    tab.type("Totals for", "No particular shelter")
    expect tab.texts(css(".combinations .chips")) == ["Something else"]
  })
}

test "a coordinator's overview of the network has a row for each shelter" with test_tabs {
  play(() => {
    (admin, (mo, _)) = (network_of_shelters(), invited("mo", :manager, shelter: north))
    _ = file_report(admin, report_of([1], on: "2020-01-01", shelter: north))
    admin.send(Server.shelters.set_closed(south, true))
    admin.send(Server.obstacles.set_retired(1, true))
    tab = admin.open_tab("/overview?period=all_time")
    expect shelter_rows(tab) == [
      "North | 5 attempts | Pets Retired resolves 4 attempts | 1 attempt",
      "South (closed) | 4 attempts | Curfew or Stairs resolves 2 attempts, in a tie of 2 | 0 attempts",
      "No particular shelter | 1 attempt | None would help | 0 attempts",
    ]

    tab.click("3 months")
    expect shelter_rows(tab)[..2] == [
      "North | 4 attempts | Pets Retired resolves 3 attempts | 1 attempt",
      "South (closed) | 2 attempts | Stairs resolves 2 attempts | 0 attempts",
    ]
    tab.click(css("a", text: "South (closed)"))
    expect tab.texts(css(".stats dd"))[0] == "2 attempts" and shelter_rows(tab) == []
    expect mo.open_tab("/overview?shelter=all").count(css(".by-shelter")) == 0
    expect mo.send(Server.totals.by_shelter(:all_time)) fails e and e.kind is :forbidden
  })
}

test "the table has “or” between the first three of a tie" with test_tabs {
  play(() => {
    admin = coordinator_with_shelters()
    admin.send(Server.obstacles.add(Wording { name: "Transport" }))
    for id in 1..=4 { _ = file_report(admin, report_of([id], shelter: north)) }
    expect shelter_rows(admin.open_tab("/overview"))[0]
      == "North | 4 attempts | Pets or Curfew or Stairs resolves 1 attempt, in a tie of 4 | 4 attempts"
  })
}

test "a worker, or a manager with no shelter, has only the network" with test_tabs {
  play(() => {
    (_, (mo, _)) = (network_of_shelters(), invited("mo", each(Role.worker, Role.manager)))
    screen = each("/overview", "/what-if")
    tab = mo.open_tab(screen)
    expect tab.count(css("select")) == 0
    expect_all_cover(tab, "Whole network")
    for id in [0, north, 99] {
      tab.visit("{screen}?shelter={id}")
      expect tab.texts(css("main > * > *")) == [totals_refusal, "Go to the first screen"]
      tab.click("Overview")
      expect_all_cover(tab, "Whole network")
    }
  })
}

test "a shelter's figures leave an open page when its manager is moved or demoted" with test_tabs {
  play(() => {
    (admin, (mo, mo_id)) = (network_of_shelters(), invited("mo", :manager, shelter: north))
    screen = each("/overview", "/what-if")
    (usual, linked) = (mo.open_tab(screen), mo.open_tab("{screen}?shelter={north}"))
    wait(3s)
    title = each("South", "Whole network")
    if title == "South" {
      move_manager(admin, mo_id, north, south)
    } else {
      _ = admin.send(Server.people.set_role(mo_id, :worker))
    }

    expect becomes_true(
      3s,
      () => linked.is_visible(totals_refusal) and not usual.screen().contains("North"),
    )
    expect linked.count(css(".card, .stats")) == 0
    expect_all_cover(usual, title)
  })
}

// ## Attempts, and never people

const caution = "Totals are attempts, and not people, since one person may appear repeatedly."

const words_for_people: List<Text> = [
  "people", "person", "client", "guest", "individual", "household", "famil", "resident", "adult",
]

// This reads the whole screen, so it also covers a chart or a sentence that's added later.
fn words_for_people_in(tab: BrowserTab) -> List<Text> {
  menu_link = "[People]"
  shown = tab.screen().replace(caution, "").replace(menu_link, "").lower_ascii()
  words_for_people.filter(word => shown.contains(word))
}

test "each screen of totals says that they're attempts, and never calls them people"
    with test_tabs {
  play(() => {
    (admin, mo) = busy_network()
    tab = (if each(true, false) { admin } else { mo }).open_tab("/")
    for (address, covered) in [
      ("/overview", "Since the start of April 2026."),
      ("/overview?period=all_time", "Since reporting began."),
      ("/what-if", "Since the start of April 2026."),
      ("/what-if?without=2.3&period=three_months", "Since the start of January 2027."),
    ] {
      tab.visit(address)
      for width in [1280, 390] {
        tab.resize(width, 800)
        expect tab.texts(css("h1 + p")) == ["{covered} {caution}"]
        expect words_for_people_in(tab) == []
        expect tab.texts(css(".count, .score, .headline, .stats dd, .running-total"))
          .all(figure => figure.contains("attempt"))
      }
    }
  })
}

test "a screen with no totals doesn't call them people either" with test_tabs {
  play(() => {
    admin = coordinator_with_list()
    tab = invited("mo", :manager).0.open_tab(each("/overview", "/what-if"))
    expect tab.texts(css("h2")) == ["No totals yet"]
    expect tab.has_text(css("main"), caution) and words_for_people_in(tab) == []

    admin.send(Server.sharing.update_now(:network))
    tab.reload()
    expect tab.texts(css("h2")) == ["No attempts in this period"]
    expect tab.has_text(css("main"), caution) and words_for_people_in(tab) == []
  })
}

test "the charts' headings say what they count, and so does each month to a screen reader"
    with test_tabs {
  play(() => {
    tab = busy_network().0.open_tab("/overview")
    expect tab.texts(css("h2"))
      == ["Commonest combinations", "Each obstacle", "Attempts by month", "Attempts by party size"]
    expect tab.name_of(css(".months li:nth-child(9)")) == "December 2026: 4 attempts"
    expect tab.name_of(css(".months li:nth-child(12)")) == "March 2027: 1 attempt"
  })
}

test "each figure stands beside the words that say what it is" with test_tabs {
  play(() => {
    tab = busy_network().0.open_tab("/overview")
    expect tab.texts(css(".stats dt"))
      == ["Failed placements", "Met more than one obstacle", "Met an obstacle that isn't listed"]
    expect tab.texts(css(".parties li > :first-child")) == ["Party of 1", "Party of 2", "3 or more"]

    tab.visit("/what-if?without=1.2")
    expect tab.texts(css(".best h2")) == ["Best single change", "Best pair"]
    expect tab.texts(css(".outcome dt")) == [
      "Resolved by one change",
      "Only by changes together",
      "Still blocked by another",
      "Not affected",
    ]
    expect tab.texts(css(".outcome dd")) == ["5 attempts", "2 attempts", "5 attempts", "2 attempts"]
  })
}

// ## Retired obstacles

test "a retired obstacle is marked where it's recommended, until it's brought back" with test_tabs {
  play(() => {
    (admin, nora) = ten_at_north()
    (what_if, overview) = (nora.open_tab("/what-if"), admin.open_tab("/overview"))
    for is_retired in [true, false] {
      admin.send(Server.obstacles.set_retired(1, is_retired))
      wait(15s)
      pets = if is_retired { "Pets Retired" } else { "Pets" }
      expect what_if.texts(css(".best .score")) == ["Resolves 5 attempts", "Resolves 8 attempts"]
      expect what_if.texts(css(".best .chips")) == [pets, "{pets} + Curfew"]
      expect what_if.texts(css(".partnerships .chips")) == ["{pets} + Curfew"]
      expect shelter_rows(overview)[0]
        == "North | 10 attempts | {pets} resolves 5 attempts | 0 attempts"
    }
  })
}

// This reads all of What if, so it also covers a recommendation that's added later.
test "whichever obstacles are retired, just those are marked in every recommendation"
    with test_tabs {
  set_time_limit(2m)
  retired = ["Pets", "Curfew", "Stairs"].filter(_ => each(false, true))
  play(() => {
    (admin, nora) = ten_at_north()
    for id in 2..=3 { _ = file_report(admin, report_of([id], shelter: south)) }  // a tie
    for obstacle in admin.send(Server.obstacles.list()) {
      admin.send(Server.obstacles.set_retired(obstacle.id, retired.has(obstacle.wording.name)))
    }

    shown = nora.open_tab("/what-if").texts(css(".obstacle-chip"))
      + admin.open_tab("/overview").texts(css(".by-shelter .obstacle-chip"))
    expect shown.size == 8
    for text in shown {
      (name, mark) = text.cut(' ')
      expect (mark else "") == if retired.has(name) { "Retired" } else { "" }
    }
  })
}

test "a shelter's long name leaves the table's figures in view on a laptop" with test_tabs {
  play(() => {
    admin = coordinator_with_shelters()
    admin.send(Server.shelters.add("W".repeat(100)))
    if each(false, true) { _ = file_report(admin, report_of([1], shelter: 3)) }
    tab = admin.open_tab("/overview")
    tab.resize(1280, 800)
    last = tab.bounding_box(css(".by-shelter thead th", text: "Waiting to be shared"))
    expect last.x + last.width <= 1280
  })
}
