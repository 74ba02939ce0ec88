import calls { Edit, Seen }
import tasks
import test_tabs { css, open_blank_tab }
import server/scenarios { TestClient, becomes_true, move_clock, wait }
import ../share/combinations { Combination, total }
import ../share/obstacle { Wording }
import ../share/period { Period }
import ../share/report { Report }
import ./main { play, restart }
import ./obstacles
import ./people
import ./reports { FiledReport }
import ./roles { Role }
import ./totals { Freshness, Totals }
import ./helpers/accounts { invited, joined, sign_in_by_form, signed_in }
import ./helpers/filing { file_report, file_several, latest_of, report_of }
import ./helpers/networks { coordinator_with_list, coordinator_with_shelters, north, south }
import ./helpers/readings { attempts_for, totals_for, unshared_on, without_pets }

with scenarios

test "a restart before the first update shares nothing" {
  play(() => {
    (admin, ann, (mo, _)) = (coordinator_with_list(), joined("ann"), invited("mo", :manager))
    _ = file_several(ann, 3, report_of([1]))
    restart()
    expect attempts_for(mo) == 0 and totals_for(mo).freshness == :shared(none)
    expect totals_for(admin).freshness == :current(3)
  })
}

test "workers who file at the same moment cause one update, of exactly ten" {
  play(() => {
    (admin, (mo, _)) = (coordinator_with_list(), invited("mo", :manager))
    workers = ["ann", "bo", "cy"].map(name => joined(name))
    _ = file_several(admin, 8, report_of([1]))
    simulate(only: [], () => {
      _ = tasks.map_index(3, i => file_report(workers[i], report_of([2])))
    })

    expect attempts_for(mo) == 10 and totals_for(admin).freshness == :current(1)
  })
}

test "reports for two shelters at the same moment update only the one that reaches ten" {
  play(() => {
    (admin, workers) = (coordinator_with_shelters(), ["ann", "bo", "cy"].map(name => joined(name)))
    for id in [north, south, no_shelter.id] {
      _ = file_several(admin, 8, report_of([id], shelter: id))
    }

    simulate(only: [], () => {
      _ = tasks.map_index(3, i => {
        id = [north, south, north][i]
        file_report(workers[i], report_of([id], shelter: id))
      })
    })

    expect totals_for(workers[0]).combinations == [Combination { obstacles: [north], attempts: 10 }]
    expect totals_for(admin).freshness == :current(17)
    admin.send(Server.sharing.update_now(:shelter(south)))
    expect attempts_for(workers[0]) == 19
    expect admin.send(Server.sharing.update_now(:shelter(3))) fails e and e.kind is :not_found
  })
}

test "the tenth report and its update are saved together, whatever fails" {
  play(() => {
    (admin, ann, (mo, _)) = (coordinator_with_list(), joined("ann"), invited("mo", :manager))
    _ = file_several(ann, 9, report_of([1]))
    _ = simulate(() => ann.post_call(Server.reports.file(report_of([1]))))
    seen = (attempts_for(admin), attempts_for(mo))
    expect seen == (9, 0) or seen == (10, 10)
  })
}

test "the periods of shared totals move with the calendar, with no update" {
  play(() => {
    (_, ann, (mo, _)) = (coordinator_with_list(), joined("ann"), invited("mo", :manager))
    for day in ["2026-04-30", "2027-01-31"] { _ = file_several(ann, 5, report_of([1], on: day)) }

    expect by_period(mo) == [5, 10, 10]
    move_clock(24h * 31)
    expect by_period(signed_in("mo")) == [0, 5, 10]
  })
}

fn by_period(reader: TestClient) -> List<Int> {
  Period.all.map(period => total(reader.send(Server.totals.of_period(period)).combinations))
}

// `nth` counts back from the latest report, so that new and shared ones are both picked.
type Step =
  | file(count: Few, obstacle: ObstacleId, is_old: Bool, shelter: ShelterId)
  | correct(nth: Few, obstacle: ObstacleId, is_old: Bool)
  | delete(nth: Few)
  | ask_for_update(ShelterId?)
  | restart_tomorrow

type Few = Int where 1 <= it <= 9
type ObstacleId = Int where 0 <= it <= 3
type ShelterId = Int where 0 <= it <= 2
type Steps = List<Step> where it.size <= 12

fn drawn_report(obstacle: ObstacleId, is_old: Bool, shelter: Int?) -> Report {
  report_of([obstacle], on: if is_old { "2026-06-01" } else { "2027-03-01" }, shelter: shelter)
}

// For each shelter, the model remembers the coordinator's totals at its last update, and which of
// its reports came after that. Each begins with seven, so that a few steps reach an update.
test "a shelter's shared totals are the coordinator's as they were at its last update" (
  steps: Steps,
) {
  set_time_limit(5m)
  play(() => {
    (admin, ann) = (coordinator_with_shelters(), joined("ann"))
    managers = [north, south].map(id => invited("mo{id}", :manager, shelter: id).0)
    var on_file = List<FiledReport>(), today = report_of([]).date
    var new_ids = List.filled(3, List<Text>()), latest: time.Date? = none
    var expected = List.filled_by(3, id => as_shared(admin, id, none))
    for step in [0, north, south].map(id => Step.file(7, id, false, id)) + steps {
      match step {
        :file(count, obstacle, is_old, shelter) => for _ in 0..count {
          report = drawn_report(obstacle, is_old, shelter)
          id = file_report(ann, report)
          on_file.insert(0, FiledReport { id, report })
          new_ids[shelter].push(id)
          if new_ids[shelter].size == 10 {
            (expected[shelter], new_ids[shelter], latest) =
              (as_shared(admin, shelter, today), [], today)
          }
        }
        :correct(nth, obstacle, is_old) => if nth <= on_file.size {
          edit filed = on_file[nth - 1]
          change = Edit.of(filed.report, drawn_report(obstacle, is_old, filed.report.shelter))
          filed.report = ann.send(Server.reports.correct(filed.id, change))
        }
        :delete(nth) => if nth <= on_file.size {
          filed = on_file.remove(nth - 1)
          admin.send(Server.reports.delete(Seen.of(filed)))
          for edit ids in new_ids { ids.retain(id => id != filed.id) }
        }
        :ask_for_update(chosen) => {
          admin.send(
            Server.sharing.update_now(if chosen is some(id) { :shelter(id) } else { :network })
          )
          for id in 0..3 {
            if chosen is none or chosen == id {
              (expected[id], new_ids[id], latest) = (as_shared(admin, id, today), [], today)
            }
          }
        }
        :restart_tomorrow => {
          move_clock(24h)
          today = today.plus_days(1) else panic("not a date")
          restart()
        }
      }

      expect managers.map(it => totals_for(it)) == expected[1..]
      current = List.filled_by(3, id => totals_for(admin, scope: Scope.shelter(id)))
      expect current.map(it => it.freshness) == new_ids.map(ids => Freshness.current(ids.size))
      expect_sum(totals_for(admin), current, :current(new_ids.sum(ids => ids.size)))
      expect_sum(totals_for(ann), expected, :shared(latest))
      expect totals_for(managers[0], scope: Scope.network) == totals_for(ann)
      expect totals_for(ann).parties is none
    }
  })
}

fn as_shared(admin: TestClient, shelter: Int, updated_on: time.Date?) -> Totals {
  Totals {
    ..totals_for(admin, scope: Scope.shelter(shelter)),
    freshness: :shared(updated_on),
    parties: none,
  }
}

fn expect_sum(network: Totals, parts: [Totals], freshness: Freshness) {
  expect network.freshness == freshness
  expect spread_out(network).sorted() == parts.flat_map(it => spread_out(it)).sorted()
  for i, month in network.last_year {
    expect month.attempts == parts.sum(it => it.last_year[i].attempts)
  }
}

// Each attempt's obstacles.
fn spread_out(counts: Totals) -> List<List<Int>> {
  counts.combinations.flat_map(it => List.filled(it.attempts, it.obstacles))
}

// ## What the screens say

const why = "Totals move ten attempts at a time, to keep reports private."

test "before the first update both screens say why they have no figures, however many are waiting"
    with test_tabs {
  play(() => {
    (_, ann) = (coordinator_with_list(), joined("ann"))
    (reader, _) = invited("mo", each(Role.worker, Role.manager))
    tab = reader.open_tab(each("/overview", "/what-if"))
    expect tab.texts(css("header ~ *"))
      .has("No totals yet {why} They'll appear here at the first update.")
    expect tab.count(css(".stats, .chart, .best, .tile")) == 0

    at_first = tab.screen()
    _ = file_several(ann, 9, report_of([1]))
    tab.reload()
    expect tab.screen() == at_first
  })
}

test "both screens give the day of the last update, even for a period with no attempts"
    with test_tabs {
  play(() => {
    (admin, ann, (mo, _)) = (coordinator_with_list(), joined("ann"), invited("mo", :manager))
    (screen, date) = (each("/overview", "/what-if"), each("2027-02-01", "2020-02-01"))
    _ = file_several(ann, 10, report_of([1], on: date))
    expect mo.open_tab(screen).texts(css(".last-update")) == ["Last updated today. {why}"]
    expect admin.open_tab(screen).count(css(".last-update")) == 0

    move_clock(48h)
    _ = file_report(ann, report_of([1]))
    expect ann.open_tab(screen).texts(css(".last-update")) == ["Last updated on Mar 1, 2027. {why}"]
  })
}

// two_worlds compares replies, but not what's pushed to an open page.
test "an open page is sent nothing about reports until the update" with test_tabs {
  play(() => {
    (_, ann, (mo, _)) = (coordinator_with_list(), joined("ann"), invited("mo", :manager))
    filed = file_several(ann, 10, report_of([1]))
    tab = mo.open_tab(each("/overview", "/what-if"))
    wait(3s)
    at_first = tab.received_text()
    _ = ann.send(Server.reports.correct(filed[0].id, Edit.of(filed[0].report, report_of([2]))))
    ann.send(Server.reports.delete(Seen.of(filed[1])))
    _ = file_several(ann, 9, report_of([3]))
    wait(3s)
    expect tab.received_text() == at_first
    _ = file_several(ann, 1, report_of([3]))
    expect becomes_true(3s, () => tab.received_text() != at_first)
  })
}

test "a coordinator who is made a manager gets the shared totals, even on an open page"
    with test_tabs {
  play(() => {
    (admin, (cy, cy_id)) = (coordinator_with_list(), invited("cy", :coordinator))
    _ = file_several(admin, 1, report_of([1]))
    tab = cy.open_tab("/overview")
    expect tab.texts(css(".stats dd"))[0] == "1 attempt"
    _ = admin.send(Server.people.set_role(cy_id, :manager))
    _ = file_several(admin, 1, report_of([2]))
    expect becomes_true(15s, () => tab.is_visible("No totals yet"))
    expect not tab.received_text().contains(`"obstacles":[2]`)
  })
}

test "an update is never said to be tomorrow's" with test_tabs {
  play(() => {
    (admin, _, tab) = (coordinator_with_list(), joined("ann"), open_blank_tab())
    admin.send(Server.sharing.update_now(:network))
    tab.set_time_zone("Pacific/Honolulu")  // It's 23:00 on February 28 there.
    tab.visit("/overview")
    sign_in_by_form(tab, "ann", "a-password")
    expect tab.texts(css(".last-update")) == ["Last updated today. {why}"]
  })
}

test "a new network's shared totals move by tens, or when the coordinator asks" with test_tabs {
  set_time_limit(2m)
  play(() => {
    (admin, ann, (mo, _)) = (signed_in("admin"), joined("ann"), invited("mo", :manager))
    admin.send(Server.obstacles.add_usual())
    (pets, curfew, stairs, sobriety, belongings, children, transport) = (1, 2, 3, 6, 7, 8, 9)

    // The first report shows only to its author and the coordinator.
    first = report_of([pets, sobriety, belongings], party_size: 2)
    _ = file_report(ann, first)
    expect latest_of(ann) == [first]
    (overview, what_if, anns) =
      (admin.open_tab("/overview"), mo.open_tab("/what-if"), ann.open_tab("/overview"))
    expect overview.texts(css(".stats dd"))[0] == "1 attempt"
    expect unshared_on(overview) == "Workers and managers don't yet see 1 new attempt."
    expect what_if.is_visible("No totals yet") and anns.is_visible("No totals yet")

    // The tenth causes an update, which open pages follow.
    only_pets = file_several(ann, 4, report_of([pets]))
    _ = file_several(ann, 3, report_of([pets, curfew]))
    only_stairs = file_several(ann, 1, report_of([stairs]))
    wait(5s)
    expect what_if.is_visible("No totals yet")
    _ = file_several(ann, 1, report_of([stairs]))
    expect becomes_true(5s, () => what_if.texts(css(".headline")) == ["0 of 10 attempts"])
    expect what_if.has_text(css(".last-update"), "Last updated today.")
    wait(1s)
    what_if.click("Pets")
    expect what_if.texts(css(".headline")) == ["4 of 10 attempts"]
    expect what_if.texts(css(".best-pair .chips")) == ["Pets + Curfew"]
    expect what_if.texts(css(".best-pair .score")) == ["Resolves 7 attempts"]

    // A correction and a deletion wait for the next.
    correction = Edit.of(only_pets[0].report, report_of([curfew]))
    _ = ann.send(Server.reports.correct(only_pets[0].id, correction))
    ann.send(Server.reports.delete(Seen.of(only_stairs[0])))
    expect without_pets(admin) == "3 of 9 attempts"
    expect without_pets(mo) == "4 of 10 attempts" and without_pets(ann) == "4 of 10 attempts"

    // A new report that's deleted again doesn't count, and a restart changes nothing.
    ann.send(Server.reports.delete(Seen.of(file_several(ann, 9, report_of([transport]))[0])))
    _ = file_several(ann, 1, report_of([transport]))
    restart()
    expect without_pets(mo) == "4 of 10 attempts"
    overview.reload()
    expect unshared_on(overview) == "Workers and managers don't yet see 9 new attempts."
    _ = file_several(ann, 1, report_of([transport]))
    what_if.reload()
    expect what_if.texts(css(".headline")) == ["3 of 19 attempts"]
    expect what_if.texts(css(".best-single .chips")) == ["Transport"]
    expect what_if.texts(css(".best-single .score")) == ["Resolves 10 attempts"]

    // Only the coordinator can update sooner, and is warned first.
    _ = file_several(ann, 1, report_of([children]))
    for other in [copy mo, copy ann] {
      expect other.send(Server.sharing.update_now(:network)) fails e and e.kind is :forbidden
    }

    overview.reload()
    overview.click("Update shared totals")
    expect overview.has_text(css("dialog"), "A small update can make a report recognizable")
    overview.click("Cancel")
    expect without_pets(mo) == "3 of 19 attempts"
    for control in ["Update shared totals", "Update"] { overview.click(control) }
    expect without_pets(mo) == "3 of 20 attempts"
    expect unshared_on(overview) == "No new attempts are waiting to be shared."

    // A new name shows at once, and only the coordinator gets the sizes of party.
    was = admin.send(Server.obstacles.list())[0].wording
    _ = admin.send(Server.obstacles.reword(pets, Edit.of(was, Wording { ..was, name: "Animals" })))
    expect becomes_true(15s, () => what_if.texts(css(".tile b"))[0] == "Animals")
    expect what_if.texts(css(".headline")) == ["3 of 20 attempts"]
    expect overview.texts(css(".parties .count")) == ["19 attempts", "1 attempt", "0 attempts"]
    for other in [copy mo, copy ann] {
      expect other.open_tab("/overview").count(css(".parties, .unshared")) == 0
      expect totals_for(other).parties is none
    }
  })
}
