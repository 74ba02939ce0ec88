import tasks
import test_tabs { BrowserTab, css, open_blank_tab }
import time
import extra/data_table
import server/scenarios { Reply, TestClient, anonymous, kill, move_clock, start, wait }
import ./main { play, restart }
import ./obstacles
import ./people
import ./report_list
import ./roles { Role }
import ./shelters
import ./totals
import ./helpers/accounts { invited, joined, sign_in_by_form, signed_in }
import ./helpers/filing { file_report, latest_of, report_of }
import ./helpers/form {
  asked_about_pets, enter, filed_notice, is_blank, next_day, on_form, question_on, sleep_for,
}
import ./helpers/networks { coordinator_with_list, coordinator_with_shelters, north, south }
import ./helpers/readings { shelter_rows }

with scenarios

test "a report keeps each obstacle once, whatever order they were ticked in" {
  play(() => {
    (_, ann) = (coordinator_with_list(), joined("ann"))
    _ = file_report(ann, report_of([3, 1, 3, 0], party_size: 2))
    expect latest_of(ann) == [report_of([0, 1, 3], party_size: 2)]
  })
}

test "a worker's latest reports are their own last five" {
  play(() => {
    (_, ann, bo) = (coordinator_with_list(), joined("ann"), joined("bo"))
    for size in 1..=6 { _ = file_report(ann, report_of([1], party_size: size)) }
    _ = file_report(bo, report_of([2], party_size: 9))
    expect latest_of(ann).map(it => it.party_size) == [6, 5, 4, 3, 2]
  })
}

test "a report needs an obstacle, and only ones that are on the form" {
  play(() => {
    (admin, ann) = (coordinator_with_list(), joined("ann"))
    admin.send(Server.obstacles.set_retired(2, true))
    expect file_report(ann, report_of([])) fails e and e.message == "Tick at least one obstacle."
    expect file_report(ann, report_of([1, each(4, -1)])) fails e
      and e.message == "One of those obstacles isn't on the list."
    expect file_report(ann, report_of([1, 2])) fails e
      and e.message.starts_with("“Curfew” has been retired.")
    expect latest_of(ann).is_empty()
  })
}

test "the server refuses a note, and any party or year that the form would" {
  play(() => {
    (_, ann) = (coordinator_with_list(), joined("ann"))
    for fields in [
      `"date":"2027-03-01","party_size":0`,
      `"date":"2027-03-01","party_size":31`,
      `"date":"1027-03-01","party_size":1`,
      `"date":"2027-03-01","party_size":1,"note":"Jo"`,
    ] {
      expect post_raw(ann, fields).status() == 400
    }

    expect post_raw(ann, `"date":"2027-03-01","party_size":30`).status() == 200
    expect latest_of(ann) == [report_of([1], party_size: 30)]
  })
}

fn post_raw(client: TestClient, fields: Str) -> Reply {
  client.post("/_calls/reports/file", "\{\"report\":\{\"obstacles\":[1],{fields}}}")
}

test "a date is refused until it has come somewhere, and an old one is accepted" {
  play(() => {
    (_, ann) = (coordinator_with_list(), joined("ann"))
    expect file_report(ann, report_of([1], on: each("2027-03-02", "9999-12-31"))) fails e
      and e.message == "That date hasn't come yet."
    wait(1h)  // It's now just after midnight in Kiribati.
    _ = file_report(ann, report_of([1], on: "2027-03-02"))
    _ = file_report(ann, report_of([1], on: "2019-12-31"))
  })
}

test "a manager or a stranger can't file a report, and a coordinator can" {
  play(() => {
    (admin, (mo, _)) = (coordinator_with_list(), invited("mo", :manager))
    expect file_report(mo, report_of([1])) fails e and e.kind is :forbidden
    expect file_report(anonymous(), report_of([1])) fails e and e.kind is :signed_out
    _ = file_report(admin, report_of([1]))
  })
}

test "a report is filed once, even if it's sent again after the server is killed" {
  play(() => {
    (_, ann) = (coordinator_with_list(), joined("ann"))
    same_call = ann.with_header("idempotency-key", "k1")
    _ = file_report(same_call, report_of([1]))
    kill()
    start([])
    _ = file_report(same_call, report_of([1]))
    expect latest_of(ann) == [report_of([1])]
  })
}

test "a report is filed once, even if the server crashes or its disk fails" {
  play(() => {
    (_, ann) = (coordinator_with_list(), joined("ann"))
    same_call = ann.with_header("idempotency-key", "k1")
    _ = simulate(() => same_call.post_call(Server.reports.file(report_of([1]))))
    _ = file_report(same_call, report_of([1]))
    expect latest_of(ann) == [report_of([1])]
  })
}

test "workers who file at the same moment each keep their own report" {
  play(() => {
    _ = coordinator_with_list()
    workers = ["ann", "bo", "cy"].map(name => joined(name))
    simulate(only: [], () => {
      _ = tasks.map_index(3, i => file_report(workers[i], report_of([i + 1])))
    })

    for i, worker in workers { expect latest_of(worker) == [report_of([i + 1])] }
  })
}

// ## Correcting and deleting

test "nobody but its author can correct a report, and only a coordinator is told that it exists" {
  play(() => {
    (admin, ann) = (coordinator_with_list(), joined("ann"))
    (other, _) = invited("bo", each(Role.worker, Role.manager))
    id = file_report(ann, report_of([1]))
    correction = Server.reports.correct(id, Edit.of(report_of([1]), report_of([2])))
    deletion = Server.reports.delete(Seen.of(FiledReport { id, report: report_of([1]) }))

    expect other.send(Server.reports.to_correct(id)) fails e and e.kind is :not_found
    expect other.send(correction) fails e and e.kind is :not_found
    expect other.send(deletion) fails e and e.kind is :not_found
    expect admin.send(correction) fails e and e.message == "Only its author can correct a report."
    expect latest_of(ann) == [report_of([1])]
    ann.send(deletion)
    expect latest_of(ann).is_empty()
  })
}

test "a correction is checked as a new report is, but can keep a retired obstacle" {
  play(() => {
    (admin, ann, was) = (coordinator_with_list(), joined("ann"), report_of([1]))
    id = file_report(ann, was)
    for retired in [1, 2] { admin.send(Server.obstacles.set_retired(retired, true)) }
    for wrong in [report_of([]), report_of([1, 2]), report_of([1], on: "2027-03-05")] {
      expect ann.send(Server.reports.correct(id, Edit.of(was, wrong))) fails e
        and e.kind is :invalid
    }

    expect ann.send(Server.reports.correct(id, Edit.of(was, report_of([3, 1]))))
      == report_of([1, 3])
  })
}

test "a correction saves its date, its party's size and its obstacles" {
  play(() => {
    (_, ann, was) = (coordinator_with_list(), joined("ann"), report_of([1]))
    now = report_of([0, 2], on: "2026-12-31", party_size: 3)
    expect ann.send(Server.reports.correct(file_report(ann, was), Edit.of(was, now))) == now
    expect latest_of(ann) == [now]
  })
}

test "a screen that's out of date can't overwrite a correction, or delete or bring back a report" {
  play(() => {
    (admin, ann, was) = (coordinator_with_list(), joined("ann"), report_of([1]))
    id = file_report(ann, was)
    report = ann.send(Server.reports.correct(id, Edit.of(was, report_of([2]))))
    expect ann.send(Server.reports.correct(id, Edit.of(was, report_of([3])))) fails e
      and e.code == "changed_elsewhere"
    expect admin.send(Server.reports.delete(Seen.of(FiledReport { id, report: was }))) fails e
      and e.code == "changed_elsewhere"

    admin.send(Server.reports.delete(Seen.of(FiledReport { id, report })))
    expect ann.send(Server.reports.correct(id, Edit.of(report, was))) fails e
      and e.kind is :not_found
  })
}

test "if a correction and a deletion arrive together, one is saved and the other is refused" {
  play(() => {
    (admin, ann, was) = (coordinator_with_list(), joined("ann"), report_of([1]))
    id = file_report(ann, was)
    correction = Server.reports.correct(id, Edit.of(was, report_of([2])))
    deletion = Server.reports.delete(Seen.of(FiledReport { id, report: was }))
    replies = simulate(only: [], () => {
      tasks.map_index(2, i => {
        if i == 0 { ann.post_call(correction) } else { admin.post_call(deletion) }
      })
    })

    is_corrected = replies[0].status() == 200
    expect replies.map(it => it.status()) == if is_corrected { [200, 400] } else { [404, 200] }
    expect replies[1].contains("changed_elsewhere") == is_corrected
    expect latest_of(ann) == if is_corrected { [report_of([2])] } else { [] }
    expect admin.send(Server.totals.of_period(:all_time)).combinations.map(it => it.obstacles)
      == latest_of(ann).map(it => it.obstacles)
  })
}

test "a worker corrects the report that they've just filed" with test_tabs {
  play(() => {
    (_, ann) = (coordinator_with_list(), joined("ann"))
    _ = file_report(ann, report_of([2], party_size: 2))
    tab = ann.open_tab("/report")
    tab.click("Correct the report of Mar 1, 2027")
    expect tab.is_checked("Curfew") and tab.value("Party size") == "2"
    for control in ["Pets", "Save"] { tab.click(control) }
    expect latest_of(ann) == [report_of([1, 2], party_size: 2)]
  })
}

test "a correction is still there after a reload, until it's canceled" with test_tabs {
  play(() => {
    (_, ann) = (coordinator_with_list(), joined("ann"))
    id = file_report(ann, report_of([2]))
    tab = ann.open_tab("/reports/{id}")
    for control in ["One more", "Pets"] { tab.click(control) }
    tab.reload()
    expect on_form(tab) == report_of([1, 2], party_size: 2)
    tab.click("Cancel")
    tab.visit("/reports/{id}")
    expect on_form(tab) == report_of([2])
  })
}

test "a correction that's been saved isn't offered again" with test_tabs {
  play(() => {
    (_, ann) = (coordinator_with_list(), joined("ann"))
    id = file_report(ann, report_of([2]))
    tab = ann.open_tab("/reports/{id}")
    for control in ["Pets", "Save"] { tab.click(control) }
    expect tab.stored_keys(:unsent).is_empty()
  })
}

test "a retired obstacle that's unticked by mistake in a correction can be ticked again"
    with test_tabs {
  play(() => {
    (admin, ann) = (coordinator_with_list(), joined("ann"))
    id = file_report(ann, report_of([2]))
    admin.send(Server.obstacles.set_retired(2, true))
    tab = ann.open_tab("/reports/{id}")
    for control in ["Curfew", "Curfew", "One more", "Save"] { tab.click(control) }
    expect latest_of(ann) == [report_of([2], party_size: 2)]
  })
}

test "a link to someone else's report, or to a coordinator's screen, is refused in words"
    with test_tabs {
  play(() => {
    id = file_report(coordinator_with_list(), report_of([1]))
    tab = invited("mo", :manager).0.open_tab("/reports/{id}")
    expect tab.texts(css("h1")) == ["That report has been deleted, or isn't open to you."]
    tab.visit(each("/obstacles", "/shelters", "/people"))
    expect tab.texts(css("h1")) == ["You don't have permission to do that."]
  })
}

// ## The form

test "a worker files a report, and the form is ready for the next" with test_tabs {
  play(() => {
    (_, ann) = (coordinator_with_list(), joined("ann"))
    tab = ann.open_tab("/report")
    for control in [
      "Yesterday", "One more", "One more", "One fewer", "Something else", "Stairs", "Pets",
    ] {
      tab.click(control)
    }

    tab.click("File report")
    expect latest_of(ann) == [report_of([0, 1, 3], on: "2027-02-28", party_size: 2)]
    expect tab.texts(css(".latest .chips")) == ["Pets + Stairs + Something else"]
    expect tab.texts(css(".latest small")) == ["Feb 28, 2027 · Party of 2"]
    expect tab.value("Date") == "2027-03-01" and tab.value("Party size") == "1"
    expect not tab.is_checked("Pets")
  })
}

test "a mistake on the form is explained, and the ticks stay" with test_tabs {
  play(() => {
    (_, ann) = (coordinator_with_list(), joined("ann"))
    tab = ann.open_tab("/report")
    tab.click("File report")
    expect tab.is_visible("Tick at least one obstacle.")

    tab.click("Pets")
    tab.type("Party size", each("0", "31"))
    tab.type("Date", "1027-03-01")
    tab.click("File report")
    expect tab.is_visible("Enter a number from 1 to 30.") and tab.is_visible("Check the year.")
    expect tab.is_checked("Pets") and latest_of(ann).is_empty()
  })
}

test "a report is filed once, whatever the network does" with test_tabs {
  play(() => {
    (_, ann) = (coordinator_with_list(), joined("ann"))
    tab = ann.open_tab("/report")
    tab.click("Pets")
    tab.set_network(each(:lost_request(1), :lost_reply(1), :repeat(5s)))
    tab.click("File report")
    wait(45s)
    expect latest_of(ann) == [report_of([1])] and not tab.is_checked("Pets")
  })
}

test "a report that's sent again by hand after a long outage is filed once" with test_tabs {
  play(() => {
    (_, ann) = (coordinator_with_list(), joined("ann"))
    tab = ann.open_tab("/report")
    tab.click("Pets")
    tab.set_network(each(:offline, :lost_reply(1_000)))
    tab.click("File report")
    wait(2m)
    expect tab.is_checked("Pets") and not tab.is_visible(filed_notice)
    tab.set_network(:ok)
    tab.click("File report")
    expect latest_of(ann) == [report_of([1])] and not tab.is_checked("Pets")
  })
}

test "two failed placements that look the same are two reports" with test_tabs {
  play(() => {
    (_, ann) = (coordinator_with_list(), joined("ann"))
    tab = ann.open_tab("/report")
    for control in ["Pets", "File report", "Pets", "File report", "File anyway"] {
      tab.click(control)
    }

    expect latest_of(ann) == [report_of([1]), report_of([1])]
  })
}

test "an obstacle that's retired while it's ticked has to be unticked" with test_tabs {
  play(() => {
    (admin, ann) = (coordinator_with_list(), joined("ann"))
    tab = ann.open_tab("/report")
    for name in ["Pets", "Curfew"] { tab.click(name) }
    for id in [2, 3] { admin.send(Server.obstacles.set_retired(id, true)) }
    tab.click("File report")
    expect tab.has_text(css("form"), "“Curfew” has been retired.")

    wait(15s)
    tab.click("Curfew")
    expect tab.texts(css(".tile b")) == ["Pets", "Something else"]
    tab.click("File report")
    expect latest_of(ann) == [report_of([1])]
  })
}

test "the form's date is the worker's own, even on a page that's left open overnight"
    with test_tabs {
  set_time_limit(2m)
  play(() => {
    (_, _, tab) = (coordinator_with_list(), joined("ann"), open_blank_tab())
    tab.set_time_zone("Pacific/Honolulu")  // It's 23:00 on February 28 there.
    tab.visit("/report")
    sign_in_by_form(tab, "ann", "a-password")
    expect tab.value("Date") == "2027-02-28"
    wait(62m)
    expect tab.value("Date") == "2027-03-01"
  })
}

test "a report is dated today on a phone that has just woken" with test_tabs {
  play(() => {
    (_, ann) = (coordinator_with_list(), joined("ann"))
    tab = ann.open_tab("/report")
    sleep_for(3, tab)
    for control in ["Today", "Pets", "File report"] { tab.click(control) }
    expect latest_of(ann) == [report_of([1], on: "2027-03-04")]
  })
}

test "a tick that was taken back doesn't keep the form on an earlier day" with test_tabs {
  play(() => {
    (_, ann) = (coordinator_with_list(), joined("ann"))
    tab = ann.open_tab("/report")
    for control in ["Pets", "Pets"] { tab.click(control) }
    sleep_for(3, tab)
    wait(2m)
    for control in ["Curfew", "File report"] { tab.click(control) }
    expect latest_of(ann) == [report_of([2], on: "2027-03-04")]
  })
}

test "a report that's half filled in is still there after a reload" with test_tabs {
  play(() => {
    (_, ann) = (coordinator_with_list(), joined("ann"))
    tab = ann.open_tab("/report")
    for control in ["One more", "Pets", "Stairs"] { tab.click(control) }
    tab.reload()
    expect tab.is_checked("Pets") and tab.value("Party size") == "2"
    tab.click("File report")
    expect latest_of(ann) == [report_of([1, 3], party_size: 2)]
  })
}

test "ticks from yesterday don't come back under today's date" with test_tabs {
  play(() => {
    (_, ann) = (coordinator_with_list(), joined("ann"))
    tab = ann.open_tab("/report")
    tab.click("Pets")
    move_clock(20h)
    tab.reload()
    expect on_form(tab) == report_of([], on: "2027-03-02")
    for control in ["Continue here", "File report"] { tab.click(control) }
    expect latest_of(ann) == [report_of([1], on: "2027-03-01")]
  })
}

test "yesterday's date stays when it's the day on which the page was opened" with test_tabs {
  play(() => {
    (_, ann) = (coordinator_with_shelters(), joined("ann"))
    tab = ann.open_tab("/report")
    tab.click("Yesterday")
    next_day(tab)
    expect tab.value("Date") == "2027-02-28"
    if each(true, false) { tab.click("Yesterday") } else { tab.type("Date", "2027-03-01") }
    wait(1s)
    expect tab.value("Date") == "2027-03-01" and not tab.screen().contains("This page has changed")
    if each(false, true) { tab.reload() }
    enter(tab, "North", ["Curfew", "File report"])
    expect latest_of(ann) == [report_of([2], on: "2027-03-01", shelter: north)]
    expect on_form(tab) == report_of([], on: "2027-03-02", shelter: none)
  })
}

test "an emptied form keeps an earlier date that was picked, and no other" with test_tabs {
  play(() => {
    (_, ann) = (coordinator_with_shelters(), joined("ann"))
    tab = ann.open_tab("/report")
    tab.click("Pets")
    next_day(tab)
    for control in ["Yesterday", "Pets"] { tab.click(control) }
    expect tab.value("Date") == "2027-03-01"

    for control in ["Pets", "Today", "Pets"] { tab.click(control) }
    sleep_for(2, tab)
    expect tab.value("Date") == "2027-03-04"

    tab.click("Stairs")
    next_day(tab)
    enter(tab, "North", ["File report"])
    expect latest_of(ann) == [report_of([3], on: "2027-03-04", shelter: north)]

    tab.click("Pets")
    next_day(tab)
    tab.click("Pets")
    expect tab.value("Date") == "2027-03-06"
  })
}

test "a form that was given today's date and then emptied moves on with the days" with test_tabs {
  play(() => {
    (_, ann) = (coordinator_with_shelters(), joined("ann"))
    tab = ann.open_tab("/report")
    tab.click("Pets")
    next_day(tab)
    for control in ["Today", "Pets"] { tab.click(control) }
    sleep_for(2, tab)
    enter(tab, "North", ["Stairs", "File report"])
    expect latest_of(ann) == [report_of([3], on: "2027-03-04", shelter: north)]
  })
}

test "a date that's in the future or half typed doesn't outlast the day on an empty form"
    with test_tabs {
  play(() => {
    (_, ann, typed) = (coordinator_with_list(), joined("ann"), each("2027-03-03", "0202-03-01", ""))
    tab = ann.open_tab("/report")
    tab.type("Date", typed)
    wait(1m)
    expect tab.value("Date") == typed
    sleep_for(4, tab)
    expect tab.value("Date") == "2027-03-05"
  })
}

test "a new day leaves an earlier day's report waiting, beside a picked date" with test_tabs {
  play(() => {
    (_, ann) = (coordinator_with_list(), joined("ann"))
    tab = ann.open_tab("/report")
    tab.click("Pets")
    next_day(tab)
    tab.reload()
    tab.type("Date", "2027-02-20")
    next_day(tab)
    expect on_form(tab) == report_of([], on: "2027-02-20")
      and tab.texts(css("#notices")).join("") == ""
    tab.click("Today")
    tab.click("Continue here")
    expect on_form(tab) == report_of([1], on: "2027-03-01")
  })
}

test "signing out takes an unfiled report off the device" with test_tabs {
  play(() => {
    (_, ann) = (coordinator_with_list(), joined("ann"))
    tab = ann.open_tab("/report")
    tab.click("Pets")
    expect tab.stored_keys(:unsent).size == 1
    tab.click("Sign out")
    expect tab.stored_keys(:unsent).is_empty()
  })
}

type DaysAgo = Int where 0 <= it <= 2

type FormStep =
  | toggle_pets
  | toggle_curfew
  | one_more
  | toggle_north
  | today
  | yesterday
  | type_date(DaysAgo)
  | take_all_back  // Everything but the date is undone by hand.
  | file_it
  | discard
  | reload
  | leave_and_go_back
  | sleep_hidden
  | sleep_showing  // A laptop's lid is closed, and the tab is never told.

type FormSteps = List<FormStep> where it.size <= 12

// Takes the steps on the form and in a model, and compares the two after each.
fn check_form(steps: [FormStep]) {
  (_, ann) = (coordinator_with_shelters(), joined("ann"))
  tab = ann.open_tab("/report")
  var today = report_of([]).date, begun_on = today, entered = Report { date: today }
  var is_date_picked = false, on_file = List<Report>()
  for step in steps {
    match step {
      :toggle_pets | :toggle_curfew => {
        (name, id) = if step is :toggle_pets { ("Pets", 1) } else { ("Curfew", 2) }
        tab.click(name)
        entered.obstacles = [1, 2].filter(it => entered.obstacles.has(it) != (it == id))
      }
      :one_more => {
        tab.click("One more")
        entered.party_size += 1
      }
      :toggle_north => {
        entered.shelter = if entered.shelter is none { north } else { none }
        tab.type("Shelter", if entered.shelter is none { "" } else { "North" })
      }
      :today | :yesterday => {
        tab.click(if step is :today { "Today" } else { "Yesterday" })
        is_date_picked = step is :yesterday
        entered.date = days_after(today, if is_date_picked { -1 } else { 0 })
      }
      :type_date(days_ago) => {
        entered.date = days_after(today, -days_ago)
        is_date_picked = days_ago > 0
        tab.type("Date", "{entered.date}")
      }
      :take_all_back => {
        for id in entered.obstacles {
          tab.click(if id == 1 { "Pets" } else { "Curfew" })
        }

        for _ in 1..entered.party_size { tab.click("One fewer") }
        tab.type("Shelter", "")
        entered = Report { date: entered.date }
      }
      :file_it => {
        if entered.obstacles.is_empty() { continue }
        if entered.shelter is none {
          tab.type("Shelter", no_shelter.name)
          entered.shelter = no_shelter.id
        }

        tab.click("File report")
        if on_file.has(entered) { tab.click("File anyway") }
        on_file.push(entered)
        expect latest_of(ann)[0] == entered
        (entered, is_date_picked) = (Report { date: today }, false)
      }
      :discard => {
        if not tab.is_visible("Discard") { continue }
        tab.click("Discard")
        if tab.is_visible("Discard them all") { tab.click("Discard them all") }
        (entered, is_date_picked) = (Report { date: today }, false)
      }
      :reload | :leave_and_go_back => {
        if step is :reload {
          tab.reload()
        } else {
          tab.click("Overview")
          tab.back()
        }

        // A report from an earlier day is taken up with its date, which then counts as picked.
        expect tab.is_visible("Continue here") == (begun_on != today)
        if begun_on != today { tab.click("Continue here") }
        (begun_on, is_date_picked) = (today, entered.date < today)
      }
      :sleep_hidden | :sleep_showing => {
        if step is :sleep_hidden { sleep_for(1, tab) } else { move_clock(24h) }
        today = days_after(today, 1)
      }
    }

    if entered == Report { date: entered.date } {
      begun_on = today
      if not is_date_picked { entered.date = today }
    }

    wait(1s)
    expect on_form(tab) == entered
    expect entered == Report { date: entered.date } or not tab.is_visible(filed_notice)
  }
}

fn days_after(day: time.Date, days: Int) -> time.Date {
  day.plus_days(days) else panic("not a date")
}

test "an empty form is today's unless an earlier date is picked, and a begun one holds what was entered" (
  steps: FormSteps,
) with test_tabs {
  set_time_limit(5m)
  play(() => check_form(steps))
}

// Drawn steps seldom empty a form on a later day, so this tries each way of doing that.
test "however a form is begun, dated and emptied over several days, it has the right date"
    with test_tabs {
  set_time_limit(5m)
  begun: FormStep = each(:toggle_pets, :yesterday)
  dated: FormStep = each(:toggle_north, :today, :yesterday, :type_date(1), :reload)
  ended: FormStep = each(:take_all_back, :file_it, :discard)
  then: FormStep = each(:sleep_showing, :reload)
  play(() => {
    check_form([begun, :sleep_hidden, dated, ended, then, :sleep_hidden, :toggle_curfew, :file_it])
  })
}

test "there's no form for a manager, or before there are obstacles" with test_tabs {
  play(() => {
    (worker, manager) =
      (joined("ann").open_tab("/report"), invited("mo", :manager).0.open_tab("/report"))
    expect worker.is_visible("Reporting can begin once the coordinator has listed the obstacles.")
    expect manager.is_visible("Only outreach workers and coordinators can file reports.")
    expect not manager.is_visible("New report")
  })
}

// ## Shelters

const prompt = "Where did the placement fail?"

test "the worker has to pick a shelter for each report" with test_tabs {
  play(() => {
    (_, ann) = (coordinator_with_shelters(), joined("ann"))
    tab = ann.open_tab("/report")
    expect tab.texts(css("option")) == [prompt, "North", "South", "No particular shelter"]
    expect tab.is_visible("File one report for each shelter that was tried.")
    for control in ["Pets", "File report"] { tab.click(control) }
    expect tab.is_visible("Pick a shelter, or “No particular shelter”.")
    expect tab.is_checked("Pets") and latest_of(ann).is_empty()

    (name, id) = each(("South", south), ("No particular shelter", 0))
    tab.type("Shelter", name)
    tab.reload()
    tab.click("File report")
    expect latest_of(ann) == [report_of([1], shelter: id)] and tab.value("Shelter") == ""
  })
}

test "a report can't name an unlisted or a closed shelter, and needs no pick once all are closed" {
  play(() => {
    (admin, ann) = (coordinator_with_shelters(), joined("ann"))
    admin.send(Server.shelters.set_closed(south, true))
    for pick in [some(-1), some(3), some(south), none] {
      expect file_report(ann, report_of([1], shelter: pick)) fails e and e.kind is :invalid
    }

    admin.send(Server.shelters.set_closed(north, true))
    _ = file_report(ann, report_of([1], shelter: none))
    expect latest_of(ann) == [report_of([1], shelter: no_shelter.id)]
  })
}

test "a shelter that's closed while it's picked stays picked, even if it was the last"
    with test_tabs {
  play(() => {
    (admin, ann) = (coordinator_with_shelters(), joined("ann"))
    tab = ann.open_tab("/report")
    enter(tab, "South", ["Pets"])
    for id in [north, south] { admin.send(Server.shelters.set_closed(id, true)) }
    if each(true, false) { tab.reload() } else { wait(15s) }
    expect tab.texts(css("option")) == [prompt, "South (closed)", "No particular shelter"]
    tab.click("File report")
    expect tab.is_visible("“South” has been closed, and takes no new reports.")
    enter(tab, "No particular shelter", ["File report"])
    expect latest_of(ann) == [report_of([1])] and tab.count(css("select")) == 0
  })
}

test "a closed shelter's report can be corrected, but not moved" with test_tabs {
  play(() => {
    (admin, ann, was) = (coordinator_with_shelters(), joined("ann"), report_of([1], shelter: south))
    id = file_report(ann, was)
    admin.send(Server.shelters.set_closed(south, true))
    for shelter in [some(north), some(no_shelter.id), none] {
      expect ann.send(Server.reports.correct(id, Edit.of(was, Report { ..was, shelter }))) fails e
        and e.kind is :invalid
    }

    tab = ann.open_tab("/reports/{id}")
    expect tab.texts(css(".shelter b")) == ["South"] and tab.count(css("select")) == 0
    expect tab.is_visible("To change the shelter, delete this report and file it again.")
    for control in ["Curfew", "Save"] { tab.click(control) }
    expect latest_of(ann) == [report_of([1, 2], shelter: south)]
  })
}

// ## Asking before a report is filed twice

// Sends what "File report" does. Returns how many matches it was told of, or 0 if it was filed.
fn offer(worker: TestClient, report: Report) -> Int {
  _ = worker.send(Server.reports.file_unless_matched(report)) catch reply {
    if reply.code != matched_code { fail reply }
    return reply.message.cut(' ').0.to_int() else panic("it has no count")
  }

  0
}

test "a match has the same date, shelter and party size, and exactly the same obstacles" {
  play(() => {
    (_, ann) = (coordinator_with_shelters(), joined("ann"))
    first = report_of([1, 2], on: "2019-03-01", shelter: north)
    expect offer(ann, first) == 0
    expect offer(ann, Report { ..first, obstacles: [2, 1, 2] }) == 1
    for other in [
      report_of([1, 2], on: "2019-03-02", shelter: north),
      Report { ..first, shelter: south },
      Report { ..first, shelter: no_shelter.id },
      Report { ..first, party_size: 2 },
      Report { ..first, obstacles: [1] },
      Report { ..first, obstacles: [1, 3] },
      Report { ..first, obstacles: [0, 1, 2] },
    ] {
      expect offer(ann, other) == 0 and latest_of(ann)[0] == other
      expect offer(ann, other) == 1
    }

    expect offer(ann, first) == 1
  })
}

test "a report with no pick matches one for no particular shelter" {
  play(() => {
    (_, ann) = (coordinator_with_list(), joined("ann"))
    _ = file_report(ann, report_of([1], shelter: no_shelter.id))
    expect offer(ann, report_of([1], shelter: none)) == 1
  })
}

test "a worker is told only of their own matches, and a coordinator of everyone's" {
  play(() => {
    (admin, ann, (cy, cy_id)) =
      (coordinator_with_list(), joined("ann"), invited("cy", :coordinator))
    for author in [copy admin, copy admin, copy cy] { _ = file_report(author, report_of([1])) }
    if each(true, false) { admin.send(Server.sharing.update_now(:network)) }
    expect offer(ann, report_of([1])) == 0
    expect offer(ann, report_of([1])) == 1 and offer(cy, report_of([1])) == 4

    _ = admin.send(Server.people.set_role(cy_id, :worker))
    expect offer(cy, report_of([1])) == 1
    _ = admin.send(Server.people.set_role(cy_id, :manager))
    expect offer(cy, report_of([1])) fails e and e.kind is :forbidden
  })
}

test "a report that has a match but is no longer valid is refused, with no question" {
  play(() => {
    (admin, ann) = (coordinator_with_shelters(), joined("ann"))
    (retired, closed) = (report_of([2]), report_of([1], shelter: south))
    for report in [copy retired, copy closed, report_of([1])] { _ = file_report(ann, report) }
    admin.send(Server.obstacles.set_retired(2, true))
    admin.send(Server.shelters.set_closed(south, true))
    expect offer(ann, retired) fails e and e.field == "obstacles"
    expect offer(ann, closed) fails e and e.field == "shelter"
    expect offer(ann, report_of([1], shelter: none)) fails e and e.field == "shelter"
  })
}

test "of the same report from three devices at once, one is filed and the others are asked about" {
  play(() => {
    (_, ann) = (coordinator_with_list(), joined("ann"))
    told = simulate(only: [], () => tasks.map_index(3, _ => offer(ann, report_of([1]))))
    expect told.sorted() == [0, 1, 1] and latest_of(ann) == [report_of([1])]
  })
}

test "a report that's sent again isn't its own match, even if the server crashes or its disk fails" {
  play(() => {
    (_, ann) = (coordinator_with_list(), joined("ann"))
    same_call = ann.with_header("idempotency-key", "k1")
    _ = simulate(() => same_call.post_call(Server.reports.file_unless_matched(report_of([1]))))
    expect offer(same_call, report_of([1])) == 0 and latest_of(ann) == [report_of([1])]
  })
}

test "going back leaves the form as it was, even after a reload, and the next press asks again"
    with test_tabs {
  play(() => {
    (_, ann) = (coordinator_with_shelters(), joined("ann"))
    tab = asked_about_pets(ann)
    expect tab.has_text(css("dialog"), "Only your own reports were checked.")
    if each(true, false) { tab.click("Go back") } else { tab.press("escape") }
    expect tab.count(css("dialog, .form-error, .field-error")) == 0
    expect not tab.is_visible(filed_notice)
    if each(true, false) { tab.reload() }
    expect on_form(tab) == report_of([1], shelter: north) and latest_of(ann).size == 1

    tab.click("File report")
    expect question_on(tab) == "1 attempt like this is already on file"
  })
}

test "the last report's notice isn't shown with the question about the next" with test_tabs {
  play(() => {
    (_, ann) = (coordinator_with_shelters(), joined("ann"))
    tab = ann.open_tab("/report")
    entries: List<(Int, List<Text>)> = [(5, ["Pets"]), (3, ["Pets", "Curfew"]), (2, ["Stairs"])]
    for (count, ticks) in entries {
      for i in 0..count {
        enter(tab, "North", ticks.map(it => it[..]))
        tab.click("File report")
        if i > 0 {
          expect question_on(tab) != "" and not tab.is_visible(filed_notice)
          tab.click("File anyway")
        }

        expect tab.is_visible(filed_notice)
      }
    }
  })
}

test "the notice never shows beside a report that isn't filed, whatever becomes of that"
    with test_tabs {
  play(() => {
    (_, ann) = (coordinator_with_shelters(), joined("ann"))
    tab = ann.open_tab("/report")
    enter(tab, "North", ["Pets", "File report"])
    if each(false, true) {
      tab.click("Overview")
      expect tab.is_visible(filed_notice)
      tab.back()
    }

    expect tab.is_visible(filed_notice)

    // The next is asked about, is refused or never arrives.
    shelter = each("North", "", "South")
    enter(tab, shelter, ["Pets"])
    always(
      () => not tab.is_visible(filed_notice),
      () => {
        if shelter == "South" { tab.set_network(:lost_request(1_000)) }
        tab.click("File report")
        wait(10s)
      },
    )

    expect latest_of(ann).size == 1
  })
}

test "a shelter that's closed while the question is open still refuses the report" with test_tabs {
  play(() => {
    (admin, ann) = (coordinator_with_shelters(), joined("ann"))
    tab = asked_about_pets(ann)
    admin.send(Server.shelters.set_closed(north, true))
    tab.click("File anyway")
    expect tab.texts(css(".field-error")) == ["“North” has been closed, and takes no new reports."]
    expect on_form(tab) == report_of([1], shelter: north) and latest_of(ann).size == 1
  })
}

test "a report that's filed anyway is filed once, whatever the network does" with test_tabs {
  play(() => {
    (_, ann) = (coordinator_with_shelters(), joined("ann"))
    tab = asked_about_pets(ann)
    tab.set_network(each(:lost_request(1), :lost_reply(1), :repeat(5s)))
    tab.click("File anyway")
    wait(45s)
    expect latest_of(ann) == List.filled(2, report_of([1], shelter: north))
    expect question_on(tab) == "" and not tab.is_checked("Pets")
  })
}

test "a question that's lost on its way is still asked, and can be answered" with test_tabs {
  play(() => {
    admin = coordinator_with_list()
    _ = file_report(joined("ann"), report_of([1]))
    (tab, is_long_outage) = (admin.open_tab("/report"), each(true, false))
    tab.set_network(:lost_reply(if is_long_outage { 1_000 } else { 1 }))
    for control in ["Pets", "File report"] { tab.click(control) }
    wait(2m)
    tab.set_network(:ok)
    if is_long_outage {
      // The page canceled the unanswered call, and says so first, as for any that saved nothing.
      tab.click("File report")
      expect tab.is_visible("That didn't get through, and wasn't saved. Please try again.")
      tab.click("File report")
    }

    expect question_on(tab) == "1 attempt like this is already on file"
    expect tab.has_text(css("dialog"), "Everyone's reports were checked.")
    tab.click("File anyway")
    expect latest_of(admin) == [report_of([1])] and not tab.is_checked("Pets")
  })
}

test "a late copy of a press that was taken back files nothing, even once its match is deleted"
    with test_tabs {
  play(() => {
    (_, ann, report) = (coordinator_with_list(), joined("ann"), report_of([1]))
    (id, tab) = (file_report(ann, report), ann.open_tab("/report"))
    tab.set_network(each(:late_request(20s), :repeat(20s)))
    for control in ["Pets", "File report"] { tab.click(control) }
    wait(4s)
    tab.click("Go back")
    ann.send(Server.reports.delete(Seen.of(FiledReport { id, report })))
    wait(1m)
    expect latest_of(ann).is_empty()
  })
}

// Each reply is lost for so long that the page can't tell whether the report was filed.
fn file_anyway_unheard(tab: BrowserTab) {
  tab.set_network(:lost_reply(1_000))
  tab.click("File anyway")
  wait(2m)
  expect tab.is_checked("Pets") and not tab.is_visible(filed_notice)
  tab.set_network(:ok)
}

test "a report that was filed anyway and is sent again by hand isn't asked about, but the next is"
    with test_tabs {
  play(() => {
    (_, ann) = (coordinator_with_shelters(), joined("ann"))
    tab = asked_about_pets(ann)
    file_anyway_unheard(tab)
    tab.click("File report")
    expect question_on(tab) == "" and tab.is_visible(filed_notice)
    expect not tab.is_checked("Pets") and latest_of(ann).size == 2

    enter(tab, "North", ["Pets", "File report"])
    expect question_on(tab) == "2 attempts like this are already on file"
  })
}

test "a report that was filed anyway still counts as filed after a tick is taken back"
    with test_tabs {
  play(() => {
    (_, ann) = (coordinator_with_shelters(), joined("ann"))
    tab = asked_about_pets(ann)
    file_anyway_unheard(tab)
    for control in ["Curfew", "Curfew", "File report"] { tab.click(control) }
    expect question_on(tab) == "" and is_blank(tab) and latest_of(ann).size == 2

    enter(tab, "North", ["Pets", "File report"])
    expect question_on(tab) == "2 attempts like this are already on file"
  })
}

// Presses "File report", and goes back from any question.
fn press_and_go_back(tab: BrowserTab) {
  tab.click("File report")
  if question_on(tab) != "" { tab.click("Go back") }
}

test "a report that was filed anyway isn't filed again a day later" with test_tabs {
  play(() => {
    (_, ann) = (coordinator_with_shelters(), joined("ann"))
    tab = asked_about_pets(ann)
    file_anyway_unheard(tab)
    next_day(tab)
    for _ in 0..3 { press_and_go_back(tab) }
    expect latest_of(ann).size == 2
  })
}

test "an answer whose reply was lost doesn't stand for another report" with test_tabs {
  play(() => {
    (_, ann) = (coordinator_with_shelters(), joined("ann"))
    _ = file_report(ann, report_of([1, 2], shelter: north))
    tab = asked_about_pets(ann)
    file_anyway_unheard(tab)
    for control in ["Curfew", "File report"] { tab.click(control) }
    expect tab.has_text(css("form"), "Your earlier try was saved")
    tab.click("File report")
    expect question_on(tab) == "1 attempt like this is already on file" and latest_of(ann).size == 3
  })
}

// What a worker might do next, if they aren't told whether their report was filed. None changes
// what the form says in the end.
type Aftermath =
  | tick_and_untick
  | untick_and_tick
  | press_with_a_mistake
  | press_unheard
  | press_with_another_tick
  | reload
  | sleep_a_day

fn go_through(tab: BrowserTab, step: Aftermath) {
  match step {
    :tick_and_untick => for _ in 0..2 { tab.click("Stairs") }
    :untick_and_tick => for _ in 0..2 { tab.click("Pets") }
    :press_with_a_mistake => {
      tab.type("Party size", "0")
      tab.click("File report")
      tab.type("Party size", "1")
    }
    :press_unheard => {
      tab.set_network(:lost_reply(1_000))
      press_and_go_back(tab)
      wait(2m)
      tab.set_network(:ok)
    }
    :press_with_another_tick => {
      tab.click("Stairs")
      press_and_go_back(tab)
      tab.click("Stairs")
    }
    :reload => {
      tab.reload()
      if tab.is_visible("Continue here") { tab.click("Continue here") }
    }
    :sleep_a_day => next_day(tab)
  }
}

test "whatever follows a lost reply, the report is filed once, and isn't soon a match for itself"
    with test_tabs {
  set_time_limit(5m)
  (has_match, steps) = (each(true, false), [each(Aftermath.all), each(Aftermath.all)])
  play(() => {
    (_, ann, report) = (coordinator_with_list(), joined("ann"), report_of([1, 2]))
    if has_match { _ = file_report(ann, report) }
    tab = ann.open_tab("/report")
    for control in ["Pets", "Curfew"] { tab.click(control) }
    if has_match { tab.click("File report") }
    tab.set_network(:lost_reply(1_000))
    tab.click(if has_match { "File anyway" } else { "File report" })
    wait(2m)
    tab.set_network(:ok)
    for step in steps {
      if tab.is_checked("Curfew") { go_through(tab, step) }
    }

    // After either of those they're told to check, and may then be asked.
    if not steps.any(it => it is :sleep_a_day | :press_with_another_tick) {
      tab.click("File report")
      expect question_on(tab) == "" and on_form(tab) == report_of([])
    }

    for _ in 0..3 { press_and_go_back(tab) }
    expect latest_of(ann).count(it => it == report) == if has_match { 2 } else { 1 }
  })
}

test "a report whose reply is lost in a reload is filed once, and leaves a blank form"
    with test_tabs {
  play(() => {
    (_, ann) = (coordinator_with_shelters(), joined("ann"))
    (tab, has_match) = (asked_about_pets(ann), each(true, false))
    if not has_match {
      for control in ["Go back", "Curfew"] { tab.click(control) }
    }

    tab.set_network(:lost_reply(1_000))
    tab.click(if has_match { "File anyway" } else { "File report" })
    tab.reload()
    expect question_on(tab) == "" and not tab.is_checked("Pets") and latest_of(ann).size == 2
  })
}

// ## Catching up at the end of a shift

// Presses "File report", and expects that one press to file it.
fn expect_no_question(tab: BrowserTab) {
  tab.click("File report")
  expect question_on(tab) == "" and is_blank(tab)
}

// Presses "File report", and gives this answer on being told of `count` matches.
fn answer(tab: BrowserTab, count: Int, choice: Str) {
  tab.click("File report")
  subject = if count == 1 { "1 attempt like this is" } else { "{count} attempts like this are" }
  expect question_on(tab) == "{subject} already on file"
  tab.click(choice)
}

// The coordinator's total, and how many are waiting at North.
fn figures_on(overview: BrowserTab) -> List<Text> {
  overview.reload()
  [overview.texts(css(".stats dd"))[0], overview.texts(css(".by-shelter tbody tr:has(a) > *"))[3]]
}

test "a worker is asked about each report that's already on file, and about no other"
    with test_tabs {
  set_time_limit(2m)
  play(() => {
    (admin, ann) = (signed_in("admin"), joined("ann"))
    admin.send(Server.obstacles.add_usual())
    for name in ["North", "South"] { admin.send(Server.shelters.add(name)) }
    (nora, _) = invited("nora", :manager, shelter: north)
    (form, overview) = (ann.open_tab("/report"), admin.open_tab("/overview"))
    first = report_of([1, 2], shelter: north)

    // Going back files nothing, whichever order the boxes were ticked in.
    enter(form, "North", ["Pets", "Curfew"])
    expect_no_question(form)
    enter(form, "North", ["Curfew", "Pets"])
    answer(form, 1, "Go back")
    expect on_form(form) == first and figures_on(overview) == ["1 attempt", "1 attempt"]

    // Filing anyway adds a match.
    answer(form, 1, "File anyway")
    expect is_blank(form) and figures_on(overview) == ["2 attempts", "2 attempts"]
    enter(form, "North", ["Pets", "Curfew"])
    answer(form, 2, "Go back")

    // A report that differs in any way takes one press. Pets and Curfew are still ticked at first.
    enter(form, "South", [])
    expect_no_question(form)
    enter(form, no_shelter.name, ["Pets", "Curfew"])
    expect_no_question(form)
    enter(form, "North", ["Pets", "Curfew", "Yesterday"])
    expect_no_question(form)
    enter(form, "North", ["Pets", "Curfew", "One more"])
    expect_no_question(form)
    enter(form, "North", ["Pets"])
    expect_no_question(form)
    enter(form, "North", ["Pets", "Curfew", "Stairs"])
    expect_no_question(form)
    expect figures_on(overview) == ["8 attempts", "6 attempts"]

    // Reports match as they now stand.
    only_pets = ann.send(Server.reports.my_latest())[1]
    form.visit("/reports/{only_pets.id}")
    for control in ["Curfew", "Save"] { form.click(control) }
    expect question_on(form) == "" and latest_of(ann)[1] == first
    form.visit("/report")
    enter(form, "North", ["Pets", "Curfew"])
    answer(form, 3, "Go back")
    listed = ann.send(Server.report_list.page(data_table.Query {})).page.rows.map(it => it.filed)
    for filed in listed.filter(it => it.report == first)[1..] {
      ann.send(Server.reports.delete(Seen.of(filed)))
    }

    answer(form, 1, "Go back")
    expect figures_on(overview) == ["6 attempts", "4 attempts"]

    // A question doesn't count toward ten, and shared reports still match after a restart.
    enter(form, "North", ["Pets", "Curfew", "Transport"])
    expect_no_question(form)
    for count in 1..=4 {
      enter(form, "North", ["Transport"])
      answer(form, count, "File anyway")
    }

    enter(form, "North", ["Transport"])
    answer(form, 5, "Go back")
    what_if = nora.open_tab("/what-if")
    expect figures_on(overview)[1] == "9 attempts" and what_if.is_visible("No totals yet")
    answer(form, 5, "File anyway")
    what_if.reload()
    expect what_if.texts(css(".headline, .best-single .score, .best-single .chips"))
      == ["Resolves 6 attempts", "Transport", "0 of 10 attempts"]
    restart()
    enter(form, "North", ["Transport"])
    answer(form, 6, "Go back")

    // The coordinator is told of the worker's report, and a refusal comes before any question.
    admins_form = admin.open_tab("/report")
    enter(admins_form, "South", ["Pets", "Curfew"])
    answer(admins_form, 1, "Go back")
    enter(form, "South", ["Transport", "Pets", "Curfew"])
    admin.send(Server.shelters.set_closed(south, true))
    form.click("File report")
    expect form.is_visible("“South” has been closed, and takes no new reports.")
    expect question_on(form) == "" and figures_on(overview)[0] == "12 attempts"

    // A report that's sent again isn't its own match.
    enter(form, no_shelter.name, ["Pets", "Curfew", "Stairs"])
    form.set_network(:lost_reply(1))
    form.click("File report")
    wait(45s)
    expect question_on(form) == "" and is_blank(form) and figures_on(overview)[0] == "13 attempts"
    enter(form, no_shelter.name, ["Children"])
    expect_no_question(form)
    overview.reload()
    expect shelter_rows(overview)[2]
      == "No particular shelter | 3 attempts | Stairs or Children resolves 1 attempt, in a tie of 2 | 3 attempts"

    what_if.resize(390, 800)
    what_if.click("Transport")
    expect what_if.texts(css(".running-total")) == ["North 6 of 10 attempts resolved"]
  })
}
