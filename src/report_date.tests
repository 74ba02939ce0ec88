// A new report's date, as the days go by.
import test_tabs { css, open_blank_tab }
import time
import server/scenarios { move_clock, wait }
import ../share/report { Report }
import ../share/shelter { no_shelter }
import ./main { play }
import ./helpers/accounts { joined, sign_in_by_form }
import ./helpers/filing { latest_of, report_of }
import ./helpers/form { enter, filed_notice, next_day, on_form, sleep_for }
import ./helpers/networks { coordinator_with_list, coordinator_with_shelters, north, usual_network }

with scenarios

test "the form's date is the worker's own, even on a page that's left open overnight"
    with test_tabs {
  set_time_limit(2m)
  play(() => {
    (_, _, tab) = (coordinator_with_list(), joined("ann"), open_blank_tab())
    tab.set_time_zone("Pacific/Honolulu")  // It's 23:00 on February 28 there.
    tab.visit("/report")
    sign_in_by_form(tab, "ann", "a-password")
    expect tab.value("Date") == "2027-02-28"
    wait(62m)
    expect tab.value("Date") == "2027-03-01"
  })
}

test "a report is dated today on a phone that has just woken" with test_tabs {
  play(() => {
    (_, ann) = (coordinator_with_list(), joined("ann"))
    tab = ann.open_tab("/report")
    sleep_for(3, tab)
    for control in ["Today", "Pets", "File report"] { tab.click(control) }
    expect latest_of(ann) == [report_of([1], on: "2027-03-04")]
  })
}

test "a tick that was taken back doesn't keep the form on an earlier day" with test_tabs {
  play(() => {
    (_, ann) = (coordinator_with_list(), joined("ann"))
    tab = ann.open_tab("/report")
    for control in ["Pets", "Pets"] { tab.click(control) }
    sleep_for(3, tab)
    wait(2m)
    for control in ["Curfew", "File report"] { tab.click(control) }
    expect latest_of(ann) == [report_of([2], on: "2027-03-04")]
  })
}

test "ticks from yesterday don't come back under today's date" with test_tabs {
  play(() => {
    (_, ann) = (coordinator_with_list(), joined("ann"))
    tab = ann.open_tab("/report")
    tab.click("Pets")
    move_clock(20h)
    tab.reload()
    expect on_form(tab) == report_of([], on: "2027-03-02")
    for control in ["Continue here", "File report"] { tab.click(control) }
    expect latest_of(ann) == [report_of([1], on: "2027-03-01")]
  })
}

test "yesterday's date stays when it's the day on which the page was opened" with test_tabs {
  play(() => {
    (_, ann) = (coordinator_with_shelters(), joined("ann"))
    tab = ann.open_tab("/report")
    tab.click("Yesterday")
    next_day(tab)
    expect tab.value("Date") == "2027-02-28"
    if each(true, false) { tab.click("Yesterday") } else { tab.type("Date", "2027-03-01") }
    wait(1s)
    expect tab.value("Date") == "2027-03-01" and not tab.screen().contains("This page has changed")
    if each(false, true) { tab.reload() }
    enter(tab, "North", ["Curfew", "File report"])
    expect latest_of(ann) == [report_of([2], on: "2027-03-01", shelter: north)]
    expect on_form(tab) == report_of([], on: "2027-03-02", shelter: none)
  })
}

test "an emptied form keeps an earlier date that was picked, and no other" with test_tabs {
  play(() => {
    (_, ann) = (coordinator_with_shelters(), joined("ann"))
    tab = ann.open_tab("/report")
    tab.click("Pets")
    next_day(tab)
    for control in ["Yesterday", "Pets"] { tab.click(control) }
    expect tab.value("Date") == "2027-03-01"

    for control in ["Pets", "Today", "Pets"] { tab.click(control) }
    sleep_for(2, tab)
    expect tab.value("Date") == "2027-03-04"

    tab.click("Stairs")
    next_day(tab)
    enter(tab, "North", ["File report"])
    expect latest_of(ann) == [report_of([3], on: "2027-03-04", shelter: north)]

    tab.click("Pets")
    next_day(tab)
    tab.click("Pets")
    expect tab.value("Date") == "2027-03-06"
  })
}

test "a form that was given today's date and then emptied moves on with the days" with test_tabs {
  play(() => {
    (_, ann) = (coordinator_with_shelters(), joined("ann"))
    tab = ann.open_tab("/report")
    tab.click("Pets")
    next_day(tab)
    for control in ["Today", "Pets"] { tab.click(control) }
    sleep_for(2, tab)
    enter(tab, "North", ["Stairs", "File report"])
    expect latest_of(ann) == [report_of([3], on: "2027-03-04", shelter: north)]
  })
}

test "a date that's in the future or half typed doesn't outlast the day on an empty form"
    with test_tabs {
  play(() => {
    (_, ann, typed) = (coordinator_with_list(), joined("ann"), each("2027-03-03", "0202-03-01", ""))
    tab = ann.open_tab("/report")
    tab.type("Date", typed)
    wait(1m)
    expect tab.value("Date") == typed
    sleep_for(4, tab)
    expect tab.value("Date") == "2027-03-05"
  })
}

test "a new day leaves an earlier day's report waiting, beside a picked date" with test_tabs {
  play(() => {
    (_, ann) = (coordinator_with_list(), joined("ann"))
    tab = ann.open_tab("/report")
    tab.click("Pets")
    next_day(tab)
    tab.reload()
    tab.type("Date", "2027-02-20")
    next_day(tab)
    expect on_form(tab) == report_of([], on: "2027-02-20")
      and tab.texts(css("#notices")).join("") == ""
    tab.click("Today")
    tab.click("Continue here")
    expect on_form(tab) == report_of([1], on: "2027-03-01")
  })
}

test "a cleared party size holds the day, and a picked date outlasts a shelter that's taken back"
    with test_tabs {
  play(() => {
    tab = usual_network().1.open_tab("/report")
    tab.type("Party size", "")
    next_day(tab)
    expect tab.value("Date") == "2027-03-01"
    tab.type("Party size", "1")
    expect tab.value("Date") == "2027-03-02"

    tab.click("Yesterday")
    tab.type("Shelter", "North")
    sleep_for(2, tab)
    tab.type("Shelter", "")
    wait(1s)
    expect on_form(tab) == report_of([], on: "2027-03-01", shelter: none)
  })
}

// ## A model of the form

type DaysAgo = Int where 0 <= it <= 2

type FormStep =
  | toggle_pets
  | toggle_curfew
  | one_more
  | toggle_north
  | today
  | yesterday
  | type_date(DaysAgo)
  | take_all_back  // Everything but the date is undone by hand.
  | file_it
  | discard
  | reload
  | leave_and_go_back
  | sleep_hidden
  | sleep_showing  // A laptop's lid is closed, and the tab is never told.

type FormSteps = List<FormStep> where it.size <= 12

// Takes the steps on the form and in a model, and compares the two after each.
fn check_form(steps: [FormStep]) {
  (_, ann) = (coordinator_with_shelters(), joined("ann"))
  tab = ann.open_tab("/report")
  var today = report_of([]).date, begun_on = today, entered = Report { date: today }
  var is_date_picked = false, on_file = List<Report>()
  for step in steps {
    match step {
      :toggle_pets | :toggle_curfew => {
        (name, id) = if step is :toggle_pets { ("Pets", 1) } else { ("Curfew", 2) }
        tab.click(name)
        entered.obstacles = [1, 2].filter(it => entered.obstacles.has(it) != (it == id))
      }
      :one_more => {
        tab.click("One more")
        entered.party_size += 1
      }
      :toggle_north => {
        entered.shelter = if entered.shelter is none { north } else { none }
        tab.type("Shelter", if entered.shelter is none { "" } else { "North" })
      }
      :today | :yesterday => {
        tab.click(if step is :today { "Today" } else { "Yesterday" })
        is_date_picked = step is :yesterday
        entered.date = days_after(today, if is_date_picked { -1 } else { 0 })
      }
      :type_date(days_ago) => {
        entered.date = days_after(today, -days_ago)
        is_date_picked = days_ago > 0
        tab.type("Date", "{entered.date}")
      }
      :take_all_back => {
        for id in entered.obstacles {
          tab.click(if id == 1 { "Pets" } else { "Curfew" })
        }

        for _ in 1..entered.party_size { tab.click("One fewer") }
        tab.type("Shelter", "")
        entered = Report { date: entered.date }
      }
      :file_it => {
        if entered.obstacles.is_empty() { continue }
        if entered.shelter is none {
          tab.type("Shelter", no_shelter.name)
          entered.shelter = no_shelter.id
        }

        tab.click("File report")
        if on_file.has(entered) { tab.click("File anyway") }
        on_file.push(entered)
        expect latest_of(ann)[0] == entered
        (entered, is_date_picked) = (Report { date: today }, false)
      }
      :discard => {
        if not tab.is_visible("Discard") { continue }
        tab.click("Discard")
        if tab.is_visible("Discard them all") { tab.click("Discard them all") }
        (entered, is_date_picked) = (Report { date: today }, false)
      }
      :reload | :leave_and_go_back => {
        if step is :reload {
          tab.reload()
        } else {
          tab.click("Overview")
          tab.back()
        }

        // A report from an earlier day is taken up with its date, which then counts as picked.
        expect tab.is_visible("Continue here") == (begun_on != today)
        if begun_on != today { tab.click("Continue here") }
        (begun_on, is_date_picked) = (today, entered.date < today)
      }
      :sleep_hidden | :sleep_showing => {
        if step is :sleep_hidden { sleep_for(1, tab) } else { move_clock(24h) }
        today = days_after(today, 1)
      }
    }

    if entered == Report { date: entered.date } {
      begun_on = today
      if not is_date_picked { entered.date = today }
    }

    wait(1s)
    expect on_form(tab) == entered
    expect entered == Report { date: entered.date } or not tab.is_visible(filed_notice)
  }
}

fn days_after(day: time.Date, days: Int) -> time.Date {
  day.plus_days(days) else panic("not a date")
}

test "an empty form is today's unless an earlier date is picked, and a begun one holds what was entered" (
  steps: FormSteps,
) with test_tabs {
  set_time_limit(5m)
  play(() => check_form(steps))
}

// Drawn steps seldom empty a form on a later day, so this tries each way of doing that.
test "however a form is begun, dated and emptied over several days, it has the right date"
    with test_tabs {
  set_time_limit(5m)
  begun: FormStep = each(:toggle_pets, :yesterday)
  dated: FormStep = each(:toggle_north, :today, :yesterday, :type_date(1), :reload)
  ended: FormStep = each(:take_all_back, :file_it, :discard)
  then: FormStep = each(:sleep_showing, :reload)
  play(() => {
    check_form([begun, :sleep_hidden, dated, ended, then, :sleep_hidden, :toggle_curfew, :file_it])
  })
}
