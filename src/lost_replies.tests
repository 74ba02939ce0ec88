// The form files a report once, even if a request or its reply is lost.
import calls { Seen }
import test_tabs { BrowserTab, css }
import server/scenarios { wait }
import ./main { play }
import ./reports { FiledReport }
import ./helpers/accounts { joined }
import ./helpers/filing { file_report, latest_of, report_of }
import ./helpers/form {
  asked_about_pets, enter, filed_notice, is_blank, next_day, on_form, question_on,
}
import ./helpers/networks { coordinator_with_list, coordinator_with_shelters, north }

with scenarios

test "a report is filed once, whatever the network does" with test_tabs {
  play(() => {
    (_, ann) = (coordinator_with_list(), joined("ann"))
    tab = ann.open_tab("/report")
    tab.click("Pets")
    tab.set_network(each(:lost_request(1), :lost_reply(1), :repeat(5s)))
    tab.click("File report")
    wait(45s)
    expect latest_of(ann) == [report_of([1])] and not tab.is_checked("Pets")
  })
}

test "a report that's sent again by hand after a long outage is filed once" with test_tabs {
  play(() => {
    (_, ann) = (coordinator_with_list(), joined("ann"))
    tab = ann.open_tab("/report")
    tab.click("Pets")
    tab.set_network(each(:offline, :lost_reply(1_000)))
    tab.click("File report")
    wait(2m)
    expect tab.is_checked("Pets") and not tab.is_visible(filed_notice)
    tab.set_network(:ok)
    tab.click("File report")
    expect latest_of(ann) == [report_of([1])] and not tab.is_checked("Pets")
  })
}

// ## With a match

test "a report that's filed anyway is filed once, whatever the network does" with test_tabs {
  play(() => {
    (_, ann) = (coordinator_with_shelters(), joined("ann"))
    tab = asked_about_pets(ann)
    tab.set_network(each(:lost_request(1), :lost_reply(1), :repeat(5s)))
    tab.click("File anyway")
    wait(45s)
    expect latest_of(ann) == List.filled(2, report_of([1], shelter: north))
    expect question_on(tab) == "" and not tab.is_checked("Pets")
  })
}

test "a question that's lost on its way is still asked, and can be answered" with test_tabs {
  play(() => {
    admin = coordinator_with_list()
    _ = file_report(joined("ann"), report_of([1]))
    (tab, is_long_outage) = (admin.open_tab("/report"), each(true, false))
    tab.set_network(:lost_reply(if is_long_outage { 1_000 } else { 1 }))
    for control in ["Pets", "File report"] { tab.click(control) }
    wait(2m)
    tab.set_network(:ok)
    if is_long_outage {
      // The page canceled the unanswered call, and says so first, as for any that saved nothing.
      tab.click("File report")
      expect tab.is_visible("That didn't get through, and wasn't saved. Please try again.")
      tab.click("File report")
    }

    expect question_on(tab) == "1 attempt like this is already on file"
    expect tab.has_text(css("dialog"), "Everyone's reports were checked.")
    tab.click("File anyway")
    expect latest_of(admin) == [report_of([1])] and not tab.is_checked("Pets")
  })
}

test "a late copy of a press that was taken back files nothing, even once its match is deleted"
    with test_tabs {
  play(() => {
    (_, ann, report) = (coordinator_with_list(), joined("ann"), report_of([1]))
    (id, tab) = (file_report(ann, report), ann.open_tab("/report"))
    tab.set_network(each(:late_request(20s), :repeat(20s)))
    for control in ["Pets", "File report"] { tab.click(control) }
    wait(4s)
    tab.click("Go back")
    ann.send(Server.reports.delete(Seen.of(FiledReport { id, report })))
    wait(1m)
    expect latest_of(ann).is_empty()
  })
}

// Each reply is lost for so long that the page can't tell whether the report was filed.
fn file_anyway_unheard(tab: BrowserTab) {
  tab.set_network(:lost_reply(1_000))
  tab.click("File anyway")
  wait(2m)
  expect tab.is_checked("Pets") and not tab.is_visible(filed_notice)
  tab.set_network(:ok)
}

test "a report that was filed anyway and is sent again by hand isn't asked about, but the next is"
    with test_tabs {
  play(() => {
    (_, ann) = (coordinator_with_shelters(), joined("ann"))
    tab = asked_about_pets(ann)
    file_anyway_unheard(tab)
    tab.click("File report")
    expect question_on(tab) == "" and tab.is_visible(filed_notice)
    expect not tab.is_checked("Pets") and latest_of(ann).size == 2

    enter(tab, "North", ["Pets", "File report"])
    expect question_on(tab) == "2 attempts like this are already on file"
  })
}

test "a report that was filed anyway still counts as filed after a tick is taken back"
    with test_tabs {
  play(() => {
    (_, ann) = (coordinator_with_shelters(), joined("ann"))
    tab = asked_about_pets(ann)
    file_anyway_unheard(tab)
    for control in ["Curfew", "Curfew", "File report"] { tab.click(control) }
    expect question_on(tab) == "" and is_blank(tab) and latest_of(ann).size == 2

    enter(tab, "North", ["Pets", "File report"])
    expect question_on(tab) == "2 attempts like this are already on file"
  })
}

// Presses "File report", and goes back from any question.
fn press_and_go_back(tab: BrowserTab) {
  tab.click("File report")
  if question_on(tab) != "" { tab.click("Go back") }
}

test "a report that was filed anyway isn't filed again a day later" with test_tabs {
  play(() => {
    (_, ann) = (coordinator_with_shelters(), joined("ann"))
    tab = asked_about_pets(ann)
    file_anyway_unheard(tab)
    next_day(tab)
    for _ in 0..3 { press_and_go_back(tab) }
    expect latest_of(ann).size == 2
  })
}

test "an answer whose reply was lost doesn't stand for another report" with test_tabs {
  play(() => {
    (_, ann) = (coordinator_with_shelters(), joined("ann"))
    _ = file_report(ann, report_of([1, 2], shelter: north))
    tab = asked_about_pets(ann)
    file_anyway_unheard(tab)
    for control in ["Curfew", "File report"] { tab.click(control) }
    expect tab.has_text(css("form"), "Your earlier try was saved")
    tab.click("File report")
    expect question_on(tab) == "1 attempt like this is already on file" and latest_of(ann).size == 3
  })
}

// ## Whatever the worker does next

// What a worker might do next, if they aren't told whether their report was filed. None changes
// what the form says in the end.
type Aftermath =
  | tick_and_untick
  | untick_and_tick
  | press_with_a_mistake
  | press_unheard
  | press_with_another_tick
  | reload
  | sleep_a_day

fn go_through(tab: BrowserTab, step: Aftermath) {
  match step {
    :tick_and_untick => for _ in 0..2 { tab.click("Stairs") }
    :untick_and_tick => for _ in 0..2 { tab.click("Pets") }
    :press_with_a_mistake => {
      tab.type("Party size", "0")
      tab.click("File report")
      tab.type("Party size", "1")
    }
    :press_unheard => {
      tab.set_network(:lost_reply(1_000))
      press_and_go_back(tab)
      wait(2m)
      tab.set_network(:ok)
    }
    :press_with_another_tick => {
      tab.click("Stairs")
      press_and_go_back(tab)
      tab.click("Stairs")
    }
    :reload => {
      tab.reload()
      if tab.is_visible("Continue here") { tab.click("Continue here") }
    }
    :sleep_a_day => next_day(tab)
  }
}

test "whatever follows a lost reply, the report is filed once, and isn't soon a match for itself"
    with test_tabs {
  set_time_limit(5m)
  (has_match, steps) = (each(true, false), [each(Aftermath.all), each(Aftermath.all)])
  play(() => {
    (_, ann, report) = (coordinator_with_list(), joined("ann"), report_of([1, 2]))
    if has_match { _ = file_report(ann, report) }
    tab = ann.open_tab("/report")
    for control in ["Pets", "Curfew"] { tab.click(control) }
    if has_match { tab.click("File report") }
    tab.set_network(:lost_reply(1_000))
    tab.click(if has_match { "File anyway" } else { "File report" })
    wait(2m)
    tab.set_network(:ok)
    for step in steps {
      if tab.is_checked("Curfew") { go_through(tab, step) }
    }

    // After either of those they're told to check, and may then be asked.
    if not steps.any(it => it is :sleep_a_day | :press_with_another_tick) {
      tab.click("File report")
      expect question_on(tab) == "" and on_form(tab) == report_of([])
    }

    for _ in 0..3 { press_and_go_back(tab) }
    expect latest_of(ann).count(it => it == report) == if has_match { 2 } else { 1 }
  })
}

test "a report whose reply is lost in a reload is filed once, and leaves a blank form"
    with test_tabs {
  play(() => {
    (_, ann) = (coordinator_with_shelters(), joined("ann"))
    (tab, has_match) = (asked_about_pets(ann), each(true, false))
    if not has_match {
      for control in ["Go back", "Curfew"] { tab.click(control) }
    }

    tab.set_network(:lost_reply(1_000))
    tab.click(if has_match { "File anyway" } else { "File report" })
    tab.reload()
    expect question_on(tab) == "" and not tab.is_checked("Pets") and latest_of(ann).size == 2
  })
}
