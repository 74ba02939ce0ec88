// Asking before a report is filed twice.
import calls { Seen }
import tasks
import test_tabs { BrowserTab, css }
import extra/data_table
import server/scenarios { TestClient, wait }
import ../share/report { Report, matched_code }
import ../share/shelter { no_shelter }
import ./main { play, restart }
import ./obstacles
import ./people
import ./report_list
import ./reports
import ./sharing
import ./shelters
import ./helpers/accounts { invited, joined }
import ./helpers/filing { file_report, latest_of, report_of }
import ./helpers/form { asked_about_pets, enter, filed_notice, is_blank, on_form, question_on }
import ./helpers/networks {
  coordinator_with_list, coordinator_with_shelters, north, south, usual_network,
}
import ./helpers/readings { shelter_rows }

with scenarios

// Sends what "File report" does. Returns how many matches it was told of, or 0 if it was filed.
fn offer(worker: TestClient, report: Report) -> Int {
  _ = worker.send(Server.reports.file_unless_matched(report)) catch reply {
    if reply.code != matched_code { fail reply }
    return reply.message.cut(' ').0.to_int() else panic("it has no count")
  }

  0
}

test "a match has the same date, shelter and party size, and exactly the same obstacles" {
  play(() => {
    (_, ann) = (coordinator_with_shelters(), joined("ann"))
    first = report_of([1, 2], on: "2019-03-01", shelter: north)
    expect offer(ann, first) == 0
    expect offer(ann, Report { ..first, obstacles: [2, 1, 2] }) == 1
    for other in [
      report_of([1, 2], on: "2019-03-02", shelter: north),
      Report { ..first, shelter: south },
      Report { ..first, shelter: no_shelter.id },
      Report { ..first, party_size: 2 },
      Report { ..first, obstacles: [1] },
      Report { ..first, obstacles: [1, 3] },
      Report { ..first, obstacles: [0, 1, 2] },
    ] {
      expect offer(ann, other) == 0 and latest_of(ann)[0] == other
      expect offer(ann, other) == 1
    }

    expect offer(ann, first) == 1
  })
}

test "a report with no pick matches one for no particular shelter" {
  play(() => {
    (_, ann) = (coordinator_with_list(), joined("ann"))
    _ = file_report(ann, report_of([1], shelter: no_shelter.id))
    expect offer(ann, report_of([1], shelter: none)) == 1
  })
}

test "a worker is told only of their own matches, and a coordinator of everyone's" {
  play(() => {
    (admin, ann, (cy, cy_id)) =
      (coordinator_with_list(), joined("ann"), invited("cy", :coordinator))
    for author in [copy admin, copy admin, copy cy] { _ = file_report(author, report_of([1])) }
    if each(true, false) { admin.send(Server.sharing.update_now(:network)) }
    expect offer(ann, report_of([1])) == 0
    expect offer(ann, report_of([1])) == 1 and offer(cy, report_of([1])) == 4

    _ = admin.send(Server.people.set_role(cy_id, :worker))
    expect offer(cy, report_of([1])) == 1
    _ = admin.send(Server.people.set_role(cy_id, :manager))
    expect offer(cy, report_of([1])) fails e and e.kind is :forbidden
  })
}

test "a report that has a match but is no longer valid is refused, with no question" {
  play(() => {
    (admin, ann) = (coordinator_with_shelters(), joined("ann"))
    (retired, closed) = (report_of([2]), report_of([1], shelter: south))
    for report in [copy retired, copy closed, report_of([1])] { _ = file_report(ann, report) }
    admin.send(Server.obstacles.set_retired(2, true))
    admin.send(Server.shelters.set_closed(south, true))
    expect offer(ann, retired) fails e and e.field == "obstacles"
    expect offer(ann, closed) fails e and e.field == "shelter"
    expect offer(ann, report_of([1], shelter: none)) fails e and e.field == "shelter"
  })
}

test "of the same report from three devices at once, one is filed and the others are asked about" {
  play(() => {
    (_, ann) = (coordinator_with_list(), joined("ann"))
    told = simulate(only: [], () => tasks.map_index(3, _ => offer(ann, report_of([1]))))
    expect told.sorted() == [0, 1, 1] and latest_of(ann) == [report_of([1])]
  })
}

test "a report that's sent again isn't its own match, even if the server crashes or its disk fails" {
  play(() => {
    (_, ann) = (coordinator_with_list(), joined("ann"))
    same_call = ann.with_header("idempotency-key", "k1")
    _ = simulate(() => same_call.post_call(Server.reports.file_unless_matched(report_of([1]))))
    expect offer(same_call, report_of([1])) == 0 and latest_of(ann) == [report_of([1])]
  })
}

// ## The question

test "two failed placements that look the same are two reports" with test_tabs {
  play(() => {
    (_, ann) = (coordinator_with_list(), joined("ann"))
    tab = ann.open_tab("/report")
    for control in ["Pets", "File report", "Pets", "File report", "File anyway"] {
      tab.click(control)
    }

    expect latest_of(ann) == [report_of([1]), report_of([1])]
  })
}

test "going back leaves the form as it was, even after a reload, and the next press asks again"
    with test_tabs {
  play(() => {
    (_, ann) = (coordinator_with_shelters(), joined("ann"))
    tab = asked_about_pets(ann)
    expect tab.has_text(css("dialog"), "Only your own reports were checked.")
    if each(true, false) { tab.click("Go back") } else { tab.press("escape") }
    expect tab.count(css("dialog, .form-error, .field-error")) == 0
    expect not tab.is_visible(filed_notice)
    if each(true, false) { tab.reload() }
    expect on_form(tab) == report_of([1], shelter: north) and latest_of(ann).size == 1

    tab.click("File report")
    expect question_on(tab) == "1 attempt like this is already on file"
  })
}

test "a shelter that's closed while the question is open still refuses the report" with test_tabs {
  play(() => {
    (admin, ann) = (coordinator_with_shelters(), joined("ann"))
    tab = asked_about_pets(ann)
    admin.send(Server.shelters.set_closed(north, true))
    tab.click("File anyway")
    expect tab.texts(css(".field-error")) == ["“North” has been closed, and takes no new reports."]
    expect on_form(tab) == report_of([1], shelter: north) and latest_of(ann).size == 1
  })
}

// ## Catching up at the end of a shift

// Presses "File report", and expects that one press to file it.
fn expect_no_question(tab: BrowserTab) {
  tab.click("File report")
  expect question_on(tab) == "" and is_blank(tab)
}

// Presses "File report", and gives this answer on being told of `count` matches.
fn answer(tab: BrowserTab, count: Int, choice: Str) {
  tab.click("File report")
  subject = if count == 1 { "1 attempt like this is" } else { "{count} attempts like this are" }
  expect question_on(tab) == "{subject} already on file"
  tab.click(choice)
}

// The coordinator's total, and how many are waiting at North.
fn figures_on(overview: BrowserTab) -> List<Text> {
  overview.reload()
  [overview.texts(css(".stats dd"))[0], overview.texts(css(".by-shelter tbody tr:has(a) > *"))[3]]
}

test "a worker is asked about each report that's already on file, and about no other"
    with test_tabs {
  set_time_limit(2m)
  play(() => {
    (admin, ann, nora) = usual_network()
    (form, overview) = (ann.open_tab("/report"), admin.open_tab("/overview"))
    first = report_of([1, 2], shelter: north)

    // Going back files nothing, whichever order the boxes were ticked in.
    enter(form, "North", ["Pets", "Curfew"])
    expect_no_question(form)
    enter(form, "North", ["Curfew", "Pets"])
    answer(form, 1, "Go back")
    expect on_form(form) == first and figures_on(overview) == ["1 attempt", "1 attempt"]

    // Filing anyway adds a match.
    answer(form, 1, "File anyway")
    expect is_blank(form) and figures_on(overview) == ["2 attempts", "2 attempts"]
    enter(form, "North", ["Pets", "Curfew"])
    answer(form, 2, "Go back")

    // A report that differs in any way takes one press. Pets and Curfew are still ticked at first.
    enter(form, "South", [])
    expect_no_question(form)
    enter(form, no_shelter.name, ["Pets", "Curfew"])
    expect_no_question(form)
    enter(form, "North", ["Pets", "Curfew", "Yesterday"])
    expect_no_question(form)
    enter(form, "North", ["Pets", "Curfew", "One more"])
    expect_no_question(form)
    enter(form, "North", ["Pets"])
    expect_no_question(form)
    enter(form, "North", ["Pets", "Curfew", "Stairs"])
    expect_no_question(form)
    expect figures_on(overview) == ["8 attempts", "6 attempts"]

    // Reports match as they now stand.
    only_pets = ann.send(Server.reports.my_latest())[1]
    form.visit("/reports/{only_pets.id}")
    for control in ["Curfew", "Save"] { form.click(control) }
    expect question_on(form) == "" and latest_of(ann)[1] == first
    form.visit("/report")
    enter(form, "North", ["Pets", "Curfew"])
    answer(form, 3, "Go back")
    listed = ann.send(Server.report_list.page(data_table.Query {})).page.rows.map(it => it.filed)
    for filed in listed.filter(it => it.report == first)[1..] {
      ann.send(Server.reports.delete(Seen.of(filed)))
    }

    answer(form, 1, "Go back")
    expect figures_on(overview) == ["6 attempts", "4 attempts"]

    // A question doesn't count toward ten, and shared reports still match after a restart.
    enter(form, "North", ["Pets", "Curfew", "Transport"])
    expect_no_question(form)
    for count in 1..=4 {
      enter(form, "North", ["Transport"])
      answer(form, count, "File anyway")
    }

    enter(form, "North", ["Transport"])
    answer(form, 5, "Go back")
    what_if = nora.open_tab("/what-if")
    expect figures_on(overview)[1] == "9 attempts" and what_if.is_visible("No totals yet")
    answer(form, 5, "File anyway")
    what_if.reload()
    expect what_if.texts(css(".headline, .best-single .score, .best-single .chips"))
      == ["Resolves 6 attempts", "Transport", "0 of 10 attempts"]
    restart()
    enter(form, "North", ["Transport"])
    answer(form, 6, "Go back")

    // The coordinator is told of the worker's report, and a refusal comes before any question.
    admins_form = admin.open_tab("/report")
    enter(admins_form, "South", ["Pets", "Curfew"])
    answer(admins_form, 1, "Go back")
    enter(form, "South", ["Transport", "Pets", "Curfew"])
    admin.send(Server.shelters.set_closed(south, true))
    form.click("File report")
    expect form.is_visible("“South” has been closed, and takes no new reports.")
    expect question_on(form) == "" and figures_on(overview)[0] == "12 attempts"

    // A report that's sent again isn't its own match.
    enter(form, no_shelter.name, ["Pets", "Curfew", "Stairs"])
    form.set_network(:lost_reply(1))
    form.click("File report")
    wait(45s)
    expect question_on(form) == "" and is_blank(form) and figures_on(overview)[0] == "13 attempts"
    enter(form, no_shelter.name, ["Children"])
    expect_no_question(form)
    overview.reload()
    expect shelter_rows(overview)[2]
      == "No particular shelter | 3 attempts | Stairs or Children resolves 1 attempt, in a tie of 2 | 3 attempts"

    what_if.resize(390, 800)
    what_if.click("Transport")
    expect what_if.texts(css(".running-total")) == ["North 6 of 10 attempts resolved"]
  })
}
