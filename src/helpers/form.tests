// Works the report form, and reads it back.
import test_tabs { BrowserTab, css }
import server/scenarios { TestClient, move_clock, wait }
import ../../share/report { Report }
import ../../share/shelter { no_shelter }
import ./filing { file_report, report_of }
import ./networks { north }

pub const filed_notice = "Your report has been filed."

// Picks the shelter, and then clicks each control in turn.
pub fn enter(tab: BrowserTab, shelter: Str, controls: [Str]) {
  tab.type("Shelter", shelter)
  for control in controls { tab.click(control) }
}

// Of the obstacles, this reads only Pets and Curfew.
pub fn on_form(tab: BrowserTab) -> Report {
  ticked = [(1, "Pets"), (2, "Curfew")].filter(it => tab.is_checked(it.1)).map(it => it.0)
  shelter = if tab.count(css("select")) == 0 {
    no_shelter.id
  } else {
    tab.value(css("select")).to_int()
  }

  report_of(
    ticked,
    on: tab.value("Date"),
    party_size: tab.value("Party size").to_int() else 0,
    shelter: shelter,
  )
}

pub fn is_blank(tab: BrowserTab) -> Bool {
  on_form(tab) == report_of([], shelter: none) and tab.count(css("input:checked")) == 0
}

pub fn question_on(tab: BrowserTab) -> Text { tab.texts(css("dialog h2")).join("") }

// Ann's page, on which she has been asked about a second report of Pets at North.
pub fn asked_about_pets(ann: TestClient) -> BrowserTab {
  _ = file_report(ann, report_of([1], shelter: north))
  tab = ann.open_tab("/report")
  enter(tab, "North", ["Pets", "File report"])
  expect question_on(tab) == "1 attempt like this is already on file"
  tab
}

// The date moves on, but no timer runs.
pub fn sleep_for(days: Int, tab: BrowserTab) {
  tab.hide()
  move_clock(24h * days)
  tab.show()
}

// The phone sleeps until the next day.
pub fn next_day(tab: BrowserTab) {
  sleep_for(1, tab)
  wait(1s)
}
