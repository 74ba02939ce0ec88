// Reads totals, from the server or off a screen.
import test_tabs { BrowserTab, css }
import server/scenarios { TestClient }
import ../../share/combinations { total }
import ../../share/shelter { Scope }
import ../totals { Totals }

pub fn totals_for(reader: TestClient, scope: Scope? = none) -> Totals {
  reader.send(Server.totals.of_period(:all_time, wanted: scope))
}

pub fn attempts_for(reader: TestClient) -> Int { total(totals_for(reader).combinations) }

// What a fresh page says that ticking Pets resolves.
pub fn without_pets(reader: TestClient) -> Text {
  tab = reader.open_tab("/what-if?without=1")
  headline = tab.texts(css(".headline")).join("")
  tab.close()
  headline
}

pub fn unshared_on(overview: BrowserTab) -> Text { overview.texts(css(".unshared b")).join("") }

// Each row of the coordinator's table.
pub fn shelter_rows(tab: BrowserTab) -> List<Text> {
  List.filled_by(tab.count(css(".by-shelter tbody a")), i => {
    tab.texts(css(".by-shelter tbody tr:has(a) > *"))[4 * i..4 * i + 4].join(" | ")
  })
}

pub const totals_refusal = "A shelter's totals are open only to its managers and the coordinator."

// The tone and the length of each part of a bar.
pub fn bar_in(tab: BrowserTab, place: Str) -> List<Text> {
  List.filled_by(tab.count(css("{place} .bar span")), i => {
    part = css("{place} .bar span:nth-child({i + 1})")
    "{tab.attribute(part, "class") else ""} {tab.attribute(part, "style") else ""}"
  })
}
