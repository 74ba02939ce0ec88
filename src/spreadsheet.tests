import test_tabs
import server/scenarios { anonymous }
import ./main { play }
import ./sharing
import ./helpers/accounts { invited }
import ./helpers/filing { file_report, report_of }
import ./helpers/networks { busy_network, coordinator_with_shelters, north, south, usual_network }
import ./helpers/readings { totals_refusal }

test "the spreadsheet has the totals of the period that's shown" with scenarios, test_tabs {
  play(() => {
    (_, mo) = busy_network()
    tab = mo.open_tab("/overview?period=three_months")
    address = tab.attribute("Download as a spreadsheet", "href") else panic("there's no link")
    expect mo.get(address).body.lines() == [
      "Obstacles,Attempts since 2027-01-01 (one person may appear repeatedly)",
      `"Curfew + Stairs","5"`,
      `"Stairs + Something else","2"`,
      `"Pets + Curfew","2"`,
      "Curfew,1",
    ]
    expect anonymous().get(address).status() == 401
  })
}

test "the spreadsheet has one shelter's totals or the network's, and says which" with scenarios {
  play(() => {
    (admin, (mo, _)) = (coordinator_with_shelters(), invited("mo", :manager, shelter: south))
    for id in [north, north, south] { _ = file_report(admin, report_of([id], shelter: id)) }
    expect mo.get("/attempts.csv").body.lines() == [headings("South")]
    admin.send(Server.sharing.update_now(:network))
    expect mo.get("/attempts.csv?shelter={south}").body.lines() == [headings("South"), "Curfew,1"]
    expect mo.get("/attempts.csv?shelter=all").body.lines()
      == [headings("Whole network"), "Pets,2", "Curfew,1"]
    expect admin.get("/attempts.csv?shelter=0").body.lines() == [headings("No particular shelter")]
    expect ["0", "1", "3", "x"].map(it => mo.get("/attempts.csv?shelter={it}").status())
      == [403, 403, 403, 400]
    expect admin.get("/attempts.csv?shelter=3").status() == 404
  })
}

fn headings(title: Str) -> Text {
  "Obstacles,Attempts in all: {title} (one person may appear repeatedly)"
}

test "a refusal says why, and only a coordinator learns that a shelter isn't listed"
    with scenarios {
  play(() => {
    (admin, _, nora) = usual_network()
    for id in [south, 3] {
      refused = nora.get("/attempts.csv?shelter={id}")
      expect refused.status() == 403 and refused.text_at("error") == totals_refusal
    }

    unlisted = admin.get("/attempts.csv?shelter=3")
    expect unlisted.status() == 404
      and unlisted.text_at("error") == "That shelter isn't on the list."
  })
}
