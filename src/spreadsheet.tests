import test_tabs
import server/scenarios { anonymous }
import ./main { play }
import ./totals { busy_network }

test "the spreadsheet has the totals of the period that's shown" with scenarios, test_tabs {
  play(() => {
    (_, mo) = busy_network()
    tab = mo.open_tab("/overview?period=three_months")
    address = tab.attribute("Download as a spreadsheet", "href") else panic("there's no link")
    expect mo.get(address).body.lines() == [
      "Obstacles,Attempts since 2027-01-01 (one person may appear repeatedly)",
      `"Curfew + Stairs","5"`,
      `"Stairs + Something else","2"`,
      `"Pets + Curfew","2"`,
      "Curfew,1",
    ]
    expect anonymous().get(address).status() == 401
  })
}
