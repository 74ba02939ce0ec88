import calls { Edit }
import test_tabs { BrowserTab, css }
import server/scenarios { TestClient, becomes_true }
import ./account { UserName }
import ./main { play }
import ./people
import ./shelters
import ./helpers/accounts { invited, joined, signed_in }
import ./helpers/filing { file_report, latest_of, report_of }
import ./helpers/networks { coordinator_with_list, coordinator_with_shelters, north, south }

with scenarios

// Returns the coordinator and Ann. The reports aren't filed in the order of their dates or sizes.
fn with_three_reports() -> (TestClient, TestClient) {
  (admin, ann, bo) = (coordinator_with_list(), joined("ann"), joined("bo"))
  _ = file_report(ann, report_of([1, 2], on: "2027-02-10", party_size: 3))
  _ = file_report(bo, report_of([2], on: "2027-02-20", party_size: 2))
  _ = file_report(ann, report_of([3], on: "2027-01-05", party_size: 4))
  (admin, ann)
}

fn column(tab: BrowserTab, number: Int) -> List<Text> {
  tab.texts(css("tbody tr > :nth-child({number})"))
}

test "a coordinator sees every report and its author, newest first" with test_tabs {
  play(() => {
    tab = with_three_reports().0.open_tab("/reports")
    expect column(tab, 1) == ["Feb 20, 2027", "Feb 10, 2027", "Jan 5, 2027"]
    expect column(tab, 2) == ["Curfew", "Pets + Curfew", "Stairs"]
    expect column(tab, 3) == ["2", "3", "4"]
    expect column(tab, 4) == ["bo bo@example.com", "ann ann@example.com", "ann ann@example.com"]
    expect not tab.is_visible("Correct the report of Feb 20, 2027")
  })
}

test "a worker who takes another's name can't pass a report off as theirs" with test_tabs {
  play(() => {
    (admin, ann) = with_three_reports()
    _ = ann.send(Server.account.rename(Edit.of("ann", "bo")))
    filed_by = column(admin.open_tab("/reports"), 4)
    expect filed_by[0] != filed_by[1] and filed_by[1] == filed_by[2]
  })
}

// Nobody can change their address, and no two accounts have the same one.
test "whatever authors call themselves, a coordinator sees each one's address" (
  name: UserName,
  other_name: UserName?,
) with test_tabs {
  set_time_limit(5m)
  play(() => {
    (admin, ann) = with_three_reports()
    _ = ann.send(Server.account.rename(Edit.of("ann", name)))
    _ = signed_in("bo").send(Server.account.rename(Edit.of("bo", other_name else name)))
    tab = admin.open_tab("/reports")
    expect tab.texts(css("tbody .address")) == ["bo", "ann", "ann"].map(it => "{it}@example.com")

    // A name can look like an address, so the real one comes first.
    tab.click("Filter by Filed by")
    choices = tab.texts(css("label:has([type=checkbox])"))
    expect choices.map(it => Text(it.cut(' ').0)).sorted() == ["ann@example.com", "bo@example.com"]
  })
}

test "a worker sees only their own reports, and a manager sees none" with test_tabs {
  play(() => {
    (_, ann) = with_three_reports()
    expect column(ann.open_tab("/reports"), 1) == ["Feb 10, 2027", "Jan 5, 2027"]
    expect ann.send(Server.report_list.page(Query {})).authors.map(it => it.name) == ["ann"]
    expect ann.send(Server.report_list.addresses()).is_empty()
    for_manager = invited("mo", :manager).0.send(Server.report_list.page(Query {}))
    expect for_manager.page.total == 0 and for_manager.authors.is_empty()
  })
}

test "reports are filtered by obstacle and by author, sorted, and paged" with test_tabs {
  play(() => {
    (admin, _) = with_three_reports()
    ann_id = admin.send(Server.report_list.page(Query {})).authors[0].id
    tab = admin.open_tab("/reports?filter=obstacles:2")
    expect column(tab, 3) == ["2", "3"]
    tab.visit("/reports?filter=obstacles:2,author:{ann_id}")
    expect column(tab, 3) == ["3"]
    tab.visit("/reports?sort=-party_size")
    expect column(tab, 3) == ["4", "3", "2"]

    last = admin.send(Server.report_list.page(Query { page: 2, page_size: 2 })).page
    expect last.total == 3 and last.rows.map(it => it.filed.report.party_size) == [4]
  })
}

test "both lists show each report's shelter, and the full one is filtered by it" with test_tabs {
  play(() => {
    (admin, ann) = (coordinator_with_shelters(), joined("ann"))
    for i, id in [south, 0, north, south] {
      _ = file_report(ann, report_of([1], party_size: i + 1, shelter: id))
    }

    admin.send(Server.shelters.set_closed(south, true))
    names: List<Text> = ["South", "North", "No particular shelter", "South"]
    expect ann.open_tab("/report").texts(css(".latest small + small")) == names
    tab = (if each(true, false) { admin } else { ann }).open_tab("/reports")
    expect column(tab, 2) == names
    for control in ["Filter by Shelter", "South (closed)"] { tab.click(control) }
    expect column(tab, 4) == ["4", "1"]
    tab.visit("/reports?filter=shelter:0,shelter:{north}")
    expect column(tab, 4) == ["3", "2"]
  })
}

test "a filter or an order far longer than the page would send is refused" {
  play(() => {
    (admin, _) = with_three_reports()
    flood = List.filled_by(3_000, i => "obstacles:{i}").join(",")
    for part in ["filter", "sort"] {
      body = "\{\"query\":\{\"{part}\":\"{flood}\"}}"
      expect admin.post("/_calls/report_list/page", body).status() == 400
    }

    // A large network's coordinator may tick hundreds of authors.
    ann_id = admin.send(Server.report_list.page(Query {})).authors[0].id
    filter = List.filled(400, "author:{ann_id}").join(",")
    expect admin.send(Server.report_list.page(Query { filter })).page.total == 2
  })
}

test "a coordinator deletes a worker's report, once they've confirmed it" with test_tabs {
  play(() => {
    (admin, ann) = with_three_reports()
    tab = admin.open_tab("/reports")
    tab.click("Delete the report of Feb 10, 2027")
    tab.click("Cancel")
    expect latest_of(ann).size == 2
    tab.click("Delete the report of Feb 10, 2027")
    tab.click(css("dialog button", text: "Delete"))
    expect column(tab, 1) == ["Feb 20, 2027", "Jan 5, 2027"] and latest_of(ann).size == 1
  })
}

test "a worker opens a report from the list, and corrects it" with test_tabs {
  play(() => {
    tab = with_three_reports().1.open_tab("/reports")
    tab.click("Correct the report of Feb 10, 2027")
    for control in ["Pets", "Stairs", "One fewer", "Save"] { tab.click(control) }
    expect column(tab, 2) == ["Curfew + Stairs", "Stairs"] and column(tab, 3) == ["2", "4"]
  })
}

test "a coordinator who becomes a manager keeps only their own reports" with test_tabs {
  play(() => {
    ((admin, _), (cy, cy_id)) = (with_three_reports(), invited("cy", :coordinator))
    _ = file_report(cy, report_of([1]))
    tab = cy.open_tab("/reports")
    expect column(tab, 1).size == 4
    _ = admin.send(Server.people.set_role(cy_id, :manager))
    expect cy.send(Server.report_list.page(Query {})).page.total == 1
    expect becomes_true(15s, () => column(tab, 1) == ["Mar 1, 2027"])
  })
}
