import calls { Edit, Seen }
import server/scenarios { anonymous, wait }
import ./account { joined }
import ./main { play }
import ./obstacles { coordinator_with_list }
import ./people { invited }
import ./reports { FiledReport, file_report, report_of }

with scenarios

test "a report is one attempt, whatever its party's size and whoever filed it" {
  play(() => {
    (admin, ann, (mo, _)) = (coordinator_with_list(), joined("ann"), invited("mo", :manager))
    for size in [1, 2, 2, 3] { _ = file_report(ann, report_of([2, 1], party_size: size)) }
    _ = file_report(admin, report_of([3], party_size: 30))

    totals = mo.send(Server.totals.of_period(:all_time))
    expect totals.combinations == [
      Combination { obstacles: [1, 2], attempts: 4 },
      Combination { obstacles: [3], attempts: 1 },
    ]
    expect totals.parties == PartyTotals { one: 1, two: 2, three_or_more: 2 }
    expect anonymous().send(Server.totals.of_period(:all_time)) fails e and e.kind is :signed_out
  })
}

test "a period is whole months, up to and including this one" {
  play(() => {
    admin = coordinator_with_list()
    for day in ["2026-03-31", "2026-04-01", "2026-12-31", "2027-01-01", "2027-03-01"] {
      _ = file_report(admin, report_of([1], on: day))
    }

    all = Period.all.map(period => admin.send(Server.totals.of_period(period)))
    expect all.map(it => it.combinations[0].attempts) == [2, 4, 5]
    expect all.map(it => it.parties.one) == [2, 4, 5]
    expect all[0].last_year.map(it => it.attempts) == [1, 0, 0, 0, 0, 0, 0, 0, 1, 1, 0, 1]
  })
}

test "a report from where next month has already begun is counted" {
  now = time.parse("2027-03-31T20:00:00Z") else panic("not a time")
  var db = State {}
  early = SavedReport { date: report_of([], on: "2027-04-01").date, party_size: 1, obstacles: [1] }
  db.reports.insert("early", private_rows.Private("ann", early))
  totals = count(db, now, :three_months)
  expect totals.combinations.size == 1
  expect totals.last_year.last() == MonthTotal { month: early.date.year_month(), attempts: 1 }
}

test "the totals follow corrections and deletions, and keep retired obstacles and those who've left" {
  play(() => {
    (admin, (ann, ann_id), report) = (coordinator_with_list(), invited("ann"), report_of([1]))
    (corrected, deleted) = (file_report(ann, report), file_report(ann, report))
    _ = ann.send(Server.reports.correct(corrected, Edit.of(report, report_of([2]))))
    ann.send(Server.reports.delete(Seen.of(FiledReport { id: deleted, report })))
    admin.send(Server.obstacles.set_retired(2, true))
    admin.send(Server.people.set_disabled(ann_id, true))
    expect admin.send(Server.totals.of_period(:all_time)).combinations
      == [Combination { obstacles: [2], attempts: 1 }]
  })
}
