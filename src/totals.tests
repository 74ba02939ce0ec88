// The server's counts. The screens that show them are tested in overview.tests, what_if.tests and
// totals_screens.tests.
import calls { Edit, Seen }
import server/saved_state
import server/scenarios { anonymous }
import ../share/report { PartySize }
import ./main { play }
import ./people
import ./reports { FiledReport }
import ./sharing
import ./helpers/accounts { invited, joined }
import ./helpers/filing { file_report, report_of }
import ./helpers/networks { coordinator_with_list, coordinator_with_shelters, north, south }

with scenarios

test "a new report can't be read off a manager's totals" {
  play(() => {
    (_, ann, (mo, _)) = (coordinator_with_list(), joined("ann"), invited("mo", :manager))
    before = mo.send(Server.totals.of_period(:all_time))
    _ = file_report(ann, report_of([1, 2, 3]))
    expect mo.send(Server.totals.of_period(:all_time)) == before
    expect not mo.get("/attempts.csv").contains("Pets")
  })
}

test "a report is one attempt, whatever its party's size and whoever filed it" {
  play(() => {
    (admin, ann, (mo, _)) = (coordinator_with_list(), joined("ann"), invited("mo", :manager))
    for size in [1, 2, 2, 3] { _ = file_report(ann, report_of([2, 1], party_size: size)) }
    _ = file_report(admin, report_of([3], party_size: 30))
    admin.send(Server.sharing.update_now(:network))

    totals = mo.send(Server.totals.of_period(:all_time))
    expect totals.combinations == [
      Combination { obstacles: [1, 2], attempts: 4 },
      Combination { obstacles: [3], attempts: 1 },
    ]
    expect totals.parties is none
    expect admin.send(Server.totals.of_period(:all_time)).parties
      == PartyTotals { one: 1, two: 2, three_or_more: 2 }
    expect anonymous().send(Server.totals.of_period(:all_time)) fails e and e.kind is :signed_out
  })
}

test "a shelter's totals are refused to all but a coordinator and its own managers" {
  play(() => {
    admin = coordinator_with_shelters()
    (mo, max) = (invited("mo", :manager, shelter: north).0, invited("max", :manager).0)
    readers = [admin, mo, max, joined("ann")]
    statuses = readers.map(reader => [0, north, south, 3].map(id => {
      reader.post_call(Server.totals.of_period(:all_time, wanted: Scope.shelter(id))).status()
    }))

    expect statuses
      == [[200, 200, 200, 404], [403, 200, 403, 403], [403, 403, 403, 403], [403, 403, 403, 403]]
    expect readers.map(it => it.send(Server.totals.of_period(:all_time)).scope)
      == [:network, :shelter(north), :network, :network]
  })
}

test "a period is whole months, up to and including this one" {
  play(() => {
    admin = coordinator_with_list()
    for day in ["2026-03-31", "2026-04-01", "2026-12-31", "2027-01-01", "2027-03-01"] {
      _ = file_report(admin, report_of([1], on: day))
    }

    all = Period.all.map(period => admin.send(Server.totals.of_period(period)))
    expect all.map(it => it.combinations[0].attempts) == [2, 4, 5]
    expect all.map(it => it.parties?.one else 0) == [2, 4, 5]
    expect all[0].last_year.map(it => it.attempts) == [1, 0, 0, 0, 0, 0, 0, 0, 1, 1, 0, 1]
  })
}

fn coordinator() -> Caller {
  access.writer(saved_state.fake_tx("admin", Moment.epoch(), Role.coordinator.rank()))
}

test "a report from where next month has already begun is counted" {
  now = time.parse("2027-03-31T20:00:00Z") else panic("not a time")
  var db = State {}
  early = SavedReport { date: report_of([], on: "2027-04-01").date, party_size: 1, obstacles: [1] }
  db.reports.insert("early", private_rows.Private("ann", early))
  totals = count(db, coordinator(), now, :three_months)
  expect totals.combinations.size == 1
  expect totals.last_year.last() == MonthTotal { month: early.date.year_month(), attempts: 1 }
}

// A report as a few small choices, so that generated ones often share a month or a combination.
data Drawn { months_ago: MonthsAgo, mask: Mask, party_size: PartySize, day: Day, author: Bool }
type MonthsAgo = Int where 0 <= it <= 13
type Mask = Int where 1 <= it <= 7
type Day = Int where 1 <= it <= 28

fn network_of(drawn: [Drawn]) -> State {
  var db = State {}
  for i, it in drawn {
    months = 2027 * 12 + 2 - it.months_ago
    date = time.Date.of(months / 12, months % 12 + 1, it.day) else panic("not a day")
    obstacles = [0, 1, 2].filter(id => ((it.mask >> id) & 1) == 1)
    saved = SavedReport { date, party_size: it.party_size, obstacles }
    db.reports.insert(i.zero_pad(6), Private(if it.author { "ann" } else { "bo" }, saved))
  }

  db
}

fn end_of_march() -> Moment { time.parse("2027-03-31T09:00:00Z") else panic("not a time") }

test "the month chart has each of the last twelve months, with its attempts" (
  drawn: List<Drawn>,
  period: Period,
) {
  months = count(network_of(drawn), coordinator(), end_of_march(), period).last_year
  expect months.map(it => it.month.month) == [4, 5, 6, 7, 8, 9, 10, 11, 12, 1, 2, 3]
  expect months.map(it => it.attempts)
    == List.filled_by(12, i => drawn.count(it => it.months_ago == 11 - i))
}

// totals_privacy.stet proves this too. The test uses none of that proof's spec functions, so it
// would notice a slip in them.
test "no total changes if every report has another author and day, and another's party" (
  drawn: List<Drawn>,
  period: Period,
) {
  var disguised = List<Drawn>()
  for months_ago in 0..=13 {
    month = drawn.filter(it => it.months_ago == months_ago)
    for i, it in month {
      party_size = month[(i + 1) % month.size].party_size
      disguised.push(Drawn { ..it, party_size, day: 29 - it.day, author: i % 3 == 0 })
    }
  }

  expect count(network_of(drawn), coordinator(), end_of_march(), period)
    == count(network_of(disguised.reversed()), coordinator(), end_of_march(), period)
}

test "the totals follow corrections and deletions, and keep retired obstacles and those who've left" {
  play(() => {
    (admin, (ann, ann_id), report) = (coordinator_with_list(), invited("ann"), report_of([1]))
    (corrected, deleted) = (file_report(ann, report), file_report(ann, report))
    _ = ann.send(Server.reports.correct(corrected, Edit.of(report, report_of([2]))))
    ann.send(Server.reports.delete(Seen.of(FiledReport { id: deleted, report })))
    admin.send(Server.obstacles.set_retired(2, true))
    _ = admin.send(Server.people.set_disabled(ann_id, true))
    expect admin.send(Server.totals.of_period(:all_time)).combinations
      == [Combination { obstacles: [2], attempts: 1 }]
  })
}
