// The server's calls that file a report. Corrections and matches have files of their own.
import tasks
import server/scenarios { Reply, TestClient, anonymous, kill, start, wait }
import ./main { play }
import ./obstacles
import ./shelters
import ./helpers/accounts { invited, joined }
import ./helpers/filing { file_report, latest_of, report_of }
import ./helpers/networks {
  coordinator_with_list, coordinator_with_shelters, north, south, usual_network,
}
import ./helpers/readings { attempts_for }

with scenarios

test "a report keeps each obstacle once, whatever order they were ticked in" {
  play(() => {
    (_, ann) = (coordinator_with_list(), joined("ann"))
    _ = file_report(ann, report_of([3, 1, 3, 0], party_size: 2))
    expect latest_of(ann) == [report_of([0, 1, 3], party_size: 2)]
  })
}

test "a worker's latest reports are their own last five" {
  play(() => {
    (_, ann, bo) = (coordinator_with_list(), joined("ann"), joined("bo"))
    for size in 1..=6 { _ = file_report(ann, report_of([1], party_size: size)) }
    _ = file_report(bo, report_of([2], party_size: 9))
    expect latest_of(ann).map(it => it.party_size) == [6, 5, 4, 3, 2]
  })
}

test "a report needs an obstacle, and only ones that are on the form" {
  play(() => {
    (admin, ann) = (coordinator_with_list(), joined("ann"))
    admin.send(Server.obstacles.set_retired(2, true))
    expect file_report(ann, report_of([])) fails e and e.message == "Tick at least one obstacle."
    expect file_report(ann, report_of([1, each(4, -1)])) fails e
      and e.message == "One of those obstacles isn't on the list."
    expect file_report(ann, report_of([1, 2])) fails e
      and e.message.starts_with("“Curfew” has been retired.")
    expect latest_of(ann).is_empty()
  })
}

test "the server refuses a note, and any party or year that the form would" {
  play(() => {
    (_, ann) = (coordinator_with_list(), joined("ann"))
    for fields in [
      `"date":"2027-03-01","party_size":0`,
      `"date":"2027-03-01","party_size":31`,
      `"date":"1027-03-01","party_size":1`,
      `"date":"2027-03-01","party_size":1,"note":"Jo"`,
    ] {
      expect post_raw(ann, fields).status() == 400
    }

    expect post_raw(ann, `"date":"2027-03-01","party_size":30`).status() == 200
    expect latest_of(ann) == [report_of([1], party_size: 30)]
  })
}

fn post_raw(client: TestClient, fields: Str) -> Reply {
  client.post("/_calls/reports/file", "\{\"report\":\{\"obstacles\":[1],{fields}}}")
}

test "a date is refused until it has come somewhere, and an old one is accepted" {
  play(() => {
    (_, ann) = (coordinator_with_list(), joined("ann"))
    expect file_report(ann, report_of([1], on: each("2027-03-02", "9999-12-31"))) fails e
      and e.message == "That date hasn't come yet."
    wait(1h)  // It's now just after midnight in Kiribati.
    _ = file_report(ann, report_of([1], on: "2027-03-02"))
    _ = file_report(ann, report_of([1], on: "2019-12-31"))
  })
}

test "a report can't name an unlisted or a closed shelter, and needs no pick once all are closed" {
  play(() => {
    (admin, ann) = (coordinator_with_shelters(), joined("ann"))
    admin.send(Server.shelters.set_closed(south, true))
    for pick in [some(-1), some(3), some(south), none] {
      expect file_report(ann, report_of([1], shelter: pick)) fails e and e.kind is :invalid
    }

    admin.send(Server.shelters.set_closed(north, true))
    _ = file_report(ann, report_of([1], shelter: none))
    expect latest_of(ann) == [report_of([1], shelter: no_shelter.id)]
  })
}

test "a manager or a stranger can't file a report, and a coordinator can" {
  play(() => {
    (admin, (mo, _)) = (coordinator_with_list(), invited("mo", :manager))
    expect file_report(mo, report_of([1])) fails e and e.kind is :forbidden
    expect file_report(anonymous(), report_of([1])) fails e and e.kind is :signed_out
    _ = file_report(admin, report_of([1]))
  })
}

test "both calls refuse a report for its author's role, then its shelter, its date and its obstacles" {
  play(() => {
    (admin, ann, nora) = usual_network()
    admin.send(Server.shelters.set_closed(south, true))
    admin.send(Server.obstacles.set_retired(2, true))
    all_wrong = report_of([2], on: "2027-03-05", shelter: south)
    for (author, report, message) in [
      (nora, copy all_wrong, "Only outreach workers and coordinators can file reports."),
      (copy ann, copy all_wrong, "“South” has been closed, and takes no new reports."),
      (copy ann, Report { ..all_wrong, shelter: north }, "That date hasn't come yet."),
      (
        ann,
        report_of([2], shelter: north),
        "“Curfew” has been retired. Untick it, and tick what fits best.",
      ),
    ] {
      for call in [Server.reports.file_unless_matched(report), Server.reports.file(report)] {
        expect author.send(call) fails e and e.message == message
      }
    }

    expect attempts_for(admin) == 0
  })
}

test "a report is filed once, even if it's sent again after the server is killed" {
  play(() => {
    (_, ann) = (coordinator_with_list(), joined("ann"))
    same_call = ann.with_header("idempotency-key", "k1")
    _ = file_report(same_call, report_of([1]))
    kill()
    start([])
    _ = file_report(same_call, report_of([1]))
    expect latest_of(ann) == [report_of([1])]
  })
}

test "a report is filed once, even if the server crashes or its disk fails" {
  play(() => {
    (_, ann) = (coordinator_with_list(), joined("ann"))
    same_call = ann.with_header("idempotency-key", "k1")
    _ = simulate(() => same_call.post_call(Server.reports.file(report_of([1]))))
    _ = file_report(same_call, report_of([1]))
    expect latest_of(ann) == [report_of([1])]
  })
}

test "workers who file at the same moment each keep their own report" {
  play(() => {
    _ = coordinator_with_list()
    workers = ["ann", "bo", "cy"].map(name => joined(name))
    simulate(only: [], () => {
      _ = tasks.map_index(3, i => file_report(workers[i], report_of([i + 1])))
    })

    for i, worker in workers { expect latest_of(worker) == [report_of([i + 1])] }
  })
}
