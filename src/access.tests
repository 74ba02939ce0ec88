import calls { Edit, Seen }
import server/access_test { Customer }
import server/request_search
import server/scenarios { Reply, TestClient, anonymous }
import server/two_worlds
import ../share/report { Report }
import ./main { play }
import ./obstacles
import ./people
import ./reports { FiledReport }
import ./sharing
import ./shelters
import ./helpers/accounts { invited, joined, move_manager, signed_in }
import ./helpers/filing { file_report, file_several, report_of }
import ./helpers/networks { coordinator_with_list, coordinator_with_shelters, north, south }

// This finds each export by itself, and fails if a user can see or change what's another's, or use
// what's only for a coordinator.
test "each route keeps users apart" with scenarios {
  set_time_limit(5m)
  access_test.run(play, set_up_users, [
    :shared("/_calls/account/join"),
    :shared("/_calls/reset/*"),
    :shared("/_calls/obstacles/list"),
    :shared("/_calls/shelters/list"),
    :shared_input("POST /_calls/reports/file", "shelter"),  // Any worker may try any shelter.
    :shared_input("POST /_calls/reports/file_unless_matched", "shelter"),
    :shared_reply("/_calls/totals/of_period"),
    :shared_reply("GET /attempts.csv"),
  ])
}

test "no request breaks a rule, panics or gets a 500" (seed: request_search.Seed) with scenarios {
  set_time_limit(5m)
  request_search.run(play, seed, set_up_users)
}

// The first test lets a `:shared` route send anything. Each one below plays a scene twice, changing
// only a secret, and fails if any route then sends an outsider something different.
test "only a coordinator can tell what a member's email address is" with scenarios {
  set_time_limit(5m)
  two_worlds.run(play, worlds => {
    (admin, outsiders) = (coordinator_with_list(), everyone_else())
    _ = worlds.secretly_either(
      owner: admin,
      outsiders: outsiders,
      () => admin.post_call(Server.people.invite("Ann", "ann@example.com", :worker)),
      () => admin.post_call(Server.people.invite("Ann", "amy@example.com", :worker)),
    )
    file_and_correct(outsiders)
  })
}

test "only its author and a coordinator can tell which day a report is from" with scenarios {
  set_time_limit(5m)
  two_worlds.run(play, worlds => {
    (admin, ann, outsiders) = (coordinator_with_list(), joined("ann"), everyone_else())
    _ = worlds.secretly_either(
      owner: ann,
      outsiders: outsiders,
      () => post_report(ann, report_of([1], on: "2027-02-01")),
      () => post_report(ann, report_of([1], on: "2027-02-28")),
    )
    admin.send(Server.sharing.update_now(:network))
    file_and_correct(outsiders)
  })
}

test "only its author and a coordinator can tell who filed a report" with scenarios {
  set_time_limit(5m)
  two_worlds.run(play, worlds => {
    (admin, outsiders) = (coordinator_with_list(), everyone_else())
    (ann, amy) = (joined("ann"), joined("amy"))
    _ = worlds.secretly_either(
      owner: admin,
      outsiders: outsiders,
      () => post_report(ann, report_of([1])),
      () => post_report(amy, report_of([1])),
    )
    admin.send(Server.sharing.update_now(:network))
    file_and_correct(outsiders)
  })
}

test "nobody else can tell which party met which obstacles, or which came first" with scenarios {
  set_time_limit(5m)
  two_worlds.run(play, worlds => {
    (admin, ann, outsiders) = (coordinator_with_list(), joined("ann"), everyone_else())
    _ = worlds.secretly_either(
      owner: ann,
      outsiders: outsiders,
      () => {
        _ = post_report(ann, report_of([1], party_size: 1))
        post_report(ann, report_of([2], party_size: 4))
      },
      () => {
        _ = post_report(ann, report_of([2], party_size: 1))
        post_report(ann, report_of([1], party_size: 4))
      },
    )
    admin.send(Server.sharing.update_now(:network))
    file_and_correct(outsiders)
  })
}

test "only its author and a coordinator can tell a party's size" with scenarios {
  set_time_limit(5m)
  size = each(2, 30)
  two_worlds.run(play, worlds => {
    (admin, ann, outsiders) = (coordinator_with_list(), joined("ann"), everyone_else())
    _ = worlds.secretly_either(
      owner: ann,
      outsiders: outsiders,
      () => post_report(ann, report_of([1], party_size: 1)),
      () => post_report(ann, report_of([1], party_size: size)),
    )
    admin.send(Server.sharing.update_now(:network))
    file_and_correct(outsiders)
  })
}

// With 10 reports their shelter is updated by itself, and with 1 the coordinator updates them all.
test "nobody but its managers and a coordinator can tell which shelter a report was at"
    with scenarios {
  set_time_limit(5m)
  count = each(1, 10)
  two_worlds.run(
    play,
    worlds => {
      (admin, ann) = (coordinator_with_shelters(), joined("ann"))
      outsiders = everyone_else() + [invited("nora", :manager, shelter: north).0]
      _ = worlds.secretly_either(
        owner: ann,
        outsiders: outsiders,
        () => post_several(ann, count, report_of([1], shelter: south)),
        () => post_several(ann, count, report_of([1])),
      )
      if count == 1 { admin.send(Server.sharing.update_now(:network)) }
      file_and_correct(outsiders)
    },
    except: ["POST /_calls/reports/file", "POST /_calls/reports/file_unless_matched"],
  )
}

type Deed = files | corrects | deletes

// With 1 report there has been no update. With 10, the one that's corrected or deleted has been
// shared, and with 11 it hasn't. Left to itself, the test would file enough to cause an update, so
// outsiders file only the reports in `file_and_correct`.
test "between updates, nobody else can tell that a report was filed, corrected or deleted"
    with scenarios {
  set_time_limit(5m)
  (deed, earlier_count) = (each(Deed.all), each(1, 10, 11))
  two_worlds.run(
    play,
    worlds => {
      (_, ann) = (coordinator_with_shelters(), joined("ann"))
      outsiders = everyone_else(shelter: north)
      report = report_of([1], shelter: north)
      other = report_of([2, 3], on: "2027-01-15", shelter: north)
      id = copy file_several(ann, earlier_count, report)[earlier_count - 1].id
      _ = worlds.secretly(owner: ann, outsiders: outsiders, () => match deed {
        :files => post_report(ann, other)
        :corrects => ann.post_call(Server.reports.correct(id, Edit.of(report, other)))
        :deletes => ann.post_call(Server.reports.delete(Seen.of(FiledReport { id, report })))
      })

      for guess in [copy report, copy other] { post_guess(outsiders, guess) }
      file_and_correct(outsiders)
    },
    except: ["POST /_calls/reports/file", "POST /_calls/reports/file_unless_matched"],
  )
}

// Another worker, a manager and a stranger.
fn everyone_else(shelter: Int? = none) -> List<TestClient> {
  [joined("bo"), invited("mo", :manager, shelter: shelter).0, anonymous()]
}

fn post_report(client: TestClient, report: Report) -> Reply {
  client.post_call(Server.reports.file(report))
}

fn post_several(client: TestClient, count: Int, report: Report) -> Reply {
  for _ in 1..count { _ = post_report(client, report) }
  post_report(client, report)
}

// A question about a match would tell them that they had guessed what's in someone's report.
fn post_guess(outsiders: [TestClient], guess: Report) {
  for outsider in outsiders {
    _ = outsider.post_call(Server.reports.file_unless_matched(guess))
  }
}

// The test can't make up the arguments for these writes, so each scene has outsiders send them.
fn file_and_correct(outsiders: [TestClient]) {
  post_guess(outsiders, report_of([1]))
  id = file_report(outsiders[0], report_of([1]))
  for outsider in outsiders {
    _ = post_report(outsider, report_of([1]))
    _ = outsider.post_call(Server.reports.correct(id, Edit.of(report_of([1]), report_of([2]))))
  }
}

// A call that's added later has to refuse a stranger, unless it's listed here. `join` refuses
// everyone, so the test has no working request to try on it.
const open_to_strangers =
  "/_calls/account/sign_in /_calls/account/join /_calls/reset/* /_calls/session /_calls/sign_out"

// This is called for each of two users, on one server.
fn set_up_users(name: Str) -> Customer {
  (worker, signed_out, admin) = (joined(name), joined("old-{name}"), signed_in("admin"))
  expect signed_out.post("/_calls/sign_out", "").status() == 204
  admin.send(Server.obstacles.add_usual())

  // The test's own calls may have retired these since the last set-up.
  for id in [1, 2] { admin.send(Server.obstacles.set_retired(id, false)) }
  shelter = admin.send(Server.shelters.list()).size + 1
  admin.send(Server.shelters.add("New"))
  _ = admin.send(Server.shelters.rename(shelter, Edit.of("New", "Shelter {shelter}")))
  (manager, manager_id) = invited("manager-{name}", :manager)
  move_manager(admin, manager_id, none, shelter)
  (leaver, leaver_id) = invited("left-{name}", :coordinator)
  for author in [copy worker, copy leaver] {
    _ = file_report(author, report_of([1, 2], shelter: shelter))
  }

  _ = worker.send(Server.reports.file_unless_matched(report_of([2], shelter: shelter)))
  admin.send(Server.sharing.update_now(:network))
  Customer {
    people: [worker, manager],
    staff: [copy admin],  // They may see every user's data.
    staff_only: [
      "/_calls/people/*",
      "/_calls/sharing/*",
      "/_calls/totals/by_shelter",
      "/_calls/obstacles/* except /_calls/obstacles/list",
      "/_calls/shelters/* except /_calls/shelters/list /_calls/shelters/choices",
    ],
    refused: [
      (anonymous(), "/_calls/* GET /attempts.csv except {open_to_strangers}"),
      (signed_out, "/_calls/* GET /attempts.csv except {open_to_strangers}"),
      (manager, "/_calls/reports/file /_calls/reports/file_unless_matched"),
    ],
    leavers: [(leaver, admin.new_call(Server.people.set_disabled(leaver_id, true)))],
  }
}
