import server/access_test { Customer }
import server/scenarios { anonymous }
import server/two_worlds
import ./account { joined, signed_in }
import ./main { play }
import ./people { invited }
import ./reports { file_report, report_of }
import ./obstacles

// This finds each export by itself, and fails if a user can see or change what's another's, or use
// what's only for a coordinator.
test "each route keeps users apart" with scenarios {
  set_time_limit(5m)
  access_test.run(play, set_up_users, [
    :shared("/_calls/account/join"),
    :shared("/_calls/reset/*"),
    :shared("/_calls/obstacles/list"),
  ])
}

// The test above lets a `:shared` route send anything. Each one below plays a scene twice, changing
// only a secret, and fails if any route then sends an outsider something different.
test "only a coordinator can tell what a member's email address is" with scenarios {
  set_time_limit(5m)
  two_worlds.run(play, worlds => {
    (admin, (bo, _)) = (signed_in("admin"), invited("bo"))
    _ = worlds.secretly_either(
      owner: admin,
      outsiders: [bo, anonymous()],
      () => admin.post_call(Server.people.invite("Ann", "ann@example.com", :worker)),
      () => admin.post_call(Server.people.invite("Ann", "amy@example.com", :worker)),
    )
  })
}

// This is called for each of two users, on one server.
fn set_up_users(name: Str) -> Customer {
  (worker, signed_out, admin) = (joined(name), joined("old-{name}"), signed_in("admin"))
  expect signed_out.post("/_calls/sign_out", "").status() == 204
  admin.send(Server.obstacles.add_usual())
  (manager, _) = invited("manager-{name}", :manager)
  (leaver, leaver_id) = invited("left-{name}", :coordinator)
  for author in [copy worker, copy leaver] { _ = file_report(author, report_of([1, 2])) }
  Customer {
    people: [worker, manager],
    staff: [copy admin],  // They may see every user's data.
    staff_only: ["/_calls/people/*", "/_calls/obstacles/* except /_calls/obstacles/list"],
    refused: [(signed_out, "/_calls/account/me"), (manager, "/_calls/reports/file")],
    leavers: [(leaver, admin.new_call(Server.people.set_disabled(leaver_id, true)))],
  }
}
