// These tests break each rule in `State.rules` on purpose. The mutations never do, so nothing else
// would notice if a rule were weakened or removed.

import time

// Returns whether the rules let this user make this edit. It starts from a State with one obstacle
// and one report of Ann's, as 2027-03-01 begins in UTC.
fn is_allowed(user_id: Str, role: Role, make_edit: fn(edit State)) -> Bool {
  var before = State {}
  before.obstacles.insert(1, named("Pets"))
  before.reports.insert("first", report_by("ann"))
  var after = copy before, tx = saved_state.fake_tx(user_id, march(1).start_of_day(), role.rank())
  make_edit(edit after)
  saved_state.run_rules(before, after, edit tx)
  tx.broken_rule is none
}

fn named(name: Str) -> SavedObstacle { SavedObstacle { wording: Wording { name }, position: 1 } }

fn march(day: Int) -> time.Date { time.Date.of(2027, 3, day) else panic("not a day") }

fn report_by(author_id: Str, day: Int = 1, obstacle: Int = 1) -> Private<SavedReport> {
  Private(author_id, SavedReport { date: march(day), party_size: 1, obstacles: [obstacle] })
}

test "only a coordinator sets someone else's name" {
  expect is_allowed("ann", :worker, db => db.names.put("ann", "Ann"))
  expect not is_allowed("bo", each(Role.worker, Role.manager), db => db.names.put("ann", "Ann"))
  expect is_allowed("cy", :coordinator, db => db.names.put("ann", "Ann"))
}

test "only a coordinator changes the obstacles" {
  (id, role) = (each(1, 2), each(Role.worker, Role.manager))
  expect is_allowed("cy", :coordinator, db => db.obstacles.put(id, named("Stairs")))
  expect not is_allowed("ann", role, db => db.obstacles.put(id, named("Stairs")))
}

test "an obstacle is never deleted" {
  expect not is_allowed("cy", :coordinator, db => db.obstacles.remove(1))
}

test "a report is filed in its author's own name, and not by a manager" {
  expect is_allowed(
    "bo",
    each(Role.worker, Role.coordinator),
    db => db.reports.put("new", report_by("bo")),
  )
  expect not is_allowed("bo", :manager, db => db.reports.put("new", report_by("bo")))
  expect not is_allowed("bo", :coordinator, db => db.reports.put("new", report_by("ann")))
}

test "only its author corrects a report, and it stays theirs" {
  corrected = report_by("ann", obstacle: 0)
  expect is_allowed("ann", :worker, db => db.reports.put("first", corrected))
  expect not is_allowed("cy", :coordinator, db => db.reports.put("first", corrected))
  expect not is_allowed(each("ann", "bo"), :worker, db => db.reports.put("first", report_by("bo")))
}

test "only its author or a coordinator deletes a report" {
  expect is_allowed("ann", :worker, db => db.reports.remove("first"))
  expect is_allowed("cy", :coordinator, db => db.reports.remove("first"))
  expect not is_allowed("bo", each(Role.worker, Role.manager), db => db.reports.remove("first"))
}

test "no report is dated in the future" {
  id = each("first", "new")
  expect not is_allowed("ann", :worker, db => db.reports.put(id, report_by("ann", day: 2)))
}

test "a report's obstacles are on the list" {
  id = each("first", "new")
  expect not is_allowed("ann", :worker, db => db.reports.put(id, report_by("ann", obstacle: 2)))
}
