// These tests break each rule in `State.rules` on purpose. The mutations never do, so nothing else
// would notice if a rule were weakened or removed.

import time
import server/password_reset

// Returns whether the rules let this user make this edit, as 2027-03-01 begins in UTC.
fn may_edit(before: State, user_id: Str, role: Role, make_edit: fn(edit State)) -> Bool {
  var after = copy before, tx = saved_state.fake_tx(user_id, march(1).start_of_day(), role.rank())
  make_edit(edit after)
  saved_state.run_rules(before, after, edit tx)
  tx.broken_rule is none
}

// A State with one obstacle, an open shelter and a closed one. It has Ann's report "first", which
// is shared, and then some that aren't.
fn network(waiting_count: Int = 0) -> State {
  var db = State {}
  db.obstacles.insert(1, named("Pets"))
  db.shelters.insert(1, SavedShelter { name: "North" })
  db.shelters.insert(2, SavedShelter { name: "South", is_closed: true })
  file(edit db, "first")
  update(edit db)
  for i in 0..waiting_count { file(edit db, "{i}") }
  db
}

// For the rules that aren't about sharing. It tracks whatever the edit does to the reports.
fn is_allowed(user_id: Str, role: Role, make_edit: fn(edit State)) -> Bool {
  may_edit(network(), user_id, role, db => {
    make_edit(edit db)
    db.changed.put((0, "first"), ())
    for (id, report) in db.reports.all().to_list() {
      shelter = inside(report).shelter
      if not db.shared.has((shelter, id)) { track_new(edit db, id, shelter: shelter) }
    }
  })
}

fn track_new(edit db: State, id: Str, shelter: Int = 0) {
  db.changed.put((shelter, id), ())
  db.waiting.put((shelter, id), ())
}

fn file(edit db: State, id: Str, shelter: Int = 0) {
  db.reports.insert(id, report_by("ann", shelter: shelter))
  track_new(edit db, id, shelter: shelter)
}

fn update(edit db: State, shelter: Int = 0) {
  for id in db.reports.all().keys() {
    if db.shared_copy((shelter, id)) is some(attempt) { db.shared.put((shelter, id), attempt) }
  }

  _ = db.changed.remove_range(:under(shelter))
  _ = db.waiting.remove_range(:under(shelter))
  db.updates.put(shelter, march(1))
}

fn named(name: Str) -> SavedObstacle { SavedObstacle { wording: Wording { name }, position: 1 } }

fn march(day: Int) -> time.Date { time.Date.of(2027, 3, day) else panic("not a day") }

fn report_by(
  author_id: Str,
  day: Int = 1,
  obstacle: Int = 1,
  shelter: Int = 0,
) -> Private<SavedReport> {
  Private(author_id, SavedReport {
    date: march(day),
    party_size: 1,
    obstacles: [obstacle],
    shelter,
  })
}

test "only a coordinator sets someone else's name" {
  expect is_allowed("ann", :worker, db => db.names.put("ann", "Ann"))
  expect not is_allowed("bo", each(Role.worker, Role.manager), db => db.names.put("ann", "Ann"))
  expect is_allowed("cy", :coordinator, db => db.names.put("ann", "Ann"))
}

test "only a coordinator changes the obstacles" {
  (id, role) = (each(1, 2), each(Role.worker, Role.manager))
  expect is_allowed("cy", :coordinator, db => db.obstacles.put(id, named("Stairs")))
  expect not is_allowed("ann", role, db => db.obstacles.put(id, named("Stairs")))
}

test "an obstacle is never deleted" {
  expect not is_allowed("cy", :coordinator, db => db.obstacles.remove(1))
}

test "only a coordinator changes a shelter, and none is deleted" {
  (id, role, east) = (each(1, 3), each(Role.worker, Role.manager), SavedShelter { name: "East" })
  expect is_allowed("cy", :coordinator, db => db.shelters.put(id, east))
  expect not is_allowed("ann", role, db => db.shelters.put(id, east))
  expect not is_allowed("cy", :coordinator, db => db.shelters.remove(1))
}

test "only a coordinator gives a manager a shelter, from the list" {
  expect is_allowed("cy", :coordinator, db => db.managers.put("mo", each(1, 2)))
  expect not is_allowed("cy", :coordinator, db => db.managers.put("mo", each(0, 3)))
  expect not is_allowed("mo", each(Role.worker, Role.manager), db => db.managers.put("mo", 1))
}

test "a report is filed in its author's own name, and not by a manager" {
  expect is_allowed(
    "bo",
    each(Role.worker, Role.coordinator),
    db => db.reports.put("new", report_by("bo")),
  )
  expect not is_allowed("bo", :manager, db => db.reports.put("new", report_by("bo")))
  expect not is_allowed("bo", :coordinator, db => db.reports.put("new", report_by("ann")))
}

test "only its author corrects a report, and it stays theirs" {
  corrected = report_by("ann", obstacle: 0)
  expect is_allowed("ann", :worker, db => db.reports.put("first", corrected))
  expect not is_allowed("cy", :coordinator, db => db.reports.put("first", corrected))
  expect not is_allowed(each("ann", "bo"), :worker, db => db.reports.put("first", report_by("bo")))
}

test "only its author or a coordinator deletes a report" {
  expect is_allowed("ann", :worker, db => db.reports.remove("first"))
  expect is_allowed("cy", :coordinator, db => db.reports.remove("first"))
  expect not is_allowed("bo", each(Role.worker, Role.manager), db => db.reports.remove("first"))
}

test "no report is dated in the future" {
  id = each("first", "new")
  expect not is_allowed("ann", :worker, db => db.reports.put(id, report_by("ann", day: 2)))
}

test "a report's obstacles are on the list" {
  id = each("first", "new")
  expect not is_allowed("ann", :worker, db => db.reports.put(id, report_by("ann", obstacle: 2)))
}

test "a report is filed for an open shelter or for none, and stays there" {
  shelter = each(0..=3)
  report = report_by("ann", shelter: shelter)
  expect is_allowed("ann", :worker, db => db.reports.put("new", report)) == (shelter <= 1)
  expect is_allowed("ann", :worker, db => db.reports.put("first", report)) == (shelter == 0)
}

// ## Invitations

data Ids { cy: Text, di: Text, ann: Text, bo: Text }

// Returns whether the rules let a coordinator make this edit. Cy and Di are coordinators, and Ann's
// invitation is from Cy. Bo has just been added, and the State has nothing about him yet.
fn may_coordinate(make_edit: fn(edit State, edit saved_state.Tx, Ids)) -> Bool {
  var tx = saved_state.fake_tx("admin", march(1).start_of_day(), Role.coordinator.rank())
  ids = Ids {
    cy: add_member(edit tx, "cy", :coordinator),
    di: add_member(edit tx, "di", :coordinator),
    ann: add_member(edit tx, "ann", :worker),
    bo: add_member(edit tx, "bo", :worker),
  }

  var before = State {}
  before.senders.put(ids.ann, ids.cy)
  var after = copy before
  make_edit(edit after, edit tx, ids)
  saved_state.run_rules(before, after, edit tx)
  tx.broken_rule is none
}

fn add_member(edit tx: saved_state.Tx, name: Str, role: Role) -> Text {
  id = password_reset.invite(edit tx, "{name}@example.com", members.allowed_by_app(), database).id
  members.set_role(edit tx, id, role.rank(), members.allowed_by_app(), database)
  id
}

test "an invitation's sender is on record for as long as it waits" {
  expect not may_coordinate((db, _, ids) => db.names.put(ids.bo, "Bo"))
  expect not may_coordinate((db, _, ids) => db.senders.put(ids.ann, ids.di))
  expect not may_coordinate((db, _, ids) => db.senders.remove(ids.ann))
  expect may_coordinate((db, tx, ids) => {
    members.withdraw_invitation(edit tx, ids.ann, members.allowed_by_app(), database)
    db.senders.remove(ids.ann)
  })
}

test "an invitation's sender is still an enabled coordinator" {
  (is_sender, way) = (each(true, false), each(0..3))
  is_accepted = may_coordinate((_, tx, ids) => {
    (id, permission) = (if is_sender { ids.cy } else { ids.di }, members.allowed_by_app())
    match way {
      0 => members.disable(edit tx, id, permission, database)
      1 => members.set_role(edit tx, id, Role.manager.rank(), permission, database)
      else => members.remove_account(edit tx, id, permission, database)
    }
  })

  expect is_accepted == not is_sender
}

// ## Sharing

test "each change to a report is kept for the next update" {
  db = network(waiting_count: 1)
  expect may_edit(db, "ann", :worker, it => file(edit it, "new"))
  expect not may_edit(db, "ann", :worker, it => it.reports.put("new", report_by("ann")))
  expect not may_edit(
    db,
    "ann",
    :worker,
    it => it.reports.put("first", report_by("ann", obstacle: 0)),
  )
  expect not may_edit(db, "ann", :worker, it => it.reports.remove(each("first", "0")))
  expect not may_edit(db, "ann", :coordinator, it => it.changed.remove((0, "0")))
}

test "only the new reports that are on file count toward an update" {
  db = network(waiting_count: 1)
  expect not may_edit(db, "ann", :coordinator, it => track_new(edit it, each("first", "missing")))
  expect not may_edit(db, "ann", :coordinator, it => it.waiting.remove((0, "0")))
  expect not may_edit(db, "ann", :coordinator, it => track_new(edit it, "0", shelter: 1))
}

test "an update takes in every change as it is, and is dated" {
  slip = each(0..4)
  is_accepted = may_edit(network(waiting_count: 2), "cy", :coordinator, db => {
    update(edit db)
    match slip {
      1 => {
        db.shared.remove((0, "1"))
        track_new(edit db, "1")
      }
      2 => db.shared.put((0, "first"), Private("", inside(report_by("ann", obstacle: 0)).attempt()))
      3 => db.updates.put(0, march(2))
      else => {}
    }
  })

  expect is_accepted == (slip == 0)
}

test "a new report causes an update only if it's the tenth, even if a coordinator files it" {
  (waiting_count, role) = (each(0, 8, 9), each(Role.worker, Role.coordinator))
  is_accepted = may_edit(network(waiting_count), "ann", role, db => {
    file(edit db, "new")
    update(edit db)
  })

  expect is_accepted == (waiting_count == 9)
}

test "one shelter's reports don't count toward another's update, or cause one" {
  (filed_at, updated) = (each(0, 1), each(0, 1))
  is_accepted = may_edit(network(waiting_count: 9), "ann", :worker, db => {
    file(edit db, "new", shelter: filed_at)
    update(edit db, shelter: updated)
  })

  expect is_accepted == (filed_at == 0 and updated == 0)
}

test "the day of an earlier release's update can't be moved unasked" {
  expect not may_edit(State {}, "ann", :worker, db => { db.earlier_update = march(1) })
}

test "only a coordinator can ask for an update, even one that only changes its day" {
  var db = network(waiting_count: each(0, 9))
  db.updates.put(0, march(1).plus_days(-1) else panic("not a day"))
  expect may_edit(db, "cy", :coordinator, it => update(edit it))
  expect not may_edit(db, each("ann", ""), each(Role.worker, Role.manager), it => update(edit it))
}

test "a start shares an earlier release's reports, but not those that are waiting" {
  var db = State {}
  db.reports.insert("first", report_by("ann"))
  expect may_edit(db, "", :worker, it => update(edit it))
  track_new(edit db, "first")
  expect not may_edit(db, "", :worker, it => update(edit it))
}
