// These tests break each rule in `State.rules` on purpose. The mutations never do, so nothing else
// would notice if a rule were weakened or removed.

// Returns whether the rules let this user make this edit, starting from a State with one obstacle.
fn is_allowed(user_id: Str, role: Role, make_edit: fn(edit State)) -> Bool {
  var before = State {}
  before.obstacles.insert(1, named("Pets"))
  var after = copy before, tx = saved_state.fake_tx(user_id, Moment.epoch(), role.rank())
  make_edit(edit after)
  saved_state.run_rules(before, after, edit tx)
  tx.broken_rule is none
}

fn named(name: Str) -> SavedObstacle { SavedObstacle { wording: Wording { name }, position: 1 } }

test "only a coordinator sets someone else's name" {
  expect is_allowed("ann", :worker, db => db.names.put("ann", "Ann"))
  expect not is_allowed("bo", each(Role.worker, Role.manager), db => db.names.put("ann", "Ann"))
  expect is_allowed("cy", :coordinator, db => db.names.put("ann", "Ann"))
}

test "only a coordinator changes the obstacles" {
  (id, role) = (each(1, 2), each(Role.worker, Role.manager))
  expect is_allowed("cy", :coordinator, db => db.obstacles.put(id, named("Stairs")))
  expect not is_allowed("ann", role, db => db.obstacles.put(id, named("Stairs")))
}

test "an obstacle is never deleted" {
  expect not is_allowed("cy", :coordinator, db => db.obstacles.remove(1))
}
