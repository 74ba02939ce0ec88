// Proves that a shelter's shared totals are exact, and that the network's totals are the sum of the
// shelters'. Nothing calls this code.
part of totals

// ## Shared totals are exact

// Until a shelter's next update, its shared totals are the ones that a coordinator would get from
// its reports as they stood at the last, apart from the sizes of party. `State.rules` proves that
// every update leaves such a State as `at_update`.
pub fn shared_totals_are_exact(
  at_update: State,
  later: State,
  shelter: Int,
  now: Now,
  period: Period,
) -> ProofOnly<Bool> {
  proved require at_update.all_are_tracked() and at_update.changed.count_in(:under(shelter)) == 0
  proved require share_the_same_at(later, at_update, shelter)
  claim succeeds and result

  proof same_attempts(at_update, later, shelter)
  exact = count_scope(at_update, :shelter(shelter), true, now, period)
  shared = count_scope(later, :shelter(shelter), false, now, period)
  proof_only(
    shared == Totals { ..exact, freshness: :shared(at_update.updated_on(shelter)), parties: none }
  )
}

proof fn same_attempts(at_update: State, later: State, shelter: Int) {
  require at_update.all_are_tracked() and at_update.changed.count_in(:under(shelter)) == 0
  require share_the_same_at(later, at_update, shelter)

  claim shared_in(later, :shelter(shelter)) == attempts_in(at_update, :shelter(shelter))

  prove every id: Text { at_update.changed.row((shelter, id)) is none }
  prove every id: Text {
    later.shared.row((shelter, id)) == at_update.shared_copy((shelter, id))
  }

  same_ids(at_update, later, shelter)
  spec copies = copies_at(later, shelter)
  spec originals = originals_at(at_update, shelter)
  prove shared_in(later, :shelter(shelter)) == copies.map(it => inside(it.1))
  prove reports_in(at_update, :shelter(shelter)) == originals.map(it => inside(it.1))
  prove every i in 0..copies.size { later.shared.row((shelter, originals[i].0)) == copies[i].1 }
  prove every i in 0..copies.size { at_update.reports.row(originals[i].0) == originals[i].1 }
  prove every i in 0..copies.size { inside(copies[i].1) == inside(originals[i].1).attempt() } by {
    copy_is_faithful(at_update, shelter, originals[i].0, originals[i].1, copies[i].1)
  }
}

proof fn copy_is_faithful(
  db: State,
  shelter: Int,
  id: Text,
  original: Private<SavedReport>,
  shared: Private<Attempt>,
) {
  require db.reports.row(id) == original and db.shared_copy((shelter, id)) == shared

  claim inside(shared) == inside(original).attempt()
}

spec fn copies_at(db: State, shelter: Int) -> [(SharingKey, Private<Attempt>)] {
  db.shared.entries().filter(((key, _)) => key.0 == shelter)
}

spec fn originals_at(db: State, shelter: Int) -> [(Text, Private<SavedReport>)] {
  db.reports.entries().filter(((_, stored)) => inside(stored).shelter == shelter)
}

spec fn is_at(db: State, shelter: Int, id: Text) -> Bool {
  db.reports.row(id) is some(stored) and inside(stored).shelter == shelter
}

// Both tables are in the order of the reports' ids, so the copies line up with their reports.
proof fn same_ids(at_update: State, later: State, shelter: Int) {
  require every id: Text {
    (later.shared.row((shelter, id)) is not none) == is_at(at_update, shelter, id)
  }

  spec copies = copies_at(later, shelter)
  spec originals = originals_at(at_update, shelter)
  claim copies.size == originals.size
  claim every i in 0..copies.size { copies[i].0 == (shelter, originals[i].0) }

  ids_of_copies(later, shelter)
  ids_of_originals(at_update, shelter)
  same_members_sorted(copies.map(it => it.0.1), originals.map(it => it.0), (a, b) => a < b)
}

proof fn ids_of_copies(db: State, shelter: Int) {
  claim every id: Text {
    copies_at(db, shelter).map(it => it.0.1).has(id) == (db.shared.row((shelter, id)) is not none)
  }
}

proof fn ids_of_originals(db: State, shelter: Int) {
  claim every id: Text {
    originals_at(db, shelter).map(it => it.0).has(id) == is_at(db, shelter, id)
  }
}

// ## The network's totals are the sum of the shelters'

// `count_scope` proves that each figure is how many of these reports or attempts pass some test.
pub proof fn current_totals_add_up(db: State, ids: [Int], test: fn(SavedReport) -> Bool) {
  require db.all_have_shelters() and are_the_shelters(db, ids)

  claim reports_in(db, :network).count(test)
    == ids.sum(id => reports_in(db, :shelter(id)).count(test))

  spec rows = db.reports.entries()
  prove reports_in(db, :network).count(test) == rows.count(it => test(inside(it.1)))
  count_all_groups(rows, it => inside(it.1).shelter, it => test(inside(it.1)), ids)
  prove every id in ids {
    reports_in(db, :shelter(id)).count(test)
      == rows.count(it => inside(it.1).shelter == id and test(inside(it.1)))
  }

  sum_same(
    ids,
    id => reports_in(db, :shelter(id)).count(test),
    id => rows.count(it => inside(it.1).shelter == id and test(inside(it.1))),
  )
}

pub proof fn shared_totals_add_up(db: State, ids: [Int], test: fn(Attempt) -> Bool) {
  require db.all_have_shelters() and are_the_shelters(db, ids)

  claim shared_in(db, :network).count(test)
    == ids.sum(id => shared_in(db, :shelter(id)).count(test))

  spec rows = db.shared.entries()
  prove shared_in(db, :network).count(test) == rows.count(it => test(inside(it.1)))
  count_all_groups(rows, it => it.0.0, it => test(inside(it.1)), ids)
  prove every id in ids {
    shared_in(db, :shelter(id)).count(test) == rows.count(it => it.0.0 == id and test(inside(it.1)))
  }

  sum_same(
    ids,
    id => shared_in(db, :shelter(id)).count(test),
    id => rows.count(it => it.0.0 == id and test(inside(it.1))),
  )
}

spec fn are_the_shelters(db: State, ids: [Int]) -> Bool {
  ids.all_distinct(id => id) and every id: Int { ids.has(id) == db.has_shelter(id) }
}

proof fn count_all_groups<T: Exact>(
  items: [T],
  group: fn(T) -> Int,
  test: fn(T) -> Bool,
  ids: [Int],
) {
  require ids.all_distinct(id => id) and every it in items { ids.has(group(it)) }

  claim items.count(test) == ids.sum(id => items.count(it => group(it) == id and test(it)))

  count_by_groups(items, group, test, ids)
  count_same(items, test, it => ids.has(group(it)) and test(it))
}

proof fn count_by_groups<T: Exact>(
  items: [T],
  group: fn(T) -> Int,
  test: fn(T) -> Bool,
  ids: [Int],
) {
  require ids.all_distinct(id => id)

  claim items.count(it => ids.has(group(it)) and test(it))
    == ids.sum(id => items.count(it => group(it) == id and test(it)))

  if ids.size > 0 { count_by_groups(items, group, test, ids[..ids.size - 1]) }
}
