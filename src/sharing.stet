// When workers' and managers' totals move. They count a copy of the reports that's updated by tens,
// since totals that followed each report would give it away. Ten that were spread over several
// shelters would hide little, so each shelter has its own count and its own updates.
import time
import server/backend { Staff, Tx }
import server/private_rows { Private }
import server/rules
import ../share/shelter { Scope, no_shelter }
import ./shelters
import ./state { SharingKey, State, database, inside }

// The State's rules and `updates_at_ten` don't read this, so that they catch a slip in it.
const reports_per_update = 10

// For a meeting, or after a mistake.
export mutation update_now(_: Staff, edit db: State, edit tx: Tx, scope: Scope) {
  claim succeeds == (scope is not :shelter(id) or old db.has_shelter(id))
  claim every shelter: Int {
    if scope.covers(shelter) and db.has_shelter(shelter) {
      is_updated(db, shelter, old tx.now)
    } else {
      is_left_alone(db, old db, shelter)
    }
  }

  shelters.check_exists(db, scope)
  ids = db.shelter_ids()
  for done, shelter in ids {
    invariant every other: Int {
      if scope.covers(other) and ids[..done].has(other) {
        is_updated(db, other, tx.now)
      } else {
        is_left_alone(db, old db, other)
      }
    }

    invariant if old db.all_are_tracked() { db.all_are_tracked() }

    if scope.covers(shelter) { update(edit db, shelter, tx.now) }
  }
}

// Run at each start. Reports from a release that had no shared totals were already in everyone's.
pub fn share_earlier_reports() {
  database.change(rules.no_caller(), (db, tx) => share_if_earlier(edit db, tx.now))
}

fn share_if_earlier(edit db: State, now: Moment) {
  // None of that release's reports is left out, and nothing else is shared.
  claim if is_from_before_sharing(old db) {
    every id: Text {
      db.shared.row((no_shelter.id, id))
        == (old db.reports.row(id)).map(stored => Private("", inside(stored).attempt()))
    }
  }

  // The proofs that shared totals are exact, and that they add up, start from these.
  claim if is_from_before_sharing(old db) { db.all_are_tracked() and db.all_have_shelters() }
  claim if old db.predates_sharing() { is_updated(db, no_shelter.id, now) }
  claim identical(db.reports, old db.reports)

  if not db.predates_sharing() { return }
  for id in db.reports.all().keys() { db.changed.put((no_shelter.id, id), ()) }
  update(edit db, no_shelter.id, now)
  prove if is_from_before_sharing(old db) {
    every key: SharingKey {
      db.waiting.row(key) is none and db.shared.row(key) == db.shared_copy(key)
    }
  }
}

pub fn note_filed(edit db: State, shelter: Int, id: Str, now: Moment) {
  claim identical(db.reports, old db.reports)
  claim updates_at_ten(db, old db, shelter, now)

  db.changed.insert((shelter, id), ())
  db.waiting.insert((shelter, id), ())
  prove db.waiting.count_under(shelter) == old db.waiting.count_under(shelter) + 1
  if db.waiting.count_under(shelter) >= reports_per_update { update(edit db, shelter, now) }
}

pub fn note_corrected(edit db: State, shelter: Int, id: Str) { db.changed.put((shelter, id), ()) }

pub fn note_deleted(edit db: State, shelter: Int, id: Str) {
  db.changed.put((shelter, id), ())
  db.waiting.remove((shelter, id))
}

fn update(edit db: State, shelter: Int, now: Moment) {
  claim every key: SharingKey {
    db.shared.row(key)
      == if key.0 != shelter or old db.changed.row(key) is none {
        old db.shared.row(key)
      } else {
        db.shared_copy(key)
      }
  }

  claim is_updated(db, shelter, now)
  claim every other: Int { other == shelter or is_left_alone(db, old db, other) }
  claim if old db.all_are_tracked() { db.all_are_tracked() }

  keys = db.changed.keys_in(:under(shelter))
  for done, key in keys {
    invariant every other: SharingKey {
      db.shared.row(other)
        == if keys[..done].has(other) { db.shared_copy(other) } else { old db.shared.row(other) }
    }

    match db.shared_copy(key) {
      some(attempt) => db.shared.put(key, attempt)
      none => db.shared.remove(key)
    }
  }

  _ = db.changed.remove_range(:under(shelter))
  _ = db.waiting.remove_range(:under(shelter))
  db.updates.put(shelter, time.date(now))
}

// ## What the claims mean

// What a release that had no shared totals saved, as this one reads it. It had no shelters either.
// This doesn't call `predates_sharing`, so that a slip there is caught.
spec fn is_from_before_sharing(db: State) -> Bool {
  identical(db, State { names: db.names, obstacles: db.obstacles, reports: db.reports })
    and every id: Text {
      db.reports.row(id) is not some(stored) or inside(stored).shelter == no_shelter.id
    }
}

// Whether the shelter has just been updated, so that its count to ten starts again.
pub spec fn is_updated(db: State, shelter: Int, now: Moment) -> Bool {
  db.updated_on(shelter) == time.date(now) and every key: SharingKey {
    if key.0 == shelter { db.waiting.row(key) is none and db.changed.row(key) is none }
  }
}

// Whether the shelter has the same shared totals, and the same reports waiting for its next update.
pub spec fn is_left_alone(after: State, before: State, shelter: Int) -> Bool {
  share_the_same_at(after, before, shelter) and every key: SharingKey {
    if key.0 == shelter {
      after.waiting.row(key) == before.waiting.row(key)
        and after.changed.row(key) == before.changed.row(key)
    }
  }
}

// A shelter's tenth new report updates it, and an earlier one doesn't. Neither touches another.
pub spec fn updates_at_ten(after: State, before: State, shelter: Int, now: Moment) -> Bool {
  is_tenth = before.waiting.count_in(:under(shelter)) >= 9
  (if is_tenth { is_updated(after, shelter, now) } else { share_the_same(after, before) })
    and every other: Int { other == shelter or is_left_alone(after, before, other) }
}

pub spec fn share_the_same(one: State, other: State) -> Bool {
  identical(one.shared, other.shared)
    and identical(one.updates, other.updates)
    and one.earlier_update == other.earlier_update
}

pub spec fn share_the_same_at(one: State, other: State, shelter: Int) -> Bool {
  one.updated_on(shelter) == other.updated_on(shelter) and every key: SharingKey {
    if key.0 == shelter { one.shared.row(key) == other.shared.row(key) }
  }
}
