// When workers' and managers' totals move. They count a copy of the reports that's updated by tens,
// since totals that followed each report would give it away.
import time
import server/backend { Staff, Tx }
import server/rules
import ./state { State, database, reports_per_update, shared_copy }

// For a meeting, or after a mistake.
export mutation update_now(_: Staff, edit db: State, edit tx: Tx) {
  claim succeeds and is_updated(db, old tx.now)

  update(edit db, tx.now)
}

// Run at each start. Reports from a release that had no shared totals were already in everyone's.
pub fn share_earlier_reports() {
  database.change(rules.no_caller(), (db, tx) => {
    if db.predates_sharing() { update_all(edit db, tx.now) }
  })
}

fn update_all(edit db: State, now: Moment) {
  claim if old db.shared.size() == 0 { db.all_are_tracked() and is_updated(db, now) }

  for id in db.reports.all().keys() { db.changed.put(id, ()) }
  prove every id: Text { db.reports.row(id) is none or db.changed.row(id) is not none }
  update(edit db, now)
}

pub fn note_filed(edit db: State, id: Str, now: Moment) {
  claim identical(db.reports, old db.reports)
  claim if old db.waiting.size() < 9 { share_the_same(db, old db) } else { is_updated(db, now) }

  db.changed.insert(id, ())
  db.waiting.insert(id, ())
  if db.waiting.size() >= reports_per_update { update(edit db, now) }
}

pub fn note_corrected(edit db: State, id: Str) { db.changed.put(id, ()) }

pub fn note_deleted(edit db: State, id: Str) {
  db.changed.put(id, ())
  db.waiting.remove(id)
}

fn update(edit db: State, now: Moment) {
  claim every id: Text {
    db.shared.row(id)
      == if old db.changed.row(id) is none {
        old db.shared.row(id)
      } else {
        db.reports.row(id).map(shared_copy)
      }
  }

  ids = db.changed.all().keys()
  for done, id in ids {
    invariant every other: Text {
      db.shared.row(other)
        == if ids[..done].has(other) {
          db.reports.row(other).map(shared_copy)
        } else {
          old db.shared.row(other)
        }
    }

    match db.reports.get(id) {
      some(report) => db.shared.put(id, shared_copy(report))
      none => db.shared.remove(id)
    }
  }

  db.changed.clear()
  db.waiting.clear()
  db.updated_on = time.date(now)
}

// ## What the claims mean

// Whether there has just been an update, so that the count to ten starts again.
pub spec fn is_updated(db: State, now: Moment) -> Bool {
  db.updated_on == time.date(now) and db.waiting.size() == 0 and db.changed.size() == 0
}

pub spec fn share_the_same(one: State, other: State) -> Bool {
  identical(one.shared, other.shared) and one.updated_on == other.updated_on
}
