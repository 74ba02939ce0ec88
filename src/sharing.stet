// When workers' and managers' totals move. They count a copy of the reports that's updated by tens,
// since totals that followed each report would give it away.
import time
import server/backend { Staff, Tx }
import server/rules
import ./state { State, database, reports_per_update, shared_copy }

// For a meeting, or after a mistake.
export mutation update_now(_: Staff, edit db: State, edit tx: Tx) { update(edit db, tx.now) }

// Run at each start. Reports from a release that had no shared totals were already in everyone's.
pub fn share_earlier_reports() {
  database.change(rules.no_caller(), (db, tx) => {
    if db.predates_sharing() { update_all(edit db, tx.now) }
  })
}

fn update_all(edit db: State, now: Moment) {
  for id in db.reports.all().keys() { db.changed.put(id, ()) }
  update(edit db, now)
}

pub fn note_filed(edit db: State, id: Str, now: Moment) {
  db.changed.insert(id, ())
  db.waiting.insert(id, ())
  if db.waiting.size() >= reports_per_update { update(edit db, now) }
}

pub fn note_corrected(edit db: State, id: Str) { db.changed.put(id, ()) }

pub fn note_deleted(edit db: State, id: Str) {
  db.changed.put(id, ())
  db.waiting.remove(id)
}

fn update(edit db: State, now: Moment) {
  for id in db.changed.all().keys() {
    match db.reports.get(id) {
      some(report) => db.shared.put(id, shared_copy(report))
      none => db.shared.remove(id)
    }
  }

  db.changed.clear()
  db.waiting.clear()
  db.updated_on = time.date(now)
}
