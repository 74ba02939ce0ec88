// Reports of failed placements, one at a time. access.stet says who may open each.
import calls { CallError, Edit, Seen }
import server/backend { Tx, User }
import server/private_rows
import server/private_rows { Private }
import ../share/obstacle { something_else }
import ../share/report { ObstacleSet, Report, latest_today, matched_code }
import ../share/shelter { no_shelter }
import ./access
import ./access { OpenedReport }
import ./roles { Role }
import ./sharing
import ./sharing { share_the_same, updates_at_ten }
import ./shelters
import ./state { SavedReport, State, inside }

pub data FiledReport { key id: Text, report: Report }

pub const latest_count = 5

// These are shown beside the form, so that a worker can see what they've already reported.
export query my_latest(user: User, db: State) -> List<FiledReport> {
  access.reader(user).own_reports(db, latest_count).map(shown)
}

export mutation file(edit db: State, edit tx: Tx, report: Report) -> Text {
  // A valid report is never refused, unless it's a manager's.
  claim if old tx.role == Role.worker.rank() or old tx.role == Role.coordinator.rank() {
    succeeds == (is_valid(old db, old tx.now, report, []) and is_valid_pick(old db, report.shelter))
  }

  claim if succeeds { is_filed(db, old db, old tx, report, result) }

  saved = checked_as_new(db, tx, report)
  add(edit db, edit tx, saved)
}

// What "File report" calls, where "File anyway" calls `file`. Looking is part of the same change as
// filing, so a call that's sent again gets its first answer, and doesn't find its own report.
export mutation file_unless_matched(edit db: State, edit tx: Tx, report: Report) -> Text {
  spec may_file = (old tx.role == Role.worker.rank() or old tx.role == Role.coordinator.rank())
    and is_valid(old db, old tx.now, report, [])
    and is_valid_pick(old db, report.shelter)
  spec matches = matches_for(old db, old tx.user_id, old tx.role, report)

  // A valid report is filed at once if it has no match. If it has, they're told how many.
  claim if may_file { succeeds == (matches == 0) }
  claim if may_file and fails {
    fails CallError(e) and Int.of(matches) is some(count) and e == question(count)
  }

  claim if fails CallError(e) and e.code == matched_code {
    is_valid(old db, old tx.now, report, []) and is_valid_pick(old db, report.shelter)
  }

  // Asking changes nothing, and filing does what `file` does.
  claim if fails { identical(db, old db) }
  claim if succeeds { is_filed(db, old db, old tx, report, result) }

  saved = checked_as_new(db, tx, report)
  count = access.writer(tx).count_matches(db, saved)
  proof matches_are_equal(db, tx.user_id, tx.role, report, saved)
  if count > 0 { fail question(count) }
  add(edit db, edit tx, saved)
}

// Every check on a new report goes here, so that both calls make it, and in the same order.
fn checked_as_new(db: State, tx: Tx, report: Report) -> SavedReport {
  access.writer(tx).check_may_report()
  check_pick(db, report.shelter)
  checked(db, tx.now, report)
}

fn add(edit db: State, edit tx: Tx, saved: SavedReport) -> Text {
  claim db.reports.row(result) == Private(old tx.user_id, saved)
  claim changes_only(db, old db, result)
  claim updates_at_ten(db, old db, saved.shelter, old tx.now)

  id = tx.new_id()
  db.reports.insert(id, Private(tx.user_id, saved))
  sharing.note_filed(edit db, saved.shelter, id, tx.now)
  id
}

// This is a failure so that nothing is saved, and the page keeps its draft.
fn question(count: Int) -> CallError {
  subject = count.with_noun("attempt like this is", "attempts like this are")
  calls.invalid("{subject} already on file").with_code(matched_code)
}

export query to_correct(user: User, db: State, id: Text) -> FiledReport {
  shown(access.reader(user).report_to_correct(db, id))
}

export mutation correct(edit db: State, edit tx: Tx, id: Text, change: Edit<Report>) -> Report {
  claim if succeeds {
    is_saved_as(db, id, old tx.user_id, result) and changes_only(db, old db, id)
  }

  claim share_the_same(db, old db)

  earlier = access.writer(tx).report_to_correct(db, id)
  corrected = change.over(shown(earlier).report)
  if corrected.shelter != earlier.saved.shelter {
    fail calls.invalid("To change the shelter, delete this report and file it again.")
  }

  saved = checked(db, tx.now, corrected, kept: earlier.saved.obstacles)
  db.reports.put(id, Private(tx.user_id, saved))
  sharing.note_corrected(edit db, saved.shelter, id)
  shown(OpenedReport { ..earlier, saved }).report
}

export mutation delete(edit db: State, edit tx: Tx, seen: Seen<FiledReport>) {
  claim if succeeds {
    db.reports.row(seen.value.id) is none and changes_only(db, old db, seen.value.id)
  }

  claim share_the_same(db, old db)

  id = seen.value.id
  opened = access.writer(tx).report(db, id)
  seen.check_unchanged(shown(opened))
  db.reports.remove(id)
  sharing.note_deleted(edit db, opened.saved.shelter, id)
}

pub fn shown(opened: OpenedReport) -> FiledReport {
  SavedReport { date, party_size, obstacles, shelter } = opened.saved
  FiledReport { id: opened.id, report: Report { date, party_size, obstacles, shelter } }
}

fn check_pick(db: State, pick: Int?) {
  claim succeeds == is_valid_pick(db, pick)
  claim if fails e { e.code is none }

  id = pick else {
    if db.shelters.all().values().all(it => it.is_closed) { return }
    fail calls.invalid("Pick a shelter, or “{no_shelter.name}”.", field: "shelter")
  }

  if id == no_shelter.id { return }
  picked = db.shelters.get(id) else fail calls.invalid(shelters.not_listed, field: "shelter")
  if picked.is_closed {
    fail calls.invalid(
      "“{picked.name}” has been closed, and takes no new reports.",
      field: "shelter",
    )
  }
}

// Turns what was entered into a report to save, or says what's wrong with it. The obstacles in
// `kept` were already in the report, so they may stay even if they've been retired.
fn checked(db: State, now: Moment, report: Report, kept: [Int] = []) -> SavedReport {
  claim succeeds == is_valid(db, now, report, kept)
  claim if fails e { e.code is none }
  claim if succeeds { says_the_same(result, report) }
  claim if succeeds {
    result.obstacles.all(it => it == something_else.id or db.obstacles.has(it))
  }

  if report.date > latest_today(now) {
    fail calls.invalid("That date hasn't come yet.", field: "date")
  }

  obstacles = ObstacleSet.of(without_repeats(report.obstacles).sorted())
    else fail calls.invalid("Tick at least one obstacle.", field: "obstacles")
  for id in obstacles { check_is_offered(db, id, may_be_retired: kept.has(id)) }
  shelter = report.shelter else no_shelter.id
  SavedReport { date: report.date, party_size: report.party_size, obstacles, shelter }
}

fn without_repeats(ids: [Int]) -> List<Int> {
  claim every id: Int { result.has(id) == ids.has(id) }
  claim result.all_distinct(id => id)

  var distinct = List<Int>()
  for id in Set.of(ids) { distinct.push(id) }
  distinct
}

fn check_is_offered(db: State, id: Int, may_be_retired: Bool) {
  if id == something_else.id { return }
  obstacle = db.obstacles.get(id)
    else fail calls.invalid("One of those obstacles isn't on the list.", field: "obstacles")
  if obstacle.is_retired and not may_be_retired {
    fail calls.invalid(
      "“{obstacle.wording.name}” has been retired. Untick it, and tick what fits best.",
      field: "obstacles",
    )
  }
}

// ## What the claims mean

// What either call has done if it succeeds. The report is saved as it was sent, no other has
// changed, it counts toward its shelter's ten, and its obstacles are on the list.
spec fn is_filed(after: State, before: State, tx: Tx, report: Report, id: Str) -> Bool {
  is_saved_as(after, id, tx.user_id, report)
    and changes_only(after, before, id)
    and updates_at_ten(after, before, report.shelter else no_shelter.id, tx.now)
    and after.reports.row(id) is some(stored)
    and inside(stored).obstacles.all(it => it == something_else.id or after.obstacles.has(it))
}

spec fn is_valid(db: State, now: Moment, report: Report, kept: [Int]) -> Bool {
  report.date <= latest_today(now) and report.obstacles.size > 0 and every id in report.obstacles {
    id == something_else.id
      or (db.obstacles.row(id) is some(listed) and (not listed.is_retired or kept.has(id)))
  }
}

spec fn is_valid_pick(db: State, pick: Int?) -> Bool {
  match pick {
    some(id) => id == no_shelter.id or db.shelters.row(id)?.is_closed == false
    none => every id: Int { db.shelters.row(id)?.is_closed != false }
  }
}

// An obstacle that went missing would make the attempt look easier to resolve than it was.
spec fn says_the_same(saved: SavedReport, report: Report) -> Bool {
  saved.date == report.date
    and saved.party_size == report.party_size
    and saved.shelter == (report.shelter else no_shelter.id)
    and every id: Int { saved.obstacles.has(id) == report.obstacles.has(id) }
}

// This doesn't ask access.stet, or a mistake there would change the rule along with the code.
spec fn matches_for(db: State, user_id: Str, rank: Int, report: Report) -> Int {
  db.reports.entries().count(((_, stored)) => {
    (stored.owner == user_id or rank >= Role.coordinator.rank())
      and says_the_same(inside(stored), report)
  })
}

// Saved obstacles are in order, so the same ones make an equal list.
proof fn matches_are_equal(db: State, user_id: Str, rank: Int, report: Report, saved: SavedReport) {
  require says_the_same(saved, report)

  claim matches_for(db, user_id, rank, report) == db.reports.entries().count(((_, stored)) => {
    (stored.owner == user_id or rank >= Role.coordinator.rank()) and inside(stored) == saved
  })

  prove every row in db.reports.entries() {
    says_the_same(inside(row.1), report) == (inside(row.1) == saved)
  } by {
    says_it_once(inside(row.1), saved, report)
  }
}

proof fn says_it_once(one: SavedReport, other: SavedReport, report: Report) {
  require says_the_same(other, report)

  claim says_the_same(one, report) == (one == other)

  if says_the_same(one, report) {
    same_members_sorted(one.obstacles, other.obstacles, (a, b) => a < b)
  }
}

spec fn is_saved_as(db: State, id: Str, author_id: Str, report: Report) -> Bool {
  db.reports.row(id) is some(stored)
    and stored.read(private_rows.read_as(author_id)) is some(saved)
    and says_the_same(saved, report)
}

spec fn changes_only(after: State, before: State, report_id: Str) -> Bool {
  after.reports.differs_only_at(before.reports, report_id)
    and identical(after.names, before.names)
    and identical(after.obstacles, before.obstacles)
    and identical(after.shelters, before.shelters)
    and identical(after.managers, before.managers)
}

// A report has no place for a name or a note, since there's nothing to it but these four fields.
pub proof fn holds_nothing_else(sent: Report, saved: SavedReport) {
  claim sent == Report {
    date: sent.date,
    party_size: sent.party_size,
    obstacles: sent.obstacles,
    shelter: sent.shelter,
  }

  claim saved == SavedReport {
    date: saved.date,
    party_size: saved.party_size,
    obstacles: saved.obstacles,
    shelter: saved.shelter,
  }
}
