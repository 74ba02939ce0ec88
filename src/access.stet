// Who may see and do what. Queries and mutations get reports from these functions, and don't test
// the user themselves.
import calls
import server/backend { Tx, User }
import server/private_rows { Private }
import ../share/shelter { Scope }
import ./roles
import ./roles { Role }
import ./state { SavedReport, State, inside }

// Who is asking. Only this module can make one, so an export can't ask as someone else.
pub check Caller { pub readonly id: Text, role: Role }

pub fn reader(user: User) -> Caller { caller(user.id, user.role) }

// A change goes by its `tx`, as `State.rules` does, so that a proof can tell that the two agree.
pub fn writer(tx: Tx) -> Caller { caller(tx.user_id, tx.role) }

fn caller(id: Str, rank: Int) -> Caller {
  claim result.id == id and (result.role is :coordinator) == (rank >= Role.coordinator.rank())

  Caller { id, role: roles.with_rank(rank) }
}

// The page gets these too, so that it offers only what the server would allow.
pub data Permissions { may_report: Bool, may_coordinate: Bool }

pub fn Caller.permissions(self) -> Permissions {
  Permissions { may_report: @role is not :manager, may_coordinate: @role is :coordinator }
}

pub fn Caller.check_may_report(self) {
  if not @permissions().may_report {
    fail calls.forbidden("Only outreach workers and coordinators can file reports.")
  }
}

fn Caller.own_shelter(self, db: State) -> Int? {
  if @role is :manager { db.managers.get(@id) } else { none }
}

pub fn Caller.may_see_totals(self, db: State, scope: Scope) -> Bool {
  scope is not :shelter(id) or @role is :coordinator or @own_shelter(db) == id
}

pub const totals_refusal: Literal =
  "A shelter's totals are open only to its managers and the coordinator."

// Which totals the caller gets. If they don't say, a manager gets their own shelter's.
pub fn Caller.scope(self, db: State, wanted: Scope?) -> Scope {
  scope = wanted else return if @own_shelter(db) is some(id) { :shelter(id) } else { :network }
  if not @may_see_totals(db, scope) { fail calls.forbidden(totals_refusal) }
  scope
}

// Looks inside a report, if it's open to the caller.
pub fn Caller.open(self, stored: Private<SavedReport>) -> SavedReport? {
  claim (result is not none) == (stored.owner == @id or @role is :coordinator)

  owner = if @role is :coordinator { stored.owner } else { @id }
  stored.read(private_rows.read_as(owner))
}

pub data OpenedReport { id: Text, author_id: Text, saved: SavedReport }

// The caller's own reports, with the one that was filed last at the front.
pub fn Caller.own_reports(self, db: State, limit: Size) -> List<OpenedReport> {
  @find_each(db, latest_ids_by(db, @id, limit))
}

// Every report that's open to the caller, in the order that they were filed.
pub fn Caller.open_reports(self, db: State) -> List<OpenedReport> {
  claim every id: Text {
    result.any(it => it.id == id)
      == (is_by(db, @id, id) or (@role is :coordinator and db.reports.row(id) is not none))
  }

  claim result.strictly_sorted((a, b) => a.id < b.id)
  claim every it in result {
    db.reports.row(it.id) is some(stored) and it.saved == inside(stored)
  }

  @find_each(db, if @role is :coordinator { db.reports.all().keys() } else { ids_by(db, @id) })
}

// Counting anyone else's would let a worker find out what's in them by guessing.
pub fn Caller.count_matches(self, db: State, report: SavedReport) -> Int {
  spec matches = db.reports.entries().filter(((_, stored)) => {
    (stored.owner == @id or @role is :coordinator) and inside(stored) == report
  })

  claim result == matches.size

  opened = @open_reports(db)
  spec found = opened.filter(it => it.saved == report)
  prove every id: Text { found.map(it => it.id).has(id) == @is_match(db, id, report) }
  prove every id: Text { matches.map(it => it.0).has(id) == @is_match(db, id, report) }
  proof same_members_sorted(found.map(it => it.id), matches.map(it => it.0), (a, b) => a < b)
  opened.count(it => it.saved == report)
}

spec fn Caller.is_match(self, db: State, id: Str, report: SavedReport) -> Bool {
  db.reports.row(id) is some(stored)
    and (stored.owner == @id or @role is :coordinator)
    and inside(stored) == report
}

// Someone who may not open a report is told the same as if there were none.
pub fn Caller.report(self, db: State, id: Str) -> OpenedReport {
  @find(db, id) else fail calls.not_found("That report has been deleted, or isn't open to you.")
}

// Whoever can open a report can delete it, but only its author knows what happened.
pub fn Caller.may_correct(self, opened: OpenedReport) -> Bool { opened.author_id == @id }

pub fn Caller.report_to_correct(self, db: State, id: Str) -> OpenedReport {
  opened = @report(db, id)
  if not @may_correct(opened) {
    fail calls.forbidden("Only its author can correct a report.")
  }

  opened
}

// Skips any report that isn't open to the caller.
pub fn Caller.find_each(self, db: State, ids: [Text]) -> List<OpenedReport> {
  claim if ids.strictly_sorted((a, b) => a < b) { result.strictly_sorted((a, b) => a.id < b.id) }

  ids.filter_map(id => @find(db, id))
}

fn Caller.find(self, db: State, id: Str) -> OpenedReport? {
  stored = try db.reports.get(id)
  OpenedReport { id, author_id: stored.owner, saved: try @open(stored) }
}

// ## Finding someone's reports

pub spec fn is_by(db: State, author_id: Str, id: Str) -> Bool {
  db.reports.row(id) is some(stored) and stored.owner == author_id
}

pub fn ids_by(db: State, author_id: Str) -> List<Text> {
  claim every id: Text { result.has(id) == is_by(db, author_id, id) }
  claim result.strictly_sorted((a, b) => a < b)

  db.reports.all_with_key(it => it.author, author_id).keys()
}

pub fn latest_ids_by(db: State, author_id: Str, limit: Size) -> List<Text> {
  claim are_latest_by(db, author_id, limit, result)

  db.reports.all_with_key(it => it.author, author_id).reversed().limit(limit).keys()
}

// A report is left out only if the list is full of later ones.
pub spec fn are_latest_by(db: State, author_id: Str, limit: Size, ids: [Text]) -> Bool {
  ids.size <= limit
    and ids.strictly_sorted((a, b) => a > b)
    and ids.all(id => is_by(db, author_id, id))
    and every id: Text {
      if is_by(db, author_id, id) and not ids.has(id) {
        ids.size == limit and ids.all(it => id < it)
      }
    }
}
