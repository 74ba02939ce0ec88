// Proves that a worker's or a manager's calls tell them nothing about anyone else's reports, even
// by a count, an order or a refusal. Each function makes one call on two States, and compares the
// replies. Nothing calls this code, so add a function here for each new export that reads reports.
// An update of the shared totals is meant to tell something, and totals_privacy.stet proves how
// little.
import calls { Edit, Seen }
import extra/data_table { Query }
import server/backend { Now, Tx, User }
import server/private_rows { Private }
import ../share/period { Period }
import ../share/report { Report }
import ../share/shelter { Scope }
import ./access
import ./access { Caller, are_latest_by, is_by }
import ./account
import ./obstacles
import ./report_list
import ./reports
import ./reports { FiledReport }
import ./roles { Role }
import ./sharing { share_the_same }
import ./shelters
import ./state { SavedReport, State }
import ./totals

// Whether two States have the same names, obstacles, shelters, managers and reports by this user.
// Each may have any number of other reports, by anyone and about anything, shared or waiting.
spec fn agree_for(user_id: Str, one: State, other: State) -> Bool {
  identical(one.names, other.names)
    and identical(one.obstacles, other.obstacles)
    and identical(one.shelters, other.shelters)
    and identical(one.managers, other.managers)
    and every id: Text {
      identical(own_row(one, user_id, id), own_row(other, user_id, id))
    }
}

spec fn own_row(db: State, user_id: Str, id: Str) -> Private<SavedReport>? {
  if db.reports.row(id) is some(stored) and stored.owner == user_id { stored } else { none }
}

// This doesn't ask access.stet, or a mistake there would change the rule along with the code.
spec fn is_outsider(rank: Int) -> Bool { rank < Role.coordinator.rank() }

type Reply<T, E> = sent(T) | refused(E)

fn reply_of<T, E>(call: fn() -> T fails E) -> Reply<T, E> {
  :sent(call() catch failure { return :refused(failure) })
}

// ## Queries

pub fn opening_tells_nothing(one: State, other: State, user: User, id: Text) -> ProofOnly<Bool>
    fails nothing {
  proved require is_outsider(user.role) and agree_for(user.id, one, other)
  claim result

  first = reply_of(() => reports.to_correct(user, one, id))
  second = reply_of(() => reports.to_correct(user, other, id))
  proof_only(identical(first, second))
}

pub fn the_latest_tell_nothing(one: State, other: State, user: User) -> ProofOnly<Bool>
    fails nothing {
  proved require agree_for(user.id, one, other)
  claim result

  proof same_latest(one, other, user, reports.latest_count)
  first = reply_of(() => reports.my_latest(user, one))
  second = reply_of(() => reports.my_latest(user, other))
  proof_only(identical(first, second))
}

pub fn the_list_tells_nothing(one: State, other: State, user: User, query: Query) -> ProofOnly<Bool>
    fails nothing {
  proved require is_outsider(user.role) and agree_for(user.id, one, other)
  claim result

  proof same_open(one, other, access.reader(user))
  first = reply_of(() => report_list.page(user, one, query))
  second = reply_of(() => report_list.page(user, other, query))
  proof_only(identical(first, second))
}

// Only an update changes what's shared, and the totals depend on no report but through that.
pub fn the_totals_tell_nothing(
  one: State,
  other: State,
  user: User,
  now: Now,
  period: Period,
  wanted: Scope?,
) -> ProofOnly<Bool> fails nothing {
  proved require is_outsider(user.role) and share_the_same(one, other)
  proved require identical(one.shelters, other.shelters) and identical(one.managers, other.managers)
  claim result

  first = reply_of(() => totals.of_period(user, one, now, period, wanted: wanted))
  second = reply_of(() => totals.of_period(user, other, now, period, wanted: wanted))
  proof_only(identical(first, second))
}

pub fn the_rest_tell_nothing(one: State, other: State, user: User) -> ProofOnly<Bool>
    fails nothing {
  proved require agree_for(user.id, one, other)
  claim result

  first = reply_of(
    () => (
      account.me(user, one),
      obstacles.list(user, one),
      shelters.list(user, one),
      shelters.choices(user, one),
    )
  )
  second = reply_of(
    () => (
      account.me(user, other),
      obstacles.list(user, other),
      shelters.list(user, other),
      shelters.choices(user, other),
    )
  )
  proof_only(identical(first, second))
}

// ## Mutations
// The States still agree afterward, so no series of calls tells more than one does.

pub fn filing_tells_nothing(
  edit one: State,
  edit other: State,
  edit tx: Tx,
  edit same_tx: Tx,
  report: Report,
) -> ProofOnly<Bool> fails nothing {
  proved require agree_for(tx.user_id, one, other)
  proved require identical(tx, same_tx)
  claim result

  first = reply_of(() => reports.file(edit one, edit tx, report))
  second = reply_of(() => reports.file(edit other, edit same_tx, report))
  proof_only(identical(first, second) and agree_for(tx.user_id, one, other))
}

// Whether they're asked, and how many matches they're told of, is the same too.
pub fn asking_tells_nothing(
  edit one: State,
  edit other: State,
  edit tx: Tx,
  edit same_tx: Tx,
  report: Report,
) -> ProofOnly<Bool> fails nothing {
  proved require is_outsider(tx.role) and agree_for(tx.user_id, one, other)
  proved require identical(tx, same_tx)
  claim result

  proof same_open(one, other, access.writer(tx))
  first = reply_of(() => reports.file_unless_matched(edit one, edit tx, report))
  second = reply_of(() => reports.file_unless_matched(edit other, edit same_tx, report))
  proof_only(identical(first, second) and agree_for(tx.user_id, one, other))
}

pub fn correcting_tells_nothing(
  edit one: State,
  edit other: State,
  edit tx: Tx,
  edit same_tx: Tx,
  id: Text,
  change: Edit<Report>,
) -> ProofOnly<Bool> fails nothing {
  proved require is_outsider(tx.role) and agree_for(tx.user_id, one, other)
  proved require identical(tx, same_tx)
  claim result

  first = reply_of(() => reports.correct(edit one, edit tx, id, change))
  second = reply_of(() => reports.correct(edit other, edit same_tx, id, change))
  proof_only(identical(first, second) and agree_for(tx.user_id, one, other))
}

pub fn deleting_tells_nothing(
  edit one: State,
  edit other: State,
  edit tx: Tx,
  edit same_tx: Tx,
  seen: Seen<FiledReport>,
) -> ProofOnly<Bool> fails nothing {
  proved require is_outsider(tx.role) and agree_for(tx.user_id, one, other)
  proved require identical(tx, same_tx)
  claim result

  first = reply_of(() => reports.delete(edit one, edit tx, seen))
  second = reply_of(() => reports.delete(edit other, edit same_tx, seen))
  proof_only(identical(first, second) and agree_for(tx.user_id, one, other))
}

// ## Why the lists agree

proof fn same_open(one: State, other: State, caller: Caller) {
  require not caller.permissions().may_coordinate and agree_for(caller.id, one, other)

  claim identical(caller.open_reports(one), caller.open_reports(other))

  same_members_sorted(
    access.ids_by(one, caller.id),
    access.ids_by(other, caller.id),
    (a, b) => a < b,
  )
  same_found(one, other, caller, access.ids_by(one, caller.id))
}

proof fn same_latest(one: State, other: State, user: User, limit: Size) {
  require agree_for(user.id, one, other)

  claim identical(
    access.reader(user).own_reports(one, limit),
    access.reader(user).own_reports(other, limit),
  )

  spec ids = access.latest_ids_by(one, user.id, limit)
  spec other_ids = access.latest_ids_by(other, user.id, limit)
  latest_agree(one, user.id, limit, ids, other_ids, min(ids.size, other_ids.size))

  // If one list were shorter, it would have left out a report without being full.
  prove if ids.size < other_ids.size {
    is_by(one, user.id, other_ids[ids.size]) and not ids.has(other_ids[ids.size])
  }

  prove if other_ids.size < ids.size {
    is_by(one, user.id, ids[other_ids.size]) and not other_ids.has(ids[other_ids.size])
  }

  same_found(one, other, access.reader(user), ids)
}

proof fn same_found(one: State, other: State, caller: Caller, ids: [Text]) {
  require agree_for(caller.id, one, other)
  require every id in ids { is_by(one, caller.id, id) }

  claim identical(caller.find_each(one, ids), caller.find_each(other, ids))

  prove every id in ids { identical(one.reports.row(id), other.reports.row(id)) }

  if ids.size > 0 { same_found(one, other, caller, ids[..ids.size - 1]) }
}

// Two lists of someone's latest reports begin with the same `count` ids.
proof fn latest_agree(db: State, user_id: Str, limit: Size, a: [Text], b: [Text], count: Int) {
  require are_latest_by(db, user_id, limit, a) and are_latest_by(db, user_id, limit, b)
  require 0 <= count <= min(a.size, b.size)

  claim every i in 0..count { a[i] == b[i] }

  if count > 0 { latest_agree(db, user_id, limit, a, b, count - 1) }
}
