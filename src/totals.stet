// The totals of a shelter or of the whole network. A coordinator's are current, and everyone else's
// count each shelter's reports as they stood at its last update (sharing.stet). This is the only
// place where reports are read for someone who can't open them, so what leaves here is only counts.
// totals_privacy.stet proves that they don't depend on an author or a day of the month, that the
// network's don't depend on a shelter, and that only a coordinator's depend on a party's size.
part totals_exact
part totals_privacy

import time
import server/backend { Now, Staff, User }
import server/private_rows
import server/private_rows { Private }
import ../share/changes
import ../share/changes { Best }
import ../share/combinations
import ../share/combinations { Combination, all_are_removed, are_sets, resolved_among, tally }
import ../share/period { Period }
import ../share/shelter { Scope }
import ./access
import ./access { Caller }
import ./obstacles
import ./roles { Role }
import ./sharing { share_the_same_at }
import ./shelters
import ./state { Attempt, SavedReport, SharingKey, State, inside }

pub data MonthTotal { month: time.YearMonth, attempts: Int }

// Attempts, by how many people were in the party.
pub data PartyTotals { one: Int, two: Int, three_or_more: Int }

pub type Freshness =
  | current(unshared: Int)          // With how many new attempts the shared totals don't yet have.
  | shared(updated_on: time.Date?)  // This is none before the first update.

pub data Totals {
  scope: Scope,
  freshness: Freshness,
  since: time.YearMonth?,  // The period's first month, or none for all time.
  combinations: List<Combination>,
  parties: PartyTotals?,        // Only for a coordinator.
  last_year: List<MonthTotal>,  // The last twelve months, whatever the period is.
}

export query of_period(
  user: User,
  db: State,
  now: Now,
  period: Period,
  wanted: Scope? = none,
) -> Totals {
  spec is_coordinator = user.role >= Role.coordinator.rank()
  spec own = if Role.manager.rank() <= user.role and not is_coordinator {
    db.managers.row(user.id)
  } else {
    none
  }

  // A shelter's totals go to a coordinator and its own managers, and to nobody else.
  claim if succeeds and result.scope is :shelter(id) { is_coordinator or own == id }
  claim match wanted {
    some(:network) => succeeds
    some(:shelter(id)) => succeeds == (db.has_shelter(id) and (is_coordinator or own == id))
    none => succeeds == (own is not some(id) or db.has_shelter(id))
  }

  claim if succeeds {
    result.scope == (wanted else if own is some(id) { Scope.shelter(id) } else { Scope.network })
      and result == count_scope(db, result.scope, is_coordinator, now, period)
  }

  count(db, access.reader(user), now, period, wanted: wanted)
}

pub fn count(
  db: State,
  caller: Caller,
  now: Moment,
  period: Period,
  wanted: Scope? = none,
) -> Totals {
  scope = caller.scope(db, wanted)
  shelters.check_exists(db, scope)
  count_scope(db, scope, caller.permissions().may_coordinate, now, period)
}

fn count_scope(db: State, scope: Scope, is_current: Bool, now: Moment, period: Period) -> Totals {
  spec this_month = time.date(now).year_month()
  spec counted = if is_current { attempts_in(db, scope) } else { shared_in(db, scope) }
  spec reports = counted.filter(it => period.covers(it.month, this_month))

  // Each of the period's reports is one attempt, in the combination of just its obstacles.
  claim result.combinations.sum(it => it.attempts) == reports.size
  claim every it in result.combinations {
    it.attempts == reports.count(report => report.obstacles == it.obstacles) > 0
  }

  claim result.combinations.all_distinct(it => it.obstacles)
  claim are_sets(result.combinations)
  claim every i in 1..result.combinations.size {
    result.combinations[i - 1].attempts >= result.combinations[i].attempts
  }

  // Whatever is ticked, the totals resolve what going through those reports one by one would.
  claim every removed: List<Int> {
    resolved_among(result.combinations, removed)
      == reports.count(it => all_are_removed(it.obstacles, removed))
  }

  claim (result.parties is not none) == is_current
  claim if result.parties is some(parties) {
    sized = reports_in(db, scope).filter(it => period.covers(it.date.year_month(), this_month))
    parties.one == sized.count(it => it.party_size == 1)
      and parties.two == sized.count(it => it.party_size == 2)
      and parties.one + parties.two + parties.three_or_more == reports.size
  }

  claim every total in result.last_year {
    total.attempts == counted.count(it => it.month == total.month)
  }

  claim every month: time.YearMonth {
    (result.since is not some(first) or month >= first) == period.covers(month, this_month)
  }

  claim result.scope == scope
  claim result.freshness
    == if is_current { :current(waiting_in(db, scope)) } else { :shared(last_update(db, scope)) }

  month = time.date(now).year_month()
  if not is_current {
    shared = read_shared(db, scope)
    prove shared == counted
    return totals_of(shared, scope, :shared(last_update(db, scope)), month, period)
  }

  all = read_all(db, scope)
  attempts = all.map(it => it.attempt())
  prove attempts == counted
  totals = totals_of(attempts, scope, :current(waiting_in(db, scope)), month, period)
  Totals { ..totals, parties: by_party_size(dated_since(all, totals.since)) }
}

fn waiting_in(db: State, scope: Scope) -> Int {
  if scope is :shelter(id) { db.waiting.count_under(id) } else { db.waiting.size() }
}

fn last_update(db: State, scope: Scope) -> time.Date? {
  // The network's day is the latest of the shelters'.
  claim every id: Int {
    if scope.covers(id) and db.has_shelter(id) and db.updated_on(id) is some(day) {
      result is some(latest) and day <= latest
    }
  }

  claim result is none or any id: Int { scope.covers(id) and db.updated_on(id) == result }

  if scope is :shelter(id) { return db.updated_on(id) }
  db.shelter_ids().filter_map(it => db.updated_on(it)).max()
}

// This doesn't call `attempt`, so that a slip there is caught.
spec fn attempts_in(db: State, scope: Scope) -> [Attempt] {
  reports_in(db, scope).map(it => Attempt { month: it.date.year_month(), obstacles: it.obstacles })
}

// The saved reports, without their ids or their authors.
spec fn reports_in(db: State, scope: Scope) -> [SavedReport] {
  db.reports.entries().map(((_, stored)) => inside(stored)).filter(it => scope.covers(it.shelter))
}

fn read_all(db: State, scope: Scope) -> List<SavedReport> {
  claim result == reports_in(db, scope)

  var reports = db.reports.all().values().map(stored => inside(stored))
  prove reports == db.reports.entries().map(((_, stored)) => inside(stored))
  reports.retain(it => scope.covers(it.shelter))
  reports
}

spec fn shared_in(db: State, scope: Scope) -> [Attempt] {
  db.shared.entries().filter(((key, _)) => scope.covers(key.0)).map(((_, stored)) => inside(stored))
}

fn read_shared(db: State, scope: Scope) -> List<Attempt> {
  claim result == shared_in(db, scope)

  var rows = db.shared.all().to_list()
  rows.retain(((key, _)) => scope.covers(key.0))
  rows.map(((_, stored)) => inside(stored))
}

fn totals_of(
  all: [Attempt],
  scope: Scope,
  freshness: Freshness,
  this_month: time.YearMonth,
  period: Period,
) -> Totals {
  spec reports = all.filter(it => period.covers(it.month, this_month))
  claim every it in result.combinations {
    it.attempts == reports.count(report => report.obstacles == it.obstacles) > 0
  }

  claim are_sets(result.combinations)

  since = period.first_month(this_month)
  Totals {
    scope,
    freshness,
    since,
    combinations: tally(made_since(all, since).map(it => it.obstacles)),
    parties: none,
    last_year: by_month(all, this_month),
  }
}

fn made_since(attempts: [Attempt], since: time.YearMonth?) -> List<Attempt> {
  attempts.filter(it => since is not some(first) or it.month >= first)
}

fn dated_since(reports: [SavedReport], since: time.YearMonth?) -> List<SavedReport> {
  reports.filter(it => since is not some(first) or it.date.year_month() >= first)
}

fn by_party_size(reports: [SavedReport]) -> PartyTotals {
  claim result.one + result.two + result.three_or_more == reports.size

  PartyTotals {
    one: reports.count(it => it.party_size == 1),
    two: reports.count(it => it.party_size == 2),
    three_or_more: reports.count(it => it.party_size >= 3),
  }
}

fn by_month(attempts: [Attempt], this_month: time.YearMonth) -> List<MonthTotal> {
  months = attempts.map(it => it.month)
  first = Period.twelve_months.first_month(this_month) else this_month

  // East of UTC, a new month has reports a few hours before the server reaches it.
  last = max(this_month, months.max() else this_month)
  first.through(last).map(month => MonthTotal { month, attempts: months.count(it => it == month) })
}

// ## The coordinator's table

pub data ShelterSummary { shelter: Int, attempts: Int, best: Best, unshared: Int }

export query by_shelter(staff: Staff, db: State, now: Now, period: Period) -> List<ShelterSummary> {
  summarize(staff, db, now, period)
}

// This reads the reports once, and not once for each shelter.
pub fn summarize(_: Staff, db: State, now: Moment, period: Period) -> List<ShelterSummary> {
  in_period = dated_since(read_all(db, :network), period.first_month(time.date(now).year_month()))
  obstacle_ids = obstacles.in_order(db).map(it => it.id)
  db.shelter_ids().map(id => summary_of(id, in_period, obstacle_ids, db.waiting.count_under(id)))
}

fn summary_of(
  shelter: Int,
  reports: [SavedReport],
  obstacle_ids: [Int],
  unshared: Int,
) -> ShelterSummary {
  spec own = reports.filter(it => it.shelter == shelter)
  claim result.attempts == own.size
  claim every id in obstacle_ids {
    own.count(it => all_are_removed(it.obstacles, [id])) <= result.best.attempts
  }

  claim every option in result.best.options {
    own.count(it => all_are_removed(it.obstacles, option)) == result.best.attempts
  }

  met = reports.filter(it => it.shelter == shelter).map(it => it.obstacles)
  ShelterSummary {
    shelter,
    attempts: met.size,
    best: changes.best_single(tally(met), obstacle_ids),
    unshared,
  }
}
