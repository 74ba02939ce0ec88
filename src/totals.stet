// The totals. A coordinator's are current, and everyone else's count the reports as they stood at
// the last update (sharing.stet). This is the only place where reports are read for someone who
// can't open them, so what leaves here is only counts. totals_privacy.stet proves that they don't
// depend on an author or a day of the month, and that only a coordinator's depend on a party's
// size.
part totals_privacy

import time
import server/backend { Now, User }
import server/private_rows
import server/private_rows { Private }
import ../share/combinations
import ../share/combinations { Combination, all_are_removed, are_sets, resolved_among, tally }
import ../share/period { Period }
import ./access
import ./access { Caller }
import ./roles { Role }
import ./sharing { share_the_same }
import ./state { Attempt, SavedReport, State, inside }

pub data MonthTotal { month: time.YearMonth, attempts: Int }

// Attempts, by how many people were in the party.
pub data PartyTotals { one: Int, two: Int, three_or_more: Int }

pub type Freshness =
  | current(unshared: Int)          // With how many new attempts the shared totals don't yet have.
  | shared(updated_on: time.Date?)  // This is none before the first update.

pub data Totals {
  freshness: Freshness,
  since: time.YearMonth?,  // The period's first month, or none for all time.
  combinations: List<Combination>,
  parties: PartyTotals?,        // Only for a coordinator.
  last_year: List<MonthTotal>,  // The last twelve months, whatever the period is.
}

export query of_period(user: User, db: State, now: Now, period: Period) -> Totals {
  claim succeeds and result == count(db, access.reader(user), now, period)
  claim succeeds
    and result.freshness
      == if user.role >= Role.coordinator.rank() {
        :current(db.waiting.size())
      } else {
        :shared(last_update(db))
      }

  count(db, access.reader(user), now, period)
}

pub fn count(db: State, caller: Caller, now: Moment, period: Period) -> Totals {
  spec this_month = time.date(now).year_month()
  spec counted = if caller.permissions().may_coordinate { attempts_in(db) } else { shared_in(db) }
  spec reports = counted.filter(it => period.covers(it.month, this_month))

  // Each of the period's reports is one attempt, in the combination of just its obstacles.
  claim result.combinations.sum(it => it.attempts) == reports.size
  claim every it in result.combinations {
    it.attempts == reports.count(report => report.obstacles == it.obstacles) > 0
  }

  claim result.combinations.all_distinct(it => it.obstacles)
  claim are_sets(result.combinations)
  claim every i in 1..result.combinations.size {
    result.combinations[i - 1].attempts >= result.combinations[i].attempts
  }

  // Whatever is ticked, the totals resolve what going through those reports one by one would.
  claim every removed: List<Int> {
    resolved_among(result.combinations, removed)
      == reports.count(it => all_are_removed(it.obstacles, removed))
  }

  claim (result.parties is not none) == caller.permissions().may_coordinate
  claim if result.parties is some(parties) {
    sized = reports_in(db).filter(it => period.covers(it.date.year_month(), this_month))
    parties.one == sized.count(it => it.party_size == 1)
      and parties.two == sized.count(it => it.party_size == 2)
      and parties.one + parties.two + parties.three_or_more == reports.size
  }

  claim every total in result.last_year {
    total.attempts == counted.count(it => it.month == total.month)
  }

  claim every month: time.YearMonth {
    (result.since is not some(first) or month >= first) == period.covers(month, this_month)
  }

  month = time.date(now).year_month()
  if not caller.permissions().may_coordinate {
    shared = read_shared(db)
    prove shared == counted
    return totals_of(shared, :shared(last_update(db)), month, period)
  }

  all = read_all(db)
  attempts = all.map(it => it.attempt())
  prove attempts == counted
  totals = totals_of(attempts, :current(db.waiting.size()), month, period)
  Totals { ..totals, parties: by_party_size(dated_since(all, totals.since)) }
}

// The latest of the shelters' days.
fn last_update(db: State) -> time.Date? {
  db.shelter_ids().filter_map(id => db.updated_on(id)).max()
}

// This doesn't call `attempt`, so that a slip there is caught.
spec fn attempts_in(db: State) -> [Attempt] {
  reports_in(db).map(it => Attempt { month: it.date.year_month(), obstacles: it.obstacles })
}

// Every saved report, without its id or its author.
spec fn reports_in(db: State) -> [SavedReport] {
  db.reports.entries().map(((_, stored)) => inside(stored))
}

fn read_all(db: State) -> List<SavedReport> {
  claim result == reports_in(db)

  db.reports.all().values().map(stored => inside(stored))
}

spec fn shared_in(db: State) -> [Attempt] {
  db.shared.entries().map(((_, stored)) => inside(stored))
}

fn read_shared(db: State) -> List<Attempt> {
  claim result == shared_in(db)

  db.shared.all().values().map(stored => inside(stored))
}

fn totals_of(
  all: [Attempt],
  freshness: Freshness,
  this_month: time.YearMonth,
  period: Period,
) -> Totals {
  since = period.first_month(this_month)
  Totals {
    freshness,
    since,
    combinations: tally(made_since(all, since).map(it => it.obstacles)),
    parties: none,
    last_year: by_month(all, this_month),
  }
}

fn made_since(attempts: [Attempt], since: time.YearMonth?) -> List<Attempt> {
  attempts.filter(it => since is not some(first) or it.month >= first)
}

fn dated_since(reports: [SavedReport], since: time.YearMonth?) -> List<SavedReport> {
  reports.filter(it => since is not some(first) or it.date.year_month() >= first)
}

fn by_party_size(reports: [SavedReport]) -> PartyTotals {
  claim result.one + result.two + result.three_or_more == reports.size

  PartyTotals {
    one: reports.count(it => it.party_size == 1),
    two: reports.count(it => it.party_size == 2),
    three_or_more: reports.count(it => it.party_size >= 3),
  }
}

fn by_month(attempts: [Attempt], this_month: time.YearMonth) -> List<MonthTotal> {
  months = attempts.map(it => it.month)
  first = Period.twelve_months.first_month(this_month) else this_month

  // East of UTC, a new month has reports a few hours before the server reaches it.
  last = max(this_month, months.max() else this_month)
  first.through(last).map(month => MonthTotal { month, attempts: months.count(it => it == month) })
}

// ## Shared totals are exact

// Until the next update, a worker or a manager gets the totals that a coordinator would get from
// the reports as they stood at the last one, apart from the sizes of party. `State.rules` proves
// that every update leaves such a State as `at_update`. Nothing calls this.
pub fn shared_totals_are_exact(
  at_update: State,
  later: State,
  coordinator: User,
  user: User,
  now: Now,
  period: Period,
) -> ProofOnly<Bool> {
  proved require at_update.all_are_tracked() and at_update.changed.size() == 0
  proved require share_the_same(later, at_update)
  proved require user.role < Role.coordinator.rank() <= coordinator.role
  claim succeeds and result

  proof same_attempts(at_update)
  (exact, shared) =
    (of_period(coordinator, at_update, now, period), of_period(user, later, now, period))
  proof_only(
    shared == Totals { ..exact, freshness: :shared(last_update(at_update)), parties: none }
  )
}

proof fn same_attempts(db: State) {
  require db.all_are_tracked() and db.changed.size() == 0

  claim shared_in(db) == attempts_in(db)
}
