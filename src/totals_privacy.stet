// Proves that no total depends on who filed a report, on its day of the month, or on which party's
// size went with which obstacles, and that only a coordinator's depend on any party's size. Nothing
// calls this code.
part of totals

import ../share/report

spec fn months_and_sizes(reports: [SavedReport]) -> [(time.YearMonth, report.PartySize)] {
  reports.map(it => (it.date.year_month(), it.party_size))
}

// Whether each month has the same sizes of party in both lists.
spec fn have_same_sizes(one: [SavedReport], other: [SavedReport]) -> Bool {
  is_permutation(months_and_sizes(one), months_and_sizes(other))
}

spec fn may_choose(db: State, user: User, scope: Scope) -> Bool {
  access.reader(user).may_see_totals(db, scope)
    and (scope is not :shelter(id) or db.has_shelter(id))
}

// Two networks send a worker or a manager the same totals if they were updated on the same day, and
// each month then had the same combinations in both. They may differ in anything else, including
// the reports' authors, order and sizes of party, and for the whole network, their shelters.
pub fn shared_totals_tell_no_more(
  one: State,
  other: State,
  user: User,
  now: Now,
  period: Period,
  scope: Scope,
) -> ProofOnly<Bool> {
  proved require user.role < Role.coordinator.rank()
  proved require is_permutation(shared_in(one, scope), shared_in(other, scope))
  proved require last_update(one, scope) == last_update(other, scope)
  proved require may_choose(one, user, scope) and may_choose(other, user, scope)
  claim succeeds and result

  (first, second) = (
    of_period(user, one, now, period, wanted: scope),
    of_period(user, other, now, period, wanted: scope),
  )
  proof same_totals(
    read_shared(one, scope),
    read_shared(other, scope),
    first.freshness,
    time.date(now).year_month(),
    period,
    scope,
  )
  proof_only(first == second)
}

// A coordinator's also have each month's sizes of party, and how many reports are waiting.
pub fn current_totals_tell_no_more(
  one: State,
  other: State,
  user: User,
  now: Now,
  period: Period,
  scope: Scope,
) -> ProofOnly<Bool> {
  proved require user.role >= Role.coordinator.rank()
  proved require is_permutation(attempts_in(one, scope), attempts_in(other, scope))
  proved require have_same_sizes(reports_in(one, scope), reports_in(other, scope))
  proved require waiting_in(one, scope) == waiting_in(other, scope)
  proved require may_choose(one, user, scope) and may_choose(other, user, scope)
  claim succeeds and result

  (first, second) = (
    of_period(user, one, now, period, wanted: scope),
    of_period(user, other, now, period, wanted: scope),
  )
  spec this_month = time.date(now).year_month()
  proof same_totals(
    read_all(one, scope).map(it => it.attempt()),
    read_all(other, scope).map(it => it.attempt()),
    first.freshness,
    this_month,
    period,
    scope,
  )
  proof same_parties(read_all(one, scope), read_all(other, scope), period.first_month(this_month))
  proof_only(first == second)
}

proof fn same_totals(
  one: [Attempt],
  other: [Attempt],
  freshness: Freshness,
  this_month: time.YearMonth,
  period: Period,
  scope: Scope,
) {
  require is_permutation(one, other)

  claim totals_of(one, scope, freshness, this_month, period)
    == totals_of(other, scope, freshness, this_month, period)

  spec since = period.first_month(this_month)
  same_combinations(made_since(one, since), made_since(other, since))
  same_months(one, other, this_month)
}

proof fn same_combinations(one: [Attempt], other: [Attempt]) {
  require is_permutation(one, other)

  claim tally(one.map(it => it.obstacles)) == tally(other.map(it => it.obstacles))

  combinations.tally_ignores_order(one.map(it => it.obstacles), other.map(it => it.obstacles))
}

proof fn same_months(one: [Attempt], other: [Attempt], this_month: time.YearMonth) {
  require is_permutation(one, other)

  claim by_month(one, this_month) == by_month(other, this_month)
}

proof fn same_parties(one: [SavedReport], other: [SavedReport], since: time.YearMonth?) {
  require have_same_sizes(one, other)

  claim by_party_size(dated_since(one, since)) == by_party_size(dated_since(other, since))

  only_months_matter(one, since)

  // The prover can do without this one, but the argument is the same for both lists.
  only_months_matter(other, since)
  same_sizes(dated_since(one, since), dated_since(other, since))
}

proof fn only_months_matter(reports: [SavedReport], since: time.YearMonth?) {
  claim months_and_sizes(dated_since(reports, since))
    == months_and_sizes(reports).filter(it => since is not some(first) or it.0 >= first)
}

proof fn same_sizes(one: [SavedReport], other: [SavedReport]) {
  require have_same_sizes(one, other)

  claim by_party_size(one) == by_party_size(other)

  prove months_and_sizes(one).count(it => it.1 == 1)
    == months_and_sizes(other).count(it => it.1 == 1)
  prove months_and_sizes(one).count(it => it.1 == 2)
    == months_and_sizes(other).count(it => it.1 == 2)
  prove months_and_sizes(one).count(it => it.1 >= 3)
    == months_and_sizes(other).count(it => it.1 >= 3)
}
