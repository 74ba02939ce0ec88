// Proves that no total depends on who filed a report, on its day of the month, or on which party's
// size went with which obstacles. Nothing calls this code.
part of totals

import ../share/report
import ./roles { Role }

spec fn months_and_obstacles(reports: [SavedReport]) -> [(time.YearMonth, report.ObstacleSet)] {
  reports.map(it => (it.date.year_month(), it.obstacles))
}

spec fn months_and_sizes(reports: [SavedReport]) -> [(time.YearMonth, report.PartySize)] {
  reports.map(it => (it.date.year_month(), it.party_size))
}

// Whether each month has the same combinations in both lists, and the same sizes of party. They may
// differ in anything else, including their order.
spec fn look_alike(one: [SavedReport], other: [SavedReport]) -> Bool {
  is_permutation(months_and_obstacles(one), months_and_obstacles(other))
    and is_permutation(months_and_sizes(one), months_and_sizes(other))
}

// Two networks whose reports look alike send everyone the same totals, whoever filed those reports.
pub fn totals_tell_no_more(
  one: State,
  other: State,
  user: User,
  now: Now,
  period: Period,
) -> ProofOnly<Bool> {
  proved require look_alike(reports_in(one), reports_in(other))
  claim succeeds and result

  (first, second) = (of_period(user, one, now, period), of_period(user, other, now, period))
  proof same_totals(read_all(one), read_all(other), time.date(now).year_month(), period)
  proof_only(first == second)
}

// A worker or a manager is sent the same totals whatever size any party was.
pub fn totals_tell_no_size(
  one: State,
  other: State,
  user: User,
  now: Now,
  period: Period,
) -> ProofOnly<Bool> {
  proved require user.role < Role.coordinator.rank()
  proved require months_and_obstacles(reports_in(one)) == months_and_obstacles(reports_in(other))
  claim succeeds and result

  proof_only(of_period(user, one, now, period) == of_period(user, other, now, period))
}

proof fn same_totals(
  one: [SavedReport],
  other: [SavedReport],
  this_month: time.YearMonth,
  period: Period,
) {
  require look_alike(one, other)

  claim totals_of(one, this_month, period) == totals_of(other, this_month, period)

  spec since = period.first_month(this_month)
  still_alike(one, other, since)
  same_combinations(dated_since(one, since), dated_since(other, since))
  same_parties(dated_since(one, since), dated_since(other, since))
  same_months(one, other, this_month)
}

proof fn still_alike(one: [SavedReport], other: [SavedReport], since: time.YearMonth?) {
  require look_alike(one, other)

  claim look_alike(dated_since(one, since), dated_since(other, since))

  only_months_matter(one, since)
  only_months_matter(other, since)
}

proof fn only_months_matter(reports: [SavedReport], since: time.YearMonth?) {
  claim months_and_obstacles(dated_since(reports, since))
    == months_and_obstacles(reports).filter(it => is_since(it.0, since))
  claim months_and_sizes(dated_since(reports, since))
    == months_and_sizes(reports).filter(it => is_since(it.0, since))
}

spec fn is_since(month: time.YearMonth, since: time.YearMonth?) -> Bool {
  since is not some(first) or month >= first
}

proof fn same_combinations(one: [SavedReport], other: [SavedReport]) {
  require look_alike(one, other)

  claim tally(one.map(it => it.obstacles)) == tally(other.map(it => it.obstacles))

  permutation_map(months_and_obstacles(one), months_and_obstacles(other), it => it.1)
  prove months_and_obstacles(one).map(it => it.1) == one.map(it => it.obstacles)

  // The prover can do without this one, but the argument is the same for both lists.
  prove months_and_obstacles(other).map(it => it.1) == other.map(it => it.obstacles)
  combinations.tally_ignores_order(one.map(it => it.obstacles), other.map(it => it.obstacles))
}

proof fn same_parties(one: [SavedReport], other: [SavedReport]) {
  require look_alike(one, other)

  claim by_party_size(one) == by_party_size(other)

  prove months_and_sizes(one).count(it => it.1 == 1)
    == months_and_sizes(other).count(it => it.1 == 1)
  prove months_and_sizes(one).count(it => it.1 == 2)
    == months_and_sizes(other).count(it => it.1 == 2)
  prove months_and_sizes(one).count(it => it.1 >= 3)
    == months_and_sizes(other).count(it => it.1 >= 3)
}

proof fn same_months(one: [SavedReport], other: [SavedReport], this_month: time.YearMonth) {
  require look_alike(one, other)

  claim by_month(one, this_month) == by_month(other, this_month)

  permutation_map(months_and_sizes(one), months_and_sizes(other), it => it.0)
  prove months_and_sizes(one).map(it => it.0) == one.map(it => it.date.year_month())
  prove months_and_sizes(other).map(it => it.0) == other.map(it => it.date.year_month())
}
