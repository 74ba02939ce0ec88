// The totals that everyone in the network may see. This is the only place where reports are read
// for someone who can't open them, so what leaves here is only counts. No count depends on an
// author or on a day of the month, and parties' sizes are counted apart from obstacles.
import time
import server/backend { Now, User }
import server/private_rows
import ../share/combinations { Combination, tally }
import ../share/period { Period }
import ./state { SavedReport, State }

pub data MonthTotal { month: time.YearMonth, attempts: Int }

// Attempts, by how many people were in the party.
pub data PartyTotals { one: Int, two: Int, three_or_more: Int }

pub data Totals {
  since: time.YearMonth?,  // The period's first month, or none for all time.
  combinations: List<Combination>,
  parties: PartyTotals,
  last_year: List<MonthTotal>,  // The last twelve months, whatever the period is.
}

export query of_period(_user: User, db: State, now: Now, period: Period) -> Totals {
  count(db, now, period)
}

pub fn count(db: State, now: Moment, period: Period) -> Totals {
  var all = List<SavedReport>()
  for row in db.reports.all() {
    stored = row.value()
    all.push(stored.read(private_rows.read_as(stored.owner)) else panic("that's its owner"))
  }

  this_month = time.date(now).year_month()
  since = period.first_month(this_month)
  included = all.filter(it => since is not some(first) or it.date.year_month() >= first)
  Totals {
    since,
    combinations: tally(included.map(it => it.obstacles)),
    parties: by_party_size(included),
    last_year: by_month(all, this_month),
  }
}

fn by_party_size(reports: [SavedReport]) -> PartyTotals {
  claim result.one + result.two + result.three_or_more == reports.size

  PartyTotals {
    one: reports.count(it => it.party_size == 1),
    two: reports.count(it => it.party_size == 2),
    three_or_more: reports.count(it => it.party_size >= 3),
  }
}

fn by_month(reports: [SavedReport], this_month: time.YearMonth) -> List<MonthTotal> {
  months = reports.map(it => it.date.year_month())
  first = Period.twelve_months.first_month(this_month) else this_month

  // East of UTC, a new month has reports a few hours before the server reaches it.
  last = max(this_month, months.max() else this_month)
  first.through(last).map(month => MonthTotal { month, attempts: months.count(it => it == month) })
}
