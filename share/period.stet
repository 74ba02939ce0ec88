// The stretches of time that totals can cover. Each is whole months, since comparing the totals of
// two ranges that differ by a day would give away that day's reports.
import time

pub table Period | label: Str  | months: Int? {
  three_months   | "3 months"  | 3
  twelve_months  | "12 months" | 12
  all_time       | "All time"  | none
}

// A period includes this month. Returns none if it has no beginning.
pub fn Period.first_month(self, this_month: time.YearMonth) -> time.YearMonth? {
  claim every month: time.YearMonth {
    (result is not some(first) or month >= first) == @covers(month, this_month)
  }

  this_month.plus_months(1 - (try @months))
}

// Which months a period has. It doesn't read the table, so that a slip there is caught.
pub spec fn Period.covers(self, month: time.YearMonth, this_month: time.YearMonth) -> Bool {
  months_ago = (this_month.year - month.year) * 12 + this_month.month - month.month
  match self {
    :three_months => months_ago < 3
    :twelve_months => months_ago < 12
    :all_time => true
  }
}
