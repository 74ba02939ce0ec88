// The stretches of time that totals can cover. Each is whole months, since comparing the totals of
// two ranges that differ by a day would give away that day's reports.
import time

pub table Period | label: Str  | months: Int? {
  three_months   | "3 months"  | 3
  twelve_months  | "12 months" | 12
  all_time       | "All time"  | none
}

// A period includes this month. Returns none if it has no beginning.
pub fn Period.first_month(self, this_month: time.YearMonth) -> time.YearMonth? {
  this_month.plus_months(1 - (try @months))
}
