// What a worker says about one failed placement. None of it is text, so it has no place for a name
// or a note.
import time

pub const max_party_size = 30

pub type PartySize = Int where 1 <= it <= max_party_size, "Enter a number from 1 to 30."

// This catches a slip such as 1027 for 2027.
pub type ReportDate = time.Date where it.year >= 2000, "Check the year."

// `obstacles` has the ids of the ones that are ticked, and `shelter` is none until one is picked.
pub data Report {
  date: ReportDate,
  party_size: PartySize = 1,
  obstacles: List<Int> = [],
  shelter: Int? = none,
}

// The code of the reply that asks whether to file a report, since one like it is already on file.
pub const matched_code = "already_on_file"

// Obstacles' ids in ascending order, so that two reports with the same obstacles have equal lists.
pub type ObstacleSet = List<Int> where not it.is_empty() and is_ascending(it)

pub fn is_ascending(ids: [Int]) -> Bool {
  claim result == every i in 1..ids.size { ids[i - 1] < ids[i] }

  for i in 1..ids.size {
    if ids[i - 1] >= ids[i] { return false }
  }

  true
}

// Today's date wherever it's latest. The server doesn't know a worker's time zone, so this is the
// last date that it accepts.
pub fn latest_today(now: Moment) -> time.Date {
  // No clock is more than 14 hours ahead of UTC. `time.date` stops at the year 9999.
  claim if 2000 <= time.date(now).year < 9999 {
    every day: time.Date { (day <= result) == (day.start_of_day() - 14h <= now) }
  }

  time.date(now + 14h)
}
