// The totals as a file, for a board paper or a grant application.
import csv
import server/backend
import server/http { Request, SignedIn }
import server/sheets
import server/verbs { Verbs }
import ../share/obstacle
import ../share/period { Period }
import ./obstacles
import ./state { database, State }
import ./totals

pub fn add_routes(edit router: backend.Router) { router.read("GET /attempts.csv", download) }

data Wanted { period: Period = :all_time }

Wanted is http.Query

fn download(_caller: SignedIn<Text>, request: Request, wanted: Wanted) -> http.Response {
  now = Clock.now()
  database.read(request, db => sheets.download("attempts.csv", sheet_of(db, now, wanted.period)))
}

fn sheet_of(db: State, now: Moment, period: Period) -> csv.Writer {
  (counts, listed) = (totals.count(db, now, period), obstacles.in_order(db))
  covered = if counts.since is some(month) { "since {month.first_day()}" } else { "in all" }

  var sheet = csv.Writer.for_people(',', [:words])
  sheet.write_row(["Obstacles", "Attempts {covered} (one person may appear repeatedly)"])
  for combination in counts.combinations {
    names = obstacle.with_ids(listed, combination.obstacles).map(it => it.wording.name)
    sheet.write_row([names.join(" + "), "{combination.attempts}"])
  }

  sheet
}
