// The totals as a file, for a board paper or a grant application.
import csv
import error
import server/backend
import server/backend { User }
import server/http { Request }
import server/sheets
import server/verbs { Verbs }
import ../share/obstacle
import ../share/obstacle { Obstacle }
import ../share/period { Period }
import ../share/shelter { Scope }
import ./access
import ./obstacles
import ./shelters
import ./state { database }
import ./totals
import ./totals { Totals }

pub fn add_routes(edit router: backend.Router) { router.read("GET /attempts.csv", download) }

data Wanted { period: Period = :all_time, shelter: Scope? = none }

Wanted is http.Query

fn download(user: User, request: Request, wanted: Wanted) -> http.Response {
  now = Clock.now()
  database.read(request, db => {
    counts = totals.count(
      db,
      access.reader(user),
      now,
      wanted.period,
      wanted: wanted.shelter,
    ) catch refusal {
      // A plain route can't fail as a call does, so it gives the same words in an Error.
      if refusal.kind is :not_found { fail error.not_found("{shelters.not_listed}") }
      fail error.forbidden("{access.totals_refusal}")
    }

    title = counts.scope.title(shelters.by_name(db))
    sheets.download("attempts.csv", sheet_of(counts, title, obstacles.in_order(db)))
  })
}

// This isn't given the State, so the sheet can't say more about a report than the totals do.
fn sheet_of(counts: Totals, title: Text?, listed: [Obstacle]) -> csv.Writer {
  period = if counts.since is some(month) { "since {month.first_day()}" } else { "in all" }
  covered = if title is some(name) { "{period}: {name}" } else { period }

  var sheet = csv.Writer.for_people(',', [:words])
  sheet.write_row(["Obstacles", "Attempts {covered} (one person may appear repeatedly)"])
  for combination in counts.combinations {
    names = obstacle.with_ids(listed, combination.obstacles).map(it => it.wording.name)
    sheet.write_row([names.join(" + "), "{combination.attempts}"])
  }

  sheet
}
