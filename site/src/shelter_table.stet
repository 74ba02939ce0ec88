// The coordinator's table of shelters, on the overview of the whole network.
import fields
import extra/data_table
import ../../share/obstacle { Obstacle }
import ../../share/period { Period }
import ../../share/shelter { Shelter }
import ../../src/totals { ShelterSummary }
import ./figures { attempts }
import ./obstacle_views { ObstacleChips }
import ./shelter_views { label_of }
import ./suggestions { ties_shown }

data Row { name: Text, summary: ShelterSummary }

Row is fields.Fields

pub view ShelterTable(shelters: List<Shelter>, obstacles: List<Obstacle>, period: Period) {
  live summaries = Server.totals.by_shelter(period)
  live columns = [
    data_table.column("name", "Shelter", cell_class: "wrap"),
    data_table.column("summary.attempts", "In this period"),
    data_table.column("best", "Best single change", cell_class: "wrap", has_data: false),
    data_table.column("summary.unshared", "Waiting to be shared"),
  ]
  live table = data_table.table(
    if @summaries is some(all) { rows_of(shelters, all) } else { none },
    row => "{row.summary.shelter}",
    @columns,
  )

  <div class="stack by-shelter">
    <h2>"Attempts by shelter"</h2>
    if @summaries.failure is some(failure) {
      <p class="alert danger">{failure.message}</p>
    } else {
      <data_table.Table table={@table} label="Attempts by shelter">
        view cell(row, field) {
          match field {
            "name" => <a href="/overview?shelter={row.summary.shelter}&period={period.name}">
              {row.name}
            </a>
            "summary.attempts" => "{attempts(row.summary.attempts)}"
            "best" => <BestChange summary={row.summary} obstacles={obstacles}/>
            else => "{attempts(row.summary.unshared)}"
          }
        }
      </data_table.Table>
      <data_table.Footer table={@table}/>
    }
  </div>
}

fn rows_of(shelters: [Shelter], summaries: [ShelterSummary]) -> List<Row> {
  shelters.filter_map(shown => {
    some(Row {
      name: label_of(shown),
      summary: try summaries.first_where(it => it.shelter == shown.id),
    })
  })
}

view BestChange(summary: ShelterSummary, obstacles: List<Obstacle>) {
  live options = summary.best.options

  <span class="best-change">
    for i, option in @options if i < ties_shown key option {
      if i > 0 { <span class="muted">"or "</span> }
      <ObstacleChips ids={option} obstacles={obstacles} is_advice/> " "
    }
    <span class="muted">
      if @options.is_empty() {
        "None would help"
      } else {
        "resolves {attempts(summary.best.attempts)}"
      }
      if @options.size > 1 { ", in a tie of {@options.size}" }
    </span>
  </span>
}
