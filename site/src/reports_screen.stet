// Individual reports: a worker's own, or everyone's for a coordinator.
import calls
import icons { Icon }
import locale
import extra/data_table { Column, FilterOption, Query }
import widgets/dialog
import widgets/toasts
import ../../share/obstacle { Obstacle, something_else }
import ../../share/shelter
import ../../share/shelter { Shelter, no_shelter }
import ../../src/account
import ../../src/obstacles
import ../../src/report_list { Address, Author, ListedReport }
import ../../src/reports
import ../../src/shelters
import ./obstacle_views { ObstacleChips }
import ./shell { Shell }
import ./shelter_views { label_of }

view ReportsScreen(
  edit filter: Text = "",
  edit sort: Text = "",
  edit page: Int = 1,
  edit page_size: Int = 25,
) at "/reports" in Shell {
  live me = await Server.account.me()
  live all_obstacles = await Server.obstacles.list()
  live all_shelters = await Server.shelters.list()
  live addresses = await Server.report_list.addresses()
  live found = await Server.report_list.page(Query {
    filter: @filter,
    sort: @sort,
    page: @page,
    page_size: @page_size,
  })

  live sees_all = @me.permissions.may_coordinate
  live title = if @sees_all { "All reports" } else { "Your reports" }
  live columns = columns_for(@all_obstacles, @all_shelters, @found.authors, @addresses, @sees_all)
  live query = Query { filter: @filter, sort: @sort, page: @page, page_size: @page_size }
  live table = data_table.table(
    @found.page.rows,
    row => row.filed.id,
    @columns,
    @query,
    default_sort: "-date",
    server_total: @found.page.total,
    is_loading: @found.page.query != @query,
    on.query: (_, @filter, @sort, @page, @page_size) = value.parts(),
  )

  <title>{@title}</title>
  <header>
    <hgroup>
      <h1>{@title}</h1>
      <p>"Each is one attempt, and is open only to its author and the coordinator."</p>
    </hgroup>
    <div class="row">
      if not @all_shelters.is_empty() { <data_table.Filter table={@table} field="shelter"/> }
      <data_table.Filter table={@table} field="obstacles"/>
      if @sees_all { <data_table.Filter table={@table} field="author"/> }
    </div>
  </header>
  <data_table.Table table={@table} label={@title} empty="There are no reports yet.">
    view cell(row, field) {
      match field {
        "date" => "{locale.date(row.filed.report.date)}"
        "shelter" => "{shelter.name_of(@all_shelters, row.filed.report.shelter)}"
        "obstacles" => <ObstacleChips ids={row.filed.report.obstacles} obstacles={@all_obstacles}/>
        "party_size" => "{row.filed.report.party_size}"
        "author" => <span>
          {row.author.name} " "
          <small class="address muted">{address_of(row.author, @addresses)}</small>
        </span>
        else => <ReportButtons listed={row}/>
      }
    }
  </data_table.Table>
  <data_table.Footer table={@table}/>
}

// An account that has only just been added may not be listed yet.
fn address_of(author: Author, addresses: [Address]) -> Text {
  addresses.first_where(it => it.account_id == author.id)?.email else ""
}

fn columns_for(
  listed: [Obstacle],
  all_shelters: [Shelter],
  authors: [Author],
  addresses: [Address],
  has_author: Bool,
) -> List<Column> {
  obstacle_options =
    (listed + [something_else]).map(it => FilterOption { value: "{it.id}", label: it.wording.name })
  author_options = authors.map(it => FilterOption {
    value: it.id,
    label: "{address_of(it, addresses)} ({it.name})",
  })

  var columns: List<Column> = [
    data_table.column("date", "Date"),
    data_table.column(
      "obstacles",
      "Obstacles",
      sortable: false,
      options: obstacle_options,
      cell_class: "wrap",
    ),
    data_table.column("party_size", "Party size", numeric: true),
  ]
  if not all_shelters.is_empty() {
    options = (all_shelters + [no_shelter]).map(it => FilterOption {
      value: "{it.id}",
      label: label_of(it),
    })

    columns.insert(
      1,
      data_table.column(
        "shelter",
        "Shelter",
        sortable: false,
        options: options,
        cell_class: "wrap",
      ),
    )
  }

  if has_author {
    columns.push(
      data_table.column(
        "author",
        "Filed by",
        sortable: false,
        options: author_options,
        cell_class: "person",
      )
    )
  }

  columns.push(data_table.actions_column("Correct or delete", width: 96))
  columns
}

view ReportButtons(listed: ListedReport) {
  live decision = calls.deciding_on(listed.filed)
  live which = "the report of {locale.date(listed.filed.report.date)}"

  <div class="buttons">
    if listed.may_correct {
      <a
        class="button ghost icon small"
        href="/reports/{listed.filed.id}"
        aria-label="Correct {@which}"
        title="Correct"
      >
        <Icon name={icons.pencil}/>
      </a>
    }
    <button
      class="ghost icon small"
      aria-label="Delete {@which}"
      title="Delete"
      on.click={
        detail =
          "It can't be brought back. If it's in the shared totals, the next update takes it out."
        if await dialog.confirm(
          "Delete {@which}?",
          detail: detail,
          accept: "Delete",
          is_destructive: true,
        ) {
          await Server.reports.delete(@decision.seen)
          toasts.show("The report has been deleted.")
        }
      }
    >
      <Icon name={icons.trash_2}/>
    </button>
  </div>
}
