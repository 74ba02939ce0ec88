// What has stood in the way, across the whole network.
import ../../share/combinations { total }
import ../../share/obstacle { something_else }
import ../../share/period { Period }
import ../../src/account
import ../../src/obstacles
import ../../src/totals
import ./figures { NoAttempts, TotalsHeader, attempts, share_of }
import ./obstacle_charts { CombinationChart, ObstacleChart }
import ./sharing_notices { LastUpdate, NotYetUpdated, Unshared }
import ./shell { Shell }
import ./volume_charts { MonthChart, PartyChart }

view OverviewScreen(edit period: Period = :twelve_months) at "/overview" in Shell {
  live me = await Server.account.me()
  live counts = await Server.totals.of_period(@period)
  live all_obstacles = await Server.obstacles.list()
  live counted = @counts.combinations

  <TotalsHeader title="What stood in the way" since={@counts.since} period={edit @period}/>
  if @counts.freshness is :shared(some(day)) { <LastUpdate day={day}/> }
  if @counts.freshness is :current(count) { <Unshared count={count}/> }
  if @all_obstacles.is_empty() and @me.permissions.may_coordinate {
    <FirstSteps/>
  } else if @counts.freshness is :shared(none) {
    <NotYetUpdated/>
  } else if @counted.is_empty() {
    <NoAttempts/>
  } else {
    all = total(@counted)
    several = total(@counted.filter(it => it.obstacles.size > 1))
    unlisted = total(@counted.filter(it => it.obstacles.has(something_else.id)))

    <dl class="stats">
      <div><dt>"Failed placements"</dt><dd>{attempts(all)}</dd></div>
      <div>
        <dt>"Met more than one obstacle"</dt>
        <dd>{attempts(several)}</dd>
        <dd class="muted">"{share_of(several, all)} of attempts"</dd>
      </div>
      <div>
        <dt>"Met an obstacle that isn't listed"</dt>
        <dd>{attempts(unlisted)}</dd>
        <dd class="muted">"{share_of(unlisted, all)} of attempts"</dd>
      </div>
    </dl>
    <CombinationChart counted={@counted} obstacles={@all_obstacles}>
      <a href="/attempts.csv?period={@period.name}" download="attempts.csv">
        "Download as a spreadsheet"
      </a>
    </CombinationChart>
    <div class="columns">
      <ObstacleChart counted={@counted} obstacles={@all_obstacles}/>
      <div class="side-charts">
        <MonthChart months={@counts.last_year} since={@counts.since}/>
        if @counts.parties is some(parties) { <PartyChart parties={parties}/> }
      </div>
    </div>
  }
}

view FirstSteps() {
  <div class="empty">
    <h2>"Set up your network"</h2>
    <p>
      "List the obstacles to getting a bed, and then invite your outreach workers and shelter managers."
    </p>
    <a class="button primary" href="/obstacles">"List the obstacles"</a>
  </div>
}
