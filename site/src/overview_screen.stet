// What has stood in the way, at one shelter or across the whole network.
import ../../share/combinations { total }
import ../../share/obstacle { something_else }
import ../../share/period { Period }
import ../../share/shelter { Scope }
import ../../src/account
import ../../src/obstacles
import ../../src/shelters
import ../../src/totals
import ./figures { attempts, share_of }
import ./obstacle_charts { CombinationChart, ObstacleChart }
import ./sharing_notices { Unshared }
import ./shell { Shell }
import ./shelter_table { ShelterTable }
import ./shelter_views { ScopeTitle }
import ./totals_frame { IfAnyAttempts, TotalsHeader }
import ./volume_charts { MonthChart, PartyChart }

view OverviewScreen(
  edit shelter: Scope? = none,
  edit period: Period = :twelve_months,
) at "/overview" in Shell {
  live me = await Server.account.me()
  live counts = await Server.totals.of_period(@period, wanted: @shelter)
  live all_shelters = await Server.shelters.list()
  live choices = await Server.shelters.choices()
  live all_obstacles = await Server.obstacles.list()
  live scope_title = @counts.scope.title(@all_shelters)
  live counted = @counts.combinations

  <TotalsHeader
    title="What stood in the way"
    counts={@counts}
    scope_title={@scope_title}
    choices={@choices}
    shelter={edit @shelter}
    period={edit @period}
  />
  if @counts.freshness is :current(count) {
    <Unshared count={count} scope={@counts.scope} scope_title={@scope_title}/>
  }
  if @all_obstacles.is_empty() and @me.permissions.may_coordinate {
    <FirstSteps/>
  } else {
    <IfAnyAttempts counts={@counts}>
      all = total(@counted)
      several = total(@counted.filter(it => it.obstacles.size > 1))
      unlisted = total(@counted.filter(it => it.obstacles.has(something_else.id)))

      <ScopeTitle title={@scope_title}/>
      <dl class="stats">
        <div><dt>"Failed placements"</dt><dd>{attempts(all)}</dd></div>
        <div>
          <dt>"Met more than one obstacle"</dt>
          <dd>{attempts(several)}</dd>
          <dd class="muted">"{share_of(several, all)} of attempts"</dd>
        </div>
        <div>
          <dt>"Met an obstacle that isn't listed"</dt>
          <dd>{attempts(unlisted)}</dd>
          <dd class="muted">"{share_of(unlisted, all)} of attempts"</dd>
        </div>
      </dl>
      <CombinationChart counted={@counted} obstacles={@all_obstacles} scope_title={@scope_title}>
        <a
          href="/attempts.csv?period={@period.name}&shelter={@counts.scope}"
          download="attempts.csv"
        >
          "Download as a spreadsheet"
        </a>
      </CombinationChart>
      <div class="columns">
        <ObstacleChart counted={@counted} obstacles={@all_obstacles} scope_title={@scope_title}/>
        <div class="side-charts">
          <MonthChart months={@counts.last_year} since={@counts.since} scope_title={@scope_title}/>
          if @counts.parties is some(parties) {
            <PartyChart parties={parties} scope_title={@scope_title}/>
          }
        </div>
      </div>
    </IfAnyAttempts>
  }

  if @me.permissions.may_coordinate and @counts.scope is :network and not @choices.is_empty() {
    <ShelterTable shelters={@choices} obstacles={@all_obstacles} period={@period}/>
  }
}

view FirstSteps() {
  <div class="empty">
    <h2>"Set up your network"</h2>
    <p>
      "List the obstacles to getting a bed, and then invite your outreach workers and shelter managers."
    </p>
    <a class="button primary" href="/obstacles">"List the obstacles"</a>
  </div>
}
