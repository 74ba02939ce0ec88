// Where a manager ticks the obstacles that they might remove. The ticks are kept in the address, so
// a plan can be bookmarked or sent to a colleague.
import ../../share/changes
import ../../share/combinations { Combination }
import ../../share/obstacle { Obstacle }
import ../../share/period { Period }
import ../../share/shelter { Scope }
import ../../src/obstacles
import ../../src/shelters
import ../../src/totals
import ./figures { attempts }
import ./obstacle_views { ObstacleTile }
import ./outcome_card { OutcomeCard }
import ./shell { Shell }
import ./shelter_views { ScopeTitle }
import ./suggestions { BestChanges, Partnerships }
import ./totals_frame { IfAnyAttempts, TotalsHeader }

view WhatIfScreen(
  edit shelter: Scope? = none,
  edit period: Period = :twelve_months,
  edit without: Text = "",
) at "/what-if" in Shell {
  live counts = await Server.totals.of_period(@period, wanted: @shelter)
  live all_shelters = await Server.shelters.list()
  live choices = await Server.shelters.choices()
  live all_obstacles = await Server.obstacles.list()
  live scope_title = @counts.scope.title(@all_shelters)
  live counted = @counts.combinations
  live removable = changes.removable(@all_obstacles, @counted)
  live ids = @removable.map(it => it.id)
  live ticked = @ids.filter(id => @without.split('.').list().has("{id}"))

  fn tick(chosen: List<Int>) { @without = chosen.sorted().map(id => "{id}").join(".") }

  <TotalsHeader
    title="What would have opened a bed?"
    counts={@counts}
    scope_title={@scope_title}
    choices={@choices}
    shelter={edit @shelter}
    period={edit @period}
  />
  <IfAnyAttempts counts={@counts}>
    <BestChanges
      counted={@counted}
      removable={@removable}
      scope_title={@scope_title}
      on.pick={tick(value)}
    />
    <div class="with-aside">
      <Choices
        counted={@counted}
        removable={@removable}
        ticked={@ticked}
        scope_title={@scope_title}
        on.change={tick(value)}
      />
      <OutcomeCard
        outcome={changes.outcome(@counted, @ticked)}
        has_ticks={not @ticked.is_empty()}
        scope_title={@scope_title}
      />
    </div>
    <Partnerships
      counted={@counted}
      removable={@removable}
      scope_title={@scope_title}
      on.pick={
        tick(value)
        Window.focus("result")  // This brings the answer into view.
      }
    />
  </IfAnyAttempts>
}

view Choices(
  counted: List<Combination>,
  removable: List<Obstacle>,
  ticked: List<Int>,
  scope_title: Text?,
  on.change: List<Int>,
) {
  <div class="stack" role="group" aria-labelledby="choices">
    <div class="heading">
      <hgroup>
        <ScopeTitle title={scope_title}/>
        <h2 id="choices">"Tick the obstacles that you might remove"</h2>
      </hgroup>
      <button class="ghost small" disabled={ticked.is_empty()} on.click={on.change([])}>
        "Clear"
      </button>
    </div>
    <div class="tiles">
      for obstacle in removable {
        others = ticked.filter(id => id != obstacle.id)
        <ObstacleTile shown={obstacle} note={effect_of(counted, ticked, obstacle.id)}>
          <input
            type="checkbox"
            aria-label={obstacle.wording.name}
            checked={ticked.has(obstacle.id)}
            on.change={on.change(if checked { others + [obstacle.id] } else { others })}
          />
        </ObstacleTile>
      }
    </div>
  </div>
}

// Says what removing an obstacle does, beside the others that are ticked.
fn effect_of(counted: [Combination], ticked: [Int], id: Int) -> Text {
  difference = changes.difference_made(counted, ticked, id)
  if difference == 0 {
    was_met = counted.any(it => it.obstacles.has(id))
    return if was_met { "No help without other changes" } else { "No attempt met this" }
  }

  if ticked.has(id) { return "Needed to resolve {attempts(difference)}" }
  if ticked.is_empty() { return "Would resolve {attempts(difference)}" }
  "Would resolve another {attempts(difference)}"
}
