// The changes that the totals suggest. Each has a button that ticks just those obstacles.
import ../../share/changes
import ../../share/changes { Best }
import ../../share/combinations { Combination }
import ../../share/obstacle
import ../../share/obstacle { Obstacle }
import ./figures { Bar, Key, Part, attempts }
import ./obstacle_views { ObstacleChips }
import ./shelter_views { ScopeTitle }

pub const ties_shown = 3
const partnerships_shown = 6

pub view BestChanges(
  counted: List<Combination>,
  removable: List<Obstacle>,
  scope_title: Text?,
  on.pick: List<Int>,
) {
  live ids = removable.map(it => it.id)
  live single = changes.best_single(counted, @ids)
  live pair = changes.best_pair(counted, @ids)

  <div class="best-changes">
    <section class="card best best-single">
      <hgroup><ScopeTitle title={scope_title}/><h2>"Best single change"</h2></hgroup>
      if @single.options.is_empty() {
        <p class="muted">"No single change would have resolved any attempt."</p>
      } else {
        <BestOptions best={@single} removable={removable} on.pick={on.pick(value)}/>
      }
    </section>
    <section class="card best best-pair">
      <hgroup><ScopeTitle title={scope_title}/><h2>"Best pair"</h2></hgroup>
      if @pair.options.is_empty() {
        <p class="muted">"No pair of changes would have resolved any attempt."</p>
      } else if @pair.attempts <= @single.attempts {
        <p class="muted">"No pair would have done better than the best single change."</p>
      } else {
        <BestOptions best={@pair} removable={removable} on.pick={on.pick(value)}/>
      }
    </section>
  </div>
}

view BestOptions(best: Best, removable: List<Obstacle>, on.pick: List<Int>) {
  live shown = best.options[..min(best.options.size, ties_shown)].list()

  <p class="score">
    "Resolves " <b>{attempts(best.attempts)}</b>
    if best.options.size > 1 { ", in a tie of {best.options.size}" }
  </p>
  for option in @shown key option {
    <div class="option">
      <ObstacleChips ids={option} obstacles={removable} is_advice/>
      <TryButton ids={option} removable={removable} on.pick={on.pick(option)}/>
    </div>
  }
}

pub view Partnerships(
  counted: List<Combination>,
  removable: List<Obstacle>,
  scope_title: Text?,
  on.pick: List<Int>,
) {
  live all = changes.partnerships(counted, removable.map(it => it.id))
  live shown = @all[..min(@all.size, partnerships_shown)].list()
  live scale = @shown.map(it => it.apart + it.only_together).max() else 0

  <section class="card chart partnerships">
    <header>
      <hgroup>
        <ScopeTitle title={scope_title}/>
        <h2>"Changes that need each other"</h2>
        <p>"The pairs that gain the most from being made together."</p>
      </hgroup>
      <div class="keys">
        <Key tone={:together} label="Resolved only by both"/>
        <Key tone={:alone} label="Resolved by one or the other"/>
      </div>
    </header>
    if @shown.is_empty() {
      <p class="muted">"No two changes would do more together than apart."</p>
    }
    <ol class="bars">
      for pair in @shown key pair.ids {
        <li>
          <ObstacleChips ids={pair.ids} obstacles={removable} is_advice/>
          <Bar
            parts={[
              Part { tone: :together, count: pair.only_together },
              Part { tone: :alone, count: pair.apart },
            ]}
            scale={@scale}
          />
          <div class="option">
            <span class="count">
              "{attempts(pair.only_together)} only by both"
              <small>"{attempts(pair.apart + pair.only_together)} in all"</small>
            </span>
            <TryButton ids={pair.ids} removable={removable} on.pick={on.pick(pair.ids)}/>
          </div>
        </li>
      }
    </ol>
  </section>
}

view TryButton(ids: List<Int>, removable: List<Obstacle>, on.pick) {
  live names = obstacle.with_ids(removable, ids).map(it => it.wording.name).join(" and ")

  <button class="small" aria-label="Try {@names}" on.click={on.pick()}>"Try"</button>
}
