// The charts of attempts by combination and by obstacle.
import ../../share/combinations { Combination, total }
import ../../share/obstacle { Obstacle, something_else }
import ./figures { Bar, Key, Part, Tone, attempts }
import ./obstacle_views { ObstacleChips }
import ./shelter_views { ScopeTitle }

const rows_at_first = 8

// `children` goes at the foot of the chart.
pub view CombinationChart(
  counted: List<Combination>,
  obstacles: List<Obstacle>,
  scope_title: Text?,
  children: view(),
) {
  var shows_all = false
  live shown =
    counted[..if @shows_all { counted.size } else { min(counted.size, rows_at_first) }].list()

  <section class="card chart combinations">
    <header>
      <hgroup>
        <ScopeTitle title={scope_title}/>
        <h2>"Commonest combinations"</h2>
        <p>"Each attempt is in one row, which has exactly the obstacles that it met."</p>
      </hgroup>
      <div class="keys">
        <Key tone={:alone} label="One obstacle"/>
        <Key tone={:together} label="Several"/>
      </div>
    </header>
    <ol class="bars">
      for combination in @shown key combination.obstacles {
        tone: Tone = if combination.obstacles.size == 1 { :alone } else { :together }
        <li>
          <ObstacleChips ids={combination.obstacles} obstacles={obstacles}/>
          <Bar
            parts={[Part { tone, count: combination.attempts }]}
            scale={counted.first()?.attempts else 0}
          />
          <span class="count">{attempts(combination.attempts)}</span>
        </li>
      }
    </ol>
    <div class="row">
      if counted.size > rows_at_first {
        <button class="link" on.click={@shows_all = not @shows_all}>
          if @shows_all { "Show fewer" } else { "Show all {counted.size} combinations" }
        </button>
      }
      <span class="end">children()</span>
    </div>
  </section>
}

data Reach { key id: Int, alone: Int, with_others: Int }

fn Reach.sum(self) -> Int { @alone + @with_others }

// The obstacles that any attempt met, with the commonest first.
fn reaches(counted: [Combination], obstacles: [Obstacle]) -> List<Reach> {
  (obstacles + [something_else])
    .map(obstacle => {
      met = counted.filter(it => it.obstacles.has(obstacle.id))
      alone = total(met.filter(it => it.obstacles.size == 1))
      Reach { id: obstacle.id, alone, with_others: total(met) - alone }
    })
    .filter(it => it.sum() > 0)
    .sorted_by(it => -it.sum())
}

pub view ObstacleChart(counted: List<Combination>, obstacles: List<Obstacle>, scope_title: Text?) {
  live rows = reaches(counted, obstacles)

  <section class="card chart each-obstacle">
    <header>
      <hgroup>
        <ScopeTitle title={scope_title}/>
        <h2>"Each obstacle"</h2>
        <p>"An attempt is counted under every obstacle that it met."</p>
      </hgroup>
      <div class="keys">
        <Key tone={:alone} label="Alone"/>
        <Key tone={:together} label="With others"/>
      </div>
    </header>
    <ol class="bars">
      for row in @rows {
        <li>
          <ObstacleChips ids={[row.id]} obstacles={obstacles}/>
          <Bar
            parts={[
              Part { tone: :alone, count: row.alone },
              Part { tone: :together, count: row.with_others },
            ]}
            scale={@rows.first()?.sum() else 0}
          />
          <span class="count">
            {attempts(row.sum())}<small>"{row.alone.with_commas()} alone"</small>
          </span>
        </li>
      }
    </ol>
  </section>
}
