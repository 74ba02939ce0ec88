// What the ticked changes would have done for every attempt.
import ../../share/changes { Outcome }
import ./figures { Bar, Key, Part, Tone, attempts, share_of }
import ./shelter_views { ScopeTitle }

pub view OutcomeCard(outcome: Outcome, has_ticks: Bool, scope_title: Text?) {
  live all = outcome.resolved() + outcome.still_blocked + outcome.unaffected
  live parts: List<Part> = [
    Part { tone: :alone, count: outcome.by_one_change },
    Part { tone: :together, count: outcome.only_together },
    Part { tone: :blocked, count: outcome.still_blocked },
    Part { tone: :rest, count: outcome.unaffected },
  ]

  <aside class="card chart outcome" id="result" tabindex="-1" aria-label="Result">
    <div role="status">
      <ScopeTitle title={scope_title}/>
      <p class="headline"><b>{outcome.resolved().with_commas()}</b> " of {attempts(@all)}"</p>
      <p class="muted verdict">
        if has_ticks {
          "would have been resolved ({share_of(outcome.resolved(), @all)})"
        } else {
          "Tick an obstacle to see what it would resolve."
        }
      </p>
    </div>
    <Bar parts={@parts} scale={@all}/>
    <dl>
      for part in @parts key part.tone {
        <div>
          <dt><Key tone={part.tone} label={meaning(part.tone)}/></dt>
          <dd class="count">{attempts(part.count)}</dd>
        </div>
      }
    </dl>
    <small class="muted">
      "An attempt is resolved only when all of its obstacles are removed."
    </small>
  </aside>

  // On a phone the card is below the boxes, so its figure also stays in view while they're ticked.
  if has_ticks {
    <p class="running-total" aria-hidden="true">
      <ScopeTitle title={scope_title}/>
      "{outcome.resolved().with_commas()} of {attempts(@all)} resolved"
    </p>
  }
}

table meaning(tone: Tone) -> Str {
  :alone    => "Resolved by one change"
  :together => "Only by changes together"
  :blocked  => "Still blocked by another"
  else      => "Not affected"
}
