// What the overview and What if both open with. Each awaits its own queries and passes the results
// in, since only a screen or a layout can await one, and a layout can't pass them on.
import locale
import ../../share/period { Period }
import ../../share/shelter { Scope, Shelter }
import ../../src/totals { Totals }
import ./sharing_notices { LastUpdate, NotYetUpdated }
import ./shelter_views { ScopeChoice, ScopeTitle }

// Says which totals these are and when they were shared, and offers the other periods and shelters.
pub view TotalsHeader(
  title: Str,
  counts: Totals,
  scope_title: Text?,
  choices: List<Shelter>,
  edit shelter: Scope?,
  edit period: Period,
) {
  live covered = match counts.since {
    some(first) => "Since the start of {locale.month_name(first.month)} {first.year}"
    none => "Since reporting began"
  }

  <title>{title}</title>
  <header>
    <hgroup>
      <ScopeTitle title={scope_title}/>
      <h1>{title}</h1>
      <p>
        "{@covered}. Totals are attempts, and not people, since one person may appear repeatedly."
      </p>
    </hgroup>
    <div class="segmented" role="group" aria-label="Period">
      for choice in Period.all key choice {
        <button aria-pressed={choice == @period} on.click={@period = choice}>{choice.label}</button>
      }
    </div>
  </header>
  <ScopeChoice choices={choices} chosen={@shelter else counts.scope} on.change={@shelter = value}/>
  if counts.freshness is :shared(some(day)) { <LastUpdate day={day}/> }
}

// Draws a screen's figures, or else says why there are none.
pub view IfAnyAttempts(counts: Totals, children: view()) {
  if counts.freshness is :shared(none) {
    <NotYetUpdated/>
  } else if counts.combinations.is_empty() {
    <NoAttempts/>
  } else {
    children()
  }
}

view NoAttempts() {
  <div class="empty">
    <h2>"No attempts in this period"</h2>
    <p>"Totals appear here as outreach workers report failed placements."</p>
  </div>
}
