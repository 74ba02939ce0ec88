// The charts of attempts by month and by party size.
import locale
import time
import ../../src/totals { MonthTotal, PartyTotals }
import ./figures { Bar, Part, attempts, length }
import ./shelter_views { ScopeTitle }

pub view MonthChart(months: List<MonthTotal>, since: time.YearMonth?, scope_title: Text?) {
  live busiest = months.map(it => it.attempts).max() else 0

  <section class="card chart by-month">
    <hgroup>
      <ScopeTitle title={scope_title}/>
      <h2>"Attempts by month"</h2>
      <p>"The past year, whichever period is chosen."</p>
    </hgroup>
    <ol class="months">
      for MonthTotal { month, attempts: count } in months key "{month}" {
        <li
          class.outside={since is some(first) and month < first}
          aria-label="{locale.month_name(month.month)} {month.year}: {attempts(count)}"
        >
          <div class="plot">
            <span class="column" style.height="{length(count, @busiest)}%"><b>"{count}"</b></span>
          </div>
          <small>{locale.month_name(month.month, short: true)}</small>
        </li>
      }
    </ol>
  </section>
}

pub view PartyChart(parties: PartyTotals, scope_title: Text?) {
  live rows = [
    ("Party of 1", parties.one),
    ("Party of 2", parties.two),
    ("3 or more", parties.three_or_more),
  ]

  <section class="card chart parties">
    <hgroup><ScopeTitle title={scope_title}/><h2>"Attempts by party size"</h2></hgroup>
    <ol class="bars">
      for (label, count) in @rows key label {
        <li>
          <span>{label}</span>
          <Bar parts={[Part { tone: :plain, count }]} scale={@rows.map(it => it.1).max() else 0}/>
          <span class="count">{attempts(count)}</span>
        </li>
      }
    </ol>
  </section>
}
