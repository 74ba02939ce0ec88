// What the screens of totals say about the last update of the shared totals.
import locale
import time
import ./today

const why = "Totals move ten attempts at a time, to keep reports private."

pub view NotYetUpdated() {
  <div class="empty">
    <h2>"No totals yet"</h2>
    <p>"{why} They'll appear here at the first update."</p>
  </div>
}

pub view LastUpdate(day: time.Date) {
  // The day is by UTC, which may be ahead of this device.
  live when = if day >= today.date { "today" } else { "on {locale.date(day)}" }

  <p class="alert last-update">"Last updated {@when}. {why}"</p>
}
