// What the screens of totals say about the last update of the shared totals.
import locale
import time
import widgets/dialog
import widgets/toasts
import ../../src/sharing
import ./figures { attempt_noun }
import ./today

const why = "Totals move ten attempts at a time, to keep reports private."

pub view NotYetUpdated() {
  <div class="empty">
    <h2>"No totals yet"</h2>
    <p>"{why} They'll appear here at the first update."</p>
  </div>
}

pub view LastUpdate(day: time.Date) {
  // The day is by UTC, which may be ahead of this device.
  live when = if day >= today.date { "today" } else { "on {locale.date(day)}" }

  <div class="alert last-update">"Last updated {@when}. {why}"</div>
}

// For a coordinator, whose own totals are current.
pub view Unshared(count: Int) {
  live headline = if count == 0 {
    "No new attempts are waiting to be shared."
  } else {
    "Workers and managers don't yet see {count} new {attempt_noun(count)}."
  }

  <div class="card unshared">
    <p>
      <b>{@headline}</b>
      " Shared totals move ten attempts at a time, and take in corrections and deletions then."
    </p>
    <button
      on.click={
        if await dialog.confirm(
          "Update the shared totals now?",
          detail: "A small update can make a report recognizable to workers and managers.",
          accept: "Update",
        ) {
          await Server.sharing.update_now(:network)
          toasts.show("The shared totals have been updated.")
        }
      }
    >
      "Update shared totals"
    </button>
  </div>
}
