// What the screens of totals say about the last update of the shared totals.
import locale
import time
import widgets/dialog
import widgets/toasts
import ../../share/shelter { Scope }
import ../../src/sharing
import ./figures { attempt_noun }
import ./shelter_views { ScopeTitle }
import ./today

const why = "Totals move ten attempts at a time, to keep reports private."

pub view NotYetUpdated() {
  <div class="empty">
    <h2>"No totals yet"</h2>
    <p>"{why} They'll appear here at the first update."</p>
  </div>
}

pub view LastUpdate(day: time.Date) {
  // The day is by UTC, which may be ahead of this device.
  live when = if day >= today.date { "today" } else { "on {locale.date(day)}" }

  <div class="alert last-update">"Last updated {@when}. {why}"</div>
}

// For a coordinator, whose own totals are current.
pub view Unshared(count: Int, scope: Scope, scope_title: Text?) {
  live headline = if count == 0 {
    "No new attempts are waiting to be shared."
  } else {
    "Workers and managers don't yet see {count} new {attempt_noun(count)}."
  }

  live reach = match scope_title {
    none => ""
    some(_) if scope is :network => "This updates every shelter, and “No particular shelter” too. "
    some(name) => "This updates only “{name}”. "
  }

  <div class="card unshared">
    <p>
      <ScopeTitle title={scope_title}/>
      <b>{@headline}</b>
      " Shared totals move ten attempts at a time, and take in corrections and deletions then."
    </p>
    <button
      on.click={
        warned_of = scope  // Another choice's totals may arrive while the question is open.
        if await dialog.confirm(
          "Update the shared totals now?",
          detail: "{@reach}A small update can make a report recognizable to workers and managers.",
          accept: "Update",
        ) {
          await Server.sharing.update_now(warned_of)
          toasts.show("The shared totals have been updated.")
        }
      }
    >
      "Update shared totals"
    </button>
  </div>
}
