// Each test saves data as an earlier release did, and starts this one on it.
import test_tabs { css }
import time
import server/members
import server/password_reset
import server/private_rows { Private }
import server/rules
import server/saved_state
import server/scenarios { start, wait }
import server/store
import ../share/combinations { Combination, total }
import ../share/obstacle { Wording }
import ./main { usual_settings }
import ./people
import ./shelters
import ./state { Attempt, SavedObstacle, UserName }
import ./totals
import ./helpers/accounts { id_of, invited, joined, signed_in }
import ./helpers/filing { file_report, file_several, report_of }
import ./helpers/invitations { gets_in, send_invitation }
import ./helpers/networks { north }
import ./helpers/readings { attempts_for, shelter_rows, totals_for }

with scenarios

// A report, as both of the releases before shelters saved it.
data ReportWithoutShelter { date: time.Date, party_size: Int, obstacles: List<Int> }

// ## A network from before there were shared totals

// The State as that release saved it (saved/0001).
type StateWithoutSharing {
  names: store.Table<Text, UserName> = store.Table(),
  obstacles: store.Table<Int, SavedObstacle> = store.Table(),
  reports: store.Table<Text, Private<ReportWithoutShelter>> = store.Table(),
}

StateWithoutSharing is store.Tables

StateWithoutSharing is saved_state.Stored {
  fn rules(_before: StateWithoutSharing, _after: StateWithoutSharing, edit _tx: saved_state.Tx) {}
}

fn save_three_reports() {
  earlier = saved_state.Database<StateWithoutSharing>.new()
  with saved_state.Store = earlier.open() {
    earlier.change(rules.no_caller(), (db, tx) => {
      db.obstacles.insert(1, SavedObstacle { wording: Wording { name: "Pets" }, position: 1 })
      for party_size in 1..=3 {
        saved = ReportWithoutShelter { date: report_of([]).date, party_size, obstacles: [1] }
        db.reports.insert(tx.new_id(), Private("ann", saved))
      }
    })
  }
}

fn main_on_state_without_sharing() -> u8 {
  if Env.get("IS_FIRST_START") == "yes" {
    save_three_reports() catch e { panic("{e}") }
  }

  main.main()
}

test "a network that already has reports starts with them shared, just once" {
  scenarios.run(
    main_on_state_without_sharing,
    settings: usual_settings() + ["IS_FIRST_START=yes"],
    () => {
      (admin, bo, (mo, _)) = (signed_in("admin"), joined("bo"), invited("mo", :manager))
      expect attempts_for(mo) == 3 and totals_for(mo).freshness == :shared(report_of([]).date)
      _ = file_report(bo, report_of([1]))
      at_first = totals_for(mo)
      expect total(at_first.combinations) == 3

      wait(24h)
      start(["IS_FIRST_START=no"])
      expect totals_for(mo) == at_first
      expect attempts_for(admin) == 4 and totals_for(admin).freshness == :current(1)
      expect totals_for(admin).parties == totals.PartyTotals { one: 2, two: 1, three_or_more: 1 }
    },
  )
}

// ## A network from before there were shelters

// The State as that release saved it (saved/0002).
type StateWithoutShelters {
  names: store.Table<Text, UserName> = store.Table(),
  obstacles: store.Table<Int, SavedObstacle> = store.Table(),
  reports: store.Table<Text, Private<ReportWithoutShelter>> = store.Table(),
  shared: store.Table<Text, Private<Attempt>> = store.Table(),
  updated_on: time.Date? = none,
  changed: store.Table<Text, ()> = store.Table(),
  waiting: store.Table<Text, ()> = store.Table(),
}

StateWithoutShelters is store.Tables

StateWithoutShelters is saved_state.Stored {
  fn rules(_before: StateWithoutShelters, _after: StateWithoutShelters, edit _tx: saved_state.Tx) {}
}

// Ten were shared as Pets on February 20, and the first has been corrected since. Three are
// waiting.
fn save_thirteen_reports() {
  (earlier, date) =
    (saved_state.Database<StateWithoutShelters>.new(), report_of([], on: "2027-02-20").date)
  with saved_state.Store = earlier.open() {
    earlier.change(rules.no_caller(), (db, tx) => {
      db.obstacles.insert(1, SavedObstacle { wording: Wording { name: "Pets" }, position: 1 })
      db.updated_on = date
      for i in 0..13 {
        (id, obstacle) = (tx.new_id(), if i == 0 { 0 } else { 1 })
        saved = ReportWithoutShelter { date, party_size: 1, obstacles: [obstacle] }
        db.reports.insert(id, Private("ann", saved))
        if i == 0 or i >= 10 { db.changed.insert(id, ()) }
        if i >= 10 {
          db.waiting.insert(id, ())
        } else {
          db.shared.insert(id, Private("", Attempt { month: date.year_month(), obstacles: [1] }))
        }
      }
    })
  }
}

fn main_on_state_without_shelters() -> u8 {
  if Env.get("IS_FIRST_START") == "yes" {
    save_thirteen_reports() catch e { panic("{e}") }
  }

  main.main()
}

test "earlier reports are no particular shelter's, and keep their totals, day and count to ten"
    with test_tabs {
  scenarios.run(
    main_on_state_without_shelters,
    settings: usual_settings() + ["IS_FIRST_START=yes"],
    () => {
      (admin, bo, (mo, _)) = (signed_in("admin"), joined("bo"), invited("mo", :manager))
      at_first = totals_for(mo)
      expect at_first.combinations == [Combination { obstacles: [1], attempts: 10 }]
      expect at_first.freshness == :shared(time.Date.of(2027, 2, 20))

      // Until a shelter is listed, nothing is new.
      for reader in [copy bo, copy mo] {
        for screen in ["/overview", "/what-if", "/report", "/reports"] {
          tab = reader.open_tab(screen)
          expect tab.count(css(".scope, .scope-title, .shelter")) == 0
          expect not tab.screen().contains("Shelter")
          tab.close()
        }
      }

      admin.send(Server.shelters.add("North"))
      expect shelter_rows(admin.open_tab("/overview")) == [
        "North | 0 attempts | None would help | 0 attempts",
        "No particular shelter | 13 attempts | Pets resolves 12 attempts | 3 attempts",
      ]
      _ = file_several(bo, 7, report_of([1], shelter: north))
      _ = file_several(bo, 6, report_of([1]))
      start(["IS_FIRST_START=no"])
      expect totals_for(mo) == at_first
      _ = file_several(bo, 1, report_of([1]))
      expect totals_for(mo).combinations.map(it => it.attempts) == [19, 1]
      expect totals_for(mo).freshness == :shared(time.Date.of(2027, 3, 1))
      expect attempts_for(admin) == 27
    },
  )
}

// ## A network from before invitations had senders

// The part of the State that matters here, as that release saved it (saved/0003).
type StateWithoutSenders { names: store.Table<Text, UserName> = store.Table() }

StateWithoutSenders is store.Tables

StateWithoutSenders is saved_state.Stored {
  keeps_members = true
  keeps_jobs = true

  fn rules(_before: StateWithoutSenders, _after: StateWithoutSenders, edit _tx: saved_state.Tx) {}
}

fn save_two_invitations() {
  earlier = saved_state.Database<StateWithoutSenders>.new()
  with saved_state.Store = earlier.open(state.store_options) {
    earlier.change(rules.no_caller(), (db, tx) => {
      for name in ["a", "b"] {
        member =
          password_reset.invite(edit tx, "{name}@example.com", members.allowed_by_app(), earlier)
        db.names.put(member.id, name)
      }
    })
  }
}

fn main_on_state_without_senders() -> u8 {
  save_two_invitations() catch e { panic("{e}") }
  main.main()
}

test "an invitation from before senders were saved stays, unless it has been sent again" {
  scenarios.run(main_on_state_without_senders, settings: usual_settings(), () => {
    (cy, _) = invited("cy", :coordinator)
    again = send_invitation(signed_in("admin"), "b")
    expect cy.send(Server.people.set_disabled(id_of(cy, "admin"), true)) == ["b@example.com"]
    expect gets_in("a", []) and not gets_in("b", [again])
  })
}
