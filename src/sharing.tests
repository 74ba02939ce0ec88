import test_tabs { css, open_blank_tab }
import server/private_rows { Private }
import server/saved_state
import server/scenarios { TestClient, kill, move_clock, start, wait }
import server/store
import ../share/combinations { total }
import ../share/obstacle { Wording }
import ./account { joined, sign_in_by_form, signed_in }
import ./main
import ./main { play, usual_settings }
import ./obstacles { coordinator_with_list }
import ./people { invited }
import ./reports { file_report, report_of }
import ./roles { Role }
import ./state { SavedObstacle, SavedReport, UserName }
import ./totals { Totals }

with scenarios

fn totals_for(reader: TestClient) -> Totals { reader.send(Server.totals.of_period(:all_time)) }

fn attempts_for(reader: TestClient) -> Int { total(totals_for(reader).combinations) }

fn restart() {
  kill()
  start([])
}

test "a restart before the first update shares nothing" {
  play(() => {
    (admin, ann, (mo, _)) = (coordinator_with_list(), joined("ann"), invited("mo", :manager))
    for _ in 0..3 { _ = file_report(ann, report_of([1])) }
    restart()
    expect attempts_for(mo) == 0 and totals_for(mo).freshness == :shared(none)
    expect totals_for(admin).freshness == :current(3)
  })
}

// ## What the screens say

const why = "Totals move ten attempts at a time, to keep reports private."

test "before the first update both screens say why they have no figures, however many are waiting"
    with test_tabs {
  play(() => {
    (_, ann) = (coordinator_with_list(), joined("ann"))
    (reader, _) = invited("mo", each(Role.worker, Role.manager))
    tab = reader.open_tab(each("/overview", "/what-if"))
    expect tab.texts(css("header ~ *"))
      .has("No totals yet {why} They'll appear here at the first update.")
    expect tab.count(css(".stats, .chart, .best, .tile")) == 0

    at_first = tab.screen()
    for _ in 0..9 { _ = file_report(ann, report_of([1])) }
    tab.reload()
    expect tab.screen() == at_first
  })
}

test "both screens give the day of the last update, even for a period with no attempts"
    with test_tabs {
  play(() => {
    (admin, ann, (mo, _)) = (coordinator_with_list(), joined("ann"), invited("mo", :manager))
    (screen, date) = (each("/overview", "/what-if"), each("2027-02-01", "2020-02-01"))
    for _ in 0..10 { _ = file_report(ann, report_of([1], on: date)) }
    expect mo.open_tab(screen).texts(css(".last-update")) == ["Last updated today. {why}"]
    expect admin.open_tab(screen).count(css(".last-update")) == 0

    move_clock(48h)
    _ = file_report(ann, report_of([1]))
    expect ann.open_tab(screen).texts(css(".last-update")) == ["Last updated on Mar 1, 2027. {why}"]
  })
}

test "an update is never said to be tomorrow's" with test_tabs {
  play(() => {
    (admin, _, tab) = (coordinator_with_list(), joined("ann"), open_blank_tab())
    admin.send(Server.sharing.update_now())
    tab.set_time_zone("Pacific/Honolulu")  // It's 23:00 on February 28 there.
    tab.visit("/overview")
    sign_in_by_form(tab, "ann", "a-password")
    expect tab.texts(css(".last-update")) == ["Last updated today. {why}"]
  })
}

// ## A network from before there were shared totals

// The State as that release saved it.
type EarlierState {
  names: store.Table<Text, UserName> = store.Table(),
  obstacles: store.Table<Int, SavedObstacle> = store.Table(),
  reports: store.Table<Text, Private<SavedReport>> = store.Table(),
}

EarlierState is store.Tables

EarlierState is saved_state.Stored {
  fn rules(_before: EarlierState, _after: EarlierState, edit _tx: saved_state.Tx) {}
}

fn save_three_reports() {
  earlier = saved_state.Database<EarlierState>.new()
  with saved_state.Store = earlier.open() {
    earlier.change(rules.no_caller(), (db, tx) => {
      db.obstacles.insert(1, SavedObstacle { wording: Wording { name: "Pets" }, position: 1 })
      for party_size in 1..=3 {
        saved = SavedReport { date: report_of([]).date, party_size, obstacles: [1] }
        db.reports.insert(tx.new_id(), Private("ann", saved))
      }
    })
  }
}

fn upgraded_main() -> u8 {
  if Env.get("IS_FIRST_START") == "yes" {
    save_three_reports() catch e { panic("{e}") }
  }

  main.main()
}

test "a network that already has reports starts with them shared, just once" {
  scenarios.run(upgraded_main, settings: usual_settings() + ["IS_FIRST_START=yes"], () => {
    (admin, bo, (mo, _)) = (signed_in("admin"), joined("bo"), invited("mo", :manager))
    expect attempts_for(mo) == 3 and totals_for(mo).freshness == :shared(report_of([]).date)
    _ = file_report(bo, report_of([1]))
    at_first = totals_for(mo)
    expect total(at_first.combinations) == 3

    wait(24h)
    start(["IS_FIRST_START=no"])
    expect totals_for(mo) == at_first
    expect attempts_for(admin) == 4 and totals_for(admin).freshness == :current(1)
    expect totals_for(admin).parties == totals.PartyTotals { one: 2, two: 1, three_or_more: 1 }
  })
}
