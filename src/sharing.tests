import server/private_rows { Private }
import server/saved_state
import server/scenarios { TestClient, kill, start, wait }
import server/store
import ../share/combinations { total }
import ../share/obstacle { Wording }
import ./account { joined, signed_in }
import ./main
import ./main { play, usual_settings }
import ./obstacles { coordinator_with_list }
import ./people { invited }
import ./reports { file_report, report_of }
import ./state { SavedObstacle, SavedReport, UserName }
import ./totals { Totals }

with scenarios

fn totals_for(reader: TestClient) -> Totals { reader.send(Server.totals.of_period(:all_time)) }

fn attempts_for(reader: TestClient) -> Int { total(totals_for(reader).combinations) }

fn restart() {
  kill()
  start([])
}

test "a restart before the first update shares nothing" {
  play(() => {
    (admin, ann, (mo, _)) = (coordinator_with_list(), joined("ann"), invited("mo", :manager))
    for _ in 0..3 { _ = file_report(ann, report_of([1])) }
    restart()
    expect attempts_for(mo) == 0 and totals_for(mo).freshness == :shared(none)
    expect totals_for(admin).freshness == :current(3)
  })
}

// ## A network from before there were shared totals

// The State as that release saved it.
type EarlierState {
  names: store.Table<Text, UserName> = store.Table(),
  obstacles: store.Table<Int, SavedObstacle> = store.Table(),
  reports: store.Table<Text, Private<SavedReport>> = store.Table(),
}

EarlierState is store.Tables

EarlierState is saved_state.Stored {
  fn rules(_before: EarlierState, _after: EarlierState, edit _tx: saved_state.Tx) {}
}

fn save_three_reports() {
  earlier = saved_state.Database<EarlierState>.new()
  with saved_state.Store = earlier.open() {
    earlier.change(rules.no_caller(), (db, tx) => {
      db.obstacles.insert(1, SavedObstacle { wording: Wording { name: "Pets" }, position: 1 })
      for party_size in 1..=3 {
        saved = SavedReport { date: report_of([]).date, party_size, obstacles: [1] }
        db.reports.insert(tx.new_id(), Private("ann", saved))
      }
    })
  }
}

fn upgraded_main() -> u8 {
  if Env.get("IS_FIRST_START") == "yes" {
    save_three_reports() catch e { panic("{e}") }
  }

  main.main()
}

test "a network that already has reports starts with them shared, just once" {
  scenarios.run(upgraded_main, settings: usual_settings() + ["IS_FIRST_START=yes"], () => {
    (admin, bo, (mo, _)) = (signed_in("admin"), joined("bo"), invited("mo", :manager))
    expect attempts_for(mo) == 3 and totals_for(mo).freshness == :shared(report_of([]).date)
    _ = file_report(bo, report_of([1]))
    at_first = totals_for(mo)
    expect total(at_first.combinations) == 3

    wait(24h)
    start(["IS_FIRST_START=no"])
    expect totals_for(mo) == at_first
    expect attempts_for(admin) == 4 and totals_for(admin).freshness == :current(1)
    expect totals_for(admin).parties == totals.PartyTotals { one: 2, two: 1, three_or_more: 1 }
  })
}
