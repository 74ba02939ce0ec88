// What the server saves, and the rules that it follows. Rows are held in memory, and each change is
// synced to a log on disk before the reply is sent.
import time
import unicode
import server/members
import server/private_rows { Private }
import server/saved_state
import server/store
import ../share/obstacle { Wording, something_else }
import ../share/report { ObstacleSet, PartySize, ReportDate, latest_today }
import ../share/shelter { ShelterName, no_shelter }
import ./roles { Role }

// A form shows the message that follows each `where`.
pub type UserName = Text
  where not it.is_blank() and it.char_count() <= 100, "Enter a name of up to 100 characters."

// The list is shown in the order of `position`.
pub data SavedObstacle { wording: Wording, position: Int, is_retired: Bool = false }

pub data ObstacleIndexes { name: store.Index<Text> }

pub ObstacleIndexes is store.Indexes<Int, SavedObstacle> {
  fn add_keys(edit self, _id: Int, obstacle: SavedObstacle) {
    @name.add_unique(unicode.name_key(obstacle.wording.name))
  }
}

pub data SavedShelter { name: ShelterName, is_closed: Bool = false }

pub data ShelterIndexes { name: store.Index<Text> }

pub ShelterIndexes is store.Indexes<Int, SavedShelter> {
  fn add_keys(edit self, _id: Int, saved: SavedShelter) {
    @name.add_unique(unicode.name_key(saved.name))
  }
}

// One from before there were shelters is read with the id of `no_shelter`.
pub data SavedReport {
  date: ReportDate,
  party_size: PartySize,
  obstacles: ObstacleSet,
  shelter: Int = 0,
}

// All that a worker's or a manager's totals know of a report.
pub data Attempt { month: time.YearMonth, obstacles: ObstacleSet }

pub fn SavedReport.attempt(self) -> Attempt {
  Attempt { month: @date.year_month(), obstacles: @obstacles }
}

// main.stet lists the functions that may reach this.
pub fn inside<T: Copy>(stored: Private<T>) -> T {
  stored.read(private_rows.read_as(stored.owner)) else panic("that's its owner")
}

pub data ReportIndexes { author: store.Index<Text> }

pub ReportIndexes is store.Indexes<Text, Private<SavedReport>> {
  fn add_keys(edit self, _id: Text, report: Private<SavedReport>) { @author.add(report.owner) }
}

// A shelter's id and a report's, so that each shelter's rows are next to each other.
pub type SharingKey = (Int, Text)

pub type State {
  // By user id. Show these to others, and not email addresses.
  pub names: store.Table<Text, UserName> = store.Table(),

  // The id of whoever last sent each invitation that's waiting, by the invitee's id. One that was
  // sent by a release that didn't save this has no row.
  pub senders: store.Table<Text, Text> = store.Table(),

  // By id, counting from 1.
  pub obstacles: store.Table<Int, SavedObstacle, store.InMemory, ObstacleIndexes> = store.Table(),

  // By id, counting from 1.
  pub shelters: store.Table<Int, SavedShelter, store.InMemory, ShelterIndexes> = store.Table(),

  // The id of each manager's shelter, by user id. One who has none has no row.
  pub managers: store.Table<Text, Int> = store.Table(),

  // By id, in the order that they were filed. Each one's owner is its author.
  pub reports: store.Table<Text, Private<SavedReport>, store.InMemory, ReportIndexes> =
    store.Table(),

  // What the shared totals count: each report as it stood at its shelter's last update.
  pub shared: store.Table<SharingKey, Private<Attempt>> = store.Table(),

  // The day of that update by UTC, by the shelter's id.
  pub updates: store.Table<Int, time.Date> = store.Table(),

  // The day of the last update by a release that had no shelters.
  pub earlier_update: time.Date? = none,

  // The reports that have been filed, corrected or deleted since their shelter's last update, so
  // that the next needn't go through the rest.
  pub changed: store.Table<SharingKey, ()> = store.Table(),

  // Those that have been filed since then, and are still on file.
  pub waiting: store.Table<SharingKey, ()> = store.Table(),
}

pub State is store.Tables {
  earlier_update as "updated_on"
  shared as store.key_version(2, by: at_no_shelter)
  changed as store.key_version(2, by: at_no_shelter)
  waiting as store.key_version(2, by: at_no_shelter)
}

// Before there were shelters, the key was just the report's id.
fn at_no_shelter(report_id: Text) -> SharingKey? { (0, report_id) }

pub fn State.has_shelter(self, id: Int) -> Bool { id == no_shelter.id or @shelters.has(id) }

pub fn State.shelter_ids(self) -> List<Int> {
  claim every id: Int { result.has(id) == @has_shelter(id) }
  claim if @shelters.row(no_shelter.id) is none { result.all_distinct(id => id) }

  @shelters.all().keys() + [no_shelter.id]
}

// Returns none before the shelter's first update.
pub fn State.updated_on(self, shelter: Int) -> time.Date? {
  if shelter == no_shelter.id and not @updates.has(shelter) { return @earlier_update }
  @updates.get(shelter)
}

// What an update would share of this report, or none if that shelter has no such report. The copy
// has no owner, and is private so that only the totals can look inside it.
pub fn State.shared_copy(self, key: SharingKey) -> Private<Attempt>? {
  report = inside(try @reports.get(key.1))
  if report.shelter == key.0 { Private("", report.attempt()) } else { none }
}

// Until the first update, every report is waiting, unless it was saved by a release that had no
// shared totals.
pub fn State.predates_sharing(self) -> Bool {
  @earlier_update is none and @updates.size() == 0 and @waiting.size() == 0 and @reports.size() > 0
}

// Whether the shelter's next update would bring this report's shared copy up to date, and whether
// the report counts toward that update exactly if it's a new one of that shelter's.
pub fn State.is_tracked(self, key: SharingKey) -> Bool {
  current = @shared_copy(key)
  (@changed.has(key) or @shared.get(key) == current)
    and @waiting.has(key) == (current is not none and not @shared.has(key))
}

pub spec fn State.all_are_tracked(self) -> Bool {
  every key: SharingKey { @is_tracked(key) }
}

// Whether `rule` is true of each shelter whose shared totals or day have changed since `before`.
fn State.all_updated(self, before: State, rule: fn(Int) -> Bool) -> Bool {
  @shared.all_changes(before.shared, (key, _, _) => rule(key.0))
    and @updates.all_changes(before.updates, (shelter, _, _) => rule(shelter))
    and (@earlier_update == before.earlier_update or rule(no_shelter.id))
}

// Whether each report, and each shared copy, is at just one of `shelter_ids`.
pub spec fn State.all_have_shelters(self) -> Bool {
  @shelters.row(no_shelter.id) is none
    and (every id: Text {
      @reports.row(id) is not some(stored) or @has_shelter(inside(stored).shelter)
    })
    and every key: SharingKey { @shared.row(key) is none or @has_shelter(key.0) }
}

pub proof fn a_new_network_is_tracked() { claim State {}.all_are_tracked() }
pub proof fn a_new_network_has_shelters() { claim State {}.all_have_shelters() }

pub const database = saved_state.Database<State>.new()

// Users sign in with an email address that they've shown is theirs. Their session is in a cookie.
pub const store_options: saved_state.Options = saved_state.Options {
  members: members.Options {
    token_transport: :cookie,
    names: :confirmed_emails,
    // So that a coordinator who leaves can be removed by another.
    top_role: Role.coordinator.rank(),
  },
}

pub State is saved_state.Stored {
  keeps_members = true
  keeps_jobs = true
  staff_role = Role.coordinator.rank()  // The lowest rank for an export that takes `Staff`.

  // This runs after every change, whichever mutation or job made it. If a rule is broken, nothing
  // is saved. The mutations make the same checks first, on purpose, so as to refuse in their own
  // words. Each `proved require` has `stet prove` show that no mutation breaks that rule.
  fn rules(before: State, after: State, edit tx: saved_state.Tx) {
    // A new table won't compile until it's listed here, so that its rules aren't forgotten.
    State {
      names: _,
      senders: _,
      obstacles: _,
      shelters: _,
      managers: _,
      reports: _,
      shared: _,
      updates: _,
      earlier_update: _,
      changed: _,
      waiting: _,
    } = after

    rules_for_names(before, after, edit tx)
    rules_for_invitations(before, after, edit tx)
    rules_for_lists(before, after, edit tx)
    rules_for_reports(before, after, edit tx)
    rules_for_updates(before, after, edit tx)

    // The proofs about totals rest on these. Keep a `proved require` here, since only a function
    // that has one of its own passes on those of the functions above to each mutation.
    if not tx.skips_proof {
      proved require if before.all_are_tracked() { after.all_are_tracked() }
      proved require if before.all_have_shelters() { after.all_have_shelters() }
    }
  }

  // A release also tests this on the rows that it starts with. No obstacle or shelter is ever
  // deleted, so only a change to a report could break it.
  fn invariants(before: State, after: State, edit checks: saved_state.Checks) {
    State { obstacles, shelters, reports, shared, .. } = after
    are_listed = reports.all_new_values(
      before.reports,
      report => inside(report).obstacles,
      ids => ids.all(id => id == something_else.id or obstacles.has(id)),
    )
    kept_are_listed = checks.keeps_rule("a report's obstacles are on the list", are_listed)
    proved require kept_are_listed

    has_shelter = reports.all_changes(before.reports, (_, was, now) => {
      now is not some(saved)
        or after.has_shelter(inside(saved).shelter)
        or (was is some(earlier) and inside(earlier).shelter == inside(saved).shelter)
    })

    kept_has_shelter = checks.keeps_rule("a report's shelter is on the list", has_shelter)
    proved require kept_has_shelter

    // This repeats on purpose that no shelter is deleted, as `rules_for_lists` has it, since a
    // start runs only the invariants.
    stay_listed = shelters.all_changes(
      before.shelters,
      (id, was, now) => now is not none and (was is not none or id != no_shelter.id),
    ) and shared.all_changes(before.shared, (key, _, _) => after.has_shelter(key.0))
    kept_stay_listed = checks.keeps_rule("all shared totals are a listed shelter's", stay_listed)
    proved require kept_stay_listed
  }
}

// ## Each subject's rules

// This doesn't ask access.stet, or a mistake there would change the rules along with the code.
fn is_coordinator(tx: saved_state.Tx) -> Bool { tx.role >= Role.coordinator.rank() }

fn rules_for_names(before: State, after: State, edit tx: saved_state.Tx) {
  State { names, .. } = after
  only_own_name = names.all_changes(before.names, (member_id, _, _) => member_id == tx.user_id)
  kept_only_own_name = tx.keeps_rule(
    "only a coordinator sets someone else's name",
    only_own_name or is_coordinator(tx),
  )
  proved require kept_only_own_name
}

fn rules_for_invitations(before: State, after: State, edit tx: saved_state.Tx) {
  State { names, senders, .. } = after
  has_sender = names.all_changes(before.names, (id, _, _) => {
    tx.members.get(id)?.invited != true or senders.has(id)
  })
    and senders.all_changes(before.senders, (id, _, now) => match now {
      some(sender) => sender == tx.user_id and is_coordinator(tx)
      none => tx.members.get(id)?.invited != true
    })

  tx.guard_rule("an invitation's sender is on record for as long as it waits", has_sender)

  // Nobody else can disable a coordinator or take their role, so other changes skip this walk.
  senders_remain = not is_coordinator(tx) or senders.all().values().all(id => {
    tx.members.get(id) is some(sender)
      and not sender.disabled
      and sender.role >= Role.coordinator.rank()
  })

  tx.guard_rule("an invitation's sender is still an enabled coordinator", senders_remain)
}

// The obstacles, the shelters, and who manages each.
fn rules_for_lists(before: State, after: State, edit tx: saved_state.Tx) {
  State { obstacles, shelters, managers, .. } = after
  by_coordinator = obstacles.all_changes(before.obstacles, (_, _, _) => is_coordinator(tx))
  kept_by_coordinator = tx.keeps_rule("only a coordinator changes the obstacles", by_coordinator)
  proved require kept_by_coordinator

  none_deleted = obstacles.all_changes(before.obstacles, (_, _, now) => now is not none)
  kept_none_deleted = tx.keeps_rule("an obstacle is never deleted", none_deleted)
  proved require kept_none_deleted

  shelters_stay =
    shelters.all_changes(before.shelters, (_, _, now) => is_coordinator(tx) and now is not none)
  kept_shelters_stay =
    tx.keeps_rule("only a coordinator changes a shelter, and none is deleted", shelters_stay)
  proved require kept_shelters_stay

  are_given = managers.all_changes(before.managers, (_, _, now) => {
    is_coordinator(tx) and (now is not some(id) or shelters.has(id))
  })

  kept_are_given =
    tx.keeps_rule("only a coordinator gives a manager a shelter, from the list", are_given)
  proved require kept_are_given
}

// `invariants` adds that a report's obstacles and its shelter are listed.
fn rules_for_reports(before: State, after: State, edit tx: saved_state.Tx) {
  State { shelters, reports, .. } = after
  only_authors_write = reports.all_changes(before.reports, (_, was, now) => match (was, now) {
    (none, some(filed)) => filed.owner == tx.user_id and tx.role != Role.manager.rank()
    (some(earlier), some(corrected)) =>
      earlier.owner == tx.user_id and corrected.owner == tx.user_id
    (some(deleted), none) => deleted.owner == tx.user_id or is_coordinator(tx)
    (none, none) => true
  })

  kept_only_authors_write = tx.keeps_rule(
    "only its author writes a report, and only they or a coordinator delete it",
    only_authors_write,
  )
  proved require kept_only_authors_write

  not_in_future = reports.all_new_values(
    before.reports,
    report => inside(report).date,
    date => date <= latest_today(tx.now),
  )
  kept_not_in_future = tx.keeps_rule("no report is dated in the future", not_in_future)
  proved require kept_not_in_future

  stay_put = reports.all_changes(before.reports, (_, was, now) => match (was, now) {
    (none, some(filed)) => inside(filed).shelter == no_shelter.id
      or shelters.get(inside(filed).shelter)?.is_closed != true
    (some(earlier), some(corrected)) => inside(earlier).shelter == inside(corrected).shelter
    (_, none) => true
  })

  kept_stay_put = tx.keeps_rule("a report isn't filed for a closed shelter, or moved", stay_put)
  proved require kept_stay_put
}

// When the shared totals may move, and what they then take in.
fn rules_for_updates(before: State, after: State, edit tx: saved_state.Tx) {
  State { reports, shared, changed, waiting, .. } = after
  are_tracked = reports.all_changes(before.reports, (id, was, now) => {
    (was is not some(earlier) or after.is_tracked((inside(earlier).shelter, id)))
      and (now is not some(later) or after.is_tracked((inside(later).shelter, id)))
  })
    and shared.all_changes(before.shared, (key, _, _) => after.is_tracked(key))
    and changed.all_changes(before.changed, (key, _, _) => after.is_tracked(key))
    and waiting.all_changes(before.waiting, (key, _, _) => after.is_tracked(key))
  tx.guard_rule("each change to a report is kept for the next update", are_tracked)

  is_whole = after.all_updated(before, shelter => {
    changed.count_under(shelter) == 0 and after.updated_on(shelter) == time.date(tx.now)
  })

  kept_is_whole =
    tx.keeps_rule("an update takes in every change at its shelter, and is dated", is_whole)
  proved require kept_is_whole

  // The 10 is written out on purpose. This rule checks sharing.stet, and if it read
  // `reports_per_update` from there, one slip would change both.
  filed_count = reports.size() - before.reports.size()
  has_enough = after.all_updated(before, shelter => {
    filed_count > 0
      and before.waiting.count_under(shelter) + filed_count >= 10
      and reports.all_changes(
        before.reports,
        (_, _, now) => now is some(filed) and inside(filed).shelter == shelter,
      )
  })

  // A coordinator who files, corrects or deletes a report isn't asking for an update.
  is_asked_for = (is_coordinator(tx) or before.predates_sharing())
    and reports.all_changes(before.reports, (_, _, _) => false)
  kept_has_enough = tx.keeps_rule(
    "only its own tenth new report updates a shelter, unless a coordinator asks",
    has_enough or is_asked_for,
  )
  proved require kept_has_enough
}
