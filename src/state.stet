// What the server saves, and the rules that it follows. Rows are held in memory, and each change is
// synced to a log on disk before the reply is sent.
import unicode
import server/members
import server/saved_state
import server/store
import ../share/obstacle { Wording }
import ./roles { Role }

// A form shows the message that follows each `where`.
pub type UserName = Text
  where not it.is_blank() and it.char_count() <= 100, "Enter a name of up to 100 characters."

// The list is shown in the order of `position`.
pub data SavedObstacle { wording: Wording, position: Int, is_retired: Bool = false }

pub data ObstacleIndexes { name: store.Index<Text> }

pub ObstacleIndexes is store.Indexes<Int, SavedObstacle> {
  fn add_keys(edit self, _id: Int, obstacle: SavedObstacle) {
    @name.add_unique(unicode.name_key(obstacle.wording.name))
  }
}

pub type State {
  // By user id. Show these to others, and not email addresses.
  pub names: store.Table<Text, UserName> = store.Table(),

  // By id, counting from 1.
  pub obstacles: store.Table<Int, SavedObstacle, store.InMemory, ObstacleIndexes> = store.Table(),
}

pub State is store.Tables

pub const database = saved_state.Database<State>.new()

// Users sign in with an email address that they've shown is theirs. Their session is in a cookie.
pub const store_options: saved_state.Options = saved_state.Options {
  members: members.Options {
    token_transport: :cookie,
    names: :confirmed_emails,
    // So that a coordinator who leaves can be removed by another.
    top_role: Role.coordinator.rank(),
  },
}

pub State is saved_state.Stored {
  keeps_members = true
  keeps_jobs = true
  staff_role = Role.coordinator.rank()  // The lowest rank for an export that takes `Staff`.

  // This runs after every change, whichever mutation, job or sign-up made it. If a rule is broken,
  // nothing is saved. Each `proved require` has `stet prove` show that no mutation breaks one.
  fn rules(before: State, after: State, edit tx: saved_state.Tx) {
    State { names, obstacles } = after
    is_coordinator = tx.role >= Role.coordinator.rank()

    only_own_name = names.all_changes(before.names, (member_id, _, _) => member_id == tx.user_id)
    tx.guard_rule("only a coordinator sets someone else's name", only_own_name or is_coordinator)

    by_coordinator = obstacles.all_changes(before.obstacles, (_, _, _) => is_coordinator)
    kept_by_coordinator = tx.keeps_rule("only a coordinator changes the obstacles", by_coordinator)
    proved require kept_by_coordinator

    none_deleted = obstacles.all_changes(before.obstacles, (_, _, now) => now is not none)
    kept_none_deleted = tx.keeps_rule("an obstacle is never deleted", none_deleted)
    proved require kept_none_deleted
  }
}
