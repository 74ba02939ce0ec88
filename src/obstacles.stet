// The network's list of obstacles. Everyone reads it, and only a coordinator changes it.
import calls
import unicode
import server/backend { Staff, User }
import ../share/obstacle { Obstacle, ObstacleName, Wording }
import ./state { SavedObstacle, State }

export query list(_user: User, db: State) -> List<Obstacle> {
  db.obstacles.all().map(row => Obstacle { id: row.key(), wording: row.value().wording })
}

export mutation add(_: Staff, edit db: State, wording: Wording) {
  id = db.obstacles.size() + 1  // None is ever deleted, so this id is new.
  check_name_is_free(db, id, wording.name)
  db.obstacles.insert(id, SavedObstacle { wording: trimmed(wording) })
}

// Two obstacles with one name would split the attempts that belong together.
fn check_name_is_free(db: State, id: Int, name: Str) {
  if db.obstacles.find(it => it.name, unicode.name_key(name)) is some((other_id, _))
      and other_id != id {
    fail calls.invalid("There's already an obstacle with that name.", field: "name")
  }
}

fn trimmed(wording: Wording) -> Wording {
  Wording { ..wording, name: unicode.trim(wording.name), hint: unicode.trim(wording.hint) }
}
