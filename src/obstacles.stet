// The network's list of obstacles. Everyone reads it, and only a coordinator changes it.
import calls { Edit }
import unicode
import server/backend { Staff, User }
import ../share/obstacle { Obstacle, Wording, something_else }
import ./spelling { as_read }
import ./state { SavedObstacle, State }
import ./usual_obstacles

pub fn in_order(db: State) -> List<Obstacle> {
  // The screens name a report's obstacles from this list, so it has every one, even if it's
  // retired.
  claim every id: Int {
    result.any(it => it.id == id) == (db.obstacles.row(id) is not none)
  }

  claim every it in result {
    db.obstacles.row(it.id) is some(saved)
      and it.wording == saved.wording
      and it.is_retired == saved.is_retired
  }

  claim result.all_distinct(it => it.id)

  db.obstacles.all()
    .to_list()
    .sorted_by(((_, saved)) => saved.position)
    .map(((id, saved)) => Obstacle { id, wording: saved.wording, is_retired: saved.is_retired })
}

export query list(_user: User, db: State) -> List<Obstacle> { in_order(db) }

pub data Checklist { offered: List<Obstacle>, retired: List<Obstacle> }

export query checklist(_: Staff, db: State) -> Checklist {
  all = in_order(db)
  Checklist {
    offered: all.filter(it => not it.is_retired),
    retired: all.filter(it => it.is_retired),
  }
}

export mutation add(_: Staff, edit db: State, wording: Wording) { append(edit db, wording) }

// Gives a new network somewhere to start. It skips any name that's already taken.
export mutation add_usual(_: Staff, edit db: State) {
  for wording in usual_obstacles.all {
    if ids_named(db, wording.name).is_empty() { append(edit db, wording) }
  }
}

export mutation reword(_: Staff, edit db: State, id: Int, change: Edit<Wording>) -> Wording {
  saved = find(db, id)
  wording = trimmed(change.over(saved.wording))
  check_name_is_free(db, id, wording.name)
  db.obstacles.put(id, SavedObstacle { ..saved, wording })
  wording
}

export mutation set_retired(_: Staff, edit db: State, id: Int, is_retired: Bool) {
  db.obstacles.put(id, SavedObstacle { ..find(db, id), is_retired })
}

// Puts an obstacle just before another, or last if that's none.
export mutation move(_: Staff, edit db: State, id: Int, before: Int?) {
  listed = in_order(db).map(it => it.id)
  at = listed.find_where(other => other == before) else listed.size
  ids = listed[..at].filter(it => it != id) + [id] + listed[at..].filter(it => it != id)
  for index, moved_id in ids {
    db.obstacles.put(moved_id, SavedObstacle { ..find(db, moved_id), position: index + 1 })
  }
}

fn append(edit db: State, wording: Wording) {
  // None is ever deleted, so the next number is a new id, and is also the last position.
  next = db.obstacles.size() + 1
  check_name_is_free(db, next, wording.name)
  db.obstacles.insert(next, SavedObstacle { wording: trimmed(wording), position: next })
}

fn find(db: State, id: Int) -> SavedObstacle {
  db.obstacles.get(id) else fail calls.not_found("That obstacle isn't on the list.")
}

// The State's index of names is less strict, so that rows which it has accepted always load.
fn ids_named(db: State, name: Str) -> List<Int> {
  wanted = as_read(name)
  in_order(db).filter(it => as_read(it.wording.name) == wanted).map(it => it.id)
}

// Two obstacles with one name would split the attempts that belong together.
fn check_name_is_free(db: State, id: Int, name: Str) {
  if as_read(name).is_empty() {
    fail calls.invalid("Enter a name of up to 40 characters.", field: "name")
  }

  if as_read(name) == as_read(something_else.wording.name) {
    fail calls.invalid("The form always has that one.", field: "name")
  }

  if ids_named(db, name).any(other_id => other_id != id) {
    fail calls.invalid("There's already an obstacle with that name.", field: "name")
  }
}

fn trimmed(wording: Wording) -> Wording {
  Wording { ..wording, name: unicode.trim(wording.name), hint: unicode.trim(wording.hint) }
}
