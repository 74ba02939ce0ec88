// The network's list of shelters. Everyone reads it, and only a coordinator changes it.
import calls { Edit }
import unicode
import server/backend { Staff, User }
import ../share/shelter { Scope, Shelter, ShelterName, no_shelter, whole_network }
import ./access
import ./spelling { as_read }
import ./state { SavedShelter, State }

// Every listed shelter, even if it's closed.
pub fn by_name(db: State) -> List<Shelter> {
  db.shelters.all()
    .to_list()
    .sorted_by(((_, saved)) => unicode.name_key(saved.name))
    .map(((id, saved)) => Shelter { id, name: saved.name, is_closed: saved.is_closed })
}

export query list(_user: User, db: State) -> List<Shelter> { by_name(db) }

// The same list, for the screen that's refused to anyone but a coordinator.
export query to_keep(_: Staff, db: State) -> List<Shelter> { by_name(db) }

// Those whose totals the user can choose, besides the whole network's.
export query choices(user: User, db: State) -> List<Shelter> {
  if db.shelters.size() == 0 { return [] }
  caller = access.reader(user)
  (by_name(db) + [no_shelter]).filter(it => caller.may_see_totals(db, :shelter(it.id)))
}

export mutation add(_: Staff, edit db: State, name: ShelterName) {
  // None is ever deleted, so the next number is a new id.
  id = db.shelters.size() + 1
  check_name_is_free(db, id, name)
  db.shelters.insert(id, SavedShelter { name: unicode.trim(name) })
}

export mutation rename(
  _: Staff,
  edit db: State,
  id: Int,
  change: Edit<ShelterName>,
) -> ShelterName {
  saved = find(db, id)

  // allow(slow-guard): A name has at most 100 characters.
  name: ShelterName = unicode.trim(change.over(saved.name))
  check_name_is_free(db, id, name)
  db.shelters.put(id, SavedShelter { ..saved, name })
  name
}

export mutation set_closed(_: Staff, edit db: State, id: Int, is_closed: Bool) {
  db.shelters.put(id, SavedShelter { ..find(db, id), is_closed })
}

pub const not_listed: Literal = "That shelter isn't on the list."

pub fn find(db: State, id: Int) -> SavedShelter {
  db.shelters.get(id) else fail calls.not_found(not_listed)
}

pub fn check_exists(db: State, scope: Scope) {
  if scope is :shelter(id) and id != no_shelter.id { _ = find(db, id) }
}

fn check_name_is_free(db: State, id: Int, name: Str) {
  wanted = as_read(name)
  if wanted.is_empty() {
    fail calls.invalid("Enter a name of up to 100 characters.", field: "name")
  }

  if wanted == as_read(no_shelter.name) or wanted == as_read(whole_network) {
    fail calls.invalid("That's already one of the choices.", field: "name")
  }

  if by_name(db).any(it => it.id != id and as_read(it.name) == wanted) {
    fail calls.invalid("There's already a shelter with that name.", field: "name")
  }
}
