// The ways that the screens show shelters.
import ../../share/shelter { Scope, Shelter, whole_network }

// For a select that's tied to a shelter's id.
pub view ShelterOptions(shelters: List<Shelter>) {
  for shown in shelters {
    <option value={shown.id}>{label_of(shown)}</option>
  }
}

pub fn label_of(shown: Shelter) -> Text {
  if shown.is_closed { "{shown.name} (closed)" } else { shown.name }
}

// Someone who has only the whole network gets no choice.
pub view ScopeChoice(choices: List<Shelter>, chosen: Scope, on.change: Scope) {
  if not choices.is_empty() {
    <label class="scope">
      "Totals for"
      <select value={chosen} on.change={on.change(value)}>
        <option value="{Scope.network}">{whole_network}</option>
        <ShelterOptions shelters={choices}/>
      </select>
    </label>
  }
}

// Says whose totals a figure is from, since the choice may have scrolled out of view.
pub view ScopeTitle(title: Text?) {
  if title is some(name) { <small class="scope-title">{name}</small> }
}
