// The ways that the screens show shelters.
import ../../share/shelter { Shelter }

// For a select that's tied to a shelter's id.
pub view ShelterOptions(shelters: List<Shelter>) {
  for shown in shelters {
    <option value={shown.id}>{label_of(shown)}</option>
  }
}

pub fn label_of(shown: Shelter) -> Text {
  if shown.is_closed { "{shown.name} (closed)" } else { shown.name }
}
