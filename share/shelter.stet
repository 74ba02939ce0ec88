// A shelter, as the server lists it and the page shows it.
import unicode

// A form shows the message that follows the `where`.
pub type ShelterName = Text
  where not unicode.trim(it).is_empty() and it.char_count() <= 100,
    "Enter a name of up to 100 characters."

// A closed shelter takes no new reports, but keeps its totals and its managers.
pub data Shelter { key id: Int, name: ShelterName, is_closed: Bool = false }

// Stands for a placement that failed at none of the listed shelters. It has totals and updates of
// its own, is always open, and has no managers.
pub const no_shelter: Shelter = Shelter { id: 0, name: "No particular shelter" }

pub const whole_network = "Whole network"

// A shelter that has only just been added may not be in the page's list yet.
pub fn name_of(listed: [Shelter], id: Int?) -> Text {
  if id == no_shelter.id { return no_shelter.name }
  listed.first_where(it => it.id == id)?.name else ""
}

// What some totals cover. An address has it as "all" or a shelter's id.
pub type Scope = network | shelter(Int)

pub fn Scope.covers(self, shelter_id: Int) -> Bool {
  claim result == (self == :network or self == :shelter(shelter_id))

  self is not :shelter(id) or id == shelter_id
}

pub Scope is Shown {
  fn text(self) -> Text {
    if self is :shelter(id) { "{id}" } else { "all" }
  }
}

pub Scope is FromText {
  fn read(text: Str) -> Scope? {
    if text == "all" { Scope.network } else { Scope.shelter(try text.to_int()) }
  }
}

// Returns none until a shelter is listed, since there's then only one set of totals.
pub fn Scope.title(self, listed: [Shelter]) -> Text? {
  if listed.is_empty() { return none }
  if self is :shelter(id) { name_of(listed, id) } else { Text(whole_network) }
}
