// An obstacle to getting a bed, as the server saves it and the page shows it.
import unicode

// A form shows the message that follows each `where`.
pub type ObstacleName = Text
  where not unicode.trim(it).is_empty() and it.char_count() <= 40,
    "Enter a name of up to 40 characters."

pub type Hint = Text where it.char_count() <= 160, "Keep the hint to 160 characters."

// The picture that helps a worker to find an obstacle at a glance.
pub type Symbol =
  | barrier
  | paw
  | clock
  | wheelchair
  | heart
  | id_card
  | bottle
  | luggage
  | child
  | bus
  | pill
  | speech
  | shield
  | bed
  | money
  | person

// What the coordinator says about an obstacle. The hint tells workers when it applies.
pub data Wording { name: ObstacleName, hint: Hint = "", symbol: Symbol = :barrier }

// A retired obstacle is no longer offered to workers, but stays in the reports that have it.
pub data Obstacle { key id: Int, wording: Wording, is_retired: Bool = false }

// Stands for any obstacle that isn't on the list. It's always on the form, and it can't be removed,
// so an attempt that met an unlisted obstacle is never counted as resolved.
pub const something_else: Obstacle = Obstacle {
  id: 0,
  wording: Wording { name: "Something else", hint: "An obstacle that isn't on this list." },
}

// The obstacles that have these ids, in the list's order.
pub fn with_ids(listed: [Obstacle], ids: [Int]) -> List<Obstacle> {
  claim every it in result { ids.has(it.id) }
  claim every it in listed + [something_else] {
    if ids.has(it.id) { result.has(it) }
  }

  var found = listed.filter(it => ids.has(it.id))
  if ids.has(something_else.id) { found.push(something_else) }
  found
}
