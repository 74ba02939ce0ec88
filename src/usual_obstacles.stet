// The obstacles that a coordinator can start with, and then reword or retire.
import ../share/obstacle { Wording }

pub const all: List<Wording> = [
  Wording { name: "Pets", hint: "An animal couldn't come too.", symbol: :paw },
  Wording { name: "Curfew", hint: "They couldn't be in before the doors close.", symbol: :clock },
  Wording {
    name: "Stairs",
    hint: "The bed couldn't be reached without steps.",
    symbol: :wheelchair,
  },
  Wording { name: "Couples separated", hint: "Partners couldn't stay together.", symbol: :heart },
  Wording { name: "ID required", hint: "They didn't have the papers asked for.", symbol: :id_card },
  Wording { name: "Sobriety rule", hint: "They had to be sober to come in.", symbol: :bottle },
  Wording { name: "Belongings", hint: "There was nowhere to keep their things.", symbol: :luggage },
  Wording { name: "Children", hint: "A child couldn't stay with them.", symbol: :child },
  Wording { name: "Transport", hint: "They had no way to get there.", symbol: :bus },
]
