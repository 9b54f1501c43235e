import unicode
import ./habits { Habit, Habits }

// `kept` is a habit that they change only when the contest's rules leave them no other.
pub data Keeper { name: Text, habits: Habits, kept: Habit? = none }

// From left to right.
pub const rivals: List<Keeper> = [
  Keeper { name: "Bahram", habits: Habits { layer: 15, rest: 90, wall: 2, bed: :clay } },
  Keeper { name: "Shirin", habits: Habits { layer: 1, rest: 0, wall: 4, bed: :clay } },
  Keeper { name: "Kaveh", habits: Habits { layer: 5, rest: 240, wall: 6, bed: :clay } },
  Keeper { name: "Golnar", habits: Habits { layer: 2, rest: 120, wall: 1, bed: :straw } },
]

// What a reader sees of a name. One that's pasted can bring odd spaces and invisible marks along.
pub fn as_seen(name: Str) -> Text {
  var seen = ""
  for letter in name.chars {
    if not unicode.is_default_ignorable(letter) { seen.push_char(letter) }
  }

  unicode.trim(seen)
}

// A name that looks like a rival's is that rival's. Any other keeps its marks, which it may need.
pub fn name_from(typed: Str) -> Text {
  seen = as_seen(typed)
  if rivals.any(rival => rival.name == seen) { seen } else { unicode.trim(typed) }
}

// The rivals, with the user's keeper in the pool of the one who has that name, or else in the last.
pub fn lineup_with(entrant: Keeper) -> List<Keeper> {
  claim result.size == 4 and result.has(entrant)
  claim result.count(keeper => keeper.name == entrant.name) == 1

  var keepers = copy rivals
  at = keepers.find_where(rival => rival.name == entrant.name) else keepers.size - 1
  keepers[at] = entrant
  keepers
}
