// The islands that the airline serves.

// They run from west to east, which is also their alphabetical order.
pub table Island | title: Str {
  avoa           | "Avoa"
  brill          | "Brill"
  cawdy          | "Cawdy"
  dunna          | "Dunna"
  eskay          | "Eskay"
  fenn           | "Fenn"
  gullo          | "Gullo"
  hask           | "Hask"
}

pub fn Island.distance_to(self, other: Island) -> Int { (Int(self) - Int(other)).abs() }

// The digit that picks it.
pub fn Island.number(self) -> Int { Int(self) + 1 }
