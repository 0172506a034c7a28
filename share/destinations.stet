// Where things go that nobody has claimed.

pub table Destination | label: Str {
  police              | "Police"
  donated             | "Donated"
  destroyed           | "Destroyed"
}

pub type Reference = Text where it.char_count() <= 100, "Keep the reference to 100 characters."

// What a clerk chooses. `reference` may be empty.
pub data Dispatch { destination: Destination, reference: Reference = "" }
