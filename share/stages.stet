// How far a claim has come.

pub table Stage | label: Str         | tone: Literal | is_open: Bool {
  searching     | "Searching"        | "primary"     | true
  ready         | "Ready to collect" | "warning"     | true
  part_returned | "Partly returned"  | "primary"     | true
  completed     | "All returned"     | "success"     | false
  closed        | "Closed"           | "neutral"     | false
  withdrawn     | "Withdrawn"        | "neutral"     | false
}

// Whether someone has ended the claim. One that's completed can still be given a companion.
pub fn Stage.is_ended(self) -> Bool { self is :closed | :withdrawn }
