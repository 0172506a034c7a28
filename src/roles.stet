// Each account has one role, which is saved as its rank (`user.role`). Each role may do what the
// one below it may, apart from filing claims of its own. An export that takes `Staff` in place of
// `User` refuses travelers.

pub type Role = traveler | officer | clerk | admin

// The gap is for roles that are added later, since a saved rank can't change its meaning.
pub table Role.rank(self) -> Int {
  :traveler => 0
  :officer  => 1
  :clerk    => 2
  :admin    => 5
}

pub fn with_rank(rank: Int) -> Role {
  Role.all.filter(role => role.rank() <= rank).max_by(role => role.rank()) else :traveler
}
