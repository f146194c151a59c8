// Each account has one role, which is saved as its rank (`user.role`). A role may do all that the
// ones below it may, since a school's officials often coach too.

pub type Role = coach | official | admin

// The gap is for roles that are added later, since a saved rank can't change its meaning.
pub table Role.rank(self) -> Int {
  :coach    => 0
  :official => 1
  :admin    => 5
}

// Other claims take an official to be anyone whose rank is 1 or more.
claim every role: Role { (role.rank() >= 1) == (role is :official | :admin) }

pub fn with_rank(rank: Int) -> Role {
  Role.all.filter(role => role.rank() <= rank).max_by(role => role.rank()) else :coach
}

pub fn is_official(rank: Int) -> Bool { rank >= Role.official.rank() }
