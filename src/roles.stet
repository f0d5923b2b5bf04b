// Each account has one role, which is saved as its rank (`user.role`). An export that takes `Staff`
// in place of `User` refuses everyone but directors. Heading a department isn't a role: each
// department says who its head is.
pub table Role | label: Str {
  member       | "Member"
  director     | "Finance director"
}

// The gap is for roles that are added later, since a saved rank can't change its meaning.
pub table Role.rank(self) -> Int {
  :member   => 0
  :director => 5
}

pub fn is_director(rank: Int) -> Bool { rank >= Role.director.rank() }

claim every role: Role { is_director(role.rank()) == (role is :director) }

pub fn with_rank(rank: Int) -> Role {
  if is_director(rank) { :director } else { :member }
}
