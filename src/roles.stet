// Each account has one role, which is saved as its rank (`user.role`). A higher rank doesn't
// include a lower one, so access.stet says what each role may do.

// Everyone who joins is a newcomer, until a manager gives them another role.
pub table Role | title: Str {
  newcomer     | "Newcomer"
  carrier      | "Carrier"
  guard        | "Guard"
  manager      | "Manager"
}

// The gap is for later roles, since a saved rank can't change its meaning.
pub table Role.rank(self) -> Int {
  :newcomer => 0
  :carrier  => 1
  :guard    => 2
  :manager  => 5
}

pub table with_rank(rank: Int) -> Role {
  1    => :carrier
  2    => :guard
  5    => :manager
  else => :newcomer
}

claim every role: Role { with_rank(role.rank()) == role }
