// Each account has one role, which is saved as its rank (`user.role`). A higher role doesn't
// include a lower one, so access.stet says what each may do.

// Anyone can create an account, even a buyer, so they're a newcomer until the manager lets them in.
pub type Role = newcomer | grower | grader | manager

// A saved rank can't change its meaning, so there's a gap for roles that come later.
pub table Role.rank(self) -> Int {
  :newcomer => 0
  :grower   => 1
  :grader   => 2
  :manager  => 5
}

pub table with_rank(rank: Int) -> Role {
  1    => :grower
  2    => :grader
  5    => :manager
  else => :newcomer
}

claim every role: Role { with_rank(role.rank()) == role }

// So a rank that no role has gives no rights.
claim every rank: Int {
  with_rank(rank) == :newcomer or with_rank(rank).rank() == rank
}
