// Each account has one role, which is saved as its rank (`user.role`). A manager can't do all that
// a worker can, so access.stet says what each role may do. An export that takes `Staff` in place of
// `User` refuses everyone but a coordinator.
pub type Role = worker | manager | coordinator

// The gap is for roles that are added later, since a saved rank can't change its meaning.
pub table Role.rank(self) -> Int {
  :worker      => 0
  :manager     => 1
  :coordinator => 5
}

pub fn with_rank(rank: Int) -> Role {
  if rank >= Role.coordinator.rank() { return :coordinator }
  if rank >= Role.manager.rank() { :manager } else { :worker }
}

test "a role is read back from its rank" (role: Role) { expect with_rank(role.rank()) == role }
