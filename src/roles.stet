// Each account has one role, which is saved as its rank (`user.role`). An export that takes `Staff`
// in place of `User` refuses anyone but a manager.

pub type Role = author | manager

// The gap is for roles that are added later, since a saved rank can't change its meaning.
pub table Role.rank(self) -> Int {
  :author  => 0
  :manager => 5
}

pub fn is_manager(rank: Int) -> Bool { rank >= Role.manager.rank() }

// The rules and the mutations both ask `is_manager`, so neither would notice a slip in it.
claim every role: Role { is_manager(role.rank()) == (role is :manager) }
claim not is_manager(0)  // A change that's made for nobody, as by a job, has this rank.

pub fn with_rank(rank: Int) -> Role {
  if is_manager(rank) { :manager } else { :author }
}
