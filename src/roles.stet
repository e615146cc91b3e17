// Each account has one role, which is saved as its rank (`user.role`). Volunteers and directors are
// the staff, so an export that takes `Staff` in place of `User` refuses students.

pub type Role = student | volunteer | director

// The gap is for roles that are added later, since a saved rank can't change its meaning.
pub table Role.rank(self) -> Int {
  :student   => 0
  :volunteer => 1
  :director  => 5
}

pub fn with_rank(rank: Int) -> Role {
  Role.all.filter(role => role.rank() <= rank).max_by(role => role.rank()) else :student
}
