// Each account has one role, which is saved as its rank (`user.role`). An export that takes `Staff`
// in place of `User` refuses anyone but an instructor.

// Everyone who signs up waits for an instructor to let them into the class.
pub type Role = waiting | student | instructor

// The gap is for roles that are added later, since a saved rank can't change its meaning.
pub table Role.rank(self) -> Int {
  :waiting    => 0
  :student    => 1
  :instructor => 5
}

pub fn with_rank(rank: Int) -> Role {
  if rank >= Role.instructor.rank() { return :instructor }
  if rank >= Role.student.rank() { :student } else { :waiting }
}
