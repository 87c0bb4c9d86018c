// Each account has one role, which is saved as its rank (`user.role`).
import server/backend

pub type Role = staff | supervisor

// The gap is for roles that are added later, since a saved rank can't change its meaning.
pub table Role.rank(self) -> Int {
  :staff      => 0
  :supervisor => 5
}

// An export that takes this in place of a `User` refuses anyone who isn't a supervisor. The library
// calls such people staff, which in this app is the word for everyone else.
pub type Supervisor = backend.Staff

pub fn is_supervisor(rank: Int) -> Bool { rank >= Role.supervisor.rank() }

pub fn with_rank(rank: Int) -> Role {
  if is_supervisor(rank) { :supervisor } else { :staff }
}
