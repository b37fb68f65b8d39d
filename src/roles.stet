// Each account has one role, which is saved as its rank. Being an editor isn't a role, since it's
// tied to a department. An export that takes the library's `Staff` refuses all but admins.

pub type Role = member | admin

// The gap is for later roles, since a saved rank can't change its meaning.
pub table Role.rank(self) -> Int {
  :member => 0
  :admin  => 5
}

pub fn is_admin(rank: Int) -> Bool { rank >= Role.admin.rank() }
