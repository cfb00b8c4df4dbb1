// Each account has one role, which is saved as its rank (`user.role`). An export that takes `Staff`
// in place of `User` refuses anyone whose rank is below a caseworker's.

pub type Role = applicant | caseworker | admin

// Each account saves its rank, so these numbers can never change.
pub table Role.rank(self) -> Int {
  :applicant  => 0
  :caseworker => 1
  :admin      => 5
}

pub fn with_rank(rank: Int) -> Role {
  Role.all.filter(role => role.rank() <= rank).max_by(role => role.rank()) else :applicant
}
