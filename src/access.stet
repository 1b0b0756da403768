// Who may do what. The service is for one lab, so every member may see every link, disk and
// booking.

// `rank` is the number that's stored with a member. A role includes those below it.
pub table Role | rank: Int {
  crew         | 0
  engineer     | 1
  admin        | 2
}

pub fn is_engineer(rank: Int) -> Bool { rank >= Role.engineer.rank }
