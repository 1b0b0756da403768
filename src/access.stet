// Who may do what. The service is for one lab, so every member may see every link, disk and
// booking.
import server/saved_state { Tx }
import ./booking { Booking }
import ./state { Invitee }

// `rank` is the number that's stored with a member. A role includes those below it.
pub table Role | rank: Int {
  crew         | 0
  engineer     | 1
  admin        | 2
}

pub fn is_engineer(rank: Int) -> Bool { rank >= Role.engineer.rank }

// Whoever invited someone has seen the code, and could use it. So it may only lead to a role that
// they could still give.
pub fn may_join_as(tx: Tx, invitee: Invitee, rank: Int) -> Bool {
  inviter = tx.members.get(invitee.invited_by) else return false
  is_engineer(inviter.role) and rank <= inviter.role
}

pub fn may_cancel(tx: Tx, booking: Booking) -> Bool {
  // The route and the rule both call this, so only this claim would notice a slip in it.
  claim result == (tx.user_id == booking.reserved.owner or tx.role > Role.crew.rank)

  booking.reserved.owner == tx.user_id or is_engineer(tx.role)
}
