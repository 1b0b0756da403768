// Who may do what. The service is for one lab, so every member may see every link, disk and
// booking.
import server/http { Staff }
import server/members
import server/saved_state { Tx }
import ./booking { Booking }
import ./state { Invitee, State }

// `rank` is the number that's stored with a member. A role includes those below it.
pub table Role | rank: Int {
  crew         | 0
  engineer     | 1
  admin        | 2
}

pub fn is_engineer(rank: Int) -> Bool { rank >= Role.engineer.rank }

// Whoever invited someone has seen the code, and could use it. So it may only lead to a role that
// they could still give.
pub fn may_join_as(tx: Tx, invitee: Invitee, rank: Int) -> Bool {
  inviter = tx.members.get(invitee.invited_by) else return false
  is_engineer(inviter.role) and rank <= inviter.role
}

// What lets an engineer invite the member `id` again, remove them or give them the role `rank`.
// That takes a higher role than theirs, except for their inviter, who has to be able to stop a code
// that has leaked.
pub fn permission_over(
  state: State,
  tx: Tx,
  engineer: Staff<Text>,
  id: Str?,
  rank: Int = Role.crew.rank,
) -> members.Permission {
  // This permission would cover any member and any role.
  claim before members.allowed_by_app() {
    id is some(invited)
      and state.invitees.row(invited)?.invited_by == tx.user_id
      and tx.role > Role.crew.rank
      and tx.role >= rank
  }

  is_inviter = id is some(invited) and state.invitees.get(invited)?.invited_by == tx.user_id
  if is_inviter and is_engineer(tx.role) and rank <= tx.role {
    members.allowed_by_app()
  } else {
    members.as_staff(engineer)
  }
}

pub fn may_cancel(tx: Tx, booking: Booking) -> Bool {
  // The route and the rule both call this, so only this claim would notice a slip in it.
  claim result == (tx.user_id == booking.reserved.owner or tx.role > Role.crew.rank)

  booking.reserved.owner == tx.user_id or is_engineer(tx.role)
}
