// The rules that every change has to pass, whichever route made it. If one is broken, nothing is
// saved. A rule with a message is a refusal, which the caller gets as a 409. The others only fail
// if a route has a bug.
import server/saved_state { Tx }
import ./access
import ./state { State }

pub fn guard_change(before: State, after: State, edit tx: Tx) {
  // A new table won't compile until it's listed here.
  State { links: _, disks: _, bookings: _ } = after
  guard_links(before, after, edit tx)
  guard_disks(before, after, edit tx)
}

fn guard_links(before: State, after: State, edit tx: Tx) {
  by_engineer = after.links.all_changes(before.links, (_, _, _) => access.is_engineer(tx.role))
  tx.guard_rule("only an engineer changes a link", by_engineer)

  tx.guard_rule(
    "the quota of links",
    after.links.size() <= 200,
    message: "A lab can have at most 200 links.",
  )
}

fn guard_disks(before: State, after: State, edit tx: Tx) {
  by_engineer = after.disks.all_changes(before.disks, (_, _, _) => access.is_engineer(tx.role))
  tx.guard_rule("only an engineer changes a disk", by_engineer)

  tx.guard_rule(
    "the quota of disks",
    after.disks.size() <= 200,
    message: "A lab can have at most 200 disks.",
  )
}
