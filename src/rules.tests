// These tests break each rule on purpose. The routes never do, so nothing else would notice if a
// rule were weakened or removed.
import ./access { Role }
import ./state { Link, StagingDisk }

const fiber = Link { from: "set", to: "lab", capacity: 10 }
const raid = StagingDisk { capacity: 100, backup_speed: 10 }

fn lab() -> State {
  var state = State {}
  state.links.put("fiber", fiber)
  state.disks.put("lab", raid)
  state
}

// Returns whether the rules let Bo, in this role, make this edit to `lab()`.
fn is_allowed(role: Role, make_edit: fn(edit State)) -> Bool {
  before = lab()
  var after = copy before, tx = saved_state.fake_tx("bo", Moment.epoch(), role.rank)
  make_edit(edit after)
  saved_state.run_rules(before, after, edit tx)
  tx.broken_rule is none
}

test "only an engineer changes a link" {
  expect is_allowed(:engineer, state => state.links.put("spare", fiber))
  expect not is_allowed(:crew, state => state.links.put("spare", fiber))
}

test "a lab has at most 200 links" {
  expect is_allowed(:engineer, state => for i in 1..200 { state.links.put("{i}", fiber) })
  expect not is_allowed(:engineer, state => for i in 1..201 { state.links.put("{i}", fiber) })
}

test "only an engineer changes a disk" {
  expect is_allowed(:engineer, state => state.disks.put("vault", raid))
  expect not is_allowed(:crew, state => state.disks.put("vault", raid))
}

test "a lab has at most 200 disks" {
  expect is_allowed(:engineer, state => for i in 1..200 { state.disks.put("{i}", raid) })
  expect not is_allowed(:engineer, state => for i in 1..201 { state.disks.put("{i}", raid) })
}
