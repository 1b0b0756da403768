// Tests of giving slow backups a new due time.
import json
import tasks
import server/scenarios { Reply, power_loss, start }
import ./lab { Lab, with_lab }
import ./old_data { before_postponed, with_old_data }
import ./scene {
  ask_for, at, cancel, confirm, conflict, mark_missed, member_id, moment_at, postpone, put_disk,
  put_link, request_transfer, second_of, set_clock,
}

// The disk holds 400 bytes. The scene is given the id of the crew's booking of 300, which runs from
// 0 to 30. Its backups are due at 60.
fn with_a(flexible: Bool = false, scene: fn(Lab, Text)) {
  with_lab(disk: 400, lab => {
    scene(lab, ask_for(lab.crew, 300, "set", "lab", at(0), at(100), flexible).text_at("id"))
  })
}

// Books a transfer that starts as soon as it's ready, and returns its id.
fn Lab.book(self, size: Int, ready: Int) -> Text {
  reply = request_transfer(@crew, size, ready, deadline: 400)
  expect reply.text_at("start") == at(ready)
  reply.text_at("id")
}

fn second_in(reply: Reply, path: Str) -> Int { second_of(json.decode<Moment>(reply.json_at(path))) }

// As in "0-30, due 60".
fn times(reply: Reply) -> Text {
  (from, until) = (second_in(reply, "start"), second_in(reply, "completion"))
  "{from}-{until}, due {second_in(reply, "backups_due")}"
}

fn expect_a_postponed(reply: Reply, by: Str, second: Int, due: Int) {
  expect reply.status() == 200 and reply.text_at("status") == "backing_up"
  expect times(reply) == "0-30, due {due}" and reply.int_at("times_moved") == 0
  expect reply.text_at("postponed.member") == member_id(by)
  expect second_in(reply, "postponed.at") == second
  expect reply.text_at("postponed.first_due") == at(60)
}

fn check_postponing_a_twice(lab: Lab, a: Str, admin_name: Str) {
  set_clock(40)
  before = lab.show(a)
  expect not before.contains("postponed") and not lab.history().contains("postponed")
  first = postpone(lab.engineer, a, at(90))
  expect_a_postponed(first, by: "eve", second: 40, due: 90)
  expect first.json_at("steps") == before.json_at("steps")
  expect lab.crew.get("/transfers").json_at("transfers.0.postponed") == first.json_at("postponed")

  power_loss()
  start([])
  set_clock(89)
  expect lab.show(a).body == first.body
  set_clock(90)
  expect lab.show(a).text_at("status") == "overdue"

  set_clock(95)
  again = postpone(lab.admin, a, "{moment_at(119) + 200ms}")
  expect_a_postponed(again, by: admin_name, second: 95, due: 120)
}

test "backups can be postponed again and again, and still say when they were first due"
    with scenarios {
  with_a((lab, a) => check_postponing_a_twice(lab, a, "ada"))
}

test "postponing an overdue backup clears the flags that it caused, until the new time"
    with scenarios {
  with_a((lab, a) => {
    b = lab.book(300, ready: 200)
    for (second, due) in [(70, 150), (150, 160)] {
      set_clock(second)
      expect lab.listed("overdue") == [a] and lab.listed("flagged") == [b]
      expect lab.show(b).json_at("blocked_by") == json.encode([a])

      expect postpone(lab.engineer, a, at(due)).status() == 200
      freed = lab.show(b)
      expect freed.json_at("flagged") == "false" and freed.json_at("blocked_by") == "[]"
      expect not freed.contains("postponed")
      expect lab.listed("overdue").is_empty() and lab.listed("flagged").is_empty()
    }
  })
}

test "a new request waits for the new due time" with scenarios {
  with_a((lab, a) => {
    set_clock(70)
    expect conflict(request_transfer(lab.crew, 200, ready: 80, deadline: 300)) == "no_room"
    expect postpone(lab.engineer, a, at(100)).status() == 200
    late = request_transfer(lab.crew, 200, ready: 80, deadline: 110)
    expect conflict(late) == "too_late" and late.text_at("earliest_completion") == at(120)
    expect times(request_transfer(lab.crew, 200, ready: 80, deadline: 300)) == "100-120, due 140"
  })
}

test "both copies, or a missed mark, free a postponed booking's space at once" with scenarios {
  with_a((lab, a) => {
    status = each("backed_up", "missed")
    set_clock(40)
    if status == "backed_up" {
      confirmation = confirm(lab.crew, a, "first").json_at("first_copy")
      expect postpone(lab.engineer, a, at(90)).json_at("first_copy") == confirmation
      set_clock(50)
      expect confirm(lab.crew, a, "second").status() == 200
    } else {
      expect postpone(lab.engineer, a, at(90)).status() == 200
      set_clock(50)
      expect mark_missed(lab.engineer, a).status() == 200
    }

    closed = lab.show(a)
    expect closed.text_at("status") == status and closed.text_at("postponed.first_due") == at(60)
    expect times(request_transfer(lab.crew, 200, ready: 55, deadline: 300)) == "55-75, due 95"
    for due in [120, 45] {
      expect conflict(postpone(lab.engineer, a, at(due))) == "closed"
    }

    expect lab.show(a).body == closed.body
  })
}

test "backups can be postponed from the planned completion on" with scenarios {
  with_a((lab, a) => {
    set_clock(29)
    for due in [90, 20] {
      expect conflict(postpone(lab.engineer, a, at(due))) == "too_early"
    }

    set_clock(30)
    expect postpone(lab.engineer, a, at(90)).status() == 200
  })
}

test "the rounded time has to be after both now and the present due time" with scenarios {
  with_a((lab, a) => {
    for (second, due) in [(40, 59s), (40, 59.5s), (40, 60s), (70, 65s), (70, 70s)] {
      set_clock(second)
      expect conflict(postpone(lab.engineer, a, "{moment_at(0) + due}")) == "not_later"
    }

    expect conflict(postpone(lab.engineer, a, "0000-01-01T00:00:00.5Z")) == "not_later"
    unchanged = lab.show(a)
    expect times(unchanged) == "0-30, due 60" and not unchanged.contains("postponed")
    expect times(postpone(lab.engineer, a, "2027-03-01T10:01:10.000000001Z")) == "0-30, due 71"
  })
}

test "a canceled booking is closed, even before its completion" with scenarios {
  with_a((lab, a) => {
    set_clock(10)
    expect cancel(lab.crew, a).status() == 200
    set_clock(20)
    expect conflict(postpone(lab.engineer, a, at(90))) == "closed"
  })
}

test "postponing takes an engineer, a time up to the end of 9999 and a known id" with scenarios {
  with_a((lab, a) => {
    set_clock(40)
    for id in [a, "unknown"] {
      for due in [at(90), "soon"] { expect postpone(lab.crew, id, due).status() == 403 }
      for body in ["", `{}`, `{"backups_due":null}`, `{"backups_due":90}`] {
        expect lab.engineer.post("/transfers/{id}/postpone", body).status() == 400
      }

      for bad in ["soon", "9999-12-31T23:59:59.1Z", "9999-12-31T23:59:59-01:00"] {
        expect postpone(lab.engineer, id, bad).status() == 400
      }
    }

    expect postpone(lab.engineer, "unknown", at(90)).status() == 404
    expect not lab.show(a).contains("postponed")
    last = "9999-12-31T23:59:59Z"
    expect postpone(lab.engineer, a, last).text_at("backups_due") == last
  })
}

test "a repeat gets the same reply with its key, and isn't later without one" with scenarios {
  with_a((lab, a) => {
    set_clock(40)
    keyed = lab.engineer.with_header("idempotency-key", "slow-drives")
    first = postpone(keyed, a, at(90))
    set_clock(41)
    again = postpone(keyed, a, at(90))
    expect first.status() == 200 and again.status() == 200 and again.body == first.body
    expect conflict(postpone(lab.engineer, a, at(90))) == "not_later"
  })
}

test "a moved booking is postponed by its new plan, and that isn't another move" with scenarios {
  with_a(flexible: true, (lab, a) => {
    u = request_transfer(lab.crew, 100, ready: 10, deadline: 25).text_at("id")
    expect times(lab.show(a)) == "0-40, due 70"
    set_clock(35)
    expect conflict(postpone(lab.engineer, a, at(90))) == "too_early"
    set_clock(45)
    reply = postpone(lab.engineer, a, at(90))
    expect times(reply) == "0-40, due 90" and reply.text_at("postponed.first_due") == at(70)
    expect reply.int_at("times_moved") == 1 and reply.text_at("moved_for") == u
  })
}

test "backups can't be postponed into space that another booking has reserved" with scenarios {
  with_a((lab, a) => {
    (_, b) = (lab.book(100, ready: 100), lab.book(101, ready: 200))
    set_clock(each(40, 70))
    before = lab.history().body
    for due in [201, 9000] {
      expect conflict(postpone(lab.engineer, a, at(due))) == "no_room"
    }

    expect lab.history().body == before

    expect postpone(lab.engineer, a, at(200)).status() == 200
    expect cancel(lab.engineer, b).status() == 200
    expect postpone(lab.engineer, a, at(9000)).status() == 200
  })
}

test "space that another booking reserved in the past is in the way until that booking closes"
    with scenarios {
  with_a((lab, a) => {
    b = lab.book(300, ready: 60)
    set_clock(130)
    expect lab.listed("overdue") == [a, b]
    expect conflict(postpone(lab.engineer, a, at(100))) == "not_later"
      and conflict(postpone(lab.engineer, a, at(200))) == "no_room"
    expect mark_missed(lab.engineer, b).status() == 200
    expect postpone(lab.engineer, a, at(200)).status() == 200
  })
}

test "another overdue backup doesn't stop a postponement, and is blamed for any shortage"
    with scenarios {
  with_a((lab, a) => {
    (x, b) = (lab.book(100, ready: -100), lab.book(100, ready: 200))
    set_clock(40)
    expect lab.listed("overdue") == [x] and lab.listed("flagged").is_empty()
    expect postpone(lab.engineer, a, at(300)).status() == 200
    expect lab.show(b).json_at("blocked_by") == json.encode([x])
    expect postpone(lab.engineer, x, at(200)).status() == 200
    expect lab.listed("flagged").is_empty()
  })
}

test "backups can be postponed once their link is gone, and still need their disk" with scenarios {
  with_a((lab, a) => {
    _ = lab.book(100, ready: 200)
    expect put_link(lab.admin, "radio", "truck", "lab", 10).status() == 200
    b = ask_for(lab.crew, 100, "truck", "lab", at(0), at(100)).text_at("id")
    set_clock(40)
    expect lab.admin.delete("/links/radio").status() == 204
    expect postpone(lab.engineer, b, at(90)).status() == 200
    expect mark_missed(lab.engineer, b).status() == 200

    expect postpone(lab.engineer, a, at(300)).status() == 200
    expect put_disk(lab.admin, "lab", 399, 20).status() == 409
  })
}

test "a postponed booking doesn't give way, even if the clock goes back" with scenarios {
  with_a(flexible: true, (lab, a) => {
    set_clock(40)
    postponed = postpone(lab.engineer, a, at(90))
    set_clock(-100)
    expect conflict(request_transfer(lab.crew, 100, ready: 10, deadline: 25)) == "too_late"
    set_clock(40)
    expect lab.show(a).body == postponed.body
  })
}

test "whatever fails, a postponement and a request that come at once never get the same space"
    with scenarios {
  with_a((lab, a) => {
    set_clock(40)

    // So it won't fall due, however long faults last.
    expect postpone(lab.engineer, a, at(8000)).status() == 200
    replies = simulate(() => tasks.map_index(2, i => {
      if i == 0 {
        postpone(lab.engineer, a, at(9000))
      } else {
        request_transfer(lab.crew, 200, ready: 8500)
      }
    }))

    seen = lab.show(a)
    (is_postponed, is_booked) =
      (second_in(seen, "backups_due") == 9000, lab.listed("open").size == 2)
    expect not (is_postponed and is_booked) and seen.text_at("postponed.first_due") == at(60)
    if replies[0].end is :status(200) or replies[1].end is :status(409) { expect is_postponed }
    if replies[0].end is :status(409) or replies[1].end is :status(201) { expect is_booked }
  })
}

test "of two postponements that come at once, the later time stands" with scenarios {
  with_a((lab, a) => {
    set_clock(40)
    replies = simulate(only: [], () => tasks.map_index(2, i => {
      if i == 0 { postpone(lab.engineer, a, at(900)) } else { postpone(lab.admin, a, at(1200)) }
    }))

    expect replies[0].status() == 200 or conflict(replies[0]) == "not_later"
    expect lab.show(a).body == replies[1].body and times(replies[1]) == "0-30, due 1200"
    expect replies[1].text_at("postponed.first_due") == at(60)
  })
}

test "a booking from before any could be postponed is shown as it was, and can be" with scenarios {
  with_old_data(before_postponed, (lab, replies) => {
    expect lab.show(replies[0].id).body == replies[0].body
    check_postponing_a_twice(lab, replies[0].id, "eve")
  })
}
