// Tests of flexible bookings, which give way to footage that has an earlier deadline. `crew`
// books the footage that can wait, and `other_crew` the footage that can't.
import json { Json }
import tasks
import server/scenarios { Reply, move_clock, power_loss, start }
import ./lab { Lab, with_lab }
import ./old_data { before_flexible, with_old_data }
import ./scene {
  ask_for, at, cancel, confirm, conflict, mark_missed, moment_at, put_disk, put_link,
  request_transfer, second_of, set_clock,
}

fn id_of(reply: Reply) -> Text {
  expect reply.status() == 201
  reply.text_at("id")
}

fn Lab.book_flexible(self, size: Int, ready: Int, deadline: Int) -> Text {
  id_of(ask_for(@crew, size, "set", "lab", at(ready), at(deadline), flexible: true))
}

// A runs from 0 to 30, and its backups are due at 60.
fn Lab.book_a(self, deadline: Int = 100) -> Text {
  @book_flexible(300, ready: 0, deadline: deadline)
}

fn Lab.ask_for_u(self, size: Int = 100, deadline: Int = 25) -> Reply {
  request_transfer(@other_crew, size, ready: 10, deadline: deadline)
}

fn expect_too_late(reply: Reply, earliest: Int) {
  expect conflict(reply) == "too_late"
  expect reply.text_at("earliest_completion") == at(earliest)
}

data SeenStep { from: Moment, until: Moment, bytes_per_second: Int }
data Seen is Json { steps: List<SeenStep>, backups_due: Moment }

// As in "0-10 10-20@6, due 64". A step is at 10 bytes a second unless it says otherwise.
fn Lab.plan(self, id: Str) -> Text {
  seen = json.decode<Seen>(@show(id).body)
  steps = seen.steps.map(step => {
    speed: Text = if step.bytes_per_second == 10 { "" } else { "@{step.bytes_per_second}" }
    "{second_of(step.from)}-{second_of(step.until)}{speed}"
  })

  "{steps.join(" ")}, due {second_of(seen.backups_due)}"
}

// Returns the new booking's id.
fn expect_moved(reply: Reply, moved: List<Text>) -> Text {
  expect reply.status() == 201 and reply.json_at("moved") == json.encode(moved)
  reply.text_at("id")
}

fn Lab.expect_moves(self, id: Str, times: Int, last_for: Str) {
  expect @show(id).int_at("times_moved") == times and @show(id).text_at("moved_for") == last_for
}

// Returns U's id.
fn Lab.expect_a_gives_way(self, a: Str, reply: Reply) -> Text {
  u = expect_moved(reply, [a])
  expect @plan(u).starts_with("10-20,") and @plan(a) == "0-10 20-40, due 70"
  @expect_moves(a, 1, u)
  u
}

test "a booking shows whether it's flexible, alone and in a list" with scenarios {
  with_lab(lab => {
    choice = each(none, some(false), some(true))
    booked = ask_for(lab.crew, 300, "set", "lab", at(0), at(100), flexible: choice)
    list = lab.other_crew.get("/transfers")
    for (reply, path) in [(booked, ""), (lab.show(id_of(booked)), ""), (list, "transfers.0.")] {
      expect reply.json_at("{path}flexible") == "{choice else false}"
      expect reply.int_at("{path}times_moved") == 0 and not reply.contains("moved_for")
    }
  })
}

test "flexible is either true or false" with scenarios {
  with_lab(lab => {
    form = json.object().put("size_bytes", 300).put("source", "set").put("destination", "lab")
    body = form.put("ready", at(0)).put("deadline", at(100)).put("flexible", "yes").finish()
    for bad in [`"yes"`, `"true"`, "1", "null"] {
      refused = lab.crew.post("/transfers", body.replace(`"yes"`, bad))
      expect refused.status() == 400 and refused.text_at("field") == "flexible"
    }
  })
}

test "a booking that isn't flexible doesn't give way" with scenarios {
  with_lab(lab => {
    a = id_of(
      ask_for(lab.crew, 300, "set", "lab", at(0), at(100), flexible: each(none, some(false)))
    )
    before = lab.show(a).body
    expect_too_late(lab.ask_for_u(), 40)
    expect lab.show(a).body == before
  })
}

test "a flexible booking gives way to an earlier deadline, and then to another" with scenarios {
  with_lab(lab => {
    a = lab.book_a()
    expect lab.plan(a) == "0-30, due 60"
    keyed = lab.other_crew.with_header("idempotency-key", "u")
    first = request_transfer(keyed, 100, ready: 10, deadline: 25)
    u = lab.expect_a_gives_way(a, first)
    expect request_transfer(keyed, 100, ready: 10, deadline: 25).body == first.body
    lab.expect_moves(a, 1, u)

    v = expect_moved(request_transfer(lab.other_crew, 50, ready: 20, deadline: 30), [a])
    expect lab.plan(v) == "20-25, due 30" and lab.plan(a) == "0-10 25-45, due 75"
    lab.expect_moves(a, 2, v)
    listed = lab.other_crew.get("/transfers")
    expect listed.int_at("transfers.0.times_moved") == 2
      and listed.text_at("transfers.0.moved_for") == v
  })
}

test "a request that already fits moves nothing" with scenarios {
  with_lab(lab => {
    a = lab.book_a()
    before = lab.show(a).body
    expect lab.plan(expect_moved(lab.ask_for_u(deadline: 40), [])) == "30-40, due 50"
    expect lab.show(a).body == before
  })
}

test "a booking that's under way keeps its past and its time for backups, and follows its new plan"
    with scenarios {
  with_lab(lab => {
    a = lab.book_a()
    expect put_disk(lab.admin, "lab", 1000, 100).status() == 200
    set_clock(11)
    move_clock(500ms)  // This rounds up to 12, however long the request takes to arrive.
    u = expect_moved(lab.ask_for_u(), [a])
    expect lab.plan(u) == "12-22, due 24" and lab.plan(a) == "0-12 22-40, due 70"

    set_clock(13)
    expect cancel(lab.other_crew, u).status() == 200
    power_loss()
    start([])
    expect lab.plan(a) == "0-12 22-40, due 70"
    lab.expect_moves(a, 1, u)

    set_clock(35)
    expect lab.show(a).text_at("status") == "transferring"
    expect confirm(lab.crew, a, "first").text_at("error") == "not_arrived"
    expect mark_missed(lab.admin, a).text_at("error") == "too_early"
    for (second, status) in [(69, "backing_up"), (70, "overdue")] {
      set_clock(second)
      expect lab.show(a).text_at("status") == status
    }
  })
}

test "a request that's too late even so is offered the completion that making room would give"
    with scenarios {
  with_lab(lab => {
    a = lab.book_a()
    before = lab.history().body
    expect_too_late(lab.ask_for_u(deadline: 15), 20)
    expect lab.history().body == before
    _ = lab.expect_a_gives_way(a, lab.ask_for_u(deadline: 20))
  })
}

test "a completion isn't offered if, with that deadline, a booking in its way wouldn't be movable"
    with scenarios {
  with_lab(lab => {
    _ = lab.book_flexible(20, ready: 10, deadline: 20)
    expect_too_late(lab.ask_for_u(deadline: 15), 22)
  })
}

test "a completion before the deadline isn't offered, even if asking for it would get room made"
    with scenarios {
  with_lab(lab => {
    // B has the fiber from 10 to 12, and then C until 30. A has the spare link, and no time to
    // lose.
    b = lab.book_flexible(20, ready: 10, deadline: 25)
    c = lab.book_flexible(180, ready: 12, deadline: 100)
    expect put_link(lab.admin, "spare", "set", "lab", 10).status() == 200
    _ = lab.book_a(deadline: 30)

    // With B's deadline, the quickest way is through A. With an earlier one, it's through B.
    expect_too_late(lab.ask_for_u(deadline: 25), 40)
    _ = expect_moved(lab.ask_for_u(deadline: 20), [b, c])
  })
}

// Returns their ids. They run from 2 to 5, from 0 to 2 and 5 to 7, and from 8 to 12.
fn Lab.book_three(self) -> List<Text> {
  [(30, 2, 13), (40, 0, 7), (40, 4, 16)].map(((size, ready, by)) => @book_flexible(size, ready, by))
}

test "a request that can't make room is offered a completion after its deadline" with scenarios {
  with_lab(disk: 100, lab => {
    _ = lab.book_three()
    before = lab.history().body
    for deadline in 7..=12 {
      expect_too_late(request_transfer(lab.other_crew, 20, 1, deadline), 13)
    }

    expect lab.history().body == before
    u = expect_moved(request_transfer(lab.other_crew, 20, ready: 1, deadline: 13), [])
    expect lab.plan(u) == "7-8 12-13, due 15"
  })
}

test "an earlier deadline can make room where a later one can't, and is offered" with scenarios {
  with_lab(disk: 100, lab => {
    ids = lab.book_three()
    expect_too_late(request_transfer(lab.other_crew, 20, ready: 1, deadline: 2), 3)
    u = expect_moved(request_transfer(lab.other_crew, 20, ready: 1, deadline: 3), [
      ids[1],
      ids[0],
      ids[2],
    ])
    expect lab.plan(u) == "1-3, due 5"
  })
}

test "a booking gives way only if it can still meet its deadline" with scenarios {
  with_lab(lab => {
    _ = lab.book_a(deadline: 39)
    before = lab.history().body
    expect_too_late(lab.ask_for_u(deadline: each(15, 25)), 40)
    expect lab.history().body == before
  })
}

test "a moved booking may finish at its deadline" with scenarios {
  with_lab(lab => {
    a = lab.book_a(deadline: 40)
    _ = lab.expect_a_gives_way(a, lab.ask_for_u())
  })
}

test "a booking gives way only if the disk has room until its new backups are due" with scenarios {
  with_lab(disk: 400, lab => {
    a = lab.book_a()
    b = id_of(request_transfer(lab.crew, 300, ready: 60, deadline: 200))
    expect lab.plan(b) == "60-90, due 120"
    before = lab.history().body
    expect_too_late(lab.ask_for_u(), 40)
    expect lab.history().body == before

    expect cancel(lab.crew, b).status() == 200
    _ = lab.expect_a_gives_way(a, lab.ask_for_u())
  })
}

test "bookings take their turns in order of deadline, and one that still fits keeps its plan"
    with scenarios {
  with_lab(lab => {
    (a, b, c) = (lab.book_a(), lab.book_flexible(100, 0, 60), lab.book_flexible(100, 70, 200))
    expect lab.plan(b) == "30-40, due 50" and lab.plan(c) == "70-80, due 90"
    (b_before, c_before) = (lab.show(b).body, lab.show(c).body)
    if each(true, false) {
      u = expect_moved(lab.ask_for_u(size: 250, deadline: 35), [b, a])
      expect lab.plan(u) == "10-35, due 60"
      expect lab.plan(b) == "35-45, due 55" and lab.plan(a) == "0-10 45-65, due 95"
    } else {
      u = expect_moved(lab.ask_for_u(size: 200, deadline: 35), [a])
      expect lab.plan(u) == "10-30, due 50"
      expect lab.show(b).body == b_before and lab.plan(a) == "0-10 40-60, due 90"
    }

    expect lab.show(c).body == c_before
  })
}

test "a moved booking slows down beside a request that needs only part of the link" with scenarios {
  with_lab(lab => {
    expect put_link(lab.admin, "radio", "truck", "set", 4).status() == 200
    a = lab.book_a()
    u = expect_moved(ask_for(lab.other_crew, 40, "truck", "lab", at(10), at(25)), [a])
    expect lab.plan(u) == "10-20@4, due 24" and lab.plan(a) == "0-10 10-20@6 20-34, due 64"
  })
}

test "a flagged booking isn't moved" with scenarios {
  with_lab(disk: 400, lab => {
    expect put_link(lab.admin, "tunnel", "lab", "vault", 10).status() == 200
    expect put_disk(lab.admin, "vault", 1000, 20).status() == 200
    x = id_of(request_transfer(lab.crew, 200, ready: -100))
    a = lab.book_a()
    expect lab.plan(x) == "-100--80, due -60"

    set_clock(-50)
    expect lab.show(x).text_at("status") == "overdue" and lab.show(a).json_at("flagged") == "true"
    expect_too_late(ask_for(lab.other_crew, 100, "set", "vault", at(10), at(25)), 40)
    expect mark_missed(lab.admin, x).status() == 200
    _ = lab.expect_a_gives_way(a, ask_for(lab.other_crew, 100, "set", "vault", at(10), at(25)))
  })
}

test "a request moves 20 bookings at most" with scenarios {
  with_lab(lab => {
    ids = List.filled_by(each(20, 21), _ => lab.book_flexible(10, 0, 100))
    before = lab.history().body
    reply = request_transfer(lab.other_crew, 10, ready: 0, deadline: 1)
    if ids.size == 21 {
      expect_too_late(reply, 22)
      expect lab.history().body == before
      return
    }

    expect lab.plan(expect_moved(reply, ids)) == "0-1, due 2"
    for i, id in ids { expect lab.plan(id) == "{i + 1}-{i + 2}, due {i + 3}" }
  })
}

test "a booking isn't moved in its last second, or for a deadline that's no earlier"
    with scenarios {
  with_lab(lab => {
    a = lab.book_flexible(300, ready: 0, deadline: 41)
    expect_too_late(lab.ask_for_u(size: 120, deadline: 41), 42)

    set_clock(28)
    move_clock(500ms)
    expect lab.plan(expect_moved(lab.ask_for_u(size: 10, deadline: 30), [a])) == "29-30, due 31"
    set_clock(30)
    move_clock(500ms)
    expect_too_late(lab.ask_for_u(size: 10, deadline: 31), 32)
    expect lab.plan(a) == "0-29 30-31, due 61"
  })
}

test "deadlines in the same second are compared as they were sent" with scenarios {
  with_lab(disk: 400, lab => {
    expect put_link(lab.admin, "radio", "truck", "set", 4).status() == 200
    (sooner, later) = ("{moment_at(30) + 200ms}", "{moment_at(30) + 500ms}")
    a = id_of(ask_for(lab.crew, 100, "set", "lab", at(0), later, flexible: true))
    expect_too_late(ask_for(lab.other_crew, 120, "truck", "lab", at(0), later), 40)

    u = expect_moved(ask_for(lab.other_crew, 120, "truck", "lab", at(0), sooner), [a])
    expect lab.plan(u) == "0-30@4, due 42" and lab.plan(a) == "0-17@6, due 27"
  })
}

test "a booking can be moved after its link is slowed below a speed that it has had"
    with scenarios {
  with_lab(lab => {
    expect put_link(lab.admin, "radio", "truck", "set", 4).status() == 200
    slow = id_of(ask_for(lab.other_crew, 400, "truck", "lab", at(5), at(200)))
    a = lab.book_flexible(170, ready: 0, deadline: 100)
    expect cancel(lab.other_crew, slow).status() == 200
    set_clock(6)
    expect put_link(lab.admin, "fiber", "set", "lab", 6).status() == 200
    _ = expect_moved(lab.ask_for_u(size: 60), [a])
    expect lab.plan(a) == "0-5 5-10@6 20-35@6, due 52"
  })
}

test "footage that has a confirmed copy isn't moved, even if the clock goes back" with scenarios {
  with_lab(lab => {
    a = lab.book_a()
    set_clock(31)
    expect confirm(lab.crew, a, each("first", "second")).status() == 200
    set_clock(-100)
    expect_too_late(lab.ask_for_u(), 40)
  })
}

test "if the clock goes back, a booking isn't moved along a link that has changed since"
    with scenarios {
  with_lab(lab => {
    expect put_link(lab.admin, "radio", "truck", "set", 10).status() == 200
    _ = id_of(ask_for(lab.crew, 300, "truck", "lab", at(0), at(100), flexible: true))
    set_clock(31)
    if each(true, false) {
      expect lab.admin.delete("/links/radio").status() == 204
    } else {
      expect put_link(lab.admin, "radio", "van", "set", 10).status() == 200
    }

    set_clock(-100)
    expect_too_late(lab.ask_for_u(), 40)
  })
}

test "no room is made while a clock that went back leaves a link overbooked" with scenarios {
  with_lab(lab => {
    expect put_link(lab.admin, "radio", "truck", "lab", 10).status() == 200
    _ = (lab.book_a(), id_of(ask_for(lab.crew, 10, "truck", "lab", at(0), at(100))))
    set_clock(2)
    expect put_link(lab.admin, "radio", "truck", "lab", 5).status() == 200
    set_clock(-100)
    expect_too_late(lab.ask_for_u(), 40)
  })
}

fn Lab.ask_with_key(self, key: Int) -> Reply {
  client = @other_crew.with_header("idempotency-key", "key-{key}")
  request_transfer(client, 50, ready: 10 + 5 * key, deadline: 15 + 5 * key)
}

test "whatever fails, requests that come at once are each saved with their moves, or not at all"
    with scenarios {
  with_lab(lab => {
    a = lab.book_a()
    replies = simulate(() => tasks.map_index(2, key => lab.ask_with_key(key)))
    booked = lab.other_crew.get("/transfers").int_at("transfers.size") - 1
    expect booked >= replies.count(reply => reply.end is :status(201))
    expect lab.show(a).int_at("times_moved") == booked
    expect lab.show(a).text_at("completion") == at(30 + 5 * booked)

    for key in 0..2 { _ = expect_moved(lab.ask_with_key(key), [a]) }
    expect lab.plan(a) == "0-10 20-40, due 70" and lab.show(a).int_at("times_moved") == 2
  })
}

test "a booking that's canceled as it's asked to give way is either moved first or left alone"
    with scenarios {
  with_lab(lab => {
    a = lab.book_a()
    replies = simulate(only: [], () => tasks.map_index(2, i => {
      if i == 0 { lab.ask_for_u() } else { cancel(lab.crew, a) }
    }))

    expect lab.plan(id_of(replies[0])) == "10-20, due 30"
    expect lab.show(a).body == replies[1].body and replies[1].text_at("status") == "canceled"
    expect replies[1].int_at("times_moved") == replies[0].int_at("moved.size")
  })
}

test "a booking from before any could be flexible doesn't give way" with scenarios {
  with_old_data(before_flexible, (lab, replies) => {
    expect_too_late(lab.ask_for_u(), 40)
    expect lab.show(replies[0].id).body == replies[0].with_flexible_fields()
  })
}
