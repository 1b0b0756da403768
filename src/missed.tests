// Tests of marking a transfer that never arrived as missed.
import json
import tasks
import server/scenarios { Reply, TestClient, power_loss, start }
import ./main
import ./scene {
  add_member, at, member_id, moment_at, open_lab, put_disk, request_transfer, set_clock, signed_in,
  with_flexible_fields, with_server,
}

// `a` and `b` are the ids of the crew's bookings, each of which fills the disk. A runs from 0 to
// 10, and its backups are due at 20. B runs from 20 to 30, and its backups are due at 40.
data Lab { admin: TestClient, engineer: TestClient, crew: TestClient, a: Text, b: Text }

fn with_lab(scene: fn(Lab)) {
  with_server(() => {
    (admin, crew, _) = (open_lab(), add_member("bo"), add_member("eve"))
    expect put_disk(admin, "lab", 100, 20).status() == 200
    expect admin.put("/members/{member_id("eve")}/role", `{"role":"engineer"}`).status() == 204
    (a, b) = (book(crew).text_at("id"), book(crew).text_at("id"))
    scene(Lab { admin, engineer: signed_in("eve"), crew, a, b })
  })
}

fn book(client: TestClient) -> Reply { request_transfer(client, 100, ready: 0, deadline: 100) }

fn mark(client: TestClient, id: Str, reason: Str = "cards never left the set") -> Reply {
  client.post("/transfers/{id}/missed", json.object().put("reason", reason).finish())
}

fn Lab.show(self, id: Str) -> Reply { @crew.get("/transfers/{id}") }

fn Lab.cancel(self, id: Str) -> Reply { @crew.post("/transfers/{id}/cancel", "") }

fn Lab.confirm(self, id: Str, which: Str) -> Reply {
  @crew.put("/transfers/{id}/copies/{which}", "")
}

fn Lab.listed(self, show: Str) -> List<Text> {
  reply = @crew.get("/transfers?show={show}")
  List.filled_by(reply.int_at("transfers.size"), i => reply.text_at("transfers.{i}.id"))
}

fn conflict(reply: Reply) -> Text {
  expect reply.status() == 409
  reply.text_at("error")
}

fn check_missing_a_frees_disk(lab: Lab) {
  set_clock(25)
  overdue = lab.show(lab.a)
  expect overdue.text_at("status") == "overdue" and not overdue.contains("missed")
  expect lab.show(lab.b).json_at("flagged") == "true"
  expect lab.show(lab.b).json_at("blocked_by") == json.encode([lab.a])
  expect conflict(book(lab.crew)) == "no_room"

  marked = mark(lab.engineer, lab.a)
  expect marked.status() == 200 and marked.text_at("status") == "missed"
  expect marked.json_at("steps") == overdue.json_at("steps")
  expect marked.text_at("missed.member") == member_id("eve")
  expect json.decode<Moment>(marked.json_at("missed.at")).seconds() == moment_at(25).seconds()
  expect marked.text_at("missed.reason") == "cards never left the set"
  expect lab.show(lab.a).body == marked.body

  freed = lab.show(lab.b)
  expect freed.json_at("flagged") == "false" and freed.json_at("blocked_by") == "[]"
  expect not freed.contains("missed")
  next = book(lab.crew)
  expect next.status() == 201
  expect next.text_at("start") == at(40) and next.text_at("completion") == at(50)
}

test "marking a booking missed frees its space, and clears the flags that it caused"
    with scenarios {
  with_lab(check_missing_a_frees_disk)
}

test "a missed booking loses its flag, is only in the history, and frees no other's space"
    with scenarios {
  with_lab(lab => {
    set_clock(45)
    expect lab.listed("overdue") == [lab.a, lab.b] and lab.listed("flagged") == [lab.b]
    marked = mark(lab.engineer, lab.b)
    expect marked.json_at("flagged") == "false" and marked.json_at("blocked_by") == "[]"
    expect lab.listed("open") == [lab.a] and lab.listed("overdue") == [lab.a]
    expect lab.listed("flagged").is_empty() and lab.listed("history") == [lab.b, lab.a]
    expect lab.crew.get("/transfers?show=history").json_at("transfers.0.missed")
      == marked.json_at("missed")

    for which in ["first", "second"] {
      expect conflict(book(lab.crew)) == "no_room"
      expect lab.confirm(lab.a, which).status() == 200
    }

    expect book(lab.crew).status() == 201
  })
}

test "a booking can be marked missed from the second that it can't be canceled" with scenarios {
  with_lab(lab => {
    set_clock(9)
    expect conflict(mark(lab.engineer, lab.a)) == "too_early"
    set_clock(10)
    refused = lab.cancel(lab.a)
    expect conflict(refused) == "arrived"
    expect refused.text_at("message")
      .contains("engineer can mark a transfer that never arrived as missed")
    expect mark(lab.engineer, lab.a).status() == 200
  })
}

test "a booking with either copy confirmed can't be missed, even if the clock goes back"
    with scenarios {
  with_lab(lab => {
    set_clock(12)
    expect lab.confirm(lab.a, each("first", "second")).status() == 200
    set_clock(25)
    expect conflict(mark(lab.engineer, lab.a)) == "arrived"
    expect lab.listed("overdue") == [lab.a] and lab.listed("flagged") == [lab.b]
    set_clock(5)
    expect conflict(mark(lab.engineer, lab.a)) == "arrived"
  })
}

test "a canceled booking can't be missed" with scenarios {
  with_lab(lab => {
    set_clock(5)
    expect lab.cancel(lab.b).status() == 200
    for second in [5, 45] {
      set_clock(second)
      expect conflict(mark(lab.engineer, lab.b)) == "canceled"
      expect lab.show(lab.b).text_at("status") == "canceled"
    }
  })
}

test "marking a booking missed takes an engineer, and a reason of 1 to 200 characters"
    with scenarios {
  with_lab(lab => {
    set_clock(25)
    expect mark(lab.crew, lab.a).status() == 403 and mark(lab.crew, "unknown", "").status() == 403
    for body in ["", `{}`, `{"reason":null}`] {
      expect lab.engineer.post("/transfers/{lab.a}/missed", body).status() == 400
    }

    for blank in ["", "   ", "\t\n\u{a0}\u{3000}"] {
      expect mark(lab.engineer, lab.a, blank).status() == 400
    }

    expect mark(lab.engineer, lab.a, "a".repeat(201)).status() == 400
    expect mark(lab.engineer, "unknown").status() == 404
    expect lab.show(lab.a).text_at("status") == "overdue"

    (part, count) = each(("é", 200), ("🎬", 200), ("x", 1), (" late ", 1))
    marked = mark(lab.engineer, lab.a, part.repeat(count))
    expect marked.status() == 200 and marked.text_at("missed.reason") == part.repeat(count)
  })
}

test "a missed booking stays as it was first marked, even after a restart or if the clock goes back"
    with scenarios {
  with_lab(lab => {
    set_clock(25)
    first = mark(lab.engineer, lab.a)
    power_loss()
    start([])
    for second in [30, 5] {
      set_clock(second)
      again = mark(lab.admin, lab.a, "the link was down")
      expect again.status() == 200 and again.body == first.body
      for which in ["first", "second"] {
        expect conflict(lab.confirm(lab.a, which)) == "not_arrived"
      }

      expect conflict(lab.cancel(lab.a)) == "missed"
      expect lab.show(lab.a).text_at("status") == "missed"
    }
  })
}

test "whatever fails, a mark and a confirmation that come at once never both succeed"
    with scenarios {
  with_lab(lab => {
    set_clock(45)  // Nothing more falls due, so only a write can change what's shown.
    replies = simulate(() => tasks.map_index(2, i => {
      if i == 0 { mark(lab.engineer, lab.a) } else { lab.confirm(lab.a, "first") }
    }))

    seen = lab.show(lab.a)
    (is_missed, has_copy) = (seen.contains("missed"), seen.contains("first_copy"))
    expect not (is_missed and has_copy)
    if replies[0].end is :status(200) { expect seen.body == replies[0].body }
    if replies[0].end is :status(409) or replies[1].end is :status(200) { expect has_copy }
    if replies[1].end is :status(409) { expect is_missed }
    expect lab.listed("flagged").is_empty() == is_missed
  })
}

test "two engineers who mark a booking at once are shown the same record" with scenarios {
  with_lab(lab => {
    set_clock(25)
    clients = [lab.engineer, lab.admin]
    replies = simulate(only: [], () => tasks.map_index(2, i => mark(clients[i], lab.a, "take {i}")))
    for reply in replies {
      expect reply.status() == 200 and reply.body == lab.show(lab.a).body
    }
  })
}

test "an engineer who is demoted while marking a booking is either in time or refused"
    with scenarios {
  with_lab(lab => {
    role_path = "/members/{member_id("eve")}/role"
    set_clock(25)
    replies = simulate(only: [], () => tasks.map_index(2, i => {
      if i == 0 { lab.admin.put(role_path, `{"role":"crew"}`) } else { mark(lab.engineer, lab.a) }
    }))

    expect replies[0].status() == 204
    is_missed = lab.show(lab.a).text_at("status") == "missed"
    expect replies[1].status() == if is_missed { 200 } else { 403 }
  })
}

// The last release that had no missed bookings wrote this data, and gave these replies, as Bo
// booked A and B. The zeros that padded its journal are left out.
const old_state_0: [u8] = embed "../test/before_missed/state.0"
const old_state_1: [u8] = embed "../test/before_missed/state.1"
const old_state_end: [u8] = embed "../test/before_missed/state.end"
const old_replies: Str = embed "../test/before_missed/replies.txt"

test "bookings from before any could be missed are shown as they were, and can be marked"
    with scenarios {
  // A scene can't check a password that was hashed outside it, so Eve is a new admin.
  settings = ["ADMIN_NAME=eve", "ADMIN_PASSWORD=eve long password"]
  files = [
    ("data/state.0", old_state_0),
    ("data/state.1", old_state_1),
    ("data/state.end", old_state_end),
  ]
  scenarios.run(main.main, settings: settings, files: files, () => {
    eve = signed_in("eve")
    replies = old_replies.lines()
    ids = replies.map(reply => json.parse(reply).at("id").text())
    lab = Lab { admin: eve, engineer: eve, crew: eve, a: ids[0], b: ids[1] }
    for i, id in ids { expect lab.show(id).body == with_flexible_fields(replies[i]) }
    check_missing_a_frees_disk(lab)
  })
}
