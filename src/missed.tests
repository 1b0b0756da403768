// Tests of marking a transfer that never arrived as missed.
import json
import tasks
import server/scenarios { Reply, TestClient, power_loss, start }
import ./lab { Lab, with_lab }
import ./old_data { before_missed, with_old_data }
import ./scene {
  at, cancel, confirm, conflict, give_role, mark_missed, member_id, moment_at, request_transfer,
  set_clock,
}

fn book(client: TestClient) -> Reply { request_transfer(client, 100, ready: 0, deadline: 100) }

// The scene is given the ids of the crew's bookings, each of which fills the disk. A runs from 0 to
// 10, and its backups are due at 20. B runs from 20 to 30, and its backups are due at 40.
fn with_a_and_b(scene: fn(Lab, Text, Text)) {
  with_lab(disk: 100, lab => scene(lab, book(lab.crew).text_at("id"), book(lab.crew).text_at("id")))
}

fn check_missing_a_frees_disk(lab: Lab, a: Text, b: Text) {
  set_clock(25)
  overdue = lab.show(a)
  expect overdue.text_at("status") == "overdue" and not overdue.contains("missed")
  expect lab.show(b).json_at("flagged") == "true"
  expect lab.show(b).json_at("blocked_by") == json.encode([a])
  expect conflict(book(lab.crew)) == "no_room"

  marked = mark_missed(lab.engineer, a)
  expect marked.status() == 200 and marked.text_at("status") == "missed"
  expect marked.json_at("steps") == overdue.json_at("steps")
  expect marked.text_at("missed.member") == member_id("eve")
  expect json.decode<Moment>(marked.json_at("missed.at")).seconds() == moment_at(25).seconds()
  expect marked.text_at("missed.reason") == "cards never left the set"
  expect lab.show(a).body == marked.body

  freed = lab.show(b)
  expect freed.json_at("flagged") == "false" and freed.json_at("blocked_by") == "[]"
  expect not freed.contains("missed")
  next = book(lab.crew)
  expect next.status() == 201
  expect next.text_at("start") == at(40) and next.text_at("completion") == at(50)
}

test "marking a booking missed frees its space, and clears the flags that it caused"
    with scenarios {
  with_a_and_b(check_missing_a_frees_disk)
}

test "a missed booking loses its flag, is only in the history, and frees no other's space"
    with scenarios {
  with_a_and_b((lab, a, b) => {
    set_clock(45)
    expect lab.listed("overdue") == [a, b] and lab.listed("flagged") == [b]
    marked = mark_missed(lab.engineer, b)
    expect marked.json_at("flagged") == "false" and marked.json_at("blocked_by") == "[]"
    expect lab.listed("open") == [a] and lab.listed("overdue") == [a]
    expect lab.listed("flagged").is_empty() and lab.listed("history") == [b, a]
    expect lab.history().json_at("transfers.0.missed") == marked.json_at("missed")

    for which in ["first", "second"] {
      expect conflict(book(lab.crew)) == "no_room"
      expect confirm(lab.crew, a, which).status() == 200
    }

    expect book(lab.crew).status() == 201
  })
}

test "a booking can be marked missed from the second that it can't be canceled" with scenarios {
  with_a_and_b((lab, a, _) => {
    set_clock(9)
    expect conflict(mark_missed(lab.engineer, a)) == "too_early"
    set_clock(10)
    refused = cancel(lab.crew, a)
    expect conflict(refused) == "arrived"
    expect refused.text_at("message")
      .contains("engineer can mark a transfer that never arrived as missed")
    expect mark_missed(lab.engineer, a).status() == 200
  })
}

test "a booking with either copy confirmed can't be missed, even if the clock goes back"
    with scenarios {
  with_a_and_b((lab, a, b) => {
    set_clock(12)
    expect confirm(lab.crew, a, each("first", "second")).status() == 200
    set_clock(25)
    expect conflict(mark_missed(lab.engineer, a)) == "arrived"
    expect lab.listed("overdue") == [a] and lab.listed("flagged") == [b]
    set_clock(5)
    expect conflict(mark_missed(lab.engineer, a)) == "arrived"
  })
}

test "a canceled booking can't be missed" with scenarios {
  with_a_and_b((lab, _, b) => {
    set_clock(5)
    expect cancel(lab.crew, b).status() == 200
    for second in [5, 45] {
      set_clock(second)
      expect conflict(mark_missed(lab.engineer, b)) == "canceled"
      expect lab.show(b).text_at("status") == "canceled"
    }
  })
}

test "marking a booking missed takes an engineer, and a reason of 1 to 200 characters"
    with scenarios {
  with_a_and_b((lab, a, _) => {
    set_clock(25)
    expect mark_missed(lab.crew, a).status() == 403
      and mark_missed(lab.crew, "unknown", "").status() == 403
    for body in ["", `{}`, `{"reason":null}`] {
      expect lab.engineer.post("/transfers/{a}/missed", body).status() == 400
    }

    for blank in ["", "   ", "\t\n\u{a0}\u{3000}"] {
      expect mark_missed(lab.engineer, a, blank).status() == 400
    }

    expect mark_missed(lab.engineer, a, "a".repeat(201)).status() == 400
    expect mark_missed(lab.engineer, "unknown").status() == 404
    expect lab.show(a).text_at("status") == "overdue"

    (part, count) = each(("é", 200), ("🎬", 200), ("x", 1), (" late ", 1))
    marked = mark_missed(lab.engineer, a, part.repeat(count))
    expect marked.status() == 200 and marked.text_at("missed.reason") == part.repeat(count)
  })
}

test "a missed booking stays as it was first marked, even after a restart or if the clock goes back"
    with scenarios {
  with_a_and_b((lab, a, _) => {
    set_clock(25)
    first = mark_missed(lab.engineer, a)
    power_loss()
    start([])
    for second in [30, 5] {
      set_clock(second)
      again = mark_missed(lab.admin, a, "the link was down")
      expect again.status() == 200 and again.body == first.body
      for which in ["first", "second"] {
        expect conflict(confirm(lab.crew, a, which)) == "not_arrived"
      }

      expect conflict(cancel(lab.crew, a)) == "missed"
      expect lab.show(a).text_at("status") == "missed"
    }
  })
}

test "whatever fails, a mark and a confirmation that come at once never both succeed"
    with scenarios {
  with_a_and_b((lab, a, _) => {
    set_clock(45)  // Nothing more falls due, so only a write can change what's shown.
    replies = simulate(() => tasks.map_index(2, i => {
      if i == 0 { mark_missed(lab.engineer, a) } else { confirm(lab.crew, a, "first") }
    }))

    seen = lab.show(a)
    (is_missed, has_copy) = (seen.contains("missed"), seen.contains("first_copy"))
    expect not (is_missed and has_copy)
    if replies[0].end is :status(200) { expect seen.body == replies[0].body }
    if replies[0].end is :status(409) or replies[1].end is :status(200) { expect has_copy }
    if replies[1].end is :status(409) { expect is_missed }
    expect lab.listed("flagged").is_empty() == is_missed
  })
}

test "two engineers who mark a booking at once are shown the same record" with scenarios {
  with_a_and_b((lab, a, _) => {
    set_clock(25)
    clients = [lab.engineer, lab.admin]
    replies =
      simulate(only: [], () => tasks.map_index(2, i => mark_missed(clients[i], a, "take {i}")))
    for reply in replies {
      expect reply.status() == 200 and reply.body == lab.show(a).body
    }
  })
}

test "an engineer who is demoted while marking a booking is either in time or refused"
    with scenarios {
  with_a_and_b((lab, a, _) => {
    eve = member_id("eve")
    set_clock(25)
    replies = simulate(only: [], () => tasks.map_index(2, i => {
      if i == 0 { give_role(lab.admin, eve, :crew) } else { mark_missed(lab.engineer, a) }
    }))

    expect replies[0].status() == 204
    is_missed = lab.show(a).text_at("status") == "missed"
    expect replies[1].status() == if is_missed { 200 } else { 403 }
  })
}

test "bookings from before any could be missed are shown as they were, and can be marked"
    with scenarios {
  with_old_data(before_missed, (lab, replies) => {
    for reply in replies {
      expect lab.show(reply.id).body == reply.with_flexible_fields()
    }

    check_missing_a_frees_disk(lab, replies[0].id, replies[1].id)
  })
}
