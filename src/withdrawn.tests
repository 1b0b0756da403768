// Tests of withdrawing a confirmation that was made by mistake.
import json
import tasks
import server/scenarios { Reply, TestClient, power_loss, start }
import ./scene {
  add_member, at, member_id, moment_at, open_lab, put_disk, request_transfer, set_clock, signed_in,
  with_server,
}

// `a` and `b` are the ids of the crew's bookings, and the disk has room for just one at a time. A
// runs from 0 to 30, and its backups are due at 60. B starts at 200.
data Lab { admin: TestClient, engineer: TestClient, crew: TestClient, a: Text, b: Text }

fn with_lab(scene: fn(Lab)) {
  with_server(() => {
    (admin, crew, _) = (open_lab(), add_member("bo"), add_member("eve"))
    expect put_disk(admin, "lab", 400, 20).status() == 200
    expect admin.put("/members/{member_id("eve")}/role", `{"role":"engineer"}`).status() == 204
    a = request_transfer(crew, 300, ready: 0, deadline: 100).text_at("id")
    b = request_transfer(crew, 300, ready: 200, deadline: 400).text_at("id")
    scene(Lab { admin, engineer: signed_in("eve"), crew, a, b })
  })
}

fn confirm(client: TestClient, id: Str, which: Str) -> Reply {
  client.put("/transfers/{id}/copies/{which}", "")
}

fn withdraw(client: TestClient, id: Str, which: Str) -> Reply {
  client.delete("/transfers/{id}/copies/{which}")
}

fn Lab.show(self, id: Str) -> Reply { @crew.get("/transfers/{id}") }

fn Lab.mark_a_missed(self) -> Reply {
  @engineer.post("/transfers/{@a}/missed", `{"reason":"cards never left the set"}`)
}

fn conflict(reply: Reply) -> Text {
  expect reply.status() == 409
  reply.text_at("error")
}

fn Lab.expect_a_closed(self) {
  before = @show(@a).body
  for which in ["first", "second"] { expect conflict(withdraw(@engineer, @a, which)) == "closed" }
  expect @show(@a).body == before
}

test "a booking can be marked missed once a mistaken confirmation is withdrawn" with scenarios {
  with_lab(lab => {
    set_clock(40)
    expect confirm(lab.crew, lab.a, "first").status() == 200
    set_clock(70)
    expect conflict(lab.mark_a_missed()) == "arrived"
    expect withdraw(lab.crew, lab.a, "first").status() == 403

    withdrawn = withdraw(each(lab.engineer, lab.admin), lab.a, "first")
    expect withdrawn.status() == 200 and withdrawn.body == lab.show(lab.a).body
    expect not withdrawn.contains("_copy")
    expect withdrawn.text_at("status") == "overdue" and withdrawn.text_at("backups_due") == at(60)
    expect lab.show(lab.b).json_at("flagged") == "true"

    power_loss()
    start([])
    expect lab.mark_a_missed().status() == 200
    expect lab.show(lab.b).json_at("flagged") == "false"
    lab.expect_a_closed()
  })
}

test "withdrawing touches only the copy that's named, which can be confirmed again" with scenarios {
  with_lab(lab => {
    set_clock(40)
    unconfirmed = lab.show(lab.a).body
    confirmed = confirm(lab.crew, lab.a, "first").body
    for (which, expected) in [
      ("second", confirmed),
      ("first", unconfirmed),
      ("first", unconfirmed),
    ] {
      reply = withdraw(lab.engineer, lab.a, which)
      expect reply.status() == 200 and reply.body == expected
    }

    set_clock(45)
    expect confirm(lab.crew, lab.a, "second").text_at("status") == "backing_up"
    set_clock(50)
    done = confirm(lab.admin, lab.a, "first")
    expect done.text_at("status") == "backed_up"
    expect done.text_at("first_copy.member") == member_id("ada")
    expect json.decode<Moment>(done.json_at("first_copy.at")).seconds() == moment_at(50).seconds()
    lab.expect_a_closed()
  })
}

test "nothing is withdrawn from a booking that's canceled or unknown" with scenarios {
  with_lab(lab => {
    set_clock(10)
    expect withdraw(lab.engineer, lab.a, "first").body == lab.show(lab.a).body
    expect withdraw(lab.engineer, lab.a, "third").status() == 404
    expect lab.crew.post("/transfers/{lab.a}/cancel", "").status() == 200
    lab.expect_a_closed()
    expect withdraw(lab.engineer, "unknown", "first").status() == 404
    expect withdraw(lab.crew, "unknown", "first").status() == 403
  })
}

test "whatever fails, a withdrawal that races the other copy's confirmation reopens nothing"
    with scenarios {
  with_lab(lab => {
    set_clock(500)  // Nothing more falls due, so only a write can change what's shown.
    expect confirm(lab.crew, lab.a, "first").status() == 200
    replies = simulate(() => tasks.map_index(2, i => {
      if i == 0 {
        withdraw(lab.engineer, lab.a, "first")
      } else {
        confirm(lab.crew, lab.a, "second")
      }
    }))

    seen = lab.show(lab.a)
    is_backed_up = seen.text_at("status") == "backed_up"
    if replies[0].end is :status(200) { expect not seen.contains("first_copy") }
    if replies[0].end is :status(409) { expect is_backed_up }
    if replies[1].end is :status(200) {
      expect seen.contains("second_copy")
      if replies[1].text_at("status") == "backed_up" { expect is_backed_up }
    }

    expect lab.show(lab.b).json_at("flagged") == "{not is_backed_up}"
  })
}
