// Tests of withdrawing a confirmation that was made by mistake.
import json
import tasks
import server/scenarios { power_loss, start }
import ./lab { Lab, with_lab }
import ./scene {
  at, cancel, confirm, conflict, mark_missed, member_id, moment_at, request_transfer, set_clock,
  withdraw,
}

// The scene is given the ids of the crew's bookings, and the disk has room for just one at a time.
// A runs from 0 to 30, and its backups are due at 60. B starts at 200.
fn with_a_and_b(scene: fn(Lab, Text, Text)) {
  with_lab(disk: 400, lab => {
    a = request_transfer(lab.crew, 300, ready: 0, deadline: 100).text_at("id")
    b = request_transfer(lab.crew, 300, ready: 200, deadline: 400).text_at("id")
    scene(lab, a, b)
  })
}

fn expect_closed(lab: Lab, id: Str) {
  before = lab.show(id).body
  for which in ["first", "second"] {
    expect conflict(withdraw(lab.engineer, id, which)) == "closed"
  }

  expect lab.show(id).body == before
}

test "a booking can be marked missed once a mistaken confirmation is withdrawn" with scenarios {
  with_a_and_b((lab, a, b) => {
    set_clock(40)
    expect confirm(lab.crew, a, "first").status() == 200
    set_clock(70)
    expect conflict(mark_missed(lab.engineer, a)) == "arrived"
    expect withdraw(lab.crew, a, "first").status() == 403

    withdrawn = withdraw(each(lab.engineer, lab.admin), a, "first")
    expect withdrawn.status() == 200 and withdrawn.body == lab.show(a).body
    expect not withdrawn.contains("_copy")
    expect withdrawn.text_at("status") == "overdue" and withdrawn.text_at("backups_due") == at(60)
    expect lab.show(b).json_at("flagged") == "true"

    power_loss()
    start([])
    expect mark_missed(lab.engineer, a).status() == 200
    expect lab.show(b).json_at("flagged") == "false"
    expect_closed(lab, a)
  })
}

test "withdrawing touches only the copy that's named, which can be confirmed again" with scenarios {
  with_a_and_b((lab, a, _) => {
    set_clock(40)
    unconfirmed = lab.show(a).body
    confirmed = confirm(lab.crew, a, "first").body
    for (which, expected) in [
      ("second", confirmed),
      ("first", unconfirmed),
      ("first", unconfirmed),
    ] {
      reply = withdraw(lab.engineer, a, which)
      expect reply.status() == 200 and reply.body == expected
    }

    set_clock(45)
    expect confirm(lab.crew, a, "second").text_at("status") == "backing_up"
    set_clock(50)
    done = confirm(lab.admin, a, "first")
    expect done.text_at("status") == "backed_up"
    expect done.text_at("first_copy.member") == member_id("ada")
    expect json.decode<Moment>(done.json_at("first_copy.at")).seconds() == moment_at(50).seconds()
    expect_closed(lab, a)
  })
}

test "nothing is withdrawn from a booking that's canceled or unknown" with scenarios {
  with_a_and_b((lab, a, _) => {
    set_clock(10)
    expect withdraw(lab.engineer, a, "first").body == lab.show(a).body
    expect withdraw(lab.engineer, a, "third").status() == 404
    expect cancel(lab.crew, a).status() == 200
    expect_closed(lab, a)
    expect withdraw(lab.engineer, "unknown", "first").status() == 404
    expect withdraw(lab.crew, "unknown", "first").status() == 403
  })
}

test "whatever fails, a withdrawal that races the other copy's confirmation reopens nothing"
    with scenarios {
  with_a_and_b((lab, a, b) => {
    set_clock(500)  // Nothing more falls due, so only a write can change what's shown.
    expect confirm(lab.crew, a, "first").status() == 200
    replies = simulate(() => tasks.map_index(2, i => {
      if i == 0 { withdraw(lab.engineer, a, "first") } else { confirm(lab.crew, a, "second") }
    }))

    seen = lab.show(a)
    is_backed_up = seen.text_at("status") == "backed_up"
    if replies[0].end is :status(200) { expect not seen.contains("first_copy") }
    if replies[0].end is :status(409) { expect is_backed_up }
    if replies[1].end is :status(200) {
      expect seen.contains("second_copy")
      if replies[1].text_at("status") == "backed_up" { expect is_backed_up }
    }

    expect lab.show(b).json_at("flagged") == "{not is_backed_up}"
  })
}
