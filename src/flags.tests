import json
import server/scenarios { TestClient }
import ./scene {
  ask_for, at, confirm, open_lab, put_disk, put_link, request_transfer, set_clock, with_server,
}

fn book(client: TestClient, size: Int, ready: Int) -> Text {
  request_transfer(client, size, ready).text_at("id")
}

fn is_flagged(client: TestClient, id: Str) -> Bool {
  client.get("/transfers/{id}").json_at("flagged") == "true"
}

test "an overdue backup flags the bookings that need its space, until it's confirmed"
    with scenarios {
  with_server(() => {
    ada = open_lab()
    slow = book(ada, 600, ready: 0)  // Its backups are due at 72.
    (next, fitting, distant) =
      (book(ada, 401, ready: 72), book(ada, 400, ready: 500), book(ada, 401, ready: 8000))
    set_clock(71)
    expect not is_flagged(ada, next)

    set_clock(72)
    expect [slow, next, fitting, distant].map(id => is_flagged(ada, id))
      == [false, true, false, true]
    expect ada.get("/transfers/{next}").json_at("blocked_by") == "[\"{slow}\"]"

    expect confirm(ada, slow, "first").status() == 200
    expect is_flagged(ada, next)
    expect confirm(ada, slow, "second").status() == 200
    expect not is_flagged(ada, next) and not is_flagged(ada, distant)
  })
}

test "footage that arrived before the shortage isn't flagged" with scenarios {
  with_server(() => {
    ada = open_lab()
    _ = book(ada, 600, ready: 0)
    arrived = book(ada, 120, ready: 60)  // It's complete at 72, and holds its space until 75.
    crowded = book(ada, 500, ready: 72)
    set_clock(73)
    expect is_flagged(ada, crowded) and not is_flagged(ada, arrived)
  })
}

test "a disk that's short of space can grow, and enough space clears the flag" with scenarios {
  with_server(() => {
    ada = open_lab()
    (_, next) = (book(ada, 600, ready: 0), book(ada, 600, ready: 500))
    set_clock(100)
    expect put_disk(ada, "lab", 999, 100).status() == 409
    expect put_disk(ada, "lab", 1199, 100).status() == 200 and is_flagged(ada, next)
    expect put_disk(ada, "lab", 1200, 100).status() == 200 and not is_flagged(ada, next)
  })
}

// Both the booking itself and the lists have to agree about its flag.
fn expect_blocked_by(client: TestClient, id: Str, overdue: List<Text>) {
  expect client.get("/transfers/{id}").json_at("blocked_by") == json.encode(overdue)
  expect is_flagged(client, id) == not overdue.is_empty()
  expect client.get("/transfers?show=flagged").contains(id) == not overdue.is_empty()
}

fn confirm_both(client: TestClient, id: Str) {
  for which in ["first", "second"] { expect confirm(client, id, which).status() == 200 }
}

test "of several overdue backups, a flag names those on its disk that were due before it arrives"
    with scenarios {
  with_server(() => {
    ada = open_lab()
    expect put_link(ada, "cable", "set", "vault", 10).status() == 200
    expect put_disk(ada, "vault", 1000, 100).status() == 200
    expect ask_for(ada, 100, "set", "vault", at(0), at(60)).text_at("backups_due") == at(12)

    // These are due at 36 and 66.
    (early, late) = (book(ada, 300, ready: 0), book(ada, 300, ready: 30))

    // A slower backup makes this one due at 199 or 200, and `next` is complete at 200.
    expect put_disk(ada, "lab", 1000, 2).status() == 200
    due = each(199, 200)
    last = book(ada, 100, ready: due - 110)
    next = book(ada, 500, ready: 150)

    set_clock(65)
    expect_blocked_by(ada, next, [])
    set_clock(66)
    expect_blocked_by(ada, next, [early, late])
    expect_blocked_by(ada, last, [])
    set_clock(1000)
    expect_blocked_by(ada, next, if due == 199 { [early, late, last] } else { [early, late] })

    confirm_both(ada, if each(true, false) { early } else { late })
    expect_blocked_by(ada, next, [])
  })
}
