// Tests of flexible bookings, which give way to footage that has an earlier deadline.
import json { Json }
import server/scenarios { Reply, TestClient }
import ./main
import ./scene {
  add_member, ask_for, at, open_lab, put_disk, request_transfer, signed_in, with_flexible_fields,
  with_server,
}

// Bo books the footage that can wait, and Cy the footage that can't.
data Lab { admin: TestClient, bo: TestClient, cy: TestClient }

// One link leads from "set" to "lab" at 10 bytes a second. The disk backs up at 20.
fn with_lab(disk: Int = 1000, scene: fn(Lab)) {
  with_server(() => {
    lab = Lab { admin: open_lab(), bo: add_member("bo"), cy: add_member("cy") }
    expect put_disk(lab.admin, "lab", disk, 20).status() == 200
    scene(lab)
  })
}

fn id_of(reply: Reply) -> Text {
  expect reply.status() == 201
  reply.text_at("id")
}

fn Lab.book_flexible(self, size: Int, ready: Int, deadline: Int) -> Text {
  id_of(ask_for(@bo, size, "set", "lab", at(ready), at(deadline), flexible: true))
}

// A runs from 0 to 30, and its backups are due at 60.
fn Lab.book_a(self, deadline: Int = 100) -> Text {
  @book_flexible(300, ready: 0, deadline: deadline)
}

fn Lab.ask_for_u(self, size: Int = 100, deadline: Int = 25) -> Reply {
  request_transfer(@cy, size, ready: 10, deadline: deadline)
}

fn Lab.show(self, id: Str) -> Reply { @cy.get("/transfers/{id}") }

fn expect_too_late(reply: Reply, earliest: Int) {
  expect reply.status() == 409 and reply.text_at("error") == "too_late"
  expect reply.text_at("earliest_completion") == at(earliest)
}

test "a booking shows whether it's flexible, alone and in a list" with scenarios {
  with_lab(lab => {
    choice = each(none, some(false), some(true))
    booked = ask_for(lab.bo, 300, "set", "lab", at(0), at(100), flexible: choice)
    list = lab.cy.get("/transfers")
    for (reply, path) in [(booked, ""), (lab.show(id_of(booked)), ""), (list, "transfers.0.")] {
      expect reply.json_at("{path}flexible") == "{choice else false}"
      expect reply.int_at("{path}times_moved") == 0 and not reply.contains("moved_for")
    }
  })
}

test "flexible is either true or false" with scenarios {
  with_lab(lab => {
    form = json.object().put("size_bytes", 300).put("source", "set").put("destination", "lab")
    body = form.put("ready", at(0)).put("deadline", at(100)).put("flexible", "yes").finish()
    for bad in [`"yes"`, `"true"`, "1", "null"] {
      refused = lab.bo.post("/transfers", body.replace(`"yes"`, bad))
      expect refused.status() == 400 and refused.text_at("field") == "flexible"
    }
  })
}

test "a booking that isn't flexible doesn't give way" with scenarios {
  with_lab(lab => {
    a = id_of(ask_for(lab.bo, 300, "set", "lab", at(0), at(100), flexible: each(none, some(false))))
    before = lab.show(a).body
    expect_too_late(lab.ask_for_u(), 40)
    expect lab.show(a).body == before
  })
}

// The last release that had no flexible bookings wrote this data, and gave this reply, as A was
// booked. The zeros that padded its journal are left out.
const old_state_0: [u8] = embed "../test/before_flexible/state.0"
const old_state_1: [u8] = embed "../test/before_flexible/state.1"
const old_state_end: [u8] = embed "../test/before_flexible/state.end"
const old_reply: Str = embed "../test/before_flexible/reply.txt"

test "a booking from before any could be flexible doesn't give way" with scenarios {
  // A scene can't check a password that was hashed outside it, so Eve is a new admin.
  settings = ["ADMIN_NAME=eve", "ADMIN_PASSWORD=eve long password"]
  files = [
    ("data/state.0", old_state_0),
    ("data/state.1", old_state_1),
    ("data/state.end", old_state_end),
  ]
  scenarios.run(main.main, settings: settings, files: files, () => {
    eve = signed_in("eve")
    lab = Lab { admin: eve, bo: eve, cy: eve }
    expect_too_late(lab.ask_for_u(), 40)
    expect lab.show(json.parse(old_reply).at("id").text()).body
      == with_flexible_fields(old_reply.trim())
  })
}
