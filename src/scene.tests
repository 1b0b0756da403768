// Helpers for the tests that run the real server on a simulated network, disk and clock.
import json
import time
import server/scenarios { Reply, TestClient, anonymous, as_user, checkpoint, move_clock }
import ./access { Role }
import ./main

pub fn with_server(scene: fn()) {
  scenarios.run(main.main, settings: ["ADMIN_NAME=ada", "ADMIN_PASSWORD=ada long password"], scene)
}

fn send_login(name: Str) -> Reply {
  form = json.object().put("name", name).put("password", "{name} long password")
  anonymous().post("/login", form.finish())
}

pub fn signed_in(name: Str) -> TestClient { as_user(name).with_login(send_login(name)) }

pub fn member_id(name: Str) -> Text { send_login(name).text_at("id") }

pub fn accept_invitation(name: Str, code: Str) -> Reply {
  form = json.object().put("code", code).put("password", "{name} long password")
  anonymous().post("/join", form.finish())
}

pub fn give_role(by: TestClient, id: Str, role: Role) -> Reply {
  by.put("/members/{id}/role", json.object().put("role", role.name).finish())
}

// Adds a member, and logs them in.
pub fn enroll(admin: TestClient, name: Str, role: Role) -> TestClient {
  invited = admin.post("/members", json.object().put("name", name).finish())
  expect accept_invitation(name, invited.text_at("code")).status() == 204
  if role is not :crew {
    expect give_role(admin, invited.text_at("id"), role).status() == 204
  }

  signed_in(name)
}

pub fn add_member(name: Str) -> TestClient { enroll(signed_in("ada"), name, :crew) }

pub fn add_engineer(name: Str) -> TestClient { enroll(signed_in("ada"), name, :engineer) }

pub fn put_link(client: TestClient, name: Str, from: Str, to: Str, speed: Int) -> Reply {
  form = json.object().put("from", from).put("to", to).put("bytes_per_second", speed)
  client.put("/links/{name}", form.finish())
}

pub fn put_disk(client: TestClient, site: Str, capacity: Int, backup_speed: Int) -> Reply {
  form = json.object().put("capacity_bytes", capacity).put("backup_bytes_per_second", backup_speed)
  client.put("/disks/{site}", form.finish())
}

// Returns the admin of a lab that has one link, of 10 bytes a second from "set" to "lab". The disk
// there holds 1,000 bytes, and its backups take a second for every 50.
pub fn open_lab() -> TestClient {
  ada = signed_in("ada")
  expect put_link(ada, "fiber", "set", "lab", 10).status() == 200
  expect put_disk(ada, "lab", 1000, 100).status() == 200
  ada
}

// Tests count their seconds from 10:00, which is about an hour after a scene begins.
pub fn moment_at(second: Int) -> Moment {
  (time.parse("2027-03-01T10:00:00Z") else panic("that's a time")) + 1s * second
}

pub fn second_of(moment: Moment) -> Int { (moment - moment_at(0)).seconds() }

pub fn at(second: Int) -> Text { "{time.Timestamp.of(moment_at(second))}" }

pub fn set_clock(second: Int) {
  move_clock(moment_at(second) - Moment.from_ms(checkpoint().at))
}

pub fn ask_for(
  client: TestClient,
  size: Int,
  source: Str,
  destination: Str,
  ready: Str,
  deadline: Str,
  flexible: Bool? = none,
) -> Reply {
  var form =
    json.object().put("size_bytes", size).put("source", source).put("destination", destination)
  if flexible is some(choice) { form = form.put("flexible", choice) }
  client.post("/transfers", form.put("ready", ready).put("deadline", deadline).finish())
}

pub fn request_transfer(client: TestClient, size: Int, ready: Int, deadline: Int = 9000) -> Reply {
  ask_for(client, size, "set", "lab", at(ready), at(deadline))
}

pub fn confirm(client: TestClient, id: Str, which: Str) -> Reply {
  client.put("/transfers/{id}/copies/{which}", "")
}

pub fn withdraw(client: TestClient, id: Str, which: Str) -> Reply {
  client.delete("/transfers/{id}/copies/{which}")
}

pub fn cancel(client: TestClient, id: Str) -> Reply { client.post("/transfers/{id}/cancel", "") }

pub fn mark_missed(client: TestClient, id: Str, reason: Str = "cards never left the set") -> Reply {
  client.post("/transfers/{id}/missed", json.object().put("reason", reason).finish())
}

pub fn postpone(client: TestClient, id: Str, due: Str) -> Reply {
  client.post("/transfers/{id}/postpone", json.object().put("backups_due", due).finish())
}

// The error code of a reply that has to be a 409.
pub fn conflict(reply: Reply) -> Text {
  expect reply.status() == 409
  reply.text_at("error")
}

// The bookings on one page of a list.
pub fn ids_in(page: Reply) -> List<Text> {
  List.filled_by(page.int_at("transfers.size"), i => page.text_at("transfers.{i}.id"))
}
