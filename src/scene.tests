// Helpers for the tests that run the real server on a simulated network, disk and clock.
import json
import server/scenarios { Reply, TestClient, anonymous, as_user }
import ./main

pub fn with_server(scene: fn()) {
  scenarios.run(main.main, settings: ["ADMIN_NAME=ada", "ADMIN_PASSWORD=ada long password"], scene)
}

fn send_login(name: Str) -> Reply {
  form = json.object().put("name", name).put("password", "{name} long password")
  anonymous().post("/login", form.finish())
}

pub fn signed_in(name: Str) -> TestClient { as_user(name).with_login(send_login(name)) }

pub fn member_id(name: Str) -> Text { send_login(name).text_at("id") }

pub fn accept_invitation(name: Str, code: Str) -> Reply {
  form = json.object().put("code", code).put("password", "{name} long password")
  anonymous().post("/join", form.finish())
}

// Adds a member of the crew, and logs them in.
pub fn add_member(name: Str) -> TestClient {
  invited = signed_in("ada").post("/members", json.object().put("name", name).finish())
  expect accept_invitation(name, invited.text_at("code")).status() == 204
  signed_in(name)
}

pub fn put_link(client: TestClient, name: Str, from: Str, to: Str, speed: Int) -> Reply {
  form = json.object().put("from", from).put("to", to).put("bytes_per_second", speed)
  client.put("/links/{name}", form.finish())
}

pub fn put_disk(client: TestClient, site: Str, capacity: Int, backup_speed: Int) -> Reply {
  form = json.object().put("capacity_bytes", capacity).put("backup_bytes_per_second", backup_speed)
  client.put("/disks/{site}", form.finish())
}
