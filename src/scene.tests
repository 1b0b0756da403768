// Helpers for the tests that run the real server on a simulated network, disk and clock.
import json
import server/scenarios { Reply, TestClient, anonymous, as_user }
import ./main

pub fn with_server(scene: fn()) {
  scenarios.run(main.main, settings: ["ADMIN_NAME=ada", "ADMIN_PASSWORD=ada long password"], scene)
}

pub fn log_in(name: Str) -> TestClient {
  form = json.object().put("name", name).put("password", "{name} long password")
  as_user(name).with_login(anonymous().post("/login", form.finish()))
}

pub fn put_link(client: TestClient, name: Str, from: Str, to: Str, speed: Int) -> Reply {
  form = json.object().put("from", from).put("to", to).put("bytes_per_second", speed)
  client.put("/links/{name}", form.finish())
}
