// Tests of the whole server. The first two find each route by themselves.
import json { Json }
import random
import server/access_test { Customer }
import server/request_search
import server/scenarios { TestClient, wait }
import ./scene {
  add_member, ask_for, at, member_id, open_lab, put_disk, put_link, set_clock, signed_in,
  with_server,
}

fn set_up_lab(name: Str) -> Customer {
  ada = signed_in("ada")
  _ = put_link(ada, name, "set", name, 10)
  _ = put_disk(ada, name, 1000, 100)
  _ = put_disk(ada, "{name}-spare", 1000, 100)
  _ = ada.delete("/disks/{name}-spare")
  crew = add_member(name)
  password = "{name}2 long password"
  unchanged = json.object().put("old_password", password).put("password", password).finish()
  _ = add_member("{name}2").put("/password", unchanged)
  _ = ada.put("/members/{member_id("{name}2")}/role", `{"role":"engineer"}`)
  _ = ask_for(crew, 600, "set", name, at(0), at(9000))

  // These start at once, so that there's a missed booking and a postponed one that could be.
  ids = List.filled_by(2, _ => ask_for(crew, 10, "set", name, at(-9000), at(9000)).text_at("id"))
  wait(4s)
  _ = ada.post("/transfers/{ids[0]}/missed", `{"reason":"the shoot ran late"}`)
  _ = ada.delete("/transfers/{ids[1]}/copies/first")
  _ = ada.post("/transfers/{ids[1]}/postpone", json.object().put("backups_due", at(0)).finish())
  Customer {
    people: [ada, crew],
    refused: [
      (crew, "PUT DELETE /links/*"),
      (crew, "PUT DELETE /disks/*"),
      (crew, "POST PUT DELETE /members/*"),
      (crew, "DELETE /transfers/:id/copies/:which"),
      (crew, "POST /transfers/:id/missed"),
      (crew, "POST /transfers/:id/postpone"),
    ],
  }
}

test "each route admits only those who may use it" with scenarios {
  set_time_limit(5m)
  access_test.run(with_server, set_up_lab, [:shared("/*")])
}

test "no sequence of requests breaks a rule" (seed: request_search.Seed) with scenarios {
  request_search.run(with_server, seed, set_up_lab)
}

data SeenStep { from: Moment, until: Moment, bytes_per_second: Int }

data Seen is Json {
  status: Text,
  flagged: Bool,
  size_bytes: Int,
  start: Moment,
  backups_due: Moment,
  route: List<Text>,
  steps: List<SeenStep>,
  blocked_by: List<Text>,
}

fn speed_at(plans: [Seen], link: Str, time: Moment) -> Int {
  steps = plans.filter(plan => plan.route.has(link)).flat_map(plan => plan.steps)
  steps.filter(step => step.from <= time < step.until).sum(step => step.bytes_per_second)
}

fn space_at(plans: [Seen], time: Moment) -> Int {
  held = plans.filter(
    plan => plan.start <= time and (time < plan.backups_due or plan.status == "overdue")
  )
  held.sum(plan => plan.size_bytes)
}

// Checks the spec's promises from the replies alone. Use only rises where a step begins, so those
// are the times to look at.
fn check_promises(client: TestClient, ids: [Text]) {
  seen = ids.map(id => json.decode<Seen>(client.get("/transfers/{id}").body))
  live = seen.filter(plan => plan.status != "canceled")
  open = live.filter(plan => plan.status != "backed_up")
  for plan in live {
    expect plan.steps.sum(step => step.bytes_per_second * (step.until - step.from).seconds())
      >= plan.size_bytes
    for step in plan.steps {
      expect speed_at(live, "fiber", step.from) <= 10 and speed_at(live, "radio", step.from) <= 4
    }

    expect space_at(open.filter(other => not other.flagged), plan.start) <= 1000
    expect plan.flagged == not plan.blocked_by.is_empty()
  }
}

test "through a random day, nothing is overbooked and no shortage goes unflagged" (seed: u32)
    with scenarios {
  with_server(() => {
    ada = open_lab()
    expect put_link(ada, "radio", "truck", "set", 4).status() == 200
    var rng = random.new(seed), ids = List<Text>(), now = 0
    for _ in 0..4 {
      for _ in 0..3 {
        source = ["set", "truck"][rng.below(2)]
        reply =
          ask_for(ada, 1 + rng.below(600), source, "lab", at(now + rng.below(50)), at(now + 400))
        if reply.status() == 409 { continue }
        expect reply.json_at("flagged") == "false"
        ids.push(reply.text_at("id"))
      }

      now += 1 + rng.below(80)
      set_clock(now)
      for id in ids {
        reply = match rng.below(8) {
          0 => ada.post("/transfers/{id}/cancel", "")
          1..=3 => ada.put("/transfers/{id}/copies/first", "")
          else => ada.put("/transfers/{id}/copies/second", "")
        }

        expect reply.status() is 200 | 409
      }

      check_promises(ada, ids)
    }
  })
}
