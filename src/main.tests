// These tests find each route by themselves, including any that's added later.
import server/access_test { Customer }
import server/request_search
import server/scenarios
import ./scene { add_member, ask_for, at, signed_in, member_id, put_disk, put_link, with_server }

fn set_up_lab(name: Str) -> Customer {
  ada = signed_in("ada")
  _ = put_link(ada, name, "set", name, 10)
  _ = put_disk(ada, name, 1000, 100)
  crew = add_member(name)
  _ = add_member("{name}2")
  _ = ada.put("/members/{member_id("{name}2")}/role", `{"role":"engineer"}`)
  _ = ask_for(crew, 600, "set", name, at(0), at(9000))
  Customer {
    people: [ada, crew],
    refused: [
      (crew, "PUT DELETE /links/*"),
      (crew, "PUT DELETE /disks/*"),
      (crew, "POST PUT DELETE /members/*"),
    ],
  }
}

test "each route admits only those who may use it" with scenarios {
  set_time_limit(5m)
  access_test.run(with_server, set_up_lab, [:shared("/*")])
}

test "no sequence of requests breaks a rule" (seed: request_search.Seed) with scenarios {
  request_search.run(with_server, seed, set_up_lab)
}
