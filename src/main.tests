// These tests find each route by themselves, including any that's added later.
import server/access_test { Customer }
import server/request_search
import server/scenarios
import ./scene { log_in, put_link, with_server }

fn set_up_lab(name: Str) -> Customer {
  ada = log_in("ada")
  _ = put_link(ada, name, "set", name, 10)
  Customer { people: [ada] }
}

test "each route admits only those who may use it" with scenarios {
  set_time_limit(5m)
  access_test.run(with_server, set_up_lab, [:shared("/*")])
}

test "no sequence of requests breaks a rule" (seed: request_search.Seed) with scenarios {
  request_search.run(with_server, seed, set_up_lab)
}
