import server/scenarios { anonymous, power_loss, start }
import ./scene { signed_in, put_link, with_server }

test "a link is described, changed and kept through a power loss" with scenarios {
  with_server(() => {
    ada = signed_in("ada")
    expect put_link(ada, "fiber", "set", "lab", 10).status() == 200
    expect put_link(ada, "fiber", "set", "lab", 20).status() == 200
    power_loss()
    start([])
    expect ada.get("/links").json_at("links")
      == `[{"name":"fiber","from":"set","to":"lab","bytes_per_second":20}]`
    expect anonymous().get("/links").status() == 401
  })
}

test "a link that makes no sense is refused" with scenarios {
  with_server(() => {
    ada = signed_in("ada")
    expect put_link(ada, "fiber", "lab", "lab", 10).text_at("error") == "same_site"
    expect put_link(ada, "fiber", "set", "Lab", 10).text_at("field") == "to"
    for speed in [-1, 0, 1_000_000_000_001] {
      expect put_link(ada, "fiber", "set", "lab", speed).status() == 400
    }

    expect ada.get("/links").int_at("links.size") == 0
  })
}
