import server/scenarios { anonymous, power_loss, start }
import ./lab { with_lab }
import ./scene { open_lab, put_disk, put_link, request_transfer, set_clock, signed_in, with_server }

test "a link is described, changed and kept through a power loss" with scenarios {
  with_server(() => {
    ada = signed_in("ada")
    expect put_link(ada, "fiber", "set", "lab", 10).status() == 200
    expect put_link(ada, "fiber", "set", "lab", 20).status() == 200
    power_loss()
    start([])
    expect ada.get("/links").json_at("links")
      == `[{"name":"fiber","from":"set","to":"lab","bytes_per_second":20}]`
    expect anonymous().get("/links").status() == 401
  })
}

test "a link that makes no sense is refused" with scenarios {
  with_server(() => {
    ada = signed_in("ada")
    expect put_link(ada, "fiber", "lab", "lab", 10).text_at("error") == "same_site"
    expect put_link(ada, "fiber", "set", "Lab", 10).text_at("field") == "to"
    for speed in [-1, 0, 1_000_000_000_001] {
      expect put_link(ada, "fiber", "set", "lab", speed).status() == 400
    }

    expect ada.get("/links").int_at("links.size") == 0
  })
}

test "a name in a path has up to 64 lower-case letters, and any other gets 404" with scenarios {
  with_lab(disk: 400, lab => {
    expect put_link(lab.admin, "a".repeat(64), "set", "lab", 10).status() == 200
    for bad in ["a".repeat(65), "Fiber"] {
      expect put_link(lab.admin, bad, "set", "lab", 10).status() == 404
    }

    expect put_disk(lab.admin, "Lab", 400, 20).status() == 404
    expect lab.admin.get("/links").int_at("links.size") == 2
    expect lab.admin.get("/disks").int_at("disks.size") == 1
  })
}

test "a link can't be slowed, moved or removed until its bookings have passed" with scenarios {
  with_server(() => {
    ada = open_lab()
    expect request_transfer(ada, 1000, ready: 0).status() == 201
    expect put_link(ada, "fiber", "set", "lab", 20).status() == 200
    expect put_link(ada, "fiber", "set", "lab", 10).status() == 200

    set_clock(99)
    expect put_link(ada, "fiber", "set", "lab", 9).status() == 409
    expect put_link(ada, "fiber", "set", "vault", 10).status() == 409
    expect put_link(ada, "fiber", "truck", "lab", 10).status() == 409
    expect ada.delete("/links/fiber").status() == 409

    set_clock(100)
    expect put_link(ada, "fiber", "set", "lab", 9).status() == 200
    expect ada.delete("/links/fiber").status() == 204
    expect ada.delete("/links/fiber").status() == 404
    expect request_transfer(ada, 10, ready: 0).text_at("error") == "no_route"
  })
}
