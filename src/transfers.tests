import tasks
import server/scenarios { Reply, TestClient, power_loss, start }
import ./lab { with_lab }
import ./scene {
  add_member, ask_for, at, conflict, member_id, open_lab, put_disk, put_link, request_transfer,
  set_clock, signed_in, with_server,
}

test "a transfer's speed steps around an earlier booking on a shared link" with scenarios {
  with_server(() => {
    ada = open_lab()
    _ = put_link(ada, "radio", "truck", "set", 4)
    first = ask_for(ada, 40, "truck", "lab", at(5), at(60))
    expect first.json_at("route") == `["radio","fiber"]`

    second = request_transfer(ada, 200, ready: 0)
    expect second.status() == 201 and second.int_at("steps.size") == 3
    for i, (from, until, speed) in [(0, 5, 10), (5, 15, 6), (15, 24, 10)] {
      expect second.text_at("steps.{i}.from") == at(from)
      expect second.text_at("steps.{i}.until") == at(until)
      expect second.int_at("steps.{i}.bytes_per_second") == speed
    }

    expect second.text_at("completion") == at(24) and second.text_at("backups_due") == at(28)
    expect ada.get("/transfers/{first.text_at("id")}").body == first.body.replace(`,"moved":[]`, "")
  })
}

test "a missed deadline books nothing, and its earliest completion can be booked" with scenarios {
  with_server(() => {
    ada = open_lab()
    late = request_transfer(ada, 100, ready: 0, deadline: 9)
    expect late.status() == 409 and late.text_at("error") == "too_late"
    expect late.text_at("earliest_completion") == at(10)
    expect request_transfer(ada, 100, ready: 0, deadline: 10).status() == 201
  })
}

test "a route of two links is found, however many sites are linked to its source" with scenarios {
  with_server(() => {
    ada = signed_in("ada")
    for site in ["x", "lab"] { expect put_disk(ada, site, 1_000_000, 1_000).status() == 200 }
    expect put_link(ada, "h1-x", "h1", "x", 10).status() == 200
    expect put_link(ada, "x-lab", "x", "lab", 10).status() == 200
    expect ask_for(ada, 10_000, "h1", "x", at(10), at(1_010)).status() == 201
    expect ask_for(ada, 100, "x", "lab", at(0), at(10)).status() == 201
    expect put_link(ada, "h0-x", "h0", "x", 5).status() == 200
    sites = each(8, 9, 14)
    for a in 0..sites {
      for b in 0..sites {
        if a != b {
          expect put_link(ada, "h{a}-h{b}", "h{a}", "h{b}", 10).status() == 200
        }
      }
    }

    refused = ask_for(ada, 100, "h0", "lab", at(0), at(29))
    expect refused.text_at("error") == "too_late"
    expect refused.text_at("earliest_completion") == at(30)
    booked = ask_for(ada, 100, "h0", "lab", at(0), at(each(40, 2_000)))
    expect booked.status() == 201 and booked.json_at("route") == `["h0-x","x-lab"]`
    expect booked.text_at("start") == at(10) and booked.text_at("completion") == at(30)
    expect booked.int_at("steps.size") == 1 and booked.int_at("steps.0.bytes_per_second") == 5
  })
}

test "a transfer waits until earlier backups should have freed the disk" with scenarios {
  with_server(() => {
    ada = open_lab()
    expect request_transfer(ada, 600, ready: 0).text_at("backups_due") == at(72)
    expect request_transfer(ada, 401, ready: 0).text_at("start") == at(72)
    expect request_transfer(ada, 100, ready: 0).text_at("start") == at(60)
  })
}

test "a plan starts neither in the past nor a fraction of a second early" with scenarios {
  with_server(() => {
    ada = open_lab()
    expect ask_for(ada, 10, "set", "lab", "2027-03-01T11:00:00.001+01:00", at(60)).text_at("start")
      == at(1)
    expect ask_for(ada, 10, "set", "lab", "2027-03-01T10:00:05.000000001Z", at(60)).text_at("start")
      == at(6)
    expect ask_for(ada, 10, "set", "lab", at(0), "2027-03-01T10:00:00.999Z").status() == 409
    long_ready = ask_for(ada, 10, "set", "lab", "0000-01-01T00:00:00Z", at(60))
    expect long_ready.text_at("start").starts_with("2027-03-01T09:00:")
  })
}

test "a request that can't be planned is told why" with scenarios {
  with_server(() => {
    ada = open_lab()
    expect ask_for(ada, 10, "set", "moon", at(0), at(60)).text_at("error") == "no_disk"
    expect ask_for(ada, 10, "moon", "lab", at(0), at(60)).text_at("error") == "no_route"
    expect ask_for(ada, 10, "lab", "lab", at(0), at(60)).text_at("error") == "same_site"
    expect request_transfer(ada, 1001, ready: 0).text_at("error") == "too_large"
    expect request_transfer(ada, 0, ready: 0).text_at("field") == "size_bytes"
    expect request_transfer(ada, 10, ready: 5, deadline: 5).text_at("error") == "bad_deadline"
    expect ask_for(ada, 10, "set", "lab", at(0), "9999-12-31T23:59:59-01:00").status() == 400
    for ready in ["9999-12-31T23:59:58Z", "9999-12-31T23:59:59.5Z"] {
      refused = ask_for(ada, 10, "set", "lab", ready, "9999-12-31T23:59:59.9Z")
      expect refused.text_at("error") == "no_room"
        and refused.json_at("earliest_completion") == "null"
    }
  })
}

test "requests at the same time are given different seconds of the link" with scenarios {
  with_server(() => {
    ada = open_lab()
    replies = simulate(
      only: [],
      () => tasks.map_index(3, _ => request_transfer(ada, 100, ready: 0, deadline: 20)),
    )
    booked = replies.filter(reply => reply.status() == 201)
    expect booked.map(reply => reply.text_at("start")).sorted() == [at(0), at(10)]
    expect replies.any(
      reply => reply.status() == 409 and reply.text_at("earliest_completion") == at(30)
    )
  })
}

fn request_with_key(client: TestClient, key: Int) -> Reply {
  request_transfer(client.with_header("idempotency-key", "key-{key}"), 100, ready: 0)
}

test "whatever fails, an acknowledged booking is kept and a retry doesn't book twice"
    with scenarios {
  with_server(() => {
    ada = open_lab()
    replies = simulate(() => tasks.map_index(2, key => request_with_key(ada, key)))
    for reply in replies {
      if reply.end is :status(201) {
        expect ada.get("/transfers/{reply.text_at("id")}").json_at("steps")
          == reply.json_at("steps")
      }
    }

    for key in 0..2 { expect request_with_key(ada, key).status() == 201 }
    expect request_transfer(ada, 100, ready: 0).text_at("start") == at(20)
  })
}

fn path_of(booked: Reply) -> Text { "/transfers/{booked.text_at("id")}" }

test "a booking's status follows the clock" with scenarios {
  with_server(() => {
    ada = open_lab()
    path = path_of(request_transfer(ada, 600, ready: 0))
    for (second, status) in [
      (-1, "scheduled"),
      (0, "transferring"),
      (59, "transferring"),
      (60, "backing_up"),
      (71, "backing_up"),
      (72, "overdue"),
    ] {
      set_clock(second)
      expect ada.get(path).text_at("status") == status
    }
  })
}

test "an overdue backup keeps its space until both copies are confirmed" with scenarios {
  with_server(() => {
    (ada, bo) = (open_lab(), add_member("bo"))
    path = path_of(request_transfer(ada, 600, ready: 0))
    set_clock(5000)
    expect request_transfer(bo, 401, ready: 6000).text_at("error") == "no_room"

    // Confirming the same copy twice isn't confirming both.
    (one, other) = each(("first", "second"), ("second", "first"))
    expect bo.put("{path}/copies/{one}", "").status() == 200
    expect ada.put("{path}/copies/{one}", "").text_at("{one}_copy.member") == member_id("bo")
    power_loss()
    start([])
    expect request_transfer(bo, 401, ready: 6000).text_at("error") == "no_room"

    expect bo.put("{path}/copies/{other}", "").text_at("status") == "backed_up"
    expect request_transfer(bo, 1000, ready: 6000).text_at("start") == at(6000)
  })
}

test "copies can be confirmed from when the footage arrives, which frees the disk early"
    with scenarios {
  with_server(() => {
    ada = open_lab()
    path = path_of(request_transfer(ada, 600, ready: 0))
    set_clock(59)
    expect ada.put("{path}/copies/first", "").text_at("error") == "not_arrived"
    set_clock(60)
    expect ada.put("{path}/copies/third", "").status() == 404
    for which in ["first", "second", "second"] {
      expect ada.put("{path}/copies/{which}", "").status() == 200
    }

    expect request_transfer(ada, 1000, ready: 62).text_at("start") == at(62)
  })
}

test "its owner or an engineer can cancel a booking, which frees the link and the disk"
    with scenarios {
  with_server(() => {
    (ada, bo, cy) = (open_lab(), add_member("bo"), add_member("cy"))
    path = path_of(request_transfer(bo, 1000, ready: 0))
    set_clock(50)
    expect cy.post("{path}/cancel", "").text_at("error") == "not_yours"
    canceler = if each(true, false) { bo } else { ada }
    for _ in 0..2 {
      expect canceler.post("{path}/cancel", "").text_at("status") == "canceled"
    }

    expect request_transfer(cy, 1000, ready: 55).text_at("completion") == at(155)

    set_clock(100)
    expect bo.put("{path}/copies/first", "").text_at("error") == "not_arrived"
  })
}

test "a removed member's booking stays, and isn't theirs if they're invited afresh" with scenarios {
  with_lab(disk: 400, lab => {
    (bo, id) = (member_id("bo"), request_transfer(lab.crew, 300, 0, deadline: 100).text_at("id"))
    before = lab.show(id)
    expect lab.admin.delete("/members/{bo}").status() == 204
    expect lab.show(id).body == before.body and before.text_at("booked_by") == bo
    late = request_transfer(lab.other_crew, 100, ready: 0, deadline: 39)
    expect conflict(late) == "too_late" and late.text_at("earliest_completion") == at(40)

    refused = scene.cancel(add_member("bo"), id)
    expect member_id("bo") != bo
    expect refused.status() == 403 and refused.text_at("error") == "not_yours"
    expect scene.cancel(lab.admin, id).status() == 200
  })
}

test "footage that has arrived can't be canceled, even if the clock goes back after a copy"
    with scenarios {
  with_server(() => {
    ada = open_lab()
    path = path_of(request_transfer(ada, 1000, ready: 0))
    set_clock(100)
    expect ada.post("{path}/cancel", "").text_at("error") == "arrived"
    expect ada.put("{path}/copies/{each("first", "second")}", "").status() == 200
    set_clock(-100)
    expect ada.post("{path}/cancel", "").text_at("error") == "arrived"
  })
}

test "whatever fails, two people confirming at once lose no acknowledged copy" with scenarios {
  with_server(() => {
    (clients, copies) = ([open_lab(), add_member("bo")], ["first", "second"])
    path = path_of(request_transfer(clients[0], 600, ready: 0))
    set_clock(5000)
    replies =
      simulate(() => tasks.map_index(2, i => clients[i].put("{path}/copies/{copies[i]}", "")))

    seen = clients[0].get(path)
    for i, reply in replies {
      if reply.end is :status(200) { expect seen.contains("{copies[i]}_copy") }
    }

    has_both = seen.contains("first_copy") and seen.contains("second_copy")
    expect seen.text_at("status") == if has_both { "backed_up" } else { "overdue" }
    next = request_transfer(clients[0], 401, ready: 900_000, deadline: 999_000)
    expect next.status() == if has_both { 201 } else { 409 }
  })
}

test "if a booking and a cut to its link or disk come at once, just one of them succeeds"
    with scenarios {
  with_server(() => {
    (ada, cuts_link) = (open_lab(), each(true, false))
    replies = simulate(only: [], () => tasks.map_index(2, i => {
      if i == 0 { return request_transfer(ada, 1000, ready: 0, deadline: 100) }
      if cuts_link {
        put_link(ada, "fiber", "set", "lab", 9)
      } else {
        put_disk(ada, "lab", 999, 100)
      }
    }))

    expect (replies[0].status(), replies[1].status()) is (201, 409) | (409, 200)
  })
}
