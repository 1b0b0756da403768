import server/scenarios
import ./lab { with_lab }
import ./scene { at, ids_in, open_lab, request_transfer, set_clock, with_server }

test "each list has its own bookings, in order and in pages" with scenarios {
  with_server(() => {
    ada = open_lab()
    later = request_transfer(ada, 600, ready: 500).text_at("id")
    sooner = request_transfer(ada, 600, ready: 0).text_at("id")
    dropped = request_transfer(ada, 600, ready: 900).text_at("id")
    expect ada.post("/transfers/{dropped}/cancel", "").status() == 200
    set_clock(100)

    expect ids_in(ada.get("/transfers")) == [sooner, later]
    expect ids_in(ada.get("/transfers?show=overdue")) == [sooner]
    expect ids_in(ada.get("/transfers?show=flagged")) == [later]
    expect ada.get("/transfers?show=nonsense").status() == 400

    first_page = ada.get("/transfers?show=history&limit=2")
    expect ids_in(first_page) == [dropped, sooner]
    last_page = ada.get("/transfers?show=history&from={first_page.text_at("next")}")
    expect ids_in(last_page) == [later] and last_page.json_at("next") == "null"
  })
}

test "a page has 50 bookings, unless its limit is another number from 1 to 200" with scenarios {
  with_lab(disk: 400, lab => {
    made = List.filled_by(51, i => request_transfer(lab.crew, 10, ready: 50 - i, deadline: 100))
    by_start = made.reversed().map(reply => reply.text_at("id"))
    first_page = lab.crew.get("/transfers")
    expect ids_in(first_page) == by_start[..50]

    last_page = lab.crew.get("/transfers?from={first_page.text_at("next")}")
    expect ids_in(last_page) == [by_start[50]] and last_page.json_at("next") == "null"
    expect last_page.text_at("transfers.0.start") == at(50)

    expect ids_in(lab.crew.get("/transfers?limit=200")) == by_start
    for limit in [0, 201] {
      expect lab.crew.get("/transfers?limit={limit}").status() == 400
    }

    expect lab.crew.get("/transfers?from=made-up").status() == 200
  })
}

test "the history outlasts a booking's link and disk" with scenarios {
  with_server(() => {
    ada = open_lab()
    id = request_transfer(ada, 600, ready: 0).text_at("id")
    expect ada.post("/transfers/{id}/cancel", "").status() == 200
    for path in ["/links/fiber", "/disks/lab"] { expect ada.delete(path).status() == 204 }
    expect ids_in(ada.get("/transfers?show=history")) == [id]
    expect ada.get("/transfers/{id}").json_at("route") == `["fiber"]`
  })
}
