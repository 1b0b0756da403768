import server/scenarios
import ./scene { ids_in, open_lab, request_transfer, set_clock, with_server }

test "each list has its own bookings, in order and in pages" with scenarios {
  with_server(() => {
    ada = open_lab()
    later = request_transfer(ada, 600, ready: 500).text_at("id")
    sooner = request_transfer(ada, 600, ready: 0).text_at("id")
    dropped = request_transfer(ada, 600, ready: 900).text_at("id")
    expect ada.post("/transfers/{dropped}/cancel", "").status() == 200
    set_clock(100)

    expect ids_in(ada.get("/transfers")) == [sooner, later]
    expect ids_in(ada.get("/transfers?show=overdue")) == [sooner]
    expect ids_in(ada.get("/transfers?show=flagged")) == [later]
    expect ada.get("/transfers?show=nonsense").status() == 400

    first_page = ada.get("/transfers?show=history&limit=2")
    expect ids_in(first_page) == [dropped, sooner]
    last_page = ada.get("/transfers?show=history&from={first_page.text_at("next")}")
    expect ids_in(last_page) == [later] and last_page.json_at("next") == "null"
  })
}

test "the history outlasts a booking's link and disk" with scenarios {
  with_server(() => {
    ada = open_lab()
    id = request_transfer(ada, 600, ready: 0).text_at("id")
    expect ada.post("/transfers/{id}/cancel", "").status() == 200
    for path in ["/links/fiber", "/disks/lab"] { expect ada.delete(path).status() == 204 }
    expect ids_in(ada.get("/transfers?show=history")) == [id]
    expect ada.get("/transfers/{id}").json_at("route") == `["fiber"]`
  })
}
