import server/scenarios
import ./scene { open_lab, put_disk, request_transfer, signed_in, with_server }

test "a disk is described and listed" with scenarios {
  with_server(() => {
    ada = signed_in("ada")
    expect put_disk(ada, "lab", 1000, 50).status() == 200
    expect put_disk(ada, "lab", 0, 50).text_at("field") == "capacity_bytes"
    expect put_disk(ada, "lab", 1000, 0).text_at("field") == "backup_bytes_per_second"
    expect ada.get("/disks").json_at("disks")
      == `[{"site":"lab","capacity_bytes":1000,"backup_bytes_per_second":50}]`
  })
}

expect StagingDisk { capacity: 1000, backup_speed: 50 }.backup_seconds(100) == 4
expect StagingDisk { capacity: 1000, backup_speed: 50 }.backup_seconds(101) == 5

test "a disk can't shrink below what's booked on it" with scenarios {
  with_server(() => {
    ada = open_lab()
    expect request_transfer(ada, 600, ready: 0).status() == 201
    expect put_disk(ada, "lab", 600, 100).status() == 200
    expect put_disk(ada, "lab", 599, 100).status() == 409
    expect ada.delete("/disks/lab").status() == 409

    expect put_disk(ada, "vault", 10, 10).status() == 200
    expect ada.delete("/disks/vault").status() == 204
    expect ada.delete("/disks/vault").status() == 404
  })
}
