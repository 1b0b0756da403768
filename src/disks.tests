import server/scenarios
import ./scene { put_disk, signed_in, with_server }

test "a disk is described and listed" with scenarios {
  with_server(() => {
    ada = signed_in("ada")
    expect put_disk(ada, "lab", 1000, 50).status() == 200
    expect put_disk(ada, "lab", 0, 50).text_at("field") == "capacity_bytes"
    expect put_disk(ada, "lab", 1000, 0).text_at("field") == "backup_bytes_per_second"
    expect ada.get("/disks").json_at("disks")
      == `[{"site":"lab","capacity_bytes":1000,"backup_bytes_per_second":50}]`
  })
}

expect StagingDisk { capacity: 1000, backup_speed: 50 }.backup_seconds(100) == 4
expect StagingDisk { capacity: 1000, backup_speed: 50 }.backup_seconds(101) == 5
