// The routes by which an engineer describes the staging disks, of which a site has at most one.
import error
import json { Json }
import server/http { Request, Response, SignedIn, Staff }
import server/verbs { Verbs }
import ./state { database, StagingDisk }
import ./units { ByteCount, Name, Speed }

pub fn add_routes(edit router: http.Router<Text>) {
  router.read("GET /disks", list)
  router.write("PUT /disks/:site", describe)
  router.write("DELETE /disks/:site", remove)
}

data DiskReply is Json { site: Text, capacity_bytes: Int, backup_bytes_per_second: Int }
data DisksReply is Json { disks: List<DiskReply> }

fn disk_reply(site: Str, disk: StagingDisk) -> DiskReply {
  DiskReply { site, capacity_bytes: disk.capacity, backup_bytes_per_second: disk.backup_speed }
}

fn list(_: SignedIn<Text>, request: Request) -> DisksReply {
  database.read(request, state => {
    DisksReply { disks: state.disks.all().map(row => disk_reply(row.key(), row.value())) }
  })
}

data DiskForm is Json { capacity_bytes: ByteCount, backup_bytes_per_second: Speed }

fn describe(engineer: Staff<Text>, request: Request, site: Name, form: DiskForm) -> Response {
  disk = StagingDisk { capacity: form.capacity_bytes, backup_speed: form.backup_bytes_per_second }
  database.write(request, engineer, (state, _) => {
    state.disks.put(site, disk)
    http.json_of(200, disk_reply(site, disk))
  })
}

fn remove(engineer: Staff<Text>, request: Request, site: Name) -> Response {
  database.write(request, engineer, (state, _) => {
    if not state.disks.has(site) { fail error.not_found() }
    state.disks.remove(site)
    http.empty(204)
  })
}
