// The data that earlier releases wrote, with the replies that they gave as they wrote it. The zeros
// that padded each journal are left out.
import json
import server/scenarios
import ./lab { Lab }
import ./main
import ./scene { signed_in }

// Bo booked A and B of missed.tests.
pub const before_missed = embed "../test/before_missed/"

// A of flexible.tests was booked.
pub const before_flexible = embed "../test/before_flexible/"

// Bo booked A of postponed.tests, and the reply is what then showed it.
pub const before_postponed = embed "../test/before_postponed/"

// In a scene, Ada invited Bo and made Bo an admin. The reply is the invitation's.
pub const before_withdrawals = embed "../test/before_withdrawals/"

pub data OldReply { id: Text, body: Text }

// Starts the server on one of those folders. A scene can't check a password that was hashed outside
// it, so Eve is a new admin, who plays every part in the lab.
pub fn with_old_data(folder: [(Str, [u8])], scene: fn(Lab, [OldReply])) {
  var stored = List<(Text, List<u8>)>(), replies = List<OldReply>()
  for (name, bytes) in folder {
    if name.starts_with("state.") {
      stored.push(("data/{name}", bytes))
    } else {
      for body in bytes.utf8_lossy().lines() {
        replies.push(OldReply { id: json.parse(body).at("id").text(), body })
      }
    }
  }

  files = stored.map(((path, bytes)) => (path[..], bytes[..]))
  settings = ["ADMIN_NAME=eve", "ADMIN_PASSWORD=eve long password"]
  scenarios.run(main.main, settings: settings, files: files, () => {
    eve = signed_in("eve")
    scene(Lab { admin: eve, engineer: eve, crew: eve, other_crew: eve }, replies)
  })
}

// The booking as it's shown today, if its release had no flexible bookings.
pub fn OldReply.with_flexible_fields(self) -> Text {
  @body
    .replace(`,"start":`, `,"flexible":false,"start":`)
    .replace(`,"route":`, `,"times_moved":0,"route":`)
}
