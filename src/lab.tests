// A lab with a member in each role, for the tests of what can be done to a booking.
import server/scenarios { Reply, TestClient }
import ./scene { enroll, ids_in, put_disk, put_link, signed_in, with_server }

// These are Ada, Eve, Bo and Cy.
pub data Lab { admin: TestClient, engineer: TestClient, crew: TestClient, other_crew: TestClient }

// One link leads from "set" to "lab" at 10 bytes a second. The disk there holds this many bytes,
// and backs up at 20. Keep this to few requests, since a longer scene is tried in fewer orders.
pub fn with_lab(disk: Int = 1000, scene: fn(Lab)) {
  with_server(() => {
    admin = signed_in("ada")
    expect put_link(admin, "fiber", "set", "lab", 10).status() == 200
    expect put_disk(admin, "lab", disk, 20).status() == 200
    (crew, other_crew) = (enroll(admin, "bo", :crew), enroll(admin, "cy", :crew))
    scene(Lab { admin, engineer: enroll(admin, "eve", :engineer), crew, other_crew })
  })
}

pub fn Lab.show(self, id: Str) -> Reply { @other_crew.get("/transfers/{id}") }

pub fn Lab.history(self) -> Reply { @other_crew.get("/transfers?show=history") }

pub fn Lab.listed(self, show: Str) -> List<Text> {
  ids_in(@other_crew.get("/transfers?show={show}"))
}
