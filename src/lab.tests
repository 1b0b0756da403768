// A lab with a member in each role, for the tests of what can be done to a booking.
import server/scenarios { Reply, TestClient }
import ./scene { add_engineer, add_member, ids_in, open_lab, put_disk, with_server }

// These are Ada, Eve, Bo and Cy.
pub data Lab { admin: TestClient, engineer: TestClient, crew: TestClient, other_crew: TestClient }

// One link leads from "set" to "lab" at 10 bytes a second. The disk there holds this many bytes,
// and backs up at 20.
pub fn with_lab(disk: Int = 1000, scene: fn(Lab)) {
  with_server(() => {
    admin = open_lab()
    expect put_disk(admin, "lab", disk, 20).status() == 200
    (crew, other_crew) = (add_member("bo"), add_member("cy"))
    scene(Lab { admin, engineer: add_engineer("eve"), crew, other_crew })
  })
}

pub fn Lab.show(self, id: Str) -> Reply { @other_crew.get("/transfers/{id}") }

pub fn Lab.history(self) -> Reply { @other_crew.get("/transfers?show=history") }

pub fn Lab.listed(self, show: Str) -> List<Text> {
  ids_in(@other_crew.get("/transfers?show={show}"))
}
