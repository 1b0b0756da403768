import json
import server/scenarios { Reply, TestClient, anonymous }
import ./scene { accept_invitation, add_member, signed_in, member_id, put_link, with_server }

test "only an invitation's code lets someone join, and only once" with scenarios {
  with_server(() => {
    expect anonymous().post("/members", `{"name":"bo"}`).status() == 401
    code = signed_in("ada").post("/members", `{"name":"bo"}`).text_at("code")
    expect accept_invitation("bo", "a guess").status() == 403
    expect accept_invitation("bo", code).status() == 204
    expect accept_invitation("bo", code).status() == 403
    expect signed_in("bo").post("/members", `{"name":"cy"}`).status() == 403
  })
}

test "a member can describe the network once they're an engineer" with scenarios {
  with_server(() => {
    (ada, bo) = (signed_in("ada"), add_member("bo"))
    path = "/members/{member_id("bo")}/role"
    expect put_link(bo, "fiber", "set", "lab", 10).status() == 403
    expect bo.put(path, `{"role":"engineer"}`).status() == 403
    expect ada.put(path, `{"role":"engineer"}`).status() == 204
    expect put_link(bo, "fiber", "set", "lab", 10).status() == 200
    expect bo.get("/members").text_at("members.1.role") == "engineer"
    expect bo.delete("/members/{member_id("ada")}").status() == 403
  })
}

test "a removed member is shut out" with scenarios {
  with_server(() => {
    bo = add_member("bo")
    expect signed_in("ada").delete("/members/{member_id("bo")}").status() == 204
    expect bo.get("/links").status() == 401
  })
}

test "changing a password takes the old one, and ends the old sessions" with scenarios {
  with_server(() => {
    ada = signed_in("ada")
    expect ada.put("/password", `{"old_password":"a guess","password":"a new password"}`).status()
      == 403
    changed =
      ada.put("/password", `{"old_password":"ada long password","password":"a new password"}`)
    expect changed.status() == 200 and ada.get("/links").status() == 401
    expect anonymous().post("/login", `{"name":"ada","password":"a new password"}`).status() == 200
  })
}

fn give_role(by: TestClient, id: Str, role: Role) -> Reply {
  by.put("/members/{id}/role", json.object().put("role", role.name).finish())
}

fn add_engineer(name: Str) -> TestClient {
  engineer = add_member(name)
  expect give_role(signed_in("ada"), member_id(name), :engineer).status() == 204
  engineer
}

fn invite_bo(by: TestClient) -> Reply { by.post("/members", `{"name":"bo"}`) }

test "a removed engineer can't come back by a code that they kept" with scenarios {
  with_server(() => {
    (ada, eve) = (signed_in("ada"), add_engineer("eve"))
    invited = invite_bo(eve)
    expect give_role(eve, invited.text_at("id"), :engineer).status() == 204
    expect ada.delete("/members/{member_id("eve")}").status() == 204
    expect accept_invitation("bo", invited.text_at("code")).status() == 403
  })
}
