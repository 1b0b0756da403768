import server/scenarios { anonymous }
import ./scene { accept_invitation, add_member, signed_in, member_id, put_link, with_server }

test "only an invitation's code lets someone join, and only once" with scenarios {
  with_server(() => {
    expect anonymous().post("/members", `{"name":"bo"}`).status() == 401
    code = signed_in("ada").post("/members", `{"name":"bo"}`).text_at("code")
    expect accept_invitation("bo", "a guess").status() == 403
    expect accept_invitation("bo", code).status() == 204
    expect accept_invitation("bo", code).status() == 403
    expect signed_in("bo").post("/members", `{"name":"cy"}`).status() == 403
  })
}

test "a member can describe the network once they're an engineer" with scenarios {
  with_server(() => {
    (ada, bo) = (signed_in("ada"), add_member("bo"))
    path = "/members/{member_id("bo")}/role"
    expect put_link(bo, "fiber", "set", "lab", 10).status() == 403
    expect bo.put(path, `{"role":"engineer"}`).status() == 403
    expect ada.put(path, `{"role":"engineer"}`).status() == 204
    expect put_link(bo, "fiber", "set", "lab", 10).status() == 200
    expect bo.get("/members").text_at("members.1.role") == "engineer"
    expect bo.delete("/members/{member_id("ada")}").status() == 403
  })
}

test "a removed member is shut out" with scenarios {
  with_server(() => {
    bo = add_member("bo")
    expect signed_in("ada").delete("/members/{member_id("bo")}").status() == 204
    expect bo.get("/links").status() == 401
  })
}

test "changing a password takes the old one, and ends the old sessions" with scenarios {
  with_server(() => {
    ada = signed_in("ada")
    expect ada.put("/password", `{"old_password":"a guess","password":"a new password"}`).status()
      == 403
    changed =
      ada.put("/password", `{"old_password":"ada long password","password":"a new password"}`)
    expect changed.status() == 200 and ada.get("/links").status() == 401
    expect anonymous().post("/login", `{"name":"ada","password":"a new password"}`).status() == 200
  })
}
