import json
import server/scenarios { Reply, TestClient, anonymous }
import ./scene { accept_invitation, add_member, signed_in, member_id, put_link, with_server }

test "only an invitation's code lets someone join, and only once" with scenarios {
  with_server(() => {
    expect anonymous().post("/members", `{"name":"bo"}`).status() == 401
    code = signed_in("ada").post("/members", `{"name":"bo"}`).text_at("code")
    expect accept_invitation("bo", "a guess").status() == 403
    expect accept_invitation("bo", code).status() == 204
    expect accept_invitation("bo", code).status() == 403
    expect signed_in("bo").post("/members", `{"name":"cy"}`).status() == 403
  })
}

test "a member can describe the network once they're an engineer" with scenarios {
  with_server(() => {
    (ada, bo) = (signed_in("ada"), add_member("bo"))
    path = "/members/{member_id("bo")}/role"
    expect put_link(bo, "fiber", "set", "lab", 10).status() == 403
    expect bo.put(path, `{"role":"engineer"}`).status() == 403
    expect ada.put(path, `{"role":"engineer"}`).status() == 204
    expect put_link(bo, "fiber", "set", "lab", 10).status() == 200
    expect bo.get("/members").text_at("members.1.role") == "engineer"
    expect bo.delete("/members/{member_id("ada")}").status() == 403
  })
}

test "a removed member is shut out" with scenarios {
  with_server(() => {
    bo = add_member("bo")
    expect signed_in("ada").delete("/members/{member_id("bo")}").status() == 204
    expect bo.get("/links").status() == 401
  })
}

test "changing a password takes the old one, and ends the old sessions" with scenarios {
  with_server(() => {
    ada = signed_in("ada")
    expect ada.put("/password", `{"old_password":"a guess","password":"a new password"}`).status()
      == 403
    changed =
      ada.put("/password", `{"old_password":"ada long password","password":"a new password"}`)
    expect changed.status() == 200 and ada.get("/links").status() == 401
    expect anonymous().post("/login", `{"name":"ada","password":"a new password"}`).status() == 200
  })
}

fn give_role(by: TestClient, id: Str, role: Role) -> Reply {
  by.put("/members/{id}/role", json.object().put("role", role.name).finish())
}

fn add_engineer(name: Str) -> TestClient {
  engineer = add_member(name)
  expect give_role(signed_in("ada"), member_id(name), :engineer).status() == 204
  engineer
}

fn invite_bo(by: TestClient) -> Reply { by.post("/members", `{"name":"bo"}`) }

test "a removed engineer can't come back by a code that they kept" with scenarios {
  with_server(() => {
    (ada, eve) = (signed_in("ada"), add_engineer("eve"))
    invited = invite_bo(eve)
    expect give_role(eve, invited.text_at("id"), :engineer).status() == 204
    expect ada.delete("/members/{member_id("eve")}").status() == 204
    expect accept_invitation("bo", invited.text_at("code")).status() == 403
  })
}

type Inviter = ada | eve

// What may happen while Bo has yet to join. Ada is the admin, and Eve starts as an engineer.
type Event = invites(Inviter) | role_for_bo(Role) | role_for_eve(Role) | bo_removed | eve_removed
type Events = List<Event> where it.size <= 8

data Code { text: Text, made_by: Inviter, account: Text, is_withdrawn: Bool = false }

// Returns each code that was handed out. The server may refuse an event.
fn play(events: [Event]) -> List<Code> {
  (ada, eve) = (signed_in("ada"), add_engineer("eve"))
  eve_id = member_id("eve")
  var codes = List<Code>()
  for event in events {
    bo_id = codes.last()?.account else "nobody"
    match event {
      :invites(made_by) => {
        reply = invite_bo(if made_by is :ada { ada } else { eve })
        if reply.status() != 201 { continue }
        for edit code in codes { code.is_withdrawn = true }
        codes.push(Code { text: reply.text_at("code"), made_by, account: reply.text_at("id") })
      }
      :role_for_bo(role) => _ = give_role(ada, bo_id, role)
      :role_for_eve(role) => _ = give_role(ada, eve_id, role)
      :bo_removed => if ada.delete("/members/{bo_id}").status() == 204 {
        for edit code in codes { code.is_withdrawn = true }
      }
      :eve_removed => _ = ada.delete("/members/{eve_id}")
    }
  }

  codes
}

// Returns none for someone who isn't a member.
fn role_of(name: Str) -> Role? {
  listed = json.decode<MembersReply>(signed_in("ada").get("/members").body).members
  Role.from_name((try listed.first_where(member => member.name == name)).role)
}

test "a code works exactly while it stands and its maker may invite" (events: Events)
    with scenarios {
  with_server(() => {
    for code in play([Event.invites(each(Inviter.all))] + events) {
      is_good = not code.is_withdrawn and role_of(code.made_by.name) is some(:engineer | :admin)
      expect accept_invitation("bo", code.text).status() == if is_good { 204 } else { 403 }
    }
  })
}

test "an engineer can't get a code to the account that the admin invited" with scenarios {
  with_server(() => {
    (ada, eve) = (signed_in("ada"), add_engineer("eve"))
    invited = invite_bo(ada)
    expect invite_bo(eve).status() == 409
    expect give_role(ada, invited.text_at("id"), :admin).status() == 204
    expect accept_invitation("bo", invited.text_at("code")).status() == 204
  })
}

test "someone whom an engineer invited becomes an admin only after joining" with scenarios {
  with_server(() => {
    (ada, invited) = (signed_in("ada"), invite_bo(add_engineer("eve")))
    expect give_role(ada, invited.text_at("id"), :admin).status() == 409
    expect accept_invitation("bo", invited.text_at("code")).status() == 204
    expect give_role(ada, invited.text_at("id"), :admin).status() == 204
  })
}

test "no code opens an account that outranks its maker, or that someone else invited" (
  events: Events,
) with scenarios {
  with_server(() => {
    codes = play([Event.invites(each(Inviter.all))] + events)
    for code in codes {
      if accept_invitation("bo", code.text).status() != 204 { continue }
      expect role_of("bo") is some(role)
        and role_of(code.made_by.name) is some(makers)
        and role.rank <= makers.rank
      expect codes.all(other => other.account != code.account or other.made_by == code.made_by)
    }
  })
}

test "a lost code can be replaced, even once its maker has left" with scenarios {
  with_server(() => {
    (ada, eve) = (signed_in("ada"), add_engineer("eve"))
    id = invite_bo(eve).text_at("id")
    expect invite_bo(eve).text_at("id") == id
    for gone in [member_id("eve"), id] { expect ada.delete("/members/{gone}").status() == 204 }
    expect accept_invitation("bo", invite_bo(ada).text_at("code")).status() == 204
  })
}
