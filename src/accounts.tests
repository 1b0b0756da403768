import json
import random
import tasks
import server/scenarios { Reply, TestClient, anonymous, power_loss, start, wait }
import ./old_data { before_withdrawals, with_old_data }
import ./scene {
  accept_invitation, add_engineer, add_member, give_role, member_id, put_link, signed_in,
  with_server,
}

test "only an invitation's code lets someone join, and only once" with scenarios {
  with_server(() => {
    expect anonymous().post("/members", `{"name":"bo"}`).status() == 401
    code = signed_in("ada").post("/members", `{"name":"bo"}`).text_at("code")
    expect accept_invitation("bo", "a guess").status() == 403
    expect accept_invitation("bo", code).status() == 204
    expect accept_invitation("bo", code).status() == 403
    expect signed_in("bo").post("/members", `{"name":"cy"}`).status() == 403
  })
}

test "a member can describe the network once they're an engineer" with scenarios {
  with_server(() => {
    (ada, bo) = (signed_in("ada"), add_member("bo"))
    path = "/members/{member_id("bo")}/role"
    expect put_link(bo, "fiber", "set", "lab", 10).status() == 403
    expect bo.put(path, `{"role":"engineer"}`).status() == 403
    expect ada.put(path, `{"role":"engineer"}`).status() == 204
    expect put_link(bo, "fiber", "set", "lab", 10).status() == 200
    expect bo.get("/members").text_at("members.1.role") == "engineer"
    expect bo.delete("/members/{member_id("ada")}").status() == 403
  })
}

test "a removed member is shut out" with scenarios {
  with_server(() => {
    bo = add_member("bo")
    expect signed_in("ada").delete("/members/{member_id("bo")}").status() == 204
    expect bo.get("/links").status() == 401
  })
}

test "logging out ends that session and no other, also after a restart" with scenarios {
  with_server(() => {
    (first, second) = (signed_in("ada"), signed_in("ada"))
    expect second.post("/logout", "").status() == 204
    expect second.get("/links").status() == 401 and first.get("/links").status() == 200
    start([])
    expect second.get("/links").status() == 401 and first.get("/links").status() == 200
  })
}

test "changing a password takes the old one, and ends the old sessions" with scenarios {
  with_server(() => {
    ada = signed_in("ada")
    expect ada.put("/password", `{"old_password":"a guess","password":"a new password"}`).status()
      == 403
    changed =
      ada.put("/password", `{"old_password":"ada long password","password":"a new password"}`)
    expect changed.status() == 200 and ada.get("/links").status() == 401
    expect anonymous().post("/login", `{"name":"ada","password":"a new password"}`).status() == 200
  })
}

fn invite_bo(by: TestClient) -> Reply { by.post("/members", `{"name":"bo"}`) }

test "a removed engineer can't come back by a code that they kept" with scenarios {
  with_server(() => {
    (ada, eve) = (signed_in("ada"), add_engineer("eve"))
    invited = invite_bo(eve)
    expect give_role(eve, invited.text_at("id"), :engineer).status() == 204
    expect ada.delete("/members/{member_id("eve")}").status() == 204
    expect accept_invitation("bo", invited.text_at("code")).status() == 403
  })
}

// Returns none for someone who isn't a member.
fn role_of(name: Str) -> Role? {
  listed = json.decode<MembersReply>(signed_in("ada").get("/members").body).members
  Role.from_name((try listed.first_where(member => member.name == name)).role)
}

test "an engineer can't get a code to the account that the admin invited" with scenarios {
  with_server(() => {
    (ada, eve) = (signed_in("ada"), add_engineer("eve"))
    invited = invite_bo(ada)
    expect invite_bo(eve).status() == 409
    expect give_role(ada, invited.text_at("id"), :admin).status() == 204
    expect accept_invitation("bo", invited.text_at("code")).status() == 204
  })
}

test "someone whom an engineer invited becomes an admin only after joining" with scenarios {
  with_server(() => {
    (ada, invited) = (signed_in("ada"), invite_bo(add_engineer("eve")))
    expect give_role(ada, invited.text_at("id"), :admin).status() == 409
    expect accept_invitation("bo", invited.text_at("code")).status() == 204
    expect give_role(ada, invited.text_at("id"), :admin).status() == 204
  })
}

test "a lost code can be replaced, even once its maker has left" with scenarios {
  with_server(() => {
    (ada, eve) = (signed_in("ada"), add_engineer("eve"))
    id = invite_bo(eve).text_at("id")
    expect invite_bo(eve).text_at("id") == id
    for gone in [member_id("eve"), id] { expect ada.delete("/members/{gone}").status() == 204 }
    expect accept_invitation("bo", invite_bo(ada).text_at("code")).status() == 204
  })
}

// As in "204" or "403 outranked".
fn outcome(reply: Reply) -> Text {
  if reply.status() < 400 {
    "{reply.status()}"
  } else {
    "{reply.status()} {reply.text_at("error")}"
  }
}

test "a code lapses after a week, and can then be replaced" with scenarios {
  with_server(() => {
    (bo, cy) = (invite_bo(signed_in("ada")), signed_in("ada").post("/members", `{"name":"cy"}`))
    wait(167h)
    expect accept_invitation("bo", bo.text_at("code")).status() == 204
    wait(2h)
    expect outcome(accept_invitation("cy", cy.text_at("code"))) == "403 bad_code"

    again = signed_in("ada").post("/members", `{"name":"cy"}`)
    expect again.status() == 201 and again.text_at("id") == cy.text_at("id")
    expect accept_invitation("cy", again.text_at("code")).status() == 204
  })
}

// What comes of inviting Bo again, then making Bo crew, and then removing Bo.
fn try_all_three(by: TestClient, id: Str) -> List<Text> {
  [invite_bo(by), give_role(by, id, :crew), by.delete("/members/{id}")].map(outcome)
}

// Returns the invitation, once Bo has been given the role.
fn invite_bo_as(by: TestClient, role: Role) -> Reply {
  invited = invite_bo(by)
  expect give_role(by, invited.text_at("id"), role).status() == 204
  invited
}

fn check_code_is_replaced(inviter: TestClient, id: Str, role: Role, leaked: Str) {
  again = invite_bo(inviter)
  expect again.status() == 201 and again.text_at("id") == id and again.text_at("role") == role.name
  expect outcome(accept_invitation("bo", leaked)) == "403 bad_code"
  power_loss()
  start([])
  expect outcome(accept_invitation("bo", leaked)) == "403 bad_code"
  expect accept_invitation("bo", again.text_at("code")).status() == 204
  expect member_id("bo") == id and role_of("bo") == role
  expect try_all_three(inviter, id) == ["409 taken", "403 outranked", "403 outranked"]
}

test "a leaked code can be replaced, though its invitee has the inviter's own role" with scenarios {
  with_server(() => {
    role = each(Role.admin, Role.engineer)
    inviter = if role is :admin { signed_in("ada") } else { add_engineer("eve") }
    invited = invite_bo_as(inviter, role)
    check_code_is_replaced(inviter, invited.text_at("id"), role, invited.text_at("code"))
  })
}

test "a code from an earlier release still works, or can be replaced" with scenarios {
  with_old_data(before_withdrawals, (_, replies) => {
    (id, code) = (replies[0].id, json.parse(replies[0].body).at("code").text())
    if each(true, false) {
      check_code_is_replaced(signed_in("ada"), id, :admin, code)
    } else {
      expect accept_invitation("bo", code).status() == 204 and role_of("bo") == :admin
    }
  })
}

test "an engineer can remove their invitee whom they made an engineer, and no other engineer can"
    with scenarios {
  with_server(() => {
    (eve, ed) = (add_engineer("eve"), add_engineer("ed"))
    invited = invite_bo_as(eve, :engineer)
    expect try_all_three(ed, invited.text_at("id")).all(it => it == "403 outranked")
    expect eve.delete("/members/{invited.text_at("id")}").status() == 204
    expect outcome(accept_invitation("bo", invited.text_at("code"))) == "403 bad_code"
  })
}

test "an engineer can demote their invitee, but can't make them an admin" with scenarios {
  with_server(() => {
    eve = add_engineer("eve")
    invited = invite_bo_as(eve, :engineer)
    expect outcome(give_role(eve, invited.text_at("id"), :admin)) == "403 outranked"
    expect give_role(eve, invited.text_at("id"), :crew).status() == 204
    expect accept_invitation("bo", invited.text_at("code")).status() == 204
    expect role_of("bo") == :crew
  })
}

test "an inviter who is demoted has no say over their invitee, whose code stops working"
    with scenarios {
  with_server(() => {
    eve = add_engineer("eve")
    invited = invite_bo_as(eve, :engineer)
    expect give_role(signed_in("ada"), member_id("eve"), :crew).status() == 204
    expect try_all_three(eve, invited.text_at("id")).all(it => it.starts_with("403"))
    expect outcome(accept_invitation("bo", invited.text_at("code"))) == "403 bad_code"
  })
}

test "a code can be replaced under any spelling that finds its invitee" with scenarios {
  with_server(() => {
    (name, respelled) = each(("bo", "BO"), ("bo", " bo "), ("Bo@lab.example", "bo@LAB.example"))
    (ada, form) = (signed_in("ada"), json.object().put("name", name).finish())
    id = ada.post("/members", form).text_at("id")
    respelled_form = json.object().put("name", respelled).finish()
    as_crew = ada.post("/members", respelled_form)
    expect give_role(ada, id, :admin).status() == 204
    as_admin = ada.post("/members", respelled_form)
    expect outcome(as_admin) == outcome(as_crew)
    if as_crew.status() == 201 { expect as_admin.text_at("id") == id }
  })
}

test "if a code is used just as it's withdrawn, only one of the two succeeds" with scenarios {
  with_server(() => {
    (ada, is_removal) = (signed_in("ada"), each(true, false))
    invited = invite_bo_as(ada, :admin)
    replies = simulate(only: [], () => tasks.map_index(2, i => {
      if i == 0 { return accept_invitation("bo", invited.text_at("code")) }
      if is_removal { ada.delete("/members/{invited.text_at("id")}") } else { invite_bo(ada) }
    }))

    expect replies.count(reply => reply.status() < 400) == 1
  })
}

// Who may do what to Bo, as README.md and NOTES.md have it. Ada and Al are admins, and Eve and Ed
// start as engineers.
type Actor = ada | al | eve | ed
type Deed = invite | give(Role) | remove

data Code { text: Text, made_by: Actor, account: Text }

// `inviter` is none once Bo has joined.
data Bo { id: Text, role: Role, inviter: Actor?, code: Text }

// An actor who has been removed has no role. `codes` has every one that was handed out.
data Roster { roles: Map<Actor, Role>, bo: Bo? = none, codes: List<Code> = [] }

fn Roster.may_hand_out(self, actor: Actor, role: Role) -> Bool {
  @roles.get(actor) is some(own) and own.rank >= max(role.rank, Role.engineer.rank)
}

fn Roster.status(self, actor: Actor, deed: Deed) -> Int {
  own = @roles.get(actor) else return 401
  if own is :crew { return 403 }
  bo = @bo else return if deed is :invite { 201 } else { 404 }
  if deed is :invite and bo.inviter is none { return 409 }
  if bo.role.rank >= own.rank and bo.inviter != actor { return 403 }
  match deed {
    :invite => if bo.inviter == actor { 201 } else { 409 }
    :give(role) if not @may_hand_out(actor, role) => 403
    :give(role) if bo.inviter is some(inviter) and not @may_hand_out(inviter, role) => 409
    :give(_) | :remove => 204
  }
}

fn Roster.act(edit self, client: TestClient, actor: Actor, deed: Deed) {
  was = copy @bo
  id: Text = was?.id else "nobody"
  reply = match deed {
    :invite => invite_bo(client)
    :give(role) => give_role(client, id, role)
    :remove => client.delete("/members/{id}")
  }

  expect reply.status() == @status(actor, deed)
  if reply.status() >= 400 { return }
  @bo = match deed {
    :invite => {
      expect was is none or reply.text_at("id") == id
      code = Code { text: reply.text_at("code"), made_by: actor, account: reply.text_at("id") }
      @codes.push(code)
      Bo { id: code.account, role: was?.role else Role.crew, inviter: actor, code: code.text }
    }
    :give(role) => was.map(bo => Bo { ..bo, role })
    :remove => none
  }
}

// Ada gives Eve this role, or removes her if it's none.
fn Roster.change_eve(edit self, ada: TestClient, id: Str, role: Role?) {
  reply = if role is some(given) { give_role(ada, id, given) } else { ada.delete("/members/{id}") }
  was = @roles.get(:eve)
  expect reply.status() == match was {
    none => 404
    some(:admin) => 403
    some(:crew | :engineer) => 204
  }

  if reply.status() >= 400 { return }
  if role is some(given) { @roles[:eve] = given } else { _ = @roles.swap_remove(:eve) }
}

// A code works exactly while it stands and its maker may invite.
fn Roster.try_code(edit self, code: Code) {
  status = accept_invitation("bo", code.text).status()
  if status == 204 { expect_no_harm(code, @codes) }

  stands = @bo is some(bo) and bo.code == code.text and bo.inviter is not none
  is_good = stands and @may_hand_out(code.made_by, :crew)
  expect status == if is_good { 204 } else { 403 }
  if is_good { @bo = @bo.map(bo => Bo { ..bo, inviter: none }) }
}

// No code opens an account that outranks its maker, or that someone else invited. This goes by the
// server's replies alone, so it doesn't share a mistake in the roster.
fn expect_no_harm(used: Code, codes: [Code]) {
  expect role_of("bo") is some(role)
    and role_of(used.made_by.name) is some(makers)
    and role.rank <= makers.rank
  expect codes.all(other => other.account != used.account or other.made_by == used.made_by)
}

test "an inviter has a say over their invitee until they join, and all else goes by rank" (
  seed: u32,
) with scenarios {
  with_server(() => {
    clients = [signed_in("ada"), add_member("al"), add_engineer("eve"), add_engineer("ed")]
    expect give_role(clients[0], member_id("al"), :admin).status() == 204
    eve_id = member_id("eve")
    roles = Map.of(Actor.all, it => (it, if it is :ada | :al { Role.admin } else { Role.engineer }))
    var rng = random.new(seed), roster = Roster { roles }

    // A few events leave the first code standing more often, and many reach the rarer states.
    (first_inviter, events) = (each(Actor.ada, Actor.eve), each(4, 8, 40))
    roster.act(clients[Int(first_inviter)], first_inviter, :invite)
    for _ in 0..events {
      (anyone, role) = (Actor.all[rng.below(4)], Role.all[rng.below(3)])
      if rng.below(events) < 2 {
        roster.change_eve(clients[0], eve_id, if rng.below(4) == 0 { none } else { role })
        continue
      }

      actor = if rng.below(2) == 0 { anyone } else { roster.bo?.inviter else anyone }
      match rng.below(11) {
        0 => roster.try_code(roster.codes[roster.codes.size - 1])
        1..=2 => roster.act(clients[Int(actor)], actor, :remove)
        3..=6 => roster.act(clients[Int(actor)], actor, :invite)
        else => roster.act(clients[Int(actor)], actor, :give(role))
      }
    }

    for code in copy roster.codes { roster.try_code(code) }
    expect role_of("bo") == roster.bo?.role
  })
}
