// Members. Nobody joins by themselves, since any member can book the lab's capacity and release
// its disks. An engineer invites them with a code, and they choose their own password.
import error
import json { Json }
import server/account
import server/auth
import server/http { Anyone, NoLimit, Request, Response, SignedIn, Staff }
import server/members
import server/password_reset
import server/saved_state { Tx }
import server/verbs { Verbs }
import ./access { Role }
import ./state { database, Invitee, State }

pub fn add_routes(edit router: http.Router<Text>) {
  router.write("POST /logout", log_out)
  router.read("GET /members", list)
  router.write("POST /members", invite)
  router.write("PUT /members/:id/role", set_role)
  router.write("DELETE /members/:id", remove)

  // These hash a password, so they get a longer time limit.
  router.with(members.slow, group => {
    group.write("POST /join", join)
    group.write("POST /login", log_in)
    group.write("PUT /password", change_password)
  })
}

// server/members limits the rate of logins itself.
fn log_in(_: Anyone<NoLimit>, request: Request) -> Response {
  members.log_in_by_name(request, database)
}

fn log_out(caller: SignedIn<Text>, request: Request) -> Response {
  members.log_out(request, caller, database)
}

data PasswordForm is Json { old_password: account.Password, password: account.Password }

// This ends the member's sessions, and the reply has the token of a new one.
fn change_password(caller: SignedIn<Text>, request: Request, form: PasswordForm) -> Response {
  members.new_password(request, caller, form.old_password, form.password, database, (_, member) => {
    member.to_response()
  })
}

data MemberReply is Json { id: Text, name: Text, role: Text }
data MembersReply is Json { members: List<MemberReply> }

fn member_reply(member: members.Member) -> MemberReply {
  role = Role.all.first_where(role => role.rank == member.role) else panic("a rank has no role")
  MemberReply { id: member.id, name: member.name, role: role.name }
}

fn list(_: SignedIn<Text>) -> MembersReply {
  MembersReply { members: database.members().list().items.map(member_reply) }
}

data Invitation is Json { name: Text }

fn invite(engineer: Staff<Text>, request: Request, invitation: Invitation) -> Response {
  code = auth.new_token()
  response = database.write(request, engineer, (state, tx) => {
    known = tx.members.by_name(invitation.name)
    permission = access.permission_over(state, tx, engineer, known?.id)
    member = password_reset.invite_by_hand(edit tx, invitation.name, code, permission, database)
    state.invitees.put(member.id, Invitee { invited_by: tx.user_id })
    http.json_of(201, member_reply(member))
  })

  response.with_token("code", code)
}

data Joining is Json { code: Text, password: account.Password }

// server/password_reset limits the rate of tries itself.
fn join(_: Anyone<NoLimit>, request: Request, form: Joining) -> Response {
  password_reset.finish(request, form.code, form.password, database, (draft, member) => {
    close_invitation(edit draft.state, draft.tx, member)
    http.empty(204)
  })
}

fn close_invitation(edit state: State, tx: Tx, member: members.Member) {
  may_join =
    state.invitees.get(member.id) is some(invitee) and access.may_join_as(tx, invitee, member.role)
  if not may_join {
    fail error.forbidden("the invitation has lapsed, so ask for another", code: "bad_code")
  }

  state.invitees.remove(member.id)
}

data RoleForm is Json { role: Role }

fn set_role(engineer: Staff<Text>, request: Request, id: Str, form: RoleForm) -> Response {
  database.write(request, engineer, (state, tx) => {
    permission = access.permission_over(state, tx, engineer, id, form.role.rank)
    members.set_role(edit tx, id, form.role.rank, permission, database)
    http.empty(204)
  })
}

// The member's bookings stay, since their footage still needs its space.
fn remove(engineer: Staff<Text>, request: Request, id: Str) -> Response {
  database.write(request, engineer, (state, tx) => {
    permission = access.permission_over(state, tx, engineer, id)
    members.remove_account(edit tx, id, permission, database)
    state.invitees.remove(id)
    http.empty(204)
  })
}
