// The routes with which a manager gives people access, and takes it away.
import error
import json { Json }
import server/auth
import server/http { Request, Response, SignedIn }
import server/members { Member }
import server/password_reset
import server/verbs { Verbs }
import ./paging { Listing, Wanted }
import ./roles { Manager, Role }
import ./state { database, Invitee, State }

pub fn add_routes(edit router: http.Router<Text>) {
  router.read("GET /me", show_caller)
  router.read("GET /people", list)
  router.write("POST /people", invite)
  router.write("DELETE /people/:id", remove)
}

data PersonView { id: Text, name: Text, role: Role, client: Text?, has_accepted: Bool }
PersonView is Json { writes_null = true }

fn view(state: State, member: Member) -> PersonView {
  PersonView {
    id: member.id,
    name: member.name,
    role: roles.role_of(member.role),
    client: state.client_of(member.id),
    has_accepted: not member.invited,
  }
}

fn show_caller(caller: SignedIn<Text>) -> PersonView {
  view(database.state(), error.found(database.members().get(caller.id)))
}

fn list(_: Manager, wanted: Wanted) -> Listing<PersonView> {
  page = database.members().list(wanted.from, wanted.limit)
  state = database.state()
  Listing { items: page.items.map(member => view(state, member)), next: page.next }
}

data Invitation is Json { name: Text, role: Role, client: Text? }
  where (role is :client) == (client is not none),
    "needs a client if the role is client, and not otherwise"

// Responds with a token, with which the person chooses their own password. Inviting someone again
// before they've accepted replaces their invitation.
fn invite(manager: Manager, request: Request, new: Invitation) -> Response {
  token = auth.new_token()
  database.write(request, manager.caller, (state, tx) => {
    roles.confirm(tx, :manager)
    if new.client is some(client) {
      _ = error.check_field("client", state.clients.get(client), "isn't a client's id")
    }

    permission = members.allowed_by_app()
    member = password_reset.invite_by_hand(edit tx, new.name, token, permission, database)
    members.set_role(edit tx, member.id, new.role.rank, permission, database)
    state.invitees.put(member.id, Invitee { client: new.client, invited_by: tx.user_id })
    tx.mark_response_secret()
    person = view(state, Member { ..member, role: new.role.rank })
    http.json_of(201, person).with_token("invitation", token)
  })
}

// A manager may remove another manager, but not themselves, so that one is always left.
fn remove(manager: Manager, request: Request, id: Str) -> Response {
  database.write(request, manager.caller, (state, tx) => {
    roles.confirm(tx, :manager)
    if id == tx.user_id {
      fail error.conflict("You can't remove yourself.", code: "own_account")
    }

    _ = error.found(tx.members.get(id))

    // Someone who has left could otherwise get back in with an invitation that they made.
    invited = state.invitees.all_with_key(it => it.invited_by, id).keys()
    var leaving = invited.filter(other => tx.members.get(other)?.invited == true)
    leaving.push(id)
    for leaver in leaving {
      members.remove_account(edit tx, leaver, members.allowed_by_app(), database)
      state.invitees.remove(leaver)
    }

    http.empty(204)
  })
}
