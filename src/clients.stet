// The routes for the laboratory's clients and their limits.
import error
import json { Json }
import server/http { Created, Reply, Request, Response }
import server/verbs { Verbs }
import ./core/definition { Name }
import ./core/limit { Limit }
import ./paging { Listing, Wanted }
import ./roles { Manager, Staff }
import ./state { Client, ClientLimit, database, Signature, State }

pub fn add_routes(edit router: http.Router<Text>) {
  router.read("GET /clients", list)
  router.write("POST /clients", create)
  router.read("GET /clients/:client/limits", list_limits)
  router.write("PUT /clients/:client/limits/:code", set_limit)
  router.write("DELETE /clients/:client/limits/:code", remove_limit)
}

data NewClient is Json { name: Name }
data ClientView is Json { id: Text, name: Text }

fn list(_: Staff, request: Request, wanted: Wanted) -> Listing<ClientView> {
  database.read(request, state => {
    paging.listing(state.clients.all()
      .page(wanted.from, wanted.limit, (id, client) => ClientView { id, name: client.name }))
  })
}

fn create(manager: Manager, request: Request, new: NewClient) -> Response {
  database.write(request, manager.caller, (state, tx) => {
    roles.confirm(tx, :manager)
    id = tx.new_id()
    state.clients.insert(id, Client { name: new.name })
    Created(ClientView { id, name: new.name }).respond()
  })
}

data NewLimit is Json { limit: Limit }
data LimitView is Json { test: Text, limit: Limit, unit: Text, defined: Signature }

fn limit_view(state: State, code: Str, row: ClientLimit) -> LimitView {
  definition = state.definition(code) else panic("a test is never removed")
  LimitView { test: code, limit: row.limit, unit: definition.unit, defined: row.defined }
}

fn list_limits(_: Staff, request: Request, client: Str, wanted: Wanted) -> Listing<LimitView> {
  database.read(request, state => {
    _ = error.found(state.clients.get(client))
    limits = state.limits.all().under(client)
    paging.listing(
      limits.page(wanted.from, wanted.limit, ((_, code), row) => limit_view(state, code, row))
    )
  })
}

fn set_limit(
  manager: Manager,
  request: Request,
  client: Str,
  code: Str,
  new: NewLimit,
) -> Response {
  database.write(request, manager.caller, (state, tx) => {
    roles.confirm(tx, :manager)
    if not state.clients.has(client) or state.definition(code) is none { fail error.not_found() }
    row = ClientLimit { limit: new.limit, defined: Signature(tx) }
    state.limits.put((client, code), row)
    http.json_of(200, limit_view(state, code, row))
  })
}

fn remove_limit(manager: Manager, request: Request, client: Str, code: Str) -> Response {
  database.write(request, manager.caller, (state, tx) => {
    roles.confirm(tx, :manager)
    _ = error.found(state.limits.get((client, code)))
    state.limits.remove((client, code))
    http.empty(204)
  })
}
