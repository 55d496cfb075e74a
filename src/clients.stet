// The routes for the laboratory's clients.
import json { Json }
import server/http { Created, Reply, Request, Response }
import server/verbs { Verbs }
import ./core/definition { Name }
import ./paging { Listing, Wanted }
import ./roles { Manager, Staff }
import ./state { Client, database }

pub fn add_routes(edit router: http.Router<Text>) {
  router.read("GET /clients", list)
  router.write("POST /clients", create)
}

data NewClient is Json { name: Name }
data ClientView is Json { id: Text, name: Text }

fn list(_: Staff, request: Request, wanted: Wanted) -> Listing<ClientView> {
  database.read(request, state => {
    paging.listing(state.clients.all()
      .page(wanted.from, wanted.limit, (id, client) => ClientView { id, name: client.name }))
  })
}

fn create(manager: Manager, request: Request, new: NewClient) -> Response {
  database.write(request, manager.caller, (state, tx) => {
    id = tx.new_id()
    state.clients.insert(id, Client { name: new.name })
    Created(ClientView { id, name: new.name }).respond()
  })
}
