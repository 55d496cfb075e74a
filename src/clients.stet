// The routes for the laboratory's clients.
import json { Json }
import server/http { Created, Reply, Request, Response }
import server/verbs { Verbs }
import ./roles { Manager }
import ./state { Client, database, Name }

pub fn add_routes(edit router: http.Router<Text>) { router.write("POST /clients", create) }

data NewClient is Json { name: Name }
data ClientView is Json { id: Text, name: Text }

fn create(manager: Manager, request: Request, new: NewClient) -> Response {
  database.write(request, manager.caller, (state, tx) => {
    id = tx.new_id()
    state.clients.insert(id, Client { name: new.name })
    Created(ClientView { id, name: new.name }).respond()
  })
}
