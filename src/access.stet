// Who may read a client's reports. Every other route says who may call it by its caller's type.
import error
import server/http
import server/private_rows { Private, Reader }
import ./roles
import ./state { Report, State }

// Someone who may read one client's reports.
pub check Viewer { reader: Reader }

pub spec fn Viewer.client(self) -> Text { @reader.owner }

// Another client gets 404, as if this one didn't exist.
pub fn viewer_for(state: State, caller: http.SignedIn<Text>, client: Str) -> Viewer {
  claim if succeeds {
    caller.role >= roles.analyst or state.client_of(caller.id) == result.reader.owner
  }

  claim if succeeds { result.client() == client }

  may_read = caller.role >= roles.analyst or state.client_of(caller.id) == client
  if not may_read or not state.clients.has(client) { fail error.not_found() }
  Viewer { reader: private_rows.read_as(client) }
}

// Returns none if the report is another client's.
pub fn Viewer.read(self, stored: Private<Report>) -> Report? {
  claim (result is not none) == (stored.owner == @reader.owner)

  stored.read(@reader)
}
