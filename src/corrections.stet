// The routes with which staff correct a sample's label or client, and follow what was changed.
import error
import json { Json }
import server/http { Created, Reply, Request, Response }
import server/verbs { Verbs }
import ./core/definition { Name }
import ./paging { Listing, Wanted }
import ./roles { Staff }
import ./samples
import ./state { Correction, database, Identity, Reason, Sample, Signature, State }

pub fn add_routes(edit router: http.Router<Text>) {
  router.write("POST /samples/:id/corrections", correct)
  router.read("GET /samples/:id/corrections", list)
}

data NewCorrection { label: Name?, client: Text?, reason: Reason }
NewCorrection is Json { null_is_none = false }

fn correct(staff: Staff, request: Request, id: Str, new: NewCorrection) -> Response {
  database.write(request, staff.caller, (state, tx) => {
    roles.confirm(tx, :analyst)
    sample = apply(edit state, id, new, Signature(tx))
    Created(samples.view(state, id, sample)).respond()
  })
}

// Changes the sample and records the change. Returns the sample as it is now.
fn apply(edit state: State, id: Str, new: NewCorrection, corrected: Signature) -> Sample {
  sample = error.found(state.samples.get(id))
  before = sample.identity()
  after = Identity { label: new.label else before.label, client: new.client else before.client }
  samples.check_client(state, after.client)
  if after == before {
    fail error.bad_request(
      "A correction has to change the label or the client.",
      code: "nothing_to_correct",
    )
  }

  changed = Sample { ..sample, label: after.label, client: after.client }
  state.samples.put(id, changed)
  number = state.corrections.count_under(id) + 1
  state.corrections.insert((id, number), Correction {
    before,
    after,
    reason: new.reason,
    corrected,
  })

  changed
}

// Lists the oldest first.
fn list(_: Staff, request: Request, id: Str, wanted: Wanted) -> Listing<Correction> {
  database.read(request, state => {
    _ = error.found(state.samples.get(id))
    corrections = state.corrections.all().under(id)
    paging.listing(corrections.page(wanted.from, wanted.limit, (_, correction) => correction))
  })
}
