// The routes with which staff correct a sample's label or client, and follow what was changed.
import error
import json { Json }
import server/http { Created, Reply, Request, Response }
import server/verbs { Verbs }
import ./core/definition { Name }
import ./paging { Listing, Wanted }
import ./roles { Staff }
import ./samples
import ./state { Correction, database, Identity, Reason, Sample, Signature, State }

pub fn add_routes(edit router: http.Router<Text>) {
  router.write("POST /samples/:id/corrections", correct)
  router.read("GET /samples/:id/corrections", list)
}

data NewCorrection { label: Name?, client: Text?, reason: Reason }
NewCorrection is Json { null_is_none = false }

fn correct(staff: Staff, request: Request, id: Str, new: NewCorrection) -> Response {
  database.write(request, staff.caller, (state, tx) => {
    roles.confirm(tx, :analyst)
    sample = apply(edit state, id, new, Signature(tx))
    Created(samples.view(state, id, sample)).respond()
  })
}

// Changes the sample and records the change. Returns the sample as it is now.
fn apply(edit state: State, id: Str, new: NewCorrection, corrected: Signature) -> Sample {
  // It's accepted exactly when there's such a sample, its client is real and something is new.
  claim succeeds
    == ((old state).samples.row(id) is some(was)
      and (old state).clients.has(new.client else was.client)
      and (new.label is some(label) and label != was.label
        or new.client is some(client) and client != was.client))

  // What was sent is saved, and what was left out stays.
  claim if succeeds {
    (old state).samples.row(id) is some(was)
      and result.label == (new.label else was.label)
      and result.client == (new.client else was.client)
      and identical(state.samples.row(id), some(result))
      and state.corrections.row((id, (old state).corrections.count_under(id) + 1)) is some(record)
      and record.before == Identity { label: was.label, client: was.client }
      and record.after == Identity { label: result.label, client: result.client }
      and record.reason == new.reason
      and record.corrected == corrected
  }

  // No reading, withdrawal, revision, limit or report is touched, and no other sample.
  claim identical(state, State {
    ..old state,
    samples: state.samples,
    corrections: state.corrections,
  })

  claim state.samples.differs_only_at((old state).samples, id)
  claim if fails { identical(state, old state) }

  sample = error.found(state.samples.get(id))
  before = sample.identity()
  after = Identity { label: new.label else before.label, client: new.client else before.client }
  samples.check_client(state, after.client)
  if after == before {
    fail error.bad_request(
      "A correction has to change the label or the client.",
      code: "nothing_to_correct",
    )
  }

  changed = Sample { ..sample, label: after.label, client: after.client }
  state.samples.put(id, changed)
  number = state.corrections.count_under(id) + 1
  state.corrections.insert((id, number), Correction {
    before,
    after,
    reason: new.reason,
    corrected,
  })

  changed
}

// Lists the oldest first.
fn list(_: Staff, request: Request, id: Str, wanted: Wanted) -> Listing<Correction> {
  database.read(request, state => {
    _ = error.found(state.samples.get(id))
    corrections = state.corrections.all().under(id)
    paging.listing(corrections.page(wanted.from, wanted.limit, (_, correction) => correction))
  })
}
