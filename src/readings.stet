// The routes with which analysts enter readings, and withdraw the ones that were wrong.
import error
import json { Json }
import server/http { Created, Reply, Request, Response }
import server/verbs { Verbs }
import ./core/reading { Dilution, Observation, Reading, undiluted }
import ./core/syntax { Code }
import ./paging { Listing, Wanted }
import ./roles { Staff }
import ./state { database, Entry, Reason, Sample, Signature, State, Withdrawal }

// The first leaves out readings that were withdrawn, and the second doesn't.
const max_per_method = 20
const max_per_sample = 5_000

pub fn add_routes(edit router: http.Router<Text>) {
  router.write("POST /samples/:id/readings", enter)
  router.read("GET /samples/:id/readings", list)
  router.write("POST /samples/:id/readings/:reading/withdrawal", withdraw)
}

data ReadingView {
  id: Text,
  method: Text,
  value: Observation,
  dilution: Dilution,
  entered: Signature,
  withdrawal: Withdrawal?,
}

ReadingView is Json { writes_null = true }

fn view(state: State, sample: Sample, key: (Text, Text), entry: Entry) -> ReadingView {
  method = state.method_for(sample, entry.method)
    else panic("a reading is for one of its sample's methods")
  ReadingView {
    id: key.1,
    method: entry.method,
    value: method.range.to_show(entry.reading.observed),
    dilution: entry.reading.dilution,
    entered: entry.entered,
    withdrawal: state.withdrawals.get(key),
  }
}

data NewReading is Json { method: Code, value: Observation, dilution: Dilution = undiluted }

fn enter(staff: Staff, request: Request, id: Str, new: NewReading) -> Response {
  database.write(request, staff.caller, (state, tx) => {
    roles.confirm(tx, :analyst)
    sample = error.found(state.samples.get(id))
    method = error.check_field(
      "method",
      state.method_for(sample, new.method),
      "isn't one of this sample's methods",
    )
    if not method.range.can_observe(new.value) {
      refusal = error.bad_request("is a bound that the method can't measure", code: "outside_range")
      fail error.with_field(refusal, "value")
    }

    if state.standing_readings(id, new.method).size >= max_per_method
        or state.readings.count_under(id) >= max_per_sample {
      fail error.conflict(
        "A sample may have {max_per_method} readings for a method, and {max_per_sample} in all.",
        code: "too_many_readings",
      )
    }

    key: (Text, Text) = (id, tx.new_id())
    entry = Entry {
      method: new.method,
      reading: Reading { observed: new.value, dilution: new.dilution },
      entered: Signature(tx),
    }

    state.readings.insert(key, entry)
    Created(view(state, sample, key, entry)).respond()
  })
}

fn list(_: Staff, request: Request, id: Str, wanted: Wanted) -> Listing<ReadingView> {
  database.read(request, state => {
    sample = error.found(state.samples.get(id))
    entries = state.readings.all().under(id)
    paging.listing(
      entries.page(wanted.from, wanted.limit, (key, entry) => view(state, sample, key, entry))
    )
  })
}

data NewWithdrawal is Json { reason: Reason }

fn withdraw(staff: Staff, request: Request, id: Str, reading: Str, new: NewWithdrawal) -> Response {
  database.write(request, staff.caller, (state, tx) => {
    roles.confirm(tx, :analyst)
    key: (Text, Text) = (id, reading)
    (sample, entry) = (error.found(state.samples.get(id)), error.found(state.readings.get(key)))
    if state.withdrawals.has(key) {
      fail error.conflict("It's already withdrawn.", code: "already_withdrawn")
    }

    state.withdrawals.insert(key, Withdrawal { reason: new.reason, withdrawn: Signature(tx) })
    Created(view(state, sample, key, entry)).respond()
  })
}
