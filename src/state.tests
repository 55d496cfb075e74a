// These tests break each rule in `State.rules` on purpose. The routes never do, so nothing else
// would notice if a rule were weakened or removed.

// Returns whether the rules let someone of this rank make this edit.
fn is_allowed(rank: Int, make_edit: fn(edit State)) -> Bool {
  before = State {}
  var after = copy before, tx = saved_state.fake_tx("ann", Moment.epoch(), role: rank)
  make_edit(edit after)
  saved_state.run_rules(before, after, edit tx)
  tx.broken_rule is none
}

test "only a manager adds a client" {
  rank = each(0..=2)
  expect is_allowed(rank, state => state.clients.insert("farm", Client { name: "Farm" }))
    == (rank == 2)
}

test "only a manager says whom a person works for" {
  rank = each(0..=2)
  invitee = Invitee { client: "farm", invited_by: "ann" }
  expect is_allowed(rank, state => state.invitees.insert("ann", invitee)) == (rank == 2)
}
