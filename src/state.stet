// The stored data, and the rules that every change to it has to pass.
import json { Json }
import server/saved_state { Tx }
import server/store
import ./core/definition { Definition, Name }
import ./core/limit { Limit }
import ./roles

// A customer of the laboratory.
pub data Client { name: Name }

// Everyone who signs in has one of these, apart from a manager whom the operator added. `client` is
// the one that they work for, and is none for staff.
pub data Invitee { client: Text?, invited_by: Text }

pub data InviteeIndexes { invited_by: store.Index<Text> }

pub InviteeIndexes is store.Indexes<Text, Invitee> {
  fn add_keys(edit self, _id: Text, invitee: Invitee) { @invited_by.add(invitee.invited_by) }
}

// Who did something, and when. It has their name, since their account may be removed later.
pub data Signature is Json { person: Text, name: Text, at: Moment }

pub fn Signature.new(tx: Tx) -> Signature {
  member = tx.members.get(tx.user_id) else panic("the store refuses a change by a removed member")
  Signature { person: tx.user_id, name: member.name, at: tx.now }
}

pub data Revision { definition: Definition, defined: Signature }

pub data ClientLimit { limit: Limit, defined: Signature }

pub type State {
  pub clients: store.Table<Text, Client> = store.Table(),
  pub invitees: store.Table<Text, Invitee, store.InMemory, InviteeIndexes> = store.Table(),

  // By code and revision, which counts from 1.
  pub tests: store.Table<(Text, Int), Revision> = store.Table(),

  // By client and test.
  pub limits: store.Table<(Text, Text), ClientLimit> = store.Table(),
}

pub State is store.Tables

pub fn State.client_of(self, member_id: Str) -> Text? { (try @invitees.get(member_id)).client }

// Returns 0 if there's no such test.
pub fn State.latest_revision(self, code: Str) -> Int { @tests.count_under(code) }

pub fn State.definition(self, code: Str) -> Definition? {
  (try @tests.get((code, @latest_revision(code)))).definition
}

pub const database = saved_state.Database<State>.new()

pub State is saved_state.Stored {
  keeps_members = true

  fn rules(before: State, after: State, edit tx: Tx) {
    // A new table won't compile until it's listed here.
    State { clients, invitees, tests, limits } = after
    is_manager = tx.role >= roles.manager

    managed = clients.all_changes(before.clients, (_, _, _) => is_manager)
      and invitees.all_changes(before.invitees, (_, _, _) => is_manager)
      and tests.all_changes(before.tests, (_, _, _) => is_manager)
      and limits.all_changes(before.limits, (_, _, _) => is_manager)
    tx.guard_rule("only a manager sets up the laboratory", managed)

    records_are_fixed = tests.all_old_rows(before.tests, _ => false)
    tx.guard_rule("a record is never changed or removed", records_are_fixed)
  }
}
