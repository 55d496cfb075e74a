// The stored data, and the rules that every change to it has to pass.
import server/saved_state { Tx }
import server/store
import ./roles

pub type Name = Text where not it.is_blank() and it.size <= 200, "must have 1 to 200 bytes"

// A customer of the laboratory.
pub data Client { name: Name }

// Everyone who signs in has one of these, apart from a manager whom the operator added. `client` is
// the one that they work for, and is none for staff.
pub data Invitee { client: Text?, invited_by: Text }

pub data InviteeIndexes { invited_by: store.Index<Text> }

pub InviteeIndexes is store.Indexes<Text, Invitee> {
  fn add_keys(edit self, _id: Text, invitee: Invitee) { @invited_by.add(invitee.invited_by) }
}

pub type State {
  pub clients: store.Table<Text, Client> = store.Table(),
  pub invitees: store.Table<Text, Invitee, store.InMemory, InviteeIndexes> = store.Table(),
}

pub State is store.Tables

pub fn State.client_of(self, member_id: Str) -> Text? { (try @invitees.get(member_id)).client }

pub const database = saved_state.Database<State>.new()

pub State is saved_state.Stored {
  keeps_members = true

  fn rules(before: State, after: State, edit tx: Tx) {
    // A new table won't compile until it's listed here.
    State { clients, invitees } = after
    is_manager = tx.role >= roles.manager

    managed = clients.all_changes(before.clients, (_, _, _) => is_manager)
      and invitees.all_changes(before.invitees, (_, _, _) => is_manager)
    tx.guard_rule("only a manager sets up the laboratory", managed)
  }
}
