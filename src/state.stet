// The stored data, and the rules that every change to it has to pass.
import server/saved_state { Tx }
import server/store
import ./roles

pub type Name = Text where not it.is_blank() and it.size <= 200, "must have 1 to 200 bytes"

// A customer of the laboratory.
pub data Client { name: Name }

pub type State { pub clients: store.Table<Text, Client> = store.Table() }
pub State is store.Tables

pub const database = saved_state.Database<State>.new()

pub State is saved_state.Stored {
  keeps_members = true

  fn rules(before: State, after: State, edit tx: Tx) {
    // A new table won't compile until it's listed here.
    State { clients } = after
    is_manager = tx.role >= roles.manager

    managed = clients.all_changes(before.clients, (_, _, _) => is_manager)
    tx.guard_rule("only a manager sets up the laboratory", managed)
  }
}
