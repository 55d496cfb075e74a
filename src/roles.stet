// The kinds of people who sign in. A higher rank may do all that a lower one may.
import error
import server/saved_state { Tx }
import server/verbs

pub const analyst = 1
pub const manager = 2

pub table Role | rank: Int {
  client       | 0
  analyst      | analyst
  manager      | manager
}

pub fn role_of(rank: Int) -> Role {
  Role.all.first_where(role => role.rank == rank) else panic("every member has one of the roles")
}

// The callers of routes that are only for the laboratory's staff, or only for quality managers.
pub type Staff = verbs.HasRole<Text, analyst>
pub type Manager = verbs.HasRole<Text, manager>

// Every change begins with this. Its route has already refused a lower rank, but the proof of
// `State.rules` only sees what happens inside the change.
pub fn confirm(tx: Tx, least: Role) {
  claim fails == (tx.role < least.rank)

  if tx.role < least.rank { fail error.forbidden() }
}
