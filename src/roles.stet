// The kinds of people who sign in. A higher rank may do all that a lower one may.
import server/verbs

pub const analyst = 1
pub const manager = 2

pub table Role | rank: Int {
  client       | 0
  analyst      | analyst
  manager      | manager
}

pub fn role_of(rank: Int) -> Role {
  Role.all.first_where(role => role.rank == rank) else panic("every member has one of the roles")
}

// The callers of routes that are only for the laboratory's staff, or only for quality managers.
pub type Staff = verbs.HasRole<Text, analyst>
pub type Manager = verbs.HasRole<Text, manager>
