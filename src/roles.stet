// The kinds of people who sign in. A higher rank may do all that a lower one may.
import server/verbs

pub const manager = 2

// The caller of a route that's only for quality managers.
pub type Manager = verbs.HasRole<Text, manager>
