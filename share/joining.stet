// Whether people can create their own accounts. If not, staff have to invite each of them.
// Each account gets its own turn, so someone who could open several would get extra turns.
pub const anyone_may_join = false
