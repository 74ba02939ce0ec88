// Whether people can create their own accounts. The totals are only for the network, so they can't,
// and the coordinator invites each of them.
pub const anyone_may_join = false
