// Whether people can create their own accounts. The advice is confidential, so an underwriter has
// to invite each of them.
pub const anyone_may_join = false
