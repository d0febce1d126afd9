// Whether people can create their own accounts. They can't, or a translator could open a second
// one and check their own work.
pub const anyone_may_join = false
