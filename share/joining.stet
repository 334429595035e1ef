// Whether people can create their own accounts. They can't, so a manager invites each author.
pub const anyone_may_join = false
