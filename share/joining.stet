// Whether people can create their own accounts. They can't, since someone with two spare accounts
// could nominate them beside one real colleague, and work that colleague's ratings out.
pub const anyone_may_join = false
