// Finds what's usual among pages.

// Returns what more than half of the votes are for, if anything.
pub fn majority<T: Key + Copy>(votes: [T]) -> T? {
  groups = votes.group_by(vote => vote).values()
  (try groups.first_where(group => 2 * group.size > votes.size))[0]
}
