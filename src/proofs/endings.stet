// Both searches end because every suffix that they follow is the end of some spelling.

pub spec fn endings_of(spelling: [Char]) -> [[Char]] {
  range_list(0, spelling.size + 1).map(from => spelling[from..])
}
