// A vote is one round of a case, in which each sitting judge casts a ballot.

// A case's first vote or its second. It's a number since it's part of a saved key.
pub type Round = Int where 1 <= it <= 2
