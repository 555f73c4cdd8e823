// A vote is one round of a case, in which each sitting judge casts a ballot.
import ./names { JudgeName }

// A case's first vote or its second. It's a number since it's part of a saved key.
pub type Round = Int where 1 <= it <= 2

pub type Standing = awaited | voted | aside

// One of the panel, as they stand in one vote.
pub data Seat { key id: Text, name: JudgeName, standing: Standing, is_mine: Bool }

// A judge who hasn't voted is still sitting.
pub fn count_sitting(seats: [Seat]) -> Size { seats.count(seat => seat.standing is not :aside) }

pub fn count_voted(seats: [Seat]) -> Size { seats.count(seat => seat.standing is :voted) }
