// A vote that has closed, as its clerk and its panel are shown it.
import ./names { JudgeName }
import ./tally { Tally }
import ./vote { Vote }

// `vote` is none for a judge who didn't cast one.
pub data Opinion { key id: Text, judge: JudgeName, vote: Vote?, note: Text = "" }

// There's an opinion for each sitting judge.
pub data CountedVote { opinions: List<Opinion>, tally: Tally }
