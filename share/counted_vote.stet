// A vote that has closed, as its clerk and its panel are shown it.
import ./findings { Findings }
import ./names { JudgeName }
import ./tally { Tally }

// `findings` is none for a judge who cast no ballot.
pub data Opinion { key id: Text, judge: JudgeName, findings: Findings?, note: Text = "" }

// There's an opinion for each sitting judge.
pub data CountedVote { opinions: List<Opinion>, tally: Tally }
