import ./findings { Amount, Answer, Findings }

// Reads a vote such as "yn", which is yes to the first question and no to the second.
fn voted(letters: Str, amount: Amount = 0) -> Findings? {
  Findings {
    answers: letters.bytes.map(letter => if letter == 'y' { Answer.yes } else { Answer.no }),
    amount,
  }
}

test "each question can carry while most judges would dismiss" {
  counted = tally(:all_of, 2, [voted("yy", 900), voted("yn"), voted("ny")])
  expect counted.questions == List.filled(2, Division { yes: 2, no: 1, majority: :yes })
  expect counted.conclusions == Division { yes: 1, no: 2, majority: :no }
  expect counted.by_question is :allowed and counted.by_judge is :dismissed and counted.has_clash
  expect counted.award == 0
}

test "every judge can allow an appeal whose every ground fails" {
  counted = tally(:any_of, 3, [voted("ynn", 100), voted("nyn", 900), voted("nny", 400)])
  expect counted.by_question is :dismissed and counted.by_judge is :allowed and counted.has_clash
  expect counted.award == 400
}

test "an amount in the alternative counts like any other, where question by question governs" {
  bench = [voted("yy", 900), voted("yn", 500), voted("ny", 100)]
  expect tally(:all_of, 2, bench, :by_question).award == 500
  expect tally(:all_of, 2, bench, :by_judge).award == 0
  expect tally(:all_of, 2, [voted("yy", 900), voted("yn"), none], :by_question).award == 0
}

test "a judge who doesn't vote is still one of those sitting" {
  counted = tally(:all_of, 1, [voted("y", 500), voted("y", 700), voted("n"), none, none])
  expect counted.questions == [Division { yes: 2, no: 1, majority: none }]
  expect counted.by_question is :undecided and counted.by_judge is :undecided
  expect not counted.has_clash and counted.award == 0
}

test "half isn't a majority, and an outcome that only one count reaches is a clash" {
  counted = tally(:all_of, 2, [voted("yy"), voted("yy"), voted("yn"), voted("ny")])
  expect counted.by_question is :allowed and counted.by_judge is :undecided and counted.has_clash
}

test "a question with no majority doesn't matter if another settles the appeal" {
  expect tally(:all_of, 2, [voted("yn"), voted("nn")]).by_question is :dismissed
  expect tally(:any_of, 2, [voted("yy"), voted("ny")]).by_question is :allowed
  expect tally(:any_of, 2, [voted("yn"), voted("nn")]).by_question is :undecided
}

test "a bench with nobody on it decides nothing" {
  counted = tally(each(:all_of, :any_of), 2, [])
  expect counted.by_question is :undecided and counted.by_judge is :undecided
  expect counted.award == 0
}

fn bench_of(drawn: [(Answer, Answer, Answer)?]) -> List<Findings?> {
  drawn.map(judge => judge.map(((a, b, c)) => Findings { answers: [a, b, c] }))
}

test "judges who all vote alike never clash" (needs: Needs, answers: (Answer, Answer, Answer)) {
  counted = tally(needs, 3, bench_of(List.filled(each(1..=6), some(answers))))
  expect not counted.has_clash and counted.by_judge is not :undecided
}

// The page tells people this whenever the counts agree on an outcome.
test "where the counts agree, one majority holds the outcome and the reason for it" (
  needs: Needs,
  drawn: List<(Answer, Answer, Answer)?>,
) {
  bench = bench_of(drawn)
  counted = tally(needs, 3, bench)
  outcome = counted.conclusions.majority else return
  if counted.has_clash { return }

  winners = bench.filter(vote => conclusion(needs, vote) == outcome)
  reasons = [0, 1, 2].filter(at => counted.questions[at].majority == outcome)
  expect not reasons.is_empty()
  for at in reasons {
    expect 2 * winners.count(vote => answer_to(at, vote) == outcome) > bench.size
  }
}
