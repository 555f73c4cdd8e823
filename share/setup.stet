// A case as its clerk sets it out. A form shows the message that follows each `where`.

pub const max_questions = 8
pub const min_judges = 2
pub const max_judges = 30

// The fewest sitting judges who can decide a case.
pub const quorum = 2

pub type Title = Text
  where not it.is_blank() and it.char_count() <= 120, "Name the case, in up to 120 characters."

pub type Facts = Text where it.char_count() <= 5_000, "Keep the facts to 5,000 characters."

pub type QuestionText = Text
  where not it.is_blank() and it.char_count() <= 240, "Ask a question, in up to 240 characters."

// The id only tells the rows of the clerk's form apart. Votes go by a question's position.
pub data Question { key id: Int, text: QuestionText }

pub type Questions = List<Question>
  where 1 <= it.size <= max_questions, "Ask from 1 to 8 questions."

// The judges' account ids.
pub type Panel = List<Text>
  where it.size <= max_judges and has_no_repeats(it), "Seat up to 30 judges, each of them once."

// How many of the questions have to be answered "yes" for the appeal to be allowed.
pub type Needs = all_of | any_of

// The two ways to count a vote.
pub type Count = by_judge | by_question

pub table Currency | code: Str | label: Str {
  usd              | "USD"     | "US dollars"
  eur              | "EUR"     | "Euros"
  gbp              | "GBP"     | "Pounds sterling"
  cad              | "CAD"     | "Canadian dollars"
  aud              | "AUD"     | "Australian dollars"
  inr              | "INR"     | "Indian rupees"
}

pub data Setup {
  title: Title,
  facts: Facts = "",
  questions: Questions,
  needs: Needs = :all_of,
  currency: Currency = :usd,
  panel: Panel = [],
  governs: Count = :by_judge,
}

// The clerk's form finds a row by its id, so it would show one of two such questions twice. This
// isn't in the `where` of Questions, since a case that an earlier release saved has to stay
// readable.
pub fn has_distinct_ids(questions: [Question]) -> Bool {
  claim result == (every i in 0..questions.size {
    every j in 0..i { questions[i].id != questions[j].id }
  })

  for at, question in questions {
    if questions[..at].any(earlier => earlier.id == question.id) { return false }
  }

  true
}

fn has_no_repeats(ids: [Text]) -> Bool { ids.all(id => ids.count(other => other == id) == 1) }

expect has_no_repeats(["ann", "bo"]) and not has_no_repeats(["ann", "bo", "ann"])
