// A case and its ballots, as they're saved.
import server/store
import ../share/findings { Findings, Note, may_name_amount }
import ../share/setup { Setup, min_judges }
import ../share/vote { Round }

// Only a closed vote is counted and unsealed. Whether it had a quorum is settled as it ends, so one
// that an earlier release closed without a quorum keeps its result.
pub type Stage =
  | draft
  | open(closes_at: Moment)
  | closed(at: Moment)
  | withdrawn(at: Moment)
  | no_quorum(at: Moment)

// Opening a case sets `gives_judgment`, so one that an earlier release opened keeps the old rules.
// `stage` is that of the latest vote, and `first_closed_at` is there once that's the second.
pub data Case {
  clerk_id: Text,
  setup: Setup,
  created_at: Moment,
  stage: Stage = :draft,
  gives_judgment: Bool = false,
  first_closed_at: Moment? = none,
}
  where not setup.panel.has(clerk_id)
    and (stage is :draft or setup.panel.size >= min_judges)
    and (first_closed_at is none or (gives_judgment and stage is not :draft))

pub fn Case.round(self) -> Round {
  if @first_closed_at is none { 1 } else { 2 }
}

pub fn Case.has_counted(self, round: Round) -> Bool {
  if round == @round() { @stage is :closed(_) } else { round == 1 }
}

pub fn Case.has_ended(self, round: Round) -> Bool {
  if round == @round() { @stage is :closed(_) | :withdrawn(_) | :no_quorum(_) } else { round == 1 }
}

// A judge on a draft's panel isn't seated until it opens.
pub fn Case.has_seated(self, judge_id: Str) -> Bool {
  @stage is not :draft and @setup.panel.has(judge_id)
}

pub fn Case.is_shown_to(self, user_id: Str) -> Bool { @clerk_id == user_id or @has_seated(user_id) }

// The job that closes a vote may run late, so this goes by the clock as well as by the stage.
pub fn Case.takes_ballots(self, now: Moment) -> Bool {
  claim result == (@stage is :open(closes_at) and now < closes_at)

  match @stage {
    :open(closes_at) => now < closes_at
    else => false
  }
}

// A case's id, one of its votes and the id of one of its people.
pub type SeatKey = (Text, Round, Text)

pub data Ballot { findings: Findings, note: Note }

pub Ballot is store.Row { findings as "vote" }  // as earlier releases saved it

pub fn Case.accepts(self, findings: Findings) -> Bool {
  findings.answers.size == @setup.questions.size
    and (findings.amount == 0 or may_name_amount(@setup.needs, @setup.governs, findings.answers))
}

pub type Cases = store.Table<Text, Case, store.InMemory, CaseIndexes>

pub data CaseIndexes { person: store.Index<Text>, closing: store.Due }

pub CaseIndexes is store.Indexes<Text, Case> {
  fn add_keys(edit self, _id: Text, case: Case) {
    claim every id: Text {
      @person.has(id) == ((old @person).has(id) or case.is_shown_to(id))
    }

    @person.add(case.clerk_id)
    if case.stage is :draft { return }
    for judge_id in case.setup.panel { @person.add(judge_id) }
    if case.stage is :open(closes_at) { @closing.add(closes_at) }
  }
}
