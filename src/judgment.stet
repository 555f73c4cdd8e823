// What a case's votes come to, once they're unsealed.
import server/backend { User }
import ../share/tally { Tally, tally }
import ../share/vote { Vote }
import ./access
import ./account
import ./case { Case }
import ./state { State }

// `vote` is none for a judge who didn't cast one.
pub data Opinion { key id: Text, judge: Text, vote: Vote?, note: Text = "" }

// There's an opinion for each sitting judge.
pub data Judgment { opinions: List<Opinion>, tally: Tally }

// Returns none unless the case has closed.
pub fn of(db: State, user: User, id: Str, saved: Case) -> Judgment? {
  if saved.stage is not :closed(_) { return none }
  sitting = saved.setup.panel.filter(judge_id => not db.recusals.has((id, judge_id)))
  opinions = sitting.map(judge_id => opinion(db, user, id, judge_id))
  bench = opinions.map(it => it.vote)
  Judgment { opinions, tally: tally(saved.setup.needs, saved.setup.questions.size, bench) }
}

fn opinion(db: State, user: User, id: Str, judge_id: Str) -> Opinion {
  ballot = access.ballot(db, user, id, judge_id)
  Opinion {
    id: judge_id,
    judge: account.name_of(db, judge_id),
    vote: ballot?.vote,
    note: ballot?.note else "",
  }
}
