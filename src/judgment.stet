// What a case's votes come to, once they're unsealed.
import server/backend { User }
import ../share/tally { Tally, tally }
import ../share/vote { Vote }
import ./access
import ./account
import ./case { Case }
import ./record
import ./state { State }

// `vote` is none for a judge who didn't cast one.
pub data Opinion { key id: Text, judge: Text, vote: Vote?, note: Text = "" }

// There's an opinion for each sitting judge.
pub data Judgment { opinions: List<Opinion>, tally: Tally }

// Whether this shows the saved vote of each sitting judge under their own name, and counts just
// those.
pub spec fn is_faithful(decided: Judgment, db: State, id: Str, saved: Case) -> Bool {
  decided.opinions.map(it => it.id) == record.sitting(db, id, saved)
    and (every shown in decided.opinions {
      shown.judge == record.name(db, shown.id)
        and shown.vote == record.ballot(db, id, shown.id)?.vote
        and shown.note == (record.ballot(db, id, shown.id)?.note else "")
    })
    and decided.tally == record.count(db, id, saved)
}

pub fn of(db: State, user: User, id: Str, saved: Case) -> Judgment? {
  claim (result is not none) == (saved.stage is :closed(_))
  claim if result is some(decided)
      and db.cases.row(id) == saved
      and record.has_part_in(db, id, user.id) {
    is_faithful(decided, db, id, saved)
  }

  if saved.stage is not :closed(_) { return none }
  sitting = saved.setup.panel.filter(judge_id => not db.recusals.has((id, judge_id)))
  opinions = sitting.map(judge_id => opinion(db, user, id, judge_id))
  bench = opinions.map(it => it.vote)
  Judgment { opinions, tally: tally(saved.setup.needs, saved.setup.questions.size, bench) }
}

fn opinion(db: State, user: User, id: Str, judge_id: Str) -> Opinion {
  ballot = access.ballot(db, user, id, judge_id)
  Opinion {
    id: judge_id,
    judge: account.name_of(db, judge_id),
    vote: ballot?.vote,
    note: ballot?.note else "",
  }
}
