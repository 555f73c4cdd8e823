// A server that refused everything would keep every rule, so these prove that a fair ballot and a
// fair name are taken. Nothing calls them.
import calls { Edit }
import server/backend { Tx, User }
import ../share/names
import ../share/vote { Round }
import ./account { UserName }
import ./ballots { Sheet }
import ./case { Ballot }
import ./cases
import ./record
import ./state { State }

// A sitting judge fills in the form that the case's screen gives them, in time. Their ballot is
// then saved, with just the answers, the amount and the note that they gave.
pub fn saves_a_fair_ballot(
  edit db: State,
  edit tx: Tx,
  user: User,
  id: Text,
  round: Round,
  given: Sheet,
  meant: Ballot,
) -> ProofOnly<Bool> fails nothing {
  proved require user.id == tx.user_id and record.may_vote(db, id, round, user.id, tx.now)
  proved require given.shows(meant) and db.cases.row(id)?.accepts(meant.findings) == true
  claim result

  file = cases.file(user, db, id) catch _ { return proof_only(false) }

  // The screen has a form, and it's for this vote.
  prove file.latest.round == round and file.sheet is not none
  shown = file.sheet else return proof_only(false)

  // The form holds what `cast` will compare it with, so it isn't refused as out of date.
  prove db.cases.row(id)?.setup == file.setup
    and identical(shown, ballots.own_sheet(db, user, id, round, file.setup))
  _ = ballots.cast(user, edit db, edit tx, id, Edit.of(shown, given), file.latest.round) catch _ {
    return proof_only(false)
  }

  // What's saved matches the same sheet as `meant` does.
  prove record.ballot(db, id, round, user.id) is some(saved) and given.shows(saved)
  proof_only(record.ballot(db, id, round, user.id) == meant)
}

// Someone sends a new name from the form that their account's screen gives them.
pub fn saves_a_fair_name(edit db: State, edit tx: Tx, user: User, name: UserName) -> ProofOnly<Bool>
    fails nothing {
  proved require user.id == tx.user_id and names.fault(name) is none
  claim result

  shown = account.my_name(user, db) catch _ { return proof_only(false) }
  _ = account.change_name(user, edit db, edit tx, Edit.of(shown, name)) catch _ {
    return proof_only(false)
  }

  proof_only(record.name(db, user.id) == name)
}
