// Every mutation that's given the cases or the ballots, as a value, so that a proof can be about
// all of them. Add a case for each new one. Only proofs call this.
import calls { CallError, Edit, Seen }
import error
import server/backend { Tx, User }
import ../share/setup { Setup }
import ../share/vote { Round, Seat }
import ./account { UserName }
import ./ballots { Sheet }
import ./drafts
import ./state { State }
import ./voting

pub type Mutation =
  | create(Setup)
  | update(id: Text, change: Edit<Setup>)
  | delete(id: Text, seen: Seen<Setup>)
  | open(id: Text, seen: Seen<Setup>, closes_at: Moment)
  | open_second(id: Text, closes_at: Moment)
  | move_closing(id: Text, change: Edit<Moment>, round: Round)
  | close(id: Text, seen: Seen<List<Seat>>, round: Round)
  | withdraw(id: Text, round: Round)
  | cast(id: Text, change: Edit<Sheet>, round: Round)
  | take_back(id: Text, seen: Seen<Sheet>, round: Round)
  | step_aside(id: Text, is_warned: Bool, round: Round)
  | change_name(Edit<UserName>)

pub type Reply =
  | done
  | id(Text)
  | setup(Setup)
  | time(Moment)
  | sheet(Sheet)
  | name(UserName)
  | refused(CallError)
  | failed(error.Error)

// Makes the call on a copy of the state, and returns its reply and the state that it leaves.
pub fn outcome(call: Mutation, user: User, take db: State, take tx: Tx) -> (Reply, State) {
  // allow(lost-edit): a proof only asks what the call would do, so nothing is saved.
  replied = run(call, user, edit db, edit tx) catch failure {
    match failure {
      CallError(refusal) => Reply.refused(refusal)
      error.Error(cause) => Reply.failed(cause)
    }
  }

  (replied, db)
}

fn run(call: Mutation, user: User, edit db: State, edit tx: Tx) -> Reply {
  match call {
    :create(setup) => return :id(drafts.create(user, edit db, edit tx, setup))
    :update(id, change) => return :setup(drafts.update(user, edit db, edit tx, id, change))
    :delete(id, seen) => drafts.delete(user, edit db, id, seen)
    :open(id, seen, closes_at) => drafts.open(user, edit db, edit tx, id, seen, closes_at)
    :open_second(id, closes_at) => voting.open_second(user, edit db, edit tx, id, closes_at)
    :move_closing(id, change, round) =>
      return :time(voting.move_closing(user, edit db, edit tx, id, change, round))
    :close(id, seen, round) => voting.close(user, edit db, edit tx, id, seen, round)
    :withdraw(id, round) => voting.withdraw(user, edit db, edit tx, id, round)
    :cast(id, change, round) =>
      return :sheet(ballots.cast(user, edit db, edit tx, id, change, round))
    :take_back(id, seen, round) => ballots.take_back(user, edit db, edit tx, id, seen, round)
    :step_aside(id, is_warned, round) =>
      ballots.step_aside(user, edit db, edit tx, id, is_warned, round)
    :change_name(change) => return :name(account.change_name(user, edit db, edit tx, change))
  }

  :done
}
