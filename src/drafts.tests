import server/scenarios { kill, start }
import ../share/setup { Question }
import ./helpers/court { Court, court, ferry_case }
import ./helpers/users { id_of, invited, signed_in }
import ./main { play }
import ./people
import ./docket

with scenarios

test "a case is set out once, even if it's sent again after the server is killed" {
  play(() => {
    (ann, _) = invited("Ann", :clerk)
    same_call = ann.with_header("idempotency-key", "k1")
    id = same_call.send(Server.drafts.create(ferry_case([])))
    kill()
    start([])
    expect same_call.send(Server.drafts.create(ferry_case([]))) == id
    expect ann.send(Server.docket.list()).size == 1
  })
}

test "a judge can't set out a case, and nobody but its clerk can tell that a draft exists" {
  play(() => {
    here = court()
    (id, setup) = (here.draft(), ferry_case(here.judge_ids))
    expect here.judges[0].send(Server.drafts.create(ferry_case([]))) fails e
      and e.message == "Only a clerk can set out a case."
    for other in [copy here.judges[0], signed_in("admin")] {
      expect other.send(Server.docket.list()).is_empty()
      expect other.send(Server.drafts.setup_of(id)) fails e and e.kind is :not_found
      expect other.send(Server.drafts.update(id, Edit.of(setup, ferry_case([])))) fails e
        and e.kind is :not_found
      expect other.send(Server.drafts.delete(id, Seen.of(setup))) fails e and e.kind is :not_found
    }
  })
}

test "a seat can't go to the clerk, to a made-up account or to a disabled one" {
  play(() => {
    here = court(["Bo"])
    expect here.clerk.send(Server.drafts.create(ferry_case([id_of(here.clerk, "Ann")]))) fails e
      and e.message == "You can't sit on a case that you clerk."
    expect here.clerk.send(Server.drafts.create(ferry_case(["nobody"]))) fails e
      and e.message.starts_with("One of the judges can't sign in")
    signed_in("admin").send(Server.people.set_disabled(here.judge_ids[0], true))
    expect here.draft() fails e
      and e.message == "Bo can't sign in any more. Take them off the panel."
  })
}

test "a screen that's behind can't overwrite or delete a draft" {
  play(() => {
    here = court([])
    (id, first) = (here.draft(), ferry_case([]))
    second = here.clerk.send(Server.drafts.update(id, Edit.of(first, ferry_case([], :any_of))))
    late = Edit.of(first, Setup { ..first, title: "Late" })
    expect here.clerk.send(Server.drafts.update(id, late)) fails e and e.code == "changed_elsewhere"
    expect here.clerk.send(Server.drafts.delete(id, Seen.of(first))) fails e
      and e.code == "changed_elsewhere"
    expect here.clerk.send(Server.drafts.setup_of(id)).needs is :any_of
    here.clerk.send(Server.drafts.delete(id, Seen.of(second)))
    expect here.clerk.send(Server.docket.list()).is_empty()
  })
}

test "two questions can't share an id, in a new draft or an edited one" {
  play(() => {
    here = court([])
    (id, first) = (here.draft(), ferry_case([]))
    twins = Setup { ..first, questions: first.questions + [Question { id: 1, text: "A loss?" }] }
    refusal = "Give each question its own id."
    expect here.clerk.send(Server.drafts.create(twins)) fails e and e.message == refusal
    expect here.clerk.send(Server.drafts.update(id, Edit.of(first, twins))) fails e
      and e.message == refusal
    expect here.clerk.send(Server.docket.list()).size == 1 and here.file(id).setup == first
  })
}

test "the server refuses a repeated seat, and too few or too many questions" {
  play(() => {
    here = court(["Bo"])
    questions = List.filled_by(9, id => "\{\"id\":{id},\"text\":\"Why?\"}")
    seat = "\"{here.judge_ids[0]}\""
    expect post_setup(here, questions[..8], [seat]) == 200
    expect post_setup(here, questions[..1], [seat, seat]) == 400
    expect post_setup(here, [], [seat]) == 400
    expect post_setup(here, questions, [seat]) == 400
  })
}

// No such Setup can be built in Stet, so this writes the JSON by hand, and returns the status.
fn post_setup(here: Court, questions: [Text], panel: [Text]) -> Int {
  setup = "\{\"title\":\"T\",\"questions\":[{questions.join(",")}],\"panel\":[{panel.join(",")}]}"
  here.clerk.post("/_calls/drafts/create", "\{\"setup\":{setup}}").status()
}
