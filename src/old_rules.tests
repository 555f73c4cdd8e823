// Cases that were saved before there were judgments.
import io
import test_tabs { css }
import server/members
import server/private_rows { Private }
import server/rules
import server/saved_state
import server/scenarios { kill, main_host, start }
import server/store
import ../share/findings { Findings }
import ../share/setup { Currency, Needs, Question }
import ./case { Ballot, Stage }
import ./helpers/court { Court, ferry_case, sheet, split }
import ./helpers/users { rename, signed_in }
import ./main { play }
import ./roles { Role }
import ./state
import ./cases

with scenarios, test_tabs

// These three have the layout that the last release saved.
data OldSetup {
  title: Text,
  facts: Text,
  questions: List<Question>,
  needs: Needs,
  currency: Currency,
  panel: List<Text>,
}

data OldCase { clerk_id: Text, setup: OldSetup, created_at: Moment, stage: Stage }

type OldState {
  names: store.Table<Text, Text> = store.Table(),
  cases: store.Table<Text, OldCase> = store.Table(),
  ballots: store.Table<(Text, Text), Private<Ballot>> = store.Table(),
  recusals: store.Table<(Text, Text), Moment> = store.Table(),
  lockouts: store.Table<(Text, Text), Moment> = store.Table(),
}

OldState is store.Tables

OldState is saved_state.Stored {
  keeps_members = true
  keeps_jobs = true

  fn rules(_before: OldState, _after: OldState, edit _tx: saved_state.Tx) {}
}

const old_database = saved_state.Database<OldState>.new()

// Restarts the server on what the last release left: a draft, an open case and a closed one. Ed has
// stepped aside from the last two, and Cy was locked out of the closed one.
fn upgraded_court() -> Court {
  kill()
  main_host().run_function(() => {
    io.remove_tree("data")
    with saved_state.Store = old_database.open(state.store_options) {
      password = members.hash_password("a-password", old_database)
      old_database.change(rules.no_caller(), (db, tx) => add_old_rows(edit db, edit tx, password))
      old_database.close()
    }
  })

  start([])
  clerk = signed_in("Ann")
  Court {
    clerk,
    judges: ["Bo", "Cy", "Di", "Ed"].map(name => signed_in(name)),
    judge_ids: clerk.send(Server.cases.file("draft")).setup.panel,
  }
}

fn add_old_rows(edit db: OldState, edit tx: saved_state.Tx, password: members.PasswordHash) {
  var panel = List<Text>()
  for name in ["Bo", "Cy", "Di", "Ed", "Ann"] {
    address = "{name.lower_ascii()}@example.com"
    id = members.add_account(edit tx, address, password, old_database).id
    members.confirm_address(edit tx, id, address, members.allowed_by_app(), old_database)
    db.names.insert(id, name)
    panel.push(id)
  }

  clerk_id = panel.pop() else panic("Ann is last")
  members.set_role(edit tx, clerk_id, Role.clerk.rank(), members.allowed_by_app(), old_database)
  cases: List<(Text, Needs, Stage)> = [
    ("draft", :all_of, :draft),
    ("open", :all_of, :open(tx.now + 24h)),
    ("closed", :any_of, :closed(tx.now)),
  ]

  for (id, needs, stage) in cases {
    questions = ferry_case(panel).questions
    setup = OldSetup { title: id, facts: "", questions, needs, currency: :usd, panel }
    db.cases.insert(id, OldCase { clerk_id, setup, created_at: tx.now, stage })
    if stage is not :draft { db.recusals.insert((id, panel[3]), tx.now) }
  }

  db.lockouts.insert(("closed", panel[1]), tx.now)
  for at, vote in [
    Findings { answers: [:yes, :no], amount: 900 },
    Findings { answers: [:no, :yes], amount: 500 },
    Findings { answers: [:no, :no] },
  ] {
    db.ballots.insert(("closed", panel[at]), Private(panel[at], Ballot {
      findings: vote,
      note: "",
    }))
  }
}

test "a case that had closed shows just what it did" {
  play(() => {
    tab = upgraded_court().judges[0].open_tab("/cases/closed")
    expect tab.is_visible("Closed") and tab.is_visible("The two counts clash")
    expect tab.is_visible("Award: $500")
      and tab.has_text(css(".award"), "It stands only if the count by judge is followed.")
    expect tab.texts(css(".by-judge .holding"))
      == ["Bo and Cy (locked out during the voting)", "Di"]
    expect tab.texts(css(".standing")) == ["Stepped aside"]
    for words in ["judgment", "govern", "second vote", "first vote"] {
      expect not tab.screen().lower_ascii().contains(words)
    }

    tab.click("Docket")
    expect tab.texts(css("tbody .badge")) == ["Voting open", "Counts clash"]
  })
}

test "a case that had closed keeps its names, and one that was open takes the new ones" {
  play(() => {
    here = upgraded_court()
    closed = here.file("closed")
    rename(here.clerk, "Ann Lund")
    rename(here.judges[0], "Bo Åberg")
    expect here.file("closed") == closed
    expect here.file("open").clerk == "Ann Lund"
      and here.file("open").latest.seats[0].name.text() == "Bo Åberg"
  })
}

test "a case that was open takes no amount in the alternative, and closes as it would have" {
  play(() => {
    here = upgraded_court()
    expect here.vote("open", [sheet("yn", 500)]) fails e
      and e.message == "Your answers dismiss the appeal, so nothing can be owed."
    here.vote("open", [sheet("yy", 900), sheet("yn"), sheet("ny")])
    here.close("open")
    tab = here.clerk.open_tab("/cases/open")
    expect tab.is_visible("The two counts clash") and tab.is_visible("Nothing is awarded")
    for words in ["judgment", "govern", "second vote", "first vote"] {
      expect not tab.screen().lower_ascii().contains(words)
    }

    tab.click("Docket")
    expect tab.texts(css("tbody .badge")).sorted() == ["Counts clash", "Counts clash", "Draft"]
  })
}

test "neither of those can have a second vote" {
  play(() => {
    here = upgraded_court()
    here.vote("open", split())
    here.close("open")
    for id in ["open", "closed"] {
      expect here.file(id).decision is none
      expect here.open_second(id) fails e
        and e.message.starts_with("A case can't have a second vote")
    }
  })
}

test "an older draft takes the default count, and opens under the new rules" {
  play(() => {
    here = upgraded_court()
    tab = here.clerk.open_tab("/cases/draft")
    expect tab.is_visible("Governing count: judge by judge")
    tab.click("Open voting")
    expect tab.is_visible("Voting open") and tab.is_visible("Governing count: judge by judge")
  })
}
