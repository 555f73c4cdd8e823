// Names that were saved before there were seated names, or any limit on their characters.
import io
import test_tabs { BrowserTab, css }
import server/members
import server/password_reset
import server/private_rows { Private }
import server/rules
import server/saved_state
import server/scenarios { anonymous, checkpoint, kill, main_host, start }
import server/store
import ../share/findings { Findings }
import ../share/vote { Round }
import ./account
import ./ballots { Sheet }
import ./case { Ballot, Case, Cases, SeatKey, Stage }
import ./helpers/court { Court, ferry_case, sheet, split, usual_votes }
import ./helpers/screens { decision_on }
import ./helpers/users { mailed_code, rename, signed_in }
import ./main { play }
import ./roles { Role }
import ./state
import ./cases
import ./people
import ./reset

with scenarios, test_tabs

// This has the layout that that release saved.
type OldState {
  names: store.Table<Text, Text> = store.Table(),
  cases: Cases = store.Table(),
  ballots: store.Table<SeatKey, Private<Ballot>> = store.Table(),
  recusals: store.Table<SeatKey, Moment> = store.Table(),
  lockouts: store.Table<SeatKey, Moment> = store.Table(),
  former_names: store.Table<SeatKey, Text> = store.Table(),
}

OldState is store.Tables {
  ballots as store.key_version(2, by: in_first_vote)
  recusals as store.key_version(2, by: in_first_vote)
  lockouts as store.key_version(2, by: in_first_vote)
}

fn in_first_vote(old: (Text, Text)) -> SeatKey? { (old.0, 1, old.1) }

OldState is saved_state.Stored {
  keeps_members = true
  keeps_jobs = true

  fn rules(_before: OldState, _after: OldState, edit _tx: saved_state.Tx) {}
}

const old_database = saved_state.Database<OldState>.new()

// Restarts the server on four cases, where Bo, Cy, Di and Ann now have these names. Di was called
// "Bo" as the first vote ended in "disguised", which gave judgment, and in "divided", which didn't.
// Cy changed her mind in the second vote of "twice". Nobody has voted in "open". Ed has only been
// invited, under the same name as Cy.
fn upgraded_court(names: [Str]) -> Court {
  kill()
  main_host().run_function(() => {
    io.remove_tree("data")
    with saved_state.Store = old_database.open(state.store_options) {
      password = members.hash_password("a-password", old_database)
      old_database.change(rules.no_caller(), (db, tx) => {
        ids = add_people(edit db, edit tx, names, password)
        add_cases(edit db, ids[..3], ids[3], tx.now)
      })

      old_database.close()
    }
  })

  start([])
  clerk = signed_in("Ann")
  Court {
    clerk,
    judges: ["Bo", "Cy", "Di"].map(name => signed_in(name)),
    judge_ids: clerk.send(Server.cases.file("open")).setup.panel,
  }
}

fn add_people(
  edit db: OldState,
  edit tx: saved_state.Tx,
  names: [Str],
  password: members.PasswordHash,
) -> List<Text> {
  var ids = List<Text>()
  for at, person in ["bo", "cy", "di", "ann"] {
    address = "{person}@example.com"
    id = members.add_account(edit tx, address, password, old_database).id
    members.confirm_address(edit tx, id, address, members.allowed_by_app(), old_database)
    db.names.insert(id, names[at])
    ids.push(id)
  }

  ed = password_reset.invite(edit tx, "ed@example.com", members.allowed_by_app(), old_database)
  db.names.insert(ed.id, names[1])
  members.set_role(edit tx, ids[3], Role.clerk.rank(), members.allowed_by_app(), old_database)
  ids
}

fn add_cases(edit db: OldState, panel: [Text], clerk_id: Str, now: Moment) {
  setup = ferry_case(panel)
  closed = Case { clerk_id, setup, created_at: now, stage: :closed(now), gives_judgment: true }
  db.cases.insert("open", Case { ..closed, stage: :open(now + 24h) })
  db.cases.insert("twice", Case { ..closed, first_closed_at: now })
  for id in ["disguised", "divided"] {
    db.cases.insert(id, closed)
    db.former_names.insert((id, 1, panel[2]), "Bo")
  }

  votes: List<(Text, Round, List<Sheet>)> = [
    ("disguised", 1, usual_votes()),
    ("divided", 1, split()),
    ("twice", 1, split()),
    ("twice", 2, [sheet("yy", 900), sheet("yy", 1250, "On reflection."), sheet("ny")]),
  ]

  for (id, round, sheets) in votes {
    for at, given in sheets {
      db.ballots.insert((id, round, panel[at]), Private(panel[at], Ballot {
        findings: Findings {
          answers: given.answers.filter_map(it => it),
          amount: given.amount else 0,
        },
        note: given.note,
      }))
    }
  }
}

test "a vote that had ended reads as it did, whatever names are taken later" {
  play(() => {
    here = upgraded_court(["Bo", "Cy", "Di", "Ann"])
    for name in ["Di", "Di Roy"] {
      if name != "Di" { rename(here.judges[2], name) }
      tab = here.clerk.open_tab("/cases/disguised")
      expect decision_on(tab)[4] == "Bo would have dismissed the appeal."
      expect not tab.screen().contains("seated as")
    }
  })
}

test "in a case that was under way, a judge is seated under the name that they had at the upgrade" {
  play(() => {
    here = upgraded_court(["Bo", "Cy", "Di", "Ann"])
    rename(here.judges[2], "Di Roy")
    here.open_second("divided")
    for id in ["open", "divided"] {
      here.vote(id, [sheet("yy"), sheet("yy"), sheet("yn")], here.file(id).latest.round)
      here.close(id)
      expect decision_on(here.clerk.open_tab("/cases/{id}"))[4]
        == "Di Roy (seated as Di) would have dismissed the appeal."
    }

    tab = here.clerk.open_tab("/cases/divided")
    expect tab.texts(css(".first-vote .seats .name")) == ["Bo", "Cy", "Bo"]
    expect tab.texts(css(".changes p"))[2]
      .starts_with("Di Roy (seated as Di) (Bo in the first vote) ")
  })
}

test "a saved name that overrides the direction of text leaves its line alone, and can be changed" {
  play(() => {
    here = upgraded_court(["Bo", "Cy\u{202e}", "Di", "Ann"])
    tab = here.judges[1].open_tab("/cases/twice")
    line = "Cy changed question 2 from No to Yes and the amount from nothing to $1,250."
    expect tab.texts(css(".changes p"))[0] == line

    tab.visit("/account")
    expect tab.value("Your name") == "Cy\u{202e}"
    tab.type("Your name", "Cy")
    tab.click("Change name")
    expect here.judges[1].send(Server.account.my_name()) == "Cy"
    tab.visit("/cases/twice")
    expect tab.texts(css(".changes p"))[0] == line
  })
}

test "someone who was invited under a name that's now refused can be sent a new link" {
  (saved, typed) = each(("Cy\u{202e}", "Cy"), ("\u{200e}", "Ed"))
  play(() => {
    here = upgraded_court(["Bo", saved, "Di", "Ann"])
    scenarios.wait(1m)
    if typed == "Cy" {
      expect here.clerk.send(Server.people.invite("Rex", "ed@example.com", :judge)) fails e
        and e.message.starts_with("They've already been invited, as Cy. ")
    }

    since = checkpoint()
    here.clerk.send(Server.people.invite(typed, "ed@example.com", :judge))
    anonymous().send(Server.reset.set_password(mailed_code("ed", since), "a-password"))
    expect signed_in("ed").send(Server.account.my_name()) == saved
  })
}

const hebrew = "שרה"

// Nothing that could steer the text round it may be left in a name. One that runs from right to
// left has to be alone, or between U+2068 and U+2069, since it would carry its neighbors with it.
fn check_is_undisturbed(tab: BrowserTab) {
  lines = tab.texts(css("main :is(p, li, td, th, strong, small, .byline > *), .account > *"))
  expect lines.any(line => line.contains("Rex") or line.contains(hebrew))
  for line in lines + [tab.screen().replace("\n", " ").replace(hebrew, "Rex")] {
    rest = line.replace("\u{2068}{hebrew}\u{2069}", "").replace("\u{2068}Rex\u{2069}", "")
    expect rest == hebrew or not rest.contains(hebrew)
    expect not rest.chars.any(c => {
      c is '\u{0}'..='\u{1f}' | '\u{7f}'..='\u{9f}' | '\u{2028}'..='\u{202e}'
        | '\u{2066}'..='\u{2069}'
    })
  }
}

test "whatever names were saved, none disturbs the text round it on any screen" {
  set_time_limit(3m)
  name = each(
    "\u{202e}Rex\u{202a}\u{202b}\u{202c}\u{202d}",
    "\u{2069}\u{2066}Rex\u{2067}\u{2068}",
    "Rex\u{0}\u{1c}\u{85}\u{2028}\u{2029}",
    "{hebrew}",
    "\u{2069}{hebrew}\u{202e}",
  )
  play(() => {
    here = upgraded_court(List.filled(4, name))
    rename(here.judges[0], "Bo")
    here.open_second("divided")
    here.wait_out("divided")
    (draft, open) = (here.draft(), here.open())
    tab = here.clerk.open_tab("/")
    for address in ["/", "/people"]
        + ["twice", "divided", "disguised", open, draft].map(id => "/cases/{id}") {
      tab.visit(address)
      check_is_undisturbed(tab)
    }

    // The editor has the seated judges, one to choose, and a refusal that names one.
    signed_in("admin").send(Server.people.set_disabled(here.judge_ids[1], true))
    tab.click("Open voting")
    expect tab.screen().contains("can't sign in any more")
    check_is_undisturbed(tab)
    tab.visit("/new")
    tab.type("Judges", "di@")
    check_is_undisturbed(tab)
    tab.click(css("[role=option]"))
    check_is_undisturbed(tab)
  })
}
