// One case, as its clerk or one of its judges sees it.
import icons { Icon }
import locale
import ../../share/counted_vote { CountedVote }
import ../../share/judgment { Decision }
import ../../share/names
import ../../share/setup { Setup, quorum }
import ../../share/vote { count_sitting }
import ../../src/case { Stage }
import ../../src/cases { CaseFile, FirstVote }
import ./ballot_form { BallotForm, JudgeDesk }
import ./changes_card { ChangesCard }
import ./clerk_desk { DraftDesk, SecondVoteDesk, VotingDesk }
import ./decision_card { DecisionCard }
import ./layout { Shell }
import ./panel_card { PanelCard }
import ./result { Result }
import ./words

view CaseScreen(id: Text) at "/cases/{id}" in Shell {
  live file = await Server.cases.file(id)

  <title>{@file.setup.title}</title>
  <header>
    <hgroup>
      <h1>{@file.setup.title}</h1>
      <p class="row byline">
        <StageLine file={@file}/>
        <span>"Clerk: {names.in_line(@file.clerk)}"</span>
        if not @file.has_old_rules {
          <span>"Governing count: {words.count(@file.setup.governs)}"</span>
        }
      </p>
    </hgroup>
    <div class="row screen-only">
      if @file.may_run and @file.stage is :closed(_) | :withdrawn(_) | :no_quorum(_) {
        <a class="button ghost" href="/cases/{id}/copy">
          <Icon name={icons.files}/>"Set out again"
        </a>
      }
      if @file.counted is not none or @file.decision is not none {
        <button class="ghost" on.click={Window.print()}><Icon name={icons.printer}/>"Print"</button>
      }
    </div>
  </header>
  if @file.decision is some(decision) { <DecisionCard setup={@file.setup} decision={decision}/> }
  if @file.may_run and @file.decision == :needs_second_vote { <SecondVoteDesk id={id}/> }
  if @file.first_vote is some(first) {
    <TwoVotes file={@file} first={first}/>
  } else if @file.counted is some(counted) {
    <LatestResult file={@file} counted={counted}/>
  } else {
    <Hearing file={@file}/>
  }
}

view StageLine(file: CaseFile) {
  match file.stage {
    :draft => <span class="badge">"Draft"</span>
    :open(at) => {
      <span class="badge primary">
        if file.round == 1 { "Voting open" } else { "Second vote open" }
      </span>
      <span>"Closes {locale.date_time(at)}"</span>
    }
    :closed(at) | :no_quorum(at) | :withdrawn(at) => {
      <span class="badge">{ending(file.decision, file.stage)}</span>
      <span>{locale.date_time(at)}</span>
    }
  }
}

table ending(decision: Decision?, stage: Stage) -> Str {
  some(:needs_second_vote) | _             => "Needs a second vote"
  some(:no_judgment(_))    | _             => "No judgment"
  _                        | :no_quorum(_) => "No quorum"
  _                        | :withdrawn(_) => "Withdrawn"
  _                        | _             => "Closed"
}

view TwoVotes(file: CaseFile, first: FirstVote) {
  if file.counted is some(second) {
    <ChangesCard setup={file.setup} first={first.counted} second={second} seats={file.seats}/>
  }
  <section class="stack second-vote">
    <hgroup>
      <h2 class="round">"The second vote"</h2>
      if file.stage is :open(_) {
        <p>
          "The first gave no judgment, so everyone votes afresh, and {words.count(file.setup.governs)} governs. The first result is below."
        </p>
      }
    </hgroup>
    if file.counted is some(counted) {
      <LatestResult file={file} counted={counted}/>
    } else {
      <Hearing file={file}/>
    }
  </section>
  <section class="stack first-vote">
    <hgroup>
      <h2 class="round">"The first vote"</h2>
      <p>"It closed on {locale.date_time(first.closed_at)}, and gave no judgment."</p>
    </hgroup>
    <Result setup={file.setup} round={1} counted={first.counted} locked_out={first.locked_out}/>
    <PanelCard
      round={1}
      stage={:closed(first.closed_at)}
      seats={first.seats}
      locked_out={first.locked_out}
    />
  </section>
}

view LatestResult(file: CaseFile, counted: CountedVote) {
  <Result
    setup={file.setup}
    round={file.round}
    counted={counted}
    locked_out={file.locked_out}
    decision={file.decision}
    has_old_rules={file.has_old_rules}
  />
  <div class="with-aside">
    <FactsCard setup={file.setup}/>
    <LatestPanel file={file}/>
  </div>
}

view LatestPanel(file: CaseFile) {
  <PanelCard round={file.round} stage={file.stage} seats={file.seats} locked_out={file.locked_out}/>
}

// A draft, or a vote that hasn't been unsealed. The case's decision says how a second one ended.
view Hearing(file: CaseFile) {
  live sitting = count_sitting(file.seats)

  if file.stage is :open(_) and @sitting < quorum {
    <p class="alert warning" role="status">
      <Icon name={icons.triangle_alert}/>
      "Fewer than two judges are sitting, so this case can't be decided. When it closes, it will end with no {if file.round == 1 { "quorum" } else { "judgment" }}."
    </p>
  }
  if file.round == 1 and file.stage is :no_quorum(_) {
    <p class="alert">
      <Icon name={icons.lock}/>
      "This case closed with fewer than two judges sitting. Nothing was counted or awarded, and any vote stays sealed."
    </p>
  }
  if file.round == 1 and file.stage is :withdrawn(_) {
    <p class="alert">
      <Icon name={icons.lock}/>
      "The clerk withdrew this case. Its votes were never counted, and they stay sealed."
    </p>
  }
  <div class="with-aside">
    <div class="stack">
      <FactsCard setup={file.setup}/>
      if file.sheet is some(sheet) {
        <BallotForm id={file.id} round={file.round} setup={file.setup} sheet={sheet}/>
      } else {
        <QuestionsCard setup={file.setup}/>
      }
    </div>
    <aside class="stack">
      if file.may_run and file.stage is :draft { <DraftDesk file={file}/> }
      if file.may_run and file.stage is :open(closes_at) {
        <VotingDesk file={file} closes_at={closes_at}/>
      }
      <LatestPanel file={file}/>
      if file.sheet is some(sheet) {
        <JudgeDesk id={file.id} round={file.round} sheet={sheet} sitting={@sitting}/>
      }
    </aside>
  </div>
}

view FactsCard(setup: Setup) {
  if not setup.facts.is_blank() {
    <section class="card stack">
      <h2>"The facts"</h2>
      <p class="prose">{setup.facts}</p>
    </section>
  }
}

view QuestionsCard(setup: Setup) {
  <section class="card stack">
    <hgroup>
      <h2>"The questions"</h2>
      <p>{words.rule(setup.needs)}</p>
    </hgroup>
    <ol class="questions">
      for at, question in setup.questions key at {
        <li>
          <span class="question-number">{at + 1}</span><p class="question">{question.text}</p>
        </li>
      }
    </ol>
  </section>
}
