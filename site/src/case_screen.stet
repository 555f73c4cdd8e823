// One case, as its clerk or one of its judges sees it.
import icons { Icon }
import locale
import ../../share/judgment { Decision }
import ../../share/names
import ../../share/setup { Setup, quorum }
import ../../share/vote { count_sitting }
import ../../src/case { Stage }
import ../../src/cases { CaseFile, Vote }
import ./ballot_form { BallotForm, JudgeDesk }
import ./changes_card { ChangesCard }
import ./clerk_desk { DraftDesk, SecondVoteDesk, VotingDesk }
import ./decision_card { DecisionCard }
import ./layout { Shell }
import ./panel_card { PanelCard }
import ./result { Result }
import ./words

view CaseScreen(id: Text) at "/cases/{id}" in Shell {
  live file = await Server.cases.file(id)

  <title>{@file.setup.title}</title>
  <header>
    <hgroup>
      <h1>{@file.setup.title}</h1>
      <p class="row byline">
        <StageLine file={@file}/>
        <span>"Clerk: {names.in_line(@file.clerk)}"</span>
        if not @file.has_old_rules {
          <span>"Governing count: {words.count(@file.setup.governs)}"</span>
        }
      </p>
    </hgroup>
    <div class="row screen-only">
      if @file.may_run and @file.latest.stage is :closed(_) | :withdrawn(_) | :no_quorum(_) {
        <a class="button ghost" href="/cases/{id}/copy">
          <Icon name={icons.files}/>"Set out again"
        </a>
      }
      if @file.latest.counted is not none or @file.decision is not none {
        <button class="ghost" on.click={Window.print()}><Icon name={icons.printer}/>"Print"</button>
      }
    </div>
  </header>
  if @file.decision is some(decision) { <DecisionCard setup={@file.setup} decision={decision}/> }
  if @file.may_run and @file.decision == :needs_second_vote { <SecondVoteDesk id={id}/> }
  if @file.first is some(first) {
    <TwoVotes file={@file} first={first} second={@file.latest}/>
  } else {
    <OneVote file={@file} vote={@file.latest}/>
  }
}

view StageLine(file: CaseFile) {
  match file.latest.stage {
    :draft => <span class="badge">"Draft"</span>
    :open(at) => {
      <span class="badge primary">
        if file.latest.round == 1 { "Voting open" } else { "Second vote open" }
      </span>
      <span>"Closes {locale.date_time(at)}"</span>
    }
    :closed(at) | :no_quorum(at) | :withdrawn(at) => {
      <span class="badge">{ending(file.decision, file.latest.stage)}</span>
      <span>{locale.date_time(at)}</span>
    }
  }
}

table ending(decision: Decision?, stage: Stage) -> Str {
  some(:needs_second_vote) | _             => "Needs a second vote"
  some(:no_judgment(_))    | _             => "No judgment"
  _                        | :no_quorum(_) => "No quorum"
  _                        | :withdrawn(_) => "Withdrawn"
  _                        | _             => "Closed"
}

view TwoVotes(file: CaseFile, first: Vote, second: Vote) {
  if first.counted is some(earlier) and second.counted is some(later) {
    <ChangesCard setup={file.setup} first={earlier} second={later} seats={second.seats}/>
  }
  <section class="stack second-vote">
    <hgroup>
      <h2 class="round">"The second vote"</h2>
      if second.stage is :open(_) {
        <p>
          "The first gave no judgment, so everyone votes afresh, and {words.count(file.setup.governs)} governs. The first result is below."
        </p>
      }
    </hgroup>
    <OneVote file={file} vote={second}/>
  </section>
  <section class="stack first-vote">
    <hgroup>
      <h2 class="round">"The first vote"</h2>
      if first.stage is :closed(at) {
        <p>"It closed on {locale.date_time(at)}, and gave no judgment."</p>
      }
    </hgroup>
    <OneVote file={file} vote={first}/>
  </section>
}

// Only a case's latest vote has its decision and its facts.
view OneVote(file: CaseFile, vote: Vote) {
  live is_latest = vote.round == file.latest.round

  if vote.counted is some(counted) {
    <Result
      setup={file.setup}
      round={vote.round}
      counted={counted}
      locked_out={vote.locked_out}
      decision={if @is_latest { file.decision } else { none }}
      has_old_rules={file.has_old_rules}
    />
    if @is_latest {
      <div class="with-aside">
        <FactsCard setup={file.setup}/>
        <PanelCard vote={vote}/>
      </div>
    } else {
      <PanelCard vote={vote}/>
    }
  } else {
    <Hearing file={file} vote={vote}/>
  }
}

// A draft, or a vote that hasn't been unsealed. The case's decision says how a second one ended.
view Hearing(file: CaseFile, vote: Vote) {
  live sitting = count_sitting(vote.seats)

  if vote.stage is :open(_) and @sitting < quorum {
    <p class="alert warning" role="status">
      <Icon name={icons.triangle_alert}/>
      "Fewer than two judges are sitting, so this case can't be decided. When it closes, it will end with no {if vote.round == 1 { "quorum" } else { "judgment" }}."
    </p>
  }
  if vote.round == 1 and vote.stage is :no_quorum(_) {
    <p class="alert">
      <Icon name={icons.lock}/>
      "This case closed with fewer than two judges sitting. Nothing was counted or awarded, and any vote stays sealed."
    </p>
  }
  if vote.round == 1 and vote.stage is :withdrawn(_) {
    <p class="alert">
      <Icon name={icons.lock}/>
      "The clerk withdrew this case. Its votes were never counted, and they stay sealed."
    </p>
  }
  <div class="with-aside">
    <div class="stack">
      <FactsCard setup={file.setup}/>
      if file.sheet is some(sheet) {
        <BallotForm id={file.id} round={vote.round} setup={file.setup} sheet={sheet}/>
      } else {
        <QuestionsCard setup={file.setup}/>
      }
    </div>
    <aside class="stack">
      if file.may_run and vote.stage is :draft { <DraftDesk file={file}/> }
      if file.may_run and vote.stage is :open(closes_at) {
        <VotingDesk id={file.id} vote={vote} closes_at={closes_at}/>
      }
      <PanelCard vote={vote}/>
      if file.sheet is some(sheet) {
        <JudgeDesk id={file.id} round={vote.round} sheet={sheet} sitting={@sitting}/>
      }
    </aside>
  </div>
}

view FactsCard(setup: Setup) {
  if not setup.facts.is_blank() {
    <section class="card stack">
      <h2>"The facts"</h2>
      <p class="prose">{setup.facts}</p>
    </section>
  }
}

view QuestionsCard(setup: Setup) {
  <section class="card stack">
    <hgroup>
      <h2>"The questions"</h2>
      <p>{words.rule(setup.needs)}</p>
    </hgroup>
    <ol class="questions">
      for at, question in setup.questions key at {
        <li>
          <span class="question-number">{at + 1}</span><p class="question">{question.text}</p>
        </li>
      }
    </ol>
  </section>
}
