// One case, as its clerk or one of its judges sees it.
import icons { Icon }
import locale
import ../../share/setup { Setup, quorum }
import ../../src/case { Stage }
import ../../src/cases { CaseFile }
import ./ballot_form { BallotForm, JudgeDesk }
import ./clerk_desk { DraftDesk, VotingDesk }
import ./decision_card { DecisionCard }
import ./layout { Shell }
import ./panel_card { PanelCard }
import ./result { Result }
import ./words

view CaseScreen(id: Text) at "/cases/{id}" in Shell {
  live file = await Server.cases.file(id)

  <title>{@file.setup.title}</title>
  <header>
    <hgroup>
      <h1>{@file.setup.title}</h1>
      <p class="row byline">
        <StageLine stage={@file.stage}/>
        <span>"Clerk: {@file.clerk}"</span>
        if not @file.has_old_rules {
          <span>"Governing count: {words.count(@file.setup.governs)}"</span>
        }
      </p>
    </hgroup>
    <div class="row screen-only">
      if @file.may_run and @file.stage is :closed(_) | :withdrawn(_) | :no_quorum(_) {
        <a class="button ghost" href="/cases/{id}/copy">
          <Icon name={icons.files}/>"Set out again"
        </a>
      }
      if @file.counted is not none {
        <button class="ghost" on.click={Window.print()}><Icon name={icons.printer}/>"Print"</button>
      }
    </div>
  </header>
  if @file.decision is some(decision) { <DecisionCard setup={@file.setup} decision={decision}/> }
  if @file.counted is some(counted) {
    <Result
      setup={@file.setup}
      counted={counted}
      locked_out={@file.locked_out}
      decision={@file.decision}
      has_old_rules={@file.has_old_rules}
    />
    <div class="with-aside">
      <FactsCard setup={@file.setup}/>
      <PanelCard file={@file}/>
    </div>
  } else {
    <Hearing file={@file}/>
  }
}

view StageLine(stage: Stage) {
  match stage {
    :draft => <span class="badge">"Draft"</span>
    :open(at) => {
      <span class="badge primary">"Voting open"</span>
      <span>"Closes {locale.date_time(at)}"</span>
    }
    :closed(at) => {
      <span class="badge">"Closed"</span>
      <span>{locale.date_time(at)}</span>
    }
    :no_quorum(at) => {
      <span class="badge">"No quorum"</span>
      <span>{locale.date_time(at)}</span>
    }
    :withdrawn(at) => {
      <span class="badge">"Withdrawn"</span>
      <span>{locale.date_time(at)}</span>
    }
  }
}

// A case whose votes haven't been unsealed.
view Hearing(file: CaseFile) {
  live sitting = file.seats.count(seat => seat.standing is not :aside)

  if file.stage is :open(_) and @sitting < quorum {
    <p class="alert warning" role="status">
      <Icon name={icons.triangle_alert}/>
      "Fewer than two judges are sitting, so this case can't be decided. When it closes, it will end with no quorum."
    </p>
  }
  if file.stage is :no_quorum(_) {
    <p class="alert">
      <Icon name={icons.lock}/>
      "This case closed with fewer than two judges sitting. Nothing was counted or awarded, and any vote stays sealed."
    </p>
  }
  if file.stage is :withdrawn(_) {
    <p class="alert">
      <Icon name={icons.lock}/>
      "The clerk withdrew this case. Its votes were never counted, and they stay sealed."
    </p>
  }
  <div class="with-aside">
    <div class="stack">
      <FactsCard setup={file.setup}/>
      if file.sheet is some(sheet) {
        <BallotForm id={file.id} setup={file.setup} sheet={sheet}/>
      } else {
        <QuestionsCard setup={file.setup}/>
      }
    </div>
    <aside class="stack">
      if file.may_run and file.stage is :draft { <DraftDesk file={file}/> }
      if file.may_run and file.stage is :open(closes_at) {
        <VotingDesk file={file} closes_at={closes_at}/>
      }
      <PanelCard file={file}/>
      if file.sheet is some(sheet) {
        <JudgeDesk id={file.id} sheet={sheet} sitting={@sitting}/>
      }
    </aside>
  </div>
}

view FactsCard(setup: Setup) {
  if not setup.facts.is_blank() {
    <section class="card stack">
      <h2>"The facts"</h2>
      <p class="prose">{setup.facts}</p>
    </section>
  }
}

view QuestionsCard(setup: Setup) {
  <section class="card stack">
    <hgroup>
      <h2>"The questions"</h2>
      <p>{words.rule(setup.needs)}</p>
    </hgroup>
    <ol class="questions">
      for at, question in setup.questions key at {
        <li>
          <span class="question-number">{at + 1}</span><p class="question">{question.text}</p>
        </li>
      }
    </ol>
  </section>
}
