// What a case's clerk can do to it.
import calls { Seen }
import editing { Draft }
import locale
import router
import widgets/dialog
import widgets/toasts
import ../../share/setup { quorum }
import ../../share/vote { Round, Seat, count_sitting }
import ../../src/cases { CaseFile, Vote }
import ../../src/drafts
import ../../src/voting
import ./layout { Field }

pub view DraftDesk(file: CaseFile) {
  live decision = calls.deciding_on(file.setup)

  action delete() {
    skip if running

    if await dialog.confirm("Delete this draft?", accept: "Delete", is_destructive: true) {
      await Server.drafts.delete(file.id, @decision.seen)
      router.replace("/")
    }
  }

  <section class="card stack">
    <hgroup>
      <h2>"Ready for the judges?"</h2>
      <p>
        "Once voting opens, the facts, the questions, the governing count and the panel are fixed, and the closing time can only move later."
      </p>
    </hgroup>
    <form on.submit={await Server.drafts.open(file.id, @decision.seen, form)}>
      <ClosingField/>
      <button class="primary full-width">"Open voting"</button>
    </form>
    <div class="row">
      <a class="button" href="/cases/{file.id}/edit">"Edit"</a>
      <button class="link end" on.click={delete()}>"Delete draft"</button>
    </div>
  </section>
}

pub view SecondVoteDesk(id: Text) {
  <section class="card stack screen-only">
    <hgroup>
      <h2>"Ready to vote again?"</h2>
      <p>
        "The facts, the questions and the panel stay the same, and everyone votes afresh. There's never a third vote."
      </p>
    </hgroup>
    <form class="short-form" on.submit={await Server.voting.open_second(id, form)}>
      <ClosingField/>
      <button class="primary">"Open a second vote"</button>
    </form>
  </section>
}

view ClosingField() {
  var suggested = on_the_hour(Clock.now() + 7 * 24h)

  <Field label="Voting closes" name="closes_at" type="datetime-local" value={@suggested} required/>
}

fn on_the_hour(moment: Moment) -> Moment { moment - Duration.from_ms(moment.ms() % 1h.ms()) }

pub view VotingDesk(id: Text, vote: Vote, closes_at: Moment) {
  var is_moving = false
  live awaited = vote.seats.filter(seat => seat.standing is :awaited).map(seat => seat.name.text())

  // The server is sent the seats as the question described them, and refuses if they've changed.
  action close(take seats: List<Seat>) {
    skip if running

    (detail, accept) = closing_words(count_sitting(seats) >= quorum)
    if await dialog.confirm("Close the voting?", detail: detail, accept: accept) {
      // allow(unchecked-edit): ballots are meant to keep arriving while the clerk watches.
      await Server.voting.close(id, Seen.of(seats), round: vote.round)
    }
  }

  action withdraw() {
    skip if running

    (question, detail) = withdrawing_words(vote.round)
    if await dialog.confirm(question, detail: detail, accept: "Withdraw", is_destructive: true) {
      await Server.voting.withdraw(id, round: vote.round)
    }
  }

  <section class="card stack">
    <hgroup>
      <h2>"Closing"</h2>
      <p>
        "Voting closes by itself on {locale.date_time(closes_at)}. You can close it sooner once every sitting judge has voted."
      </p>
    </hgroup>
    if not @awaited.is_empty() {
      <p class="awaited" role="status">"Awaiting {locale.list(@awaited)}."</p>
    }
    <button
      class="full-width"
      class.primary={@awaited.is_empty()}
      disabled={not @awaited.is_empty()}
      on.click={close(vote.seats)}
    >
      "Close voting now"
    </button>
    <div class="row">
      <button class="link" on.click={@is_moving = true}>"Change the time"</button>
      <button class="link end" on.click={withdraw()}>
        if vote.round == 1 { "Withdraw case" } else { "Withdraw this vote" }
      </button>
    </div>
  </section>
  if @is_moving {
    <ClosingTimeDialog
      id={id}
      round={vote.round}
      closes_at={closes_at}
      on.close={@is_moving = false}
    />
  }
}

table closing_words(has_quorum: Bool) -> (Str, Str) {
  true  => ("Every vote will be shown to you and the panel, and none can change.", "Close and unseal")
  false => ("Nothing will be counted or awarded, and any vote will stay sealed.", "Close with no quorum")
}

table withdrawing_words(round: Round) -> (Str, Str) {
  1    => ("Withdraw this case?", "Its votes will never be counted or unsealed. This can't be undone.")
  else => ("Withdraw the second vote?", "It will never be counted or unsealed, and the case will end with no judgment. This can't be undone.")
}

view ClosingTimeDialog(id: Text, round: Round, closes_at: Moment, on.close) {
  var draft = Draft.of(closes_at)

  <dialog.Dialog aria-label="Change the closing time" on.close={on.close()}>
    <form
      edits={edit @draft}
      key={id}
      on.submit={
        await Server.voting.move_closing(id, form, round: round)
        toasts.show("The closing time has changed.", kind: :success)
        await on.close()
      }
    >
      <hgroup>
        <h2>"Change the closing time"</h2>
        <p>"It can be moved later, and never back."</p>
      </hgroup>
      <Field label="Voting closes" type="datetime-local" value={edit @draft} required/>
      <footer>
        <button class="primary">"Save"</button>
        <button type="button" on.click={on.close()}>"Cancel"</button>
      </footer>
    </form>
  </dialog.Dialog>
}
