// Who sits in one of a case's votes, and who has voted.
import avatar { Avatar }
import icons { Icon }
import ../../share/names
import ../../share/setup { quorum }
import ../../share/vote { Seat, count_sitting, count_voted }
import ../../src/cases { Vote }
import ./words

pub view PanelCard(vote: Vote) {
  live is_open = vote.stage is :open(_)
  live voted = count_voted(vote.seats)
  live sitting = count_sitting(vote.seats)
  live lacks_quorum = vote.stage is :open(_) | :no_quorum(_) and @sitting < quorum

  <section class="card stack panel">
    <hgroup>
      <h2>"The panel"</h2>
      if @sitting == 0 {
        <p>"Nobody is sitting."</p>
      } else if @lacks_quorum {
        <p>"{@sitting} sitting, and a quorum is {quorum}."</p>
      } else {
        <p>"{@sitting} sitting, so a majority is {@sitting / 2 + 1}."</p>
      }
    </hgroup>
    <ul class="seats">
      for seat in vote.seats {
        <li>
          <Avatar name={names.alone(seat.name.called)}/>
          <span class="name">
            {seat.name.text()}
            if seat.is_mine { <span class="muted">" (you)"</span> }
            if vote.locked_out.has(seat.id) {
              <small class="warning lockout">"Locked out during {words.voting(vote.round)}"</small>
            }
          </span>
          if @is_open or seat.standing is :aside { <Standing seat={seat}/> }
        </li>
      }
    </ul>
    if @is_open {
      <progress aria-label="Votes cast" value={@voted} max={max(@sitting, 1)}></progress>
      <p class="muted">
        "{@voted} of {@sitting} voted. "
        if @lacks_quorum {
          "Any vote stays sealed for good."
        } else {
          "Nobody can see how until closing, not even the clerk."
        }
      </p>
    }
  </section>
}

view Standing(seat: Seat) {
  match seat.standing {
    :voted => <span class="badge primary standing"><Icon name={icons.lock}/>"Sealed"</span>
    :awaited => <small class="muted standing">"Not yet"</small>
    :aside => <small class="muted standing">"Stepped aside"</small>
  }
}
