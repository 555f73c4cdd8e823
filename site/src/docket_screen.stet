// The first screen, which lists the cases that someone clerks or sits on.
import icons { Icon }
import locale
import extra/data_table { FilterOption }
import widgets/relative_time { RelativeTime }
import ../../share/names
import ../../src/account
import ../../src/docket { Entry, Status }
import ./layout { Shell }

view DocketScreen() at "/" in Shell {
  live entries = await Server.docket.list()
  live is_clerk = await Server.account.is_clerk()
  live waiting = @entries.filter(it => it.needs_my_vote or it.is_ready_to_close)

  <title>"Docket"</title>
  <header>
    <h1>"Docket"</h1>
    if @is_clerk {
      <a class="button primary" href="/new"><Icon name={icons.plus}/>"Set out a case"</a>
    }
  </header>
  if not @waiting.is_empty() {
    <h2>"Waiting for you"</h2>
    <ul class="waiting">
      for entry in @waiting.sorted_by(it => it.date) { <WaitingCase entry={entry}/> }
    </ul>
    <h2>"All your cases"</h2>
  }
  if @entries.is_empty() {
    <NoCases is_clerk={@is_clerk}/>
  } else {
    <CaseTable entries={@entries}/>
  }
}

view NoCases(is_clerk: Bool) {
  <div class="empty">
    <Icon name={icons.gavel}/>
    <h2>"No cases yet"</h2>
    <p>
      if is_clerk {
        "Set one out as a few yes or no questions, and seat a panel to vote on it."
      } else {
        "A case will appear here once a clerk has seated you on its panel and opened the voting."
      }
    </p>
    <a href="/guide">"See how a case is counted"</a>
  </div>
}

view WaitingCase(entry: Entry) {
  <li>
    <a class="card" href="/cases/{entry.id}">
      <strong class="title">{entry.title}</strong>
      <span class="muted">
        "{entry.voted} of {entry.sitting} voted · closes "
        <RelativeTime at={entry.date}/>
      </span>
      <span class="next">
        if not entry.needs_my_vote {
          "Ready to close"
        } else if entry.status is :second_open {
          "Cast your second vote"
        } else {
          "Cast your vote"
        }
        <Icon name={icons.arrow_right}/>
      </span>
    </a>
  </li>
}

table status_look(status: Status) -> (Str, Literal) {
  :draft             => ("Draft", "")
  :open              => ("Voting open", "primary")
  :needs_second_vote => ("Needs a second vote", "warning")
  :second_open       => ("Second vote open", "primary")
  :no_judgment       => ("No judgment", "")
  :allowed           => ("Allowed", "success")
  :dismissed         => ("Dismissed", "danger")
  :undecided         => ("No majority", "")
  :clash             => ("Counts clash", "warning")
  :no_quorum         => ("No quorum", "")
  :withdrawn         => ("Withdrawn", "")
}

view CaseTable(entries: List<Entry>) {
  live statuses = Status.all.map(it => FilterOption { value: it.name, label: status_look(it).0 })
  live columns = [
    data_table.column("title", "Case", cell_class: "wrap"),
    data_table.column("status", "Status", options: @statuses),
    data_table.column("votes", "Votes", has_data: false),
    data_table.column("clerk", "Clerk"),
    data_table.column("date", "Date"),
  ]
  live table = data_table.table(entries, entry => entry.id, @columns, default_sort: "-date")

  <data_table.DataTable table={@table} label="Cases">
    view cell(entry, field) {
      match field {
        "title" => <a class="row-link title" href="/cases/{entry.id}">{entry.title}</a>
        "status" => <span class="badge {status_look(entry.status).1}">
          {status_look(entry.status).0}
        </span>
        "votes" => if entry.status is not :draft {
          <span class="votes">"{entry.voted} of {entry.sitting}"</span>
        }
        "clerk" => "{names.alone(entry.clerk)}"
        "date" => <span class="date">
          "{date_meaning(entry.status)} {locale.date_time(entry.date)}"
        </span>
        else => "{@table.cell_text(entry, field)}"
      }
    }
  </data_table.DataTable>
}

table date_meaning(status: Status) -> Str {
  :draft                => "Set out"
  :open or :second_open => "Closes"
  :no_judgment          => "Ended"
  :withdrawn            => "Withdrawn"
  _                     => "Closed"
}
