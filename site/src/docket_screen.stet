// The first screen, which lists the cases that someone clerks or sits on.
import icons { Icon }
import locale
import extra/data_table { DataTable }
import ../../src/account
import ../../src/docket { Entry }
import ./layout { Shell }

view DocketScreen() at "/" in Shell {
  live entries = await Server.docket.list()
  live is_clerk = await Server.account.is_clerk()

  <title>"Docket"</title>
  <header>
    <h1>"Docket"</h1>
    if @is_clerk {
      <a class="button primary" href="/new"><Icon name={icons.plus}/>"Set out a case"</a>
    }
  </header>
  if @entries.is_empty() {
    <div class="empty"><h2>"No cases yet"</h2></div>
  } else {
    <CaseTable entries={@entries}/>
  }
}

view CaseTable(entries: List<Entry>) {
  live columns = [
    data_table.column("title", "Case", cell_class: "wrap"),
    data_table.column("clerk", "Clerk"),
    data_table.column("date", "Date"),
  ]
  live table = data_table.table(entries, entry => entry.id, @columns, default_sort: "-date")

  <DataTable table={@table} label="Cases">
    view cell(entry, field) {
      match field {
        "title" => <a class="row-link" href="/cases/{entry.id}">{entry.title}</a>
        "date" => "{locale.date_time(entry.date)}"
        else => "{@table.cell_text(entry, field)}"
      }
    }
  </DataTable>
}
