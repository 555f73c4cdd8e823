// One case, as its clerk or one of its judges sees it.
import ../../src/cases { CaseFile }
import ./layout { Shell }

view CaseScreen(id: Text) at "/cases/{id}" in Shell {
  live file = await Server.cases.file(id)

  <title>{@file.setup.title}</title>
  <header>
    <h1>{@file.setup.title}</h1>
    if @file.may_run and @file.stage is :draft {
      <a class="button" href="/cases/{id}/edit">"Edit"</a>
    }
  </header>
}
