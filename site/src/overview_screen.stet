// The editors' table of every phrase in every language.
import icons { Icon }
import extra/data_table { DataTable }
import ../../share/stages { Status }
import ../../src/languages { Language }
import ../../src/overview { Line }
import ./layout { Heading, Layout }
import ./progress_views { StatusLinks }

view OverviewScreen() at "/phrases" in Layout {
  live shown = await Server.overview.all()

  <Heading title="Phrases">
    "Where each explanation stands, in each language."
    view buttons() {
      <a class="button primary" href="/phrases/new"><Icon name={icons.plus}/>"New phrase"</a>
    }
  </Heading>
  if @shown.active.is_empty() or @shown.languages.is_empty() {
    <FirstSteps/>
  } else {
    <Totals statuses={@shown.active.flat_map(line => line.statuses)}/>
  }
  if not @shown.active.is_empty() {
    <StageTable lines={@shown.active} languages={@shown.languages}/>
  }
  if not @shown.retired.is_empty() {
    <section>
      <h2>"Retired"</h2>
      <ul class="list" id="retired">
        for line in @shown.retired { <li><a href="/phrases/{line.id}">{line.term}</a></li> }
      </ul>
    </section>
  }
}

view FirstSteps() {
  <div class="card stack">
    <h2>"Getting started"</h2>
    <ol>
      <li><a href="/languages">"Add the languages"</a>" that your herders speak."</li>
      <li><a href="/people">"Invite a translator and a checker"</a>" for each."</li>
      <li>
        <a href="/phrases/new">"Write an explanation"</a>", such as one for “waiting period”."
      </li>
    </ol>
  </div>
}

view Totals(statuses: List<Status>) {
  live stages = statuses.map(it => it.stage)

  <dl class="stats">
    <div><dt>"With translators"</dt><dd>"{@stages.count(it => it.needs_translator())}"</dd></div>
    <div><dt>"With checkers"</dt><dd>"{@stages.count(it => it is :in_check)}"</dd></div>
    <div><dt>"With editors"</dt><dd>"{@stages.count(it => it is :in_review)}"</dd></div>
    <div><dt>"In use"</dt><dd>"{statuses.count(it => it.is_in_use)} of {statuses.size}"</dd></div>
  </dl>
}

view StageTable(lines: List<Line>, languages: List<Language>) {
  live columns = [
    data_table.column("term", "Term", cell_class: "wrap"),
    data_table.column("topic", "Topic", filter: true),
  ] + languages.map(language => data_table.column(language.id, language.name, has_data: false))
  live table = data_table.table(lines, line => line.id, @columns, default_sort: "term")

  <DataTable table={@table} label="Phrases">
    view cell(line, field) {
      if languages.find_where(language => language.id == field) is some(index) {
        <StatusLinks phrase_id={line.id} language_id={field} status={line.statuses[index]}/>
      } else if field == "term" {
        <a href="/phrases/{line.id}"><strong>{line.term}</strong></a>
      } else {
        <span class="muted">{line.topic}</span>
      }
    }
  </DataTable>
}
