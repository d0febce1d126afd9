// The public phrasebook.
import icons { Icon }
import locale
import router
import text_search
import widgets/dialog
import widgets/tabs
import ../../share/topics { Topic }
import ../../src/languages { Language }
import ../../src/notices { Notice, Reason }
import ../../src/phrasebook { Entry }
import ./check_screens { RevealButton }
import ./layout { Layout }

view PhrasebookScreen(language: Text? = none, edit search: Text = "") at "/" in Layout {
  live book = await Server.phrasebook.read(language)
  live found = @book.entries.filter(entry => matches("{entry.term} {entry.text}", @search))
  live notices = @book.notices.filter(notice => matches(notice.term, @search))

  <title>"Phrasebook · There and Back"</title>
  <Banner/>
  if @book.language is some(chosen) {
    <Toolbar languages={@book.languages} chosen={chosen} search={edit @search}/>
    <tabs.Panel id="languages" class="chapters">
      <p class="on-paper">
        "In {chosen.name}. A rendering can be withdrawn, so print a fresh copy for each trip."
      </p>
      <Notices notices={@notices}/>
      if @book.entries.is_empty() {
        <p class="empty">"Nothing is approved in {chosen.name} right now."</p>
      } else if @found.is_empty() and @notices.is_empty() {
        <p class="empty">"No {chosen.name} phrase matches “{@search}”."</p>
      }
      for topic in Topic.all {
        <Chapter topic={topic} entries={@found.filter(entry => entry.topic == topic)}/>
      }
    </tabs.Panel>
  } else {
    <p class="empty">"The first phrases will be here once they've been checked and approved."</p>
  }
}

fn matches(text: Str, search: Str) -> Bool {
  search.words().list().all(word => text_search.contains(text, word))
}

view Banner() {
  <div class="banner">
    <hgroup>
      <h1>"Livestock insurance, in the herder's own words"</h1>
      <p>
        "Each explanation was translated, turned back into English by someone who hadn't seen the original, and approved by an editor."
      </p>
    </hgroup>
    <img src="/rangeland.svg" alt=""/>
  </div>
}

view Toolbar(languages: List<Language>, chosen: Language, edit search: Text) {
  <div class="toolbar">
    <tabs.Tabs
      id="languages"
      aria-label="Language"
      items={languages}
      selected={chosen}
      on.select={router.replace("/?language={value.id}&search={@search}")}
    >
      view label(language) { {language.name} }
    </tabs.Tabs>
    <div class="finder">
      <input
        type="search"
        aria-label="Search"
        placeholder="Search for a term"
        value={edit @search}
      />
      <button on.click={Window.print()}><Icon name={icons.printer}/>"Print"</button>
    </div>
  </div>
}

view Notices(notices: List<Notice>) {
  if not notices.is_empty() {
    <section class="stack notices">
      <h2 class="danger"><Icon name={icons.triangle_alert}/>"Don't use for now"</h2>
      <ul>
        for notice in notices {
          <li>
            <h3>{notice.term}</h3>
            <p>"{label(notice.reason)} · {locale.moment_date(notice.left_at)}"</p>
            match notice.reason {
              :withdrawn(some(note)) => <p class="note" dir="auto">{note}</p>
              :withdrawn(none) => <p class="note muted">
                "The editor's note is hidden for now, since it could give the English away."
              </p>
              :withdrawn_then_reworded => <p class="note muted">"The English has changed since."</p>
              :reworded | :revised => {}
            }
          </li>
        }
      </ul>
    </section>
  }
}

table label(reason: Reason) -> Str {
  :withdrawn(_) or :withdrawn_then_reworded => "Withdrawn by an editor"
  :reworded                                 => "The English changed"
  :revised                                  => "Taken out to be revised"
}

view Chapter(topic: Topic, entries: List<Entry>) {
  if not entries.is_empty() {
    <section class="stack">
      <h2>{topic.label}</h2>
      <div class="entries">
        for entry in entries { <EntryCard entry={entry}/> }
      </div>
    </section>
  }
}

view EntryCard(entry: Entry) {
  var is_enlarged = false

  <article class="card stack entry">
    <div class="term">
      <h3>{entry.term}</h3>
      <button
        class="ghost small"
        aria-label="Large text for {entry.term}"
        on.click={@is_enlarged = true}
      >
        <Icon name={icons.maximize_2}/>"Large text"
      </button>
    </div>
    <p class="passage" dir="auto" translate="no">{entry.text}</p>
    <div class="english"><English entry={entry}/></div>
    <small class="status success">"Approved {locale.moment_date(entry.approved_at)}"</small>
  </article>
  if @is_enlarged {
    <dialog.Dialog class="enlarged" aria-label={entry.term} on.close={@is_enlarged = false}>
      <div class="term">
        <h2>{entry.term}</h2><button on.click={@is_enlarged = false}>"Close"</button>
      </div>
      <p class="passage large" dir="auto" translate="no">{entry.text}</p>
    </dialog.Dialog>
  }
}

// It's folded away, so that a checker on their way to sign in doesn't read it by accident.
view English(entry: Entry) {
  match entry.english {
    :shown(explanation) => <details><summary>"In English"</summary><p>{explanation}</p></details>
    :hidden => <small class="muted">
      <Icon name={icons.eye_off}/>"The English is hidden while another rendering is being checked."
    </small>
    :on_request => <RevealButton id={entry.id}/>
  }
}
