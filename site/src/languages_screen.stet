// The editors' list of languages.
import calls
import editing { Draft }
import widgets/dialog
import ../../share/stages { Status }
import ../../src/languages { Language }
import ../../src/overview
import ./layout { Field, Heading, Layout }

view LanguagesScreen() at "/languages" in Layout {
  live shown = await Server.overview.all()

  <Heading title="Languages">"Every phrase is translated into each of these."</Heading>
  <div class="columns">
    <div class="wide">
      if @shown.languages.is_empty() {
        <p class="empty">
          "Add the languages that your herders speak, such as Borana, Somali or Turkana."
        </p>
      }
      <ul class="list">
        for index, language in @shown.languages {
          <LanguageRow
            language={language}
            statuses={@shown.active.map(line => line.statuses[index])}
          />
        }
      </ul>
    </div>
    <form
      class="card"
      on.submit={
        _ = await Server.languages.add(form)
        form.reset()
      }
    >
      <Field label="New language" name="name" required autocomplete="off"/>
      <button class="primary">"Add language"</button>
    </form>
  </div>
}

view LanguageRow(language: Language, statuses: List<Status>) {
  live decision = calls.deciding_on(language)
  live approved = statuses.count(it => it.is_in_use)
  var is_renaming = false

  fn remove() {
    if await dialog.confirm("Remove {language.name}?", accept: "Remove it", is_destructive: true) {
      await Server.languages.remove(@decision.seen)
    }
  }

  <li tabindex="-1">
    if @is_renaming {
      <RenameForm language={language} on.close={@is_renaming = false}/>
    } else {
      <div>
        <strong>{language.name}</strong>
        <small>"{@approved} of {statuses.size.with_noun("phrase", "phrases")} approved"</small>
      </div>
      if statuses.all(it => it.stage is :untranslated) {
        <button class="ghost small" aria-label="Remove {language.name}" on.click={await remove()}>
          "Remove"
        </button>
      }
      <button
        class="ghost small"
        aria-label="Rename {language.name}"
        on.click={@is_renaming = true}
      >
        "Rename"
      </button>
    }
  </li>
}

view RenameForm(language: Language, on.close) {
  var draft = Draft.of(language.name)

  <form
    class="row"
    edits={edit @draft}
    key={language.id}
    on.submit={
      await Server.languages.rename(language.id, form)
      on.close()
    }
  >
    <div><input aria-label="Name" value={edit @draft} required autofocus/></div>
    <button>"Save"</button>
    <button type="button" class="ghost" on.click={on.close()}>"Cancel"</button>
  </form>
}
