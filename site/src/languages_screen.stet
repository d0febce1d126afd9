// The editors' list of languages.
import editing { Draft }
import ../../src/account
import ../../src/languages { Language }
import ./layout { Field, Heading, Layout }

view LanguagesScreen() at "/languages" in Layout {
  live listed = await Server.languages.list()

  <Heading title="Languages">"Every phrase is translated into each of these."</Heading>
  <div class="columns">
    <div class="wide">
      if @listed.is_empty() {
        <p class="empty">
          "Add the languages that your herders speak, such as Borana, Somali or Turkana."
        </p>
      }
      <ul class="list">
        for language in @listed { <LanguageRow language={language}/> }
      </ul>
    </div>
    <form
      class="card"
      on.submit={
        _ = await Server.languages.add(form)
        form.reset()
      }
    >
      <Field label="New language" name="name" required autocomplete="off"/>
      <button class="primary">"Add language"</button>
    </form>
  </div>
}

view LanguageRow(language: Language) {
  var is_renaming = false

  <li tabindex="-1">
    if @is_renaming {
      <RenameForm language={language} on.close={@is_renaming = false}/>
    } else {
      <div><strong>{language.name}</strong></div>
      <button
        class="ghost small"
        aria-label="Rename {language.name}"
        on.click={@is_renaming = true}
      >
        "Rename"
      </button>
    }
  </li>
}

view RenameForm(language: Language, on.close) {
  var draft = Draft.of(language.name)

  <form
    class="row"
    edits={edit @draft}
    key={language.id}
    on.submit={
      await Server.languages.rename(language.id, form)
      on.close()
    }
  >
    <div><input aria-label="Name" value={edit @draft} required autofocus/></div>
    <button>"Save"</button>
    <button type="button" class="ghost" on.click={on.close()}>"Cancel"</button>
  </form>
}
