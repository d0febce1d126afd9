// The screens where an editor writes a phrase, or changes one.
import editing { Draft }
import router
import text_search
import widgets/combobox
import ../../share/spaces
import ../../share/topics { Topic }
import ../../src/account
import ../../src/phrase { Explanation, Guidance, RequiredWords }
import ../../src/phrases { Details }
import ./layout { Field, Heading, Layout }

view NewPhraseScreen() at "/phrases/new" in Layout {
  live me = await Server.account.signed_in_as()
  var draft = Draft<Details>.blank()

  <Heading title="New phrase">"Write it as an agent would say it to a herder."</Heading>
  if not @me.role.is_editor() {
    <p class="alert warning">"Only an editor can add a phrase."</p>
  }
  <form
    class="card long-form"
    edits={edit @draft}
    key={1}
    on.submit={
      id = await Server.phrases.add(form)
      form.reset()
      router.push("/phrases/{id}")
    }
  >
    <PhraseFields phrase={edit @draft}/>
    <footer>
      <button type="button" on.click={router.push("/phrases")}>"Cancel"</button>
      <button class="primary">"Send to translators"</button>
    </footer>
  </form>
}

view EditPhraseScreen(id: Text) at "/phrases/{id}/edit" in Layout {
  live phrase = await Server.phrases.one(id)
  var draft = Draft.of(@phrase.details)

  <Heading title="Edit phrase">{@phrase.details.term}</Heading>
  <form
    class="card long-form"
    edits={edit @draft}
    key={id}
    on.submit={
      await Server.phrases.update(id, form)
      router.push("/phrases/{id}")
    }
  >
    <PhraseFields phrase={edit @draft}/>
    if @phrase.has_next {
      <p class="alert">
        "The explanation in use can't be changed while there's a next wording. The rest can."
      </p>
    } else if not spaces.is_same_inside(@draft.explanation.text(), @phrase.details.explanation) {
      <p class="alert warning">
        "Changing the explanation takes each rendering out of the phrasebook, to be translated and checked again. To keep them in use meanwhile, start a next wording instead."
      </p>
    }
    <footer>
      <button type="button" on.click={router.push("/phrases/{id}")}>"Cancel"</button>
      <button class="primary">"Save"</button>
    </footer>
  </form>
}

view PhraseFields(edit phrase: Draft<Details>) {
  <div class="columns">
    <Field label="Term" value={edit @phrase.term} required placeholder="Waiting period"/>
    <label>
      "Topic"
      <select value={edit @phrase.topic}>
        for topic in Topic.all { <option value={topic.name}>{topic.label}</option> }
      </select>
    </label>
  </div>
  <WordingFields
    explanation={edit @phrase.explanation}
    required_words={edit @phrase.required_words}
    guidance={edit @phrase.guidance}
  />
}

pub view WordingFields(
  edit explanation: Draft<Explanation>,
  edit required_words: Draft<RequiredWords>,
  edit guidance: Draft<Guidance>,
) {
  <div>
    <label>
      "Explanation"
      <textarea class="passage" value={edit @explanation} required></textarea>
    </label>
    <small class="muted">
      "Every number in it has to come back, whether it's in figures or in words."
    </small>
  </div>
  <RequiredWordsField
    explanation={@explanation.text()}
    chosen={@required_words.map(word => word.text())}
    on.change={
      @required_words.clear()
      for word in value { @required_words.add().set(word) }
    }
  />
  <div>
    <label>
      "Note for translators (optional)" <textarea value={edit @guidance}></textarea>
    </label>
  </div>
}

// Offers the explanation's own words, and takes a run of several if it's typed.
view RequiredWordsField(explanation: Str, chosen: List<Text>, on.change: List<Text>) {
  var search = ""
  live offered = words_in(explanation).filter(word => text_search.contains(word, @search))

  // Enter takes a MultiSelect's first option, so that's always what was typed. Its value is no
  // word's, or it would be left out once that word was chosen.
  live typed = combobox.Option { value: "", label: @search.trim() }

  <div class="titled">
    <label for="required-words">"Required words"</label>
    <combobox.MultiSelect
      id="required-words"
      allows_custom={true}
      chosen={chosen.map(as_option)}
      options={[@typed] + @offered.map(as_option)}
      on.search={@search = value}
      on.change={on.change(words_of(value))}
    >
      view row(option) {
        if not option.value.is_empty() {
          {option.label}
        } else if option.label.is_empty() {
          <span class="muted">"Type a word, or choose one"</span>
        } else {
          "Add “{option.label}”"
        }
      }
    </combobox.MultiSelect>
    <small class="muted">
      "The words that carry the meaning, such as “not” or “drought”. Press Enter after each."
    </small>
  </div>
}

fn as_option(word: Text) -> combobox.Option { combobox.Option { value: word, label: word } }

fn words_of(options: [combobox.Option]) -> List<Text> {
  var words = List<Text>()
  for option in options {
    if not option.label.is_empty() and not words.has(option.label) { words.push(option.label) }
  }

  words
}

fn words_in(text: Str) -> List<Text> {
  var plain = text.lower_ascii(), found = List<Text>()
  for sign in [".", ",", ";", ":", "!", "?", "(", ")", "\"", "“", "”"] {
    plain = plain.replace(sign, " ")
  }

  for word in plain.words() {
    if not word[0].is_digit() and not found.has(word) { found.push(word) }
  }

  found
}
