// The screens where an editor starts a phrase's next wording, or changes it.
import editing { Draft }
import router
import ../../share/spaces
import ../../src/next_wordings { Next }
import ../../src/phrase { Wording }
import ../../src/phrases
import ./layout { Heading, Layout }
import ./phrase_form { WordingFields }

view StartNextScreen(id: Text) at "/phrases/{id}/next/new" in Layout {
  live phrase = await Server.phrases.one(id)
  var draft = Draft<Wording>.blank().preset((edit preset) => preset.set(Wording {
    explanation: @phrase.details.explanation,
    required_words: @phrase.details.required_words,
    guidance: @phrase.details.guidance,
  }))

  <Heading title="Start a next wording">{@phrase.details.term}</Heading>
  <form
    class="card long-form"
    edits={edit @draft}
    key={id}
    on.submit={
      await Server.next_wordings.start(id, form)
      form.reset()
      router.push("/phrases/{id}")
    }
  >
    <WordingFields
      explanation={edit @draft.explanation}
      required_words={edit @draft.required_words}
      guidance={edit @draft.guidance}
    />
    <p class="alert warning">
      "Starting a next wording sends the renderings in the works back to the translators. Those in use stay in the phrasebook."
    </p>
    <footer>
      <button type="button" on.click={router.push("/phrases/{id}")}>"Cancel"</button>
      <button class="primary">"Send to translators"</button>
    </footer>
  </form>
}

view EditNextScreen(id: Text) at "/phrases/{id}/next/edit" in Layout {
  live phrase = await Server.phrases.one(id)
  live outlook = await Server.next_wordings.one(id)

  <Heading title="Edit the next wording">{@phrase.details.term}</Heading>
  if @outlook.switch is some(switch) {
    <EditNextForm next={switch.next}/>
  } else {
    <div class="empty">
      <p>"This phrase no longer has a next wording."</p>
      <a href="/phrases/{id}">"Open the phrase"</a>
    </div>
  }
}

view EditNextForm(next: Next) {
  var draft = Draft.of(next.wording)

  <form
    class="card long-form"
    edits={edit @draft}
    key={next.phrase_id}
    on.submit={
      await Server.next_wordings.change(next.phrase_id, form)
      router.push("/phrases/{next.phrase_id}")
    }
  >
    <WordingFields
      explanation={edit @draft.explanation}
      required_words={edit @draft.required_words}
      guidance={edit @draft.guidance}
    />
    if not spaces.is_same_inside(@draft.explanation.text(), next.wording.explanation) {
      <p class="alert warning">
        "Changing the explanation sends the renderings in the works back to the translators, even those that are ready."
      </p>
    }
    <footer>
      <button type="button" on.click={router.push("/phrases/{next.phrase_id}")}>"Cancel"</button>
      <button class="primary">"Save"</button>
    </footer>
  </form>
}
