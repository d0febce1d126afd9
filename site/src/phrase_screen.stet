// One phrase, as its editors see it.
import icons { Icon }
import widgets/dialog
import ../../src/phrases
import ./layout { Heading, Layout }
import ./passages { OriginalCard }

view PhraseScreen(id: Text) at "/phrases/{id}" in Layout {
  live phrase = await Server.phrases.one(id)

  <Heading title={@phrase.details.term}>
    {@phrase.details.topic.label}
    view buttons() {
      <div class="row">
        if not @phrase.is_retired { <RetireButton id={id}/> }
        <a class="button" href="/phrases/{id}/edit"><Icon name={icons.pencil}/>"Edit"</a>
      </div>
    }
  </Heading>
  if @phrase.is_retired {
    <div class="alert warning row">
      <p>"This phrase is retired, so it isn't in the phrasebook or in anyone's work."</p>
      <button class="end" on.click={await Server.phrases.set_retired(id, false)}>
        "Bring it back"
      </button>
    </div>
  }
  <OriginalCard marked={@phrase.marked} guidance={@phrase.details.guidance}/>
}

view RetireButton(id: Str) {
  <button
    class="ghost"
    on.click={
      detail = "It will leave the phrasebook in every language. You can bring it back."
      if await dialog.confirm("Retire this phrase?", detail: detail, accept: "Retire it") {
        await Server.phrases.set_retired(id, true)
      }
    }
  >
    <Icon name={icons.archive}/>"Retire"
  </button>
}
