// One phrase, as its editors see it.
import icons { Icon }
import widgets/dialog
import ../../src/phrases { LanguageStage }
import ./layout { Heading, Layout }
import ./passages { OriginalCard }
import ./progress_views { StatusLinks }

view PhraseScreen(id: Text) at "/phrases/{id}" in Layout {
  live phrase = await Server.phrases.one(id)

  <Heading title={@phrase.details.term}>
    {@phrase.details.topic.label}
    view buttons() {
      <div class="row">
        if not @phrase.is_retired { <RetireButton id={id}/> }
        <a class="button" href="/phrases/{id}/edit"><Icon name={icons.pencil}/>"Edit"</a>
      </div>
    }
  </Heading>
  if @phrase.is_retired {
    <div class="alert warning row">
      <p>"This phrase is retired, so it isn't in the phrasebook or in anyone's work."</p>
      <button class="end" on.click={await Server.phrases.set_retired(id, false)}>
        "Bring it back"
      </button>
    </div>
  }
  <div class="columns">
    <div class="wide">
      <OriginalCard marked={@phrase.marked} guidance={@phrase.details.guidance}/>
    </div>
    if not @phrase.is_retired { <StageList id={id} stages={@phrase.stages}/> }
  </div>
}

view StageList(id: Str, stages: List<LanguageStage>) {
  <ul class="list" id="stages">
    for it in stages key it.language.id {
      <li>
        <div><strong>{it.language.name}</strong></div>
        <StatusLinks phrase_id={id} language_id={it.language.id} status={it.status}/>
      </li>
    }
  </ul>
}

view RetireButton(id: Str) {
  <button
    class="ghost"
    on.click={
      detail = "It will leave the phrasebook in every language. You can bring it back."
      if await dialog.confirm("Retire this phrase?", detail: detail, accept: "Retire it") {
        await Server.phrases.set_retired(id, true)
      }
    }
  >
    <Icon name={icons.archive}/>"Retire"
  </button>
}
