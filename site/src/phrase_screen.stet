// One phrase, as its editors see it.
import calls
import icons { Icon }
import locale
import widgets/dialog
import ../../src/next_wordings { Next, Switch }
import ../../src/phrases { LanguageStage }
import ./layout { Heading, Layout }
import ./passages { OriginalCard }
import ./progress_views { History, StatusLinks }

view PhraseScreen(id: Text) at "/phrases/{id}" in Layout {
  live phrase = await Server.phrases.one(id)
  live outlook = await Server.next_wordings.one(id)

  <Heading title={@phrase.details.term}>
    {@phrase.details.topic.label}
    view buttons() {
      <div class="row">
        if not @phrase.is_retired { <RetireButton id={id}/> }
        if @outlook.switch is none {
          <a class="button" href="/phrases/{id}/next/new">
            <Icon name={icons.calendar_plus}/>"Start a next wording"
          </a>
        }
        <a class="button" href="/phrases/{id}/edit"><Icon name={icons.pencil}/>"Edit"</a>
      </div>
    }
  </Heading>
  if @phrase.is_retired {
    <div class="alert warning row">
      <p>"This phrase is retired, so it isn't in the phrasebook or in anyone's work."</p>
      <button class="end" on.click={await Server.phrases.set_retired(id, false)}>
        "Bring it back"
      </button>
    </div>
  }
  <div class="columns">
    <div class="wide stack">
      <OriginalCard marked={@phrase.marked} guidance={@phrase.details.guidance}/>
      if @outlook.switch is some(switch) {
        <OriginalCard
          title="The next wording"
          marked={@outlook.marked}
          guidance={switch.next.wording.guidance}
        />
        <NextChoices switch={switch}/>
      }
    </div>
    if not @phrase.is_retired { <StageList id={id} stages={@phrase.stages}/> }
  </div>
  <History events={@outlook.history}/>
}

view NextChoices(switch: Switch) {
  live decision = calls.deciding_on(switch)

  <p class="alert" class.warning={not switch.losing.is_empty()} id="losing">{losses(switch)}</p>
  <div class="row">
    <button
      class="primary"
      on.click={
        detail = "{losses(switch)} The old renderings leave the phrasebook for good."
        if await dialog.confirm(
          "Put the next wording into use?",
          detail: detail,
          accept: "Put it into use",
        ) {
          await Server.next_wordings.put_into_use(@decision.seen)
        }
      }
    >
      "Put into use"
    </button>
    <a class="button" href="/phrases/{switch.next.phrase_id}/next/edit">"Edit the next wording"</a>
    <DropButton next={switch.next}/>
  </div>
}

fn losses(switch: Switch) -> Text {
  names = locale.list(switch.losing.map(language => language.name))
  match switch.losing.size {
    0 => "If it's put into use now, no language will lose its entry."
    1 => "If it's put into use now, {names} will lose its entry."
    else => "If it's put into use now, {names} will lose their entries."
  }
}

view DropButton(next: Next) {
  live decision = calls.deciding_on(next)

  <button
    class="ghost"
    on.click={
      detail = "Its renderings end for good, even those that are ready. Those in use stay."
      if await dialog.confirm(
        "Drop the next wording?",
        detail: detail,
        accept: "Drop it",
        is_destructive: true,
      ) {
        await Server.next_wordings.drop(@decision.seen)
      }
    }
  >
    "Drop"
  </button>
}

view StageList(id: Str, stages: List<LanguageStage>) {
  <ul class="list" id="stages">
    for it in stages key it.language.id {
      <li>
        <div><strong>{it.language.name}</strong></div>
        <StatusLinks phrase_id={id} language_id={it.language.id} status={it.status}/>
      </li>
    }
  </ul>
}

view RetireButton(id: Str) {
  <button
    class="ghost"
    on.click={
      detail = "It will leave the phrasebook in every language. You can bring it back."
      if await dialog.confirm("Retire this phrase?", detail: detail, accept: "Retire it") {
        await Server.phrases.set_retired(id, true)
      }
    }
  >
    <Icon name={icons.archive}/>"Retire"
  </button>
}
