// Shows how far a rendering has come.
import icons { Icon }
import widgets/relative_time { RelativeTime }
import ../../share/stages { Stage, Status }
import ../../src/history { Deed, Event }

pub view StageBadge(stage: Stage) { <span class="badge {stage.tone}">{stage.label}</span> }

// Whether a rendering is in use, and where the one in the works stands.
pub view StatusBadges(status: Status) {
  <span class="badges">
    if status.is_in_use { <StageBadge stage={:approved}/> }
    if status.stage is not :approved { <StageBadge stage={status.stage}/> }
  </span>
}

// The same for an editor, with a link to each rendering.
pub view StatusLinks(phrase_id: Str, language_id: Str, status: Status) {
  stage = status.stage

  <span class="badges">
    if status.is_in_use {
      <a class="badge success" href="/review/{phrase_id}/{language_id}/in-use">
        {Stage.approved.label}
      </a>
    }
    if stage is :untranslated {
      <StageBadge stage={stage}/>
    } else if stage is not :approved {
      <a class="badge {stage.tone}" href="/review/{phrase_id}/{language_id}">{stage.label}</a>
    }
  </span>
}

pub view Journey(stage: Stage, language: Str) {
  live steps: List<Text> = ["Into {language}", "Back to English", "Editor's approval"]

  <ol class="journey" aria-label="Progress">
    for index, step in @steps key index {
      <li class.done={index < stage.step} aria-current={if index == stage.step { "step" }}>
        <span class="stop">
          if index < stage.step { <Icon name={icons.check}/> } else { "{index + 1}" }
        </span>
        <span>{step}</span>
      </li>
    }
  </ol>
}

// An editor's note that the translators have still to answer.
pub view ReturnNote(event: Event) {
  what = if event.deed is :withdrew { "the rendering in use" } else { "this" }

  <strong>"{event.name} returned {what}: "</strong>{event.words}
}

pub view History(events: List<Event>) {
  if not events.is_empty() {
    <section>
      <h2>"History"</h2>
      <ol class="history">
        for index, happened in events key index {
          <li class="deed-{happened.deed.name}">
            <div class="row">
              <strong>"{happened.name} {described(happened.deed)}"</strong>
              <small class="muted"><RelativeTime at={happened.at} is_past={true}/></small>
            </div>
            if not happened.words.is_blank() { <p dir="auto" translate="no">{happened.words}</p> }
          </li>
        }
      </ol>
    </section>
  }
}

table described(deed: Deed) -> Str {
  :translated   => "sent a rendering"
  :checked      => "turned it back"
  :remarked     => "left a remark"
  :approved     => "approved it"
  :returned     => "returned it"
  :withdrew     => "returned the rendering in use"
  :kept         => "kept the words in use"
  :reworded     => "changed the English"
  :started_next => "started a next wording"
  :changed_next => "changed the next wording"
  :dropped_next => "dropped the next wording"
  :used_next    => "put the next wording into use"
}
