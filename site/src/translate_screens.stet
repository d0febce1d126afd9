// A translator's list of phrases, and the screen where they render one.
import calls
import icons { Icon }
import router
import widgets/toasts
import ../../share/stages { Stage }
import ../../src/account
import ../../src/translating { Assignment, Basis, Worksheet }
import ./layout { Heading, Layout, OwnLanguages }
import ./passages { InUseCard, OriginalCard, SideBySide }
import ./progress_views { History, Journey, ReturnNote, StageBadge, StatusBadges }

view TranslateScreen() at "/translate" in Layout {
  live assignments = await Server.translating.assignments()
  live me = await Server.account.signed_in_as()

  // Those that have come back go first, since agents may be waiting for them.
  live to_do = @assignments
    .filter(it => it.status.stage.needs_translator())
    .sorted_by(it => it.status.stage is :untranslated)
  live sent = @assignments
    .filter(it => not it.status.stage.needs_translator())
    .sorted_by(it => it.status.stage.step)

  <Heading title="To translate"><OwnLanguages me={@me}/></Heading>
  if @to_do.is_empty() { <p class="empty">"Nothing is waiting for you."</p> }
  <AssignmentList id="to-do" assignments={@to_do}/>
  if not @sent.is_empty() {
    <section><h2>"Sent on"</h2><AssignmentList id="sent" assignments={@sent}/></section>
  }
}

view AssignmentList(assignments: List<Assignment>, ...ul) {
  <ul class="queue" ...>
    for it in assignments key "{it.phrase_id} {it.language.id}" {
      <li>
        <a
          href="/translate/{it.phrase_id}/{it.language.id}"
          aria-label="{it.term} in {it.language.name}"
        >
          <div class="titled">
            <strong>{it.term}</strong><small class="muted">{it.language.name}</small>
            for index, event in it.returns key index {
              <p class="note"><ReturnNote event={event}/></p>
            }
          </div>
          <StatusBadges status={it.status}/>
          <Icon name={icons.chevron_right}/>
        </a>
      </li>
    }
  </ul>
}

view WorksheetScreen(
  phrase_id: Text,
  language_id: Text,
) at "/translate/{phrase_id}/{language_id}" in Layout {
  live sheet = await Server.translating.worksheet(phrase_id, language_id)

  <Heading title={@sheet.term}>
    "{@sheet.language} " <StageBadge stage={@sheet.basis.stage}/>
  </Heading>
  <Journey stage={@sheet.basis.stage} language={@sheet.language}/>
  for index, event in @sheet.returns key index {
    <div class="alert warning"><p><ReturnNote event={event}/></p></div>
  }
  <div class="pair">
    <div class="stack">
      if @sheet.next is some(next) {
        <OriginalCard
          title="The next wording, to translate"
          marked={next.marked}
          guidance={next.guidance}
        />
      }
      <OriginalCard
        title={if @sheet.next is none { "The original" } else { "The wording in use" }}
        is_wanted={@sheet.next is none}
        marked={@sheet.original.marked}
        guidance={@sheet.original.guidance}
      />
      if @sheet.basis.words_in_use is some(words) {
        <InUseCard words={words} language={@sheet.language}>
          if @sheet.may_keep { <KeepButton basis={@sheet.basis}/> }
        </InUseCard>
      }
    </div>
    <RenderingForm sheet={@sheet}/>
  </div>
  if @sheet.last_check is some(compared) {
    <section class="stack"><h2>"How it came back"</h2><SideBySide compared={compared}/></section>
  }
  <History events={@sheet.history}/>
}

view KeepButton(basis: Basis) {
  live decision = calls.deciding_on(basis)

  <div>
    <button
      on.click={
        await Server.translating.keep(@decision.seen)
        toasts.show("The words in use stay, with no new check.", kind: :success)
        router.push("/translate")
      }
    >
      "Keep the words in use"
    </button>
  </div>
}

view RenderingForm(sheet: Worksheet) {
  live decision = calls.deciding_on(sheet.basis)

  <form
    class="card"
    on.submit={
      await Server.translating.send(@decision.seen, form)
      toasts.show("It's gone to the checkers.", kind: :success)
      router.push("/translate")
    }
  >
    <div>
      <label>
        <span class="eyebrow">"In {sheet.language}"</span>
        <textarea
          class="passage"
          name="text"
          value={sheet.basis.last_text}
          dir="auto"
          spellcheck="false"
          required
        ></textarea>
      </label>
    </div>
    <small class="muted">{what_sending_does(sheet.basis.stage)}</small>
    <footer><button class="primary">"Send for checking"</button></footer>
  </form>
}

table what_sending_does(stage: Stage) -> Str {
  :untranslated or :returned        => "A checker will see only these words, so leave the English out of them."
  :outdated                         => "The English has changed since this was written. Bring it up to date."
  :next_wanted                      => "Render the next wording. It needs its own check, even if your words stay the same."
  :in_check or :in_review or :ready => "If you change it, it will need a new check."
  :approved                         => "If you change it, these words stay in use until yours have been checked and approved."
}
