// Where an editor compares the two English texts, and approves or returns the rendering.
import calls
import router
import widgets/toasts
import ../../src/reviewing { Case, Review }
import ./layout { Heading, Layout }
import ./passages { InUseCard, SideBySide }
import ./progress_views { History, Journey, StageBadge }

view ReviewScreen(
  phrase_id: Text,
  language_id: Text,
) at "/review/{phrase_id}/{language_id}" in Layout {
  live review = await Server.reviewing.one(phrase_id, language_id)

  <ReviewPage review={@review} phrase_id={phrase_id} language_id={language_id}/>
}

view InUseScreen(
  phrase_id: Text,
  language_id: Text,
) at "/review/{phrase_id}/{language_id}/in-use" in Layout {
  live review = await Server.reviewing.in_use(phrase_id, language_id)

  <ReviewPage review={@review} phrase_id={phrase_id} language_id={language_id}/>
}

view ReviewPage(review: Review, phrase_id: Str, language_id: Str) {
  <Heading title={review.case.term}>
    "{review.language} " <StageBadge stage={review.case.stage}/>
    view buttons() {
      <a class="button" href="/phrases/{phrase_id}">"Open the phrase"</a>
    }
  </Heading>
  <Journey stage={review.case.stage} language={review.language}/>
  <div class="stack">
    if review.case.is_of_next {
      <p class="alert">
        "This renders the next wording, so it stays out of the phrasebook until that's put into use."
      </p>
    }
    if review.case.compared is some(compared) { <SideBySide compared={compared}/> }
    <div class="pair">
      <article class="card stack rendering">
        <h2 class="eyebrow">"By way of {review.language}"</h2>
        <p class="passage" dir="auto" translate="no">{review.case.text}</p>
        if not review.checker_remark.is_blank() {
          <p class="note"><strong>"The checker says: "</strong>{review.checker_remark}</p>
        }
      </article>
      if review.words_in_use is some(words) {
        <InUseCard words={words} language={review.language}>
          <a href="/review/{phrase_id}/{language_id}/in-use">"Open the one in use"</a>
        </InUseCard>
      }
    </div>
    if review.may_have_been_public and review.case.stage is :in_review {
      <p class="alert">
        "This phrase was in the phrasebook before this check, so its English may have been public. The checker says that they hadn't seen it."
      </p>
    }
    <Decision review={review}/>
  </div>
  <History events={review.history}/>
}

view Decision(review: Review) {
  live decision = calls.deciding_on(review.case)

  if not review.case.stage.needs_translator() {
    <div class="pair decision">
      <form
        class="card"
        on.submit={
          await Server.reviewing.send_back(@decision.seen, form)
          finish("It's gone back to the translators.")
        }
      >
        <ReturnFields review={review}/>
      </form>
      if review.case.stage is :in_review {
        <form
          class="card"
          on.submit={
            await Server.reviewing.approve(@decision.seen, form)
            finish(
              if review.case.is_of_next {
                "{review.language} is ready."
              } else {
                "It's in the {review.language} phrasebook."
              }
            )
          }
        >
          <ApprovalFields review={review}/>
        </form>
      }
    </div>
  }
}

fn finish(news: Str) {
  toasts.show(news, kind: :success)
  router.push("/review")
}

fn is_flagged(case: Case) -> Bool { case.stage is :in_review and case.compared?.flag_count != 0 }

view ReturnFields(review: Review) {
  <h2>"Return it"</h2>
  <div><label>"What should the translator change?" <textarea name="note"></textarea></label></div>
  if review.case.stage is :approved {
    <small class="muted">
      "It will leave the phrasebook at once. Agents can read your note there, except while this phrase is being checked."
    </small>
  } else if review.words_in_use is not none {
    <small class="muted">"The one in use will stay in the phrasebook."</small>
  }
  <footer><button class.primary={is_flagged(review.case)}>"Return with this note"</button></footer>
}

view ApprovalFields(review: Review) {
  <h2>"Approve it"</h2>
  if review.approval_refusal is some(refusal) {
    <p class="muted">{refusal}</p>
  } else if is_flagged(review.case) {
    <div><label>"Why don't the flags matter?" <textarea name="reason"></textarea></label></div>
  } else if review.case.is_of_next {
    <p class="muted">"If the two texts mean the same, it's ready for the next wording."</p>
  } else {
    <p class="muted">"If the two texts mean the same, field agents can start using it."</p>
  }
  if review.words_in_use is not none and not review.case.is_of_next {
    <small class="muted">"It will take the place of the one in use."</small>
  }
  <footer>
    <button
      class.primary={not is_flagged(review.case)}
      disabled={review.approval_refusal is not none}
    >
      if review.case.is_of_next { "Approve as ready" } else { "Approve for the phrasebook" }
    </button>
  </footer>
}
