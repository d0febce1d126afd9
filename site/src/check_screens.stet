// A checker's queue, and the screen where they turn a rendering back into English.
import icons { Icon }
import router
import widgets/dialog
import widgets/relative_time { RelativeTime }
import widgets/toasts
import ../../src/account
import ../../src/checking { OwnCheck, Slip }
import ./layout { Heading, Layout, OwnLanguages }
import ./passages { SideBySide }

view CheckQueueScreen() at "/check" in Layout {
  live desk = await Server.checking.desk()
  live me = await Server.account.signed_in_as()

  <Heading title="To check"><OwnLanguages me={@me}/></Heading>
  if @desk.waiting.is_empty() { <p class="empty">"Nothing is waiting for you."</p> }
  <ul class="queue" id="waiting">
    for slip in @desk.waiting { <SlipRow slip={slip}/> }
  </ul>
  if not @desk.finished.is_empty() {
    <section>
      <h2>"Your latest checks"</h2>
      <ul class="queue" id="finished">
        for slip in @desk.finished {
          <SlipRow slip={slip}>
            match slip.outcome {
              :waiting => <span class="badge warning">"With editors"</span>
              :approved => <span class="badge success">"Approved"</span>
              :not_used => <span class="badge">"Not in use"</span>
            }
          </SlipRow>
        }
      </ul>
    </section>
  }
}

view SlipRow(slip: Slip, children: view()) {
  <li>
    <a href="/check/{slip.id}">
      <div class="titled">
        <strong class="one-line" translate="no">{slip.text}</strong>
        <small class="muted">
          "{slip.language} · sent " <RelativeTime at={slip.sent_at} is_past={true}/>
        </small>
      </div>
      children()
      <Icon name={icons.chevron_right}/>
    </a>
  </li>
}

view CheckScreen(id: Text) at "/check/{id}" in Layout {
  live sheet = await Server.checking.sheet(id)

  <Heading title="Turn it back into English">
    "Write what it says, and not what you think it should say."
  </Heading>
  if @sheet.standing is :closed(reason) { <p class="alert warning" role="alert">{reason}</p> }
  <div class="pair">
    <article class="card stack original">
      <h2 class="eyebrow">"In {@sheet.slip.language}"</h2>
      <p class="passage" dir="auto" translate="no">{@sheet.slip.text}</p>
    </article>
    // The form stays if the check closes, so that nobody's typing vanishes.
    if @sheet.standing is :done(own) {
      <HandedIn id={id} own={own}/>
    } else {
      <CheckForm id={id} is_open={@sheet.standing is :open}/>
    }
  </div>
  if @sheet.standing is :done(own) and own.compared is some(compared) {
    <section class="stack"><h2>"How it compares"</h2><SideBySide compared={compared}/></section>
  }
}

view CheckForm(id: Str, is_open: Bool) {
  <form
    class="card"
    on.submit={
      await Server.checking.hand_in(id, form)
      toasts.show("Thank you. It's gone to the editors.", kind: :success)
      router.push("/check")
    }
  >
    <div>
      <label>
        <span class="eyebrow">"In English"</span>
        <textarea class="passage" name="english" required></textarea>
      </label>
    </div>
    <div>
      <label>"Anything unclear or unnatural? (optional)" <textarea name="remark"></textarea></label>
    </div>
    <div>
      <label><input type="checkbox" name="is_blind"/>"I haven't seen the English original"</label>
    </div>
    <footer>
      <button type="button" class="ghost" disabled={not is_open} on.click={await step_aside(id)}>
        "I've seen it before"
      </button>
      <button class="primary" disabled={not is_open}>"Hand it in"</button>
    </footer>
  </form>
}

fn step_aside(id: Str) {
  detail = "It will wait for another checker, and you won't be asked to check this phrase again."
  if await dialog.confirm("Step aside?", detail: detail, accept: "Step aside") {
    await Server.checking.step_aside(id)
    router.push("/check")
  }
}

view HandedIn(id: Str, own: OwnCheck) {
  <article class="card stack">
    <h2 class="eyebrow">"Your English"</h2>
    <p class="passage">{own.english}</p>
    if not own.may_reveal {
      <small class="muted">
        "The original is hidden until this is in use and all its checks are finished."
      </small>
    } else if own.compared is none {
      <div><RevealButton id={id}/></div>
    }
  </article>
}

pub view RevealButton(id: Str) {
  <button
    class="small"
    on.click={
      detail = "You'll never be able to check this phrase again, in any language."
      if await dialog.confirm("See the original?", detail: detail, accept: "Show it to me") {
        await Server.checking.see_original(id)
      }
    }
  >
    <Icon name={icons.eye}/>"See the original"
  </button>
}
