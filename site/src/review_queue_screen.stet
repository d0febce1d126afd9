// The renderings that are waiting for an editor.
import icons { Icon }
import widgets/relative_time { RelativeTime }
import ../../src/reviewing { Waiting }
import ./layout { Heading, Layout }

view ReviewQueueScreen() at "/review" in Layout {
  live queue = await Server.reviewing.queue()
  live stranded = await Server.reviewing.stranded()

  <Heading title="To review">"These have been there and back, and need your decision."</Heading>
  if @queue.is_empty() {
    <div class="empty">
      <p>"Nothing is waiting for you."</p><a href="/phrases">"See where each phrase stands"</a>
    </div>
  }
  <ul class="queue" id="checked">
    for it in @queue key "{it.waiting.phrase_id} {it.waiting.language_id}" {
      <WaitingRow waiting={it.waiting} verb="checked">
        if it.flag_count == 0 {
          <span class="badge success">"No flags"</span>
        } else {
          <span class="badge danger">{it.flag_count.with_noun("flag", "flags")}</span>
        }
      </WaitingRow>
    }
  </ul>
  if not @stranded.is_empty() {
    <section>
      <hgroup>
        <h2>"Nobody can check these"</h2>
        <p>
          "Each stays here until there's a checker who has joined and hasn't seen its original. "
          <a href="/people">"Invite one."</a>
        </p>
      </hgroup>
      <ul class="queue" id="stranded">
        for it in @stranded key "{it.phrase_id} {it.language_id}" {
          <WaitingRow waiting={it} verb="sent"/>
        }
      </ul>
    </section>
  }
}

view WaitingRow(waiting: Waiting, verb: Str, children: view()) {
  <li>
    <a href="/review/{waiting.phrase_id}/{waiting.language_id}">
      <div class="titled">
        <strong>{waiting.term}</strong>
        <small class="muted">
          "{waiting.language} · {verb} " <RelativeTime at={waiting.since} is_past={true}/>
        </small>
      </div>
      children()
      <Icon name={icons.chevron_right}/>
    </a>
  </li>
}
