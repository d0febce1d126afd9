// The address where the team signs in. It leads each person on to their own work.
import router
import ../../src/account
import ./layout { Layout }

view WorkScreen() at "/work" in Layout {
  live me = await Server.account.signed_in_as()

  task lead_on {
    match @me.role {
      :checker => router.replace("/check")
      :translator => router.replace("/translate")
      :editor | :admin => router.replace("/phrases")
    }
  }

  <p class="muted">"Opening your work…"</p>
}
