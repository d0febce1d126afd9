import server/access_test { Customer }
import server/scenarios { anonymous }
import server/two_worlds
import ./account { signed_in }
import ./guessing { guess_at }
import ./main { play }
import ./people { Job, change_role, invited }
import ./phrases { Details }
import ./premium { goat_wording }
import ./team { Team }
import ./checking

// Everyone works on the same phrases, so this tests roles. It finds each export by itself.
test "each route refuses the roles that it isn't for" with scenarios {
  set_time_limit(5m)
  access_test.run(play, set_up_users, [:shared("/*"), :shared_reply("/_calls/phrasebook/read")])
}

// This plays a scene twice, changing only a secret, and fails if any route then sends an outsider
// something different.
test "only editors can tell what a member's email address is" with scenarios {
  set_time_limit(5m)
  two_worlds.run(play, worlds => {
    (admin, (bo, _)) = (signed_in("admin"), invited("bo"))
    job = Job { role: :checker, language_ids: [] }
    _ = worlds.secretly_either(
      owner: admin,
      outsiders: [copy bo, anonymous()],
      () => admin.post_call(Server.people.invite("Ann", "ann@example.com", job)),
      () => admin.post_call(Server.people.invite("Ann", "amy@example.com", job)),
    )

    guess_at("", [bo, anonymous()])
  })
}

// List what a lower role may use after `except`, so that a route that's added later is refused too.
const for_anyone = """
  /_calls/account/me /_calls/account/join /_calls/account/sign_in /_calls/reset/*
  /_calls/phrasebook/read /_calls/session /_calls/sign_out
  """

const for_members = "{for_anyone} /_calls/account/*"

const only_for_admins = """
  /_calls/people/* except /_calls/people/list /_calls/people/invite /_calls/people/withdraw
  /_calls/people/set_disabled
  """

// This is called for each of two users, on one server. If the test can't make an export work, it
// prints a line to add here, and a release waits for that.
fn set_up_users(name: Str) -> Customer {
  team = Team(suffix: "-{name}")
  (leaver, leaver_id) = invited("left-{name}", :editor)
  change_role(team.admin, "left-{name}", :admin)
  team.admin.send(Server.people.set_disabled(leaver_id, true))
  team.edit_phrase(it => { it.guidance = "Ask {name}." })
  team.publish()
  (curious, _) = invited("curious-{name}", :checker)
  curious.send(Server.checking.see_original(team.review().case.id))
  team.translate("Ngoja, {name}.")
  team.send_back()
  team.keep()
  team.translate("Subiri, {name}.")

  // This one stays in the phrasebook.
  public = Details { term: "Premium {name}", explanation: "What you pay, {name}." }
  priced = team.on_phrase(public)
  priced.publish("Unacholipa.")
  priced.start_next(goat_wording("What you pay for a goat, {name}."))
  priced.drop_next()
  priced.start_next(goat_wording("What you pay for a goat, {name}."))
  priced.publish("Unacholipa kwa mbuzi.")
  priced.use_next()
  priced.start_next(goat_wording("What you pay for each goat, {name}."))
  priced.change_next(it => { it.guidance = "Ask {name}." })
  Customer {
    people: [team.admin, team.edna, team.tito, team.chege],
    refused: [
      (leaver, "/_calls/* except {for_anyone}"),
      (team.chege, "/_calls/* except {for_members} /_calls/checking/*"),
      (team.tito, "/_calls/* except {for_members} /_calls/translating/*"),
      (team.edna, only_for_admins),
      (team.edna, "/_calls/checking/* /_calls/translating/*"),
      (team.admin, "/_calls/checking/* /_calls/translating/*"),
    ],
  }
}
