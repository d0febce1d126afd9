// Each of these plays a scene twice, changing only a secret, and fails if any route then sends a
// checker or the public something different.
import calls { Edit, Seen }
import server/scenarios { TestClient, anonymous }
import server/two_worlds { Worlds }
import ./checking
import ./guessing { guess_at, guessed_wording }
import ./main { play }
import ./next_wordings
import ./people { invited }
import ./phrase { Term, Wording }
import ./phrases { Details }
import ./reviewing
import ./translating
import ./team { Team, faithful, waiting_checks, waiting_period }

with scenarios

// Edna rewrites every part of the original, in one way in each world.
fn write_secret(
  edit worlds: Worlds,
  team: Team,
  outsiders: [TestClient],
  other_term: Term = waiting_period().term,
) {
  first = Details { ..waiting_period(), explanation: "Wait 30 days.", required_words: ["wait"] }
  second = Details { term: other_term, explanation: "Pay 500 now.", guidance: "Be gentle." }
  _ = worlds.secretly_either(
    owner: team.edna,
    outsiders: outsiders,
    () => team.edna.post_call(
      Server.phrases.update(team.phrase_id, Edit.of(waiting_period(), first))
    ),
    () => team.edna.post_call(
      Server.phrases.update(team.phrase_id, Edit.of(waiting_period(), second))
    ),
  )
}

// Each outsider makes the calls that two_worlds can't make up, or can't try in every combination.
fn pry(team: Team, outsiders: [TestClient]) {
  guess_at(team.phrase_id, outsiders)
  for outsider in outsiders {
    _ = outsider.post_call(Server.translating.worksheet(team.phrase_id, team.language_id))
    _ = outsider.post_call(Server.reviewing.one(team.phrase_id, team.language_id))
    _ = outsider.post_call(Server.reviewing.in_use(team.phrase_id, team.language_id))
  }
}

// Publishes the phrase, and has Chege ask for its original. He doesn't read it yet.
fn publish_and_ask(team: Team) {
  team.publish()
  team.chege.send(Server.checking.see_original(team.review().case.id))
}

test "nothing gives away an original while one of its checks is open" {
  set_time_limit(10m)
  two_worlds.run(play, worlds => {
    team = Team()
    somali = team.in_language("Somali")
    outsiders = [copy team.chege, copy somali.chege, anonymous()]
    write_secret(edit worlds, team, outsiders)
    somali.translate("Sug.")
    team.publish()
    pry(team, outsiders)
  })
}

test "nothing gives a public original to a checker who hasn't asked for it" {
  set_time_limit(10m)

  // The first is how to ask. The rest end the session in hand, which leaves a member of the public.
  ways_to_see: [Str] = [
    "POST /_calls/checking/see_original",
    "POST /_calls/sign_out",
    "POST /_calls/account/sign_in",
    "POST /_calls/account/change_password",
  ]
  two_worlds.run(play, worlds => {
    team = Team()
    (cara, _) = invited("cara", :checker, [team.language_id])
    outsiders = [copy team.chege, copy cara]
    write_secret(edit worlds, team, outsiders)
    team.publish()
    pry(team, outsiders)
  }, except: ways_to_see)
}

test "a new check hides an original again, even from a checker who had asked for it" {
  set_time_limit(10m)
  two_worlds.run(play, worlds => {
    team = Team()
    somali = team.in_language("Somali")
    outsiders = [copy team.chege, copy somali.chege, anonymous()]
    write_secret(edit worlds, team, outsiders)
    publish_and_ask(team)
    somali.translate("Sug.")
    pry(team, outsiders)
  })
}

type Withdrawal = retired | returned

test "nothing gives away the original of a phrase that has left the phrasebook" {
  set_time_limit(10m)
  withdrawal = each(Withdrawal.all)
  two_worlds.run(play, worlds => {
    team = Team()
    outsiders = [copy team.chege, anonymous()]
    write_secret(edit worlds, team, outsiders)
    publish_and_ask(team)
    match withdrawal {
      :retired => team.set_retired(true)
      :returned => team.send_back()
    }

    pry(team, outsiders)
  })
}

// No check is open, and Chege has both done one and gone on record, so his sheet is all set to show
// the original. Another phrase is public.
test "nothing gives away the original or the term of a phrase that isn't approved anywhere" {
  set_time_limit(10m)
  two_worlds.run(play, worlds => {
    team = Team()
    (cara, _) = invited("cara", :checker, [team.language_id])
    outsiders = [copy team.chege, copy cara, anonymous()]
    write_secret(edit worlds, team, outsiders, other_term: "Premium")
    team.translate()
    team.turn_back()
    team.translate("Subiri.")
    team.chege.send(Server.checking.step_aside(waiting_checks(team.chege)[0]))
    Team { ..team, chege: cara }.turn_back()
    team.on_phrase(Details { term: "Agent", explanation: "Who helps you." }).publish("Wakala.")
    pry(team, outsiders)
  })
}

type Fate = in_check | ready | dropped

// Chege has checked it and gone on record, so his sheet is all set to show a comparison.
test "nothing gives away a next wording that isn't in use" {
  set_time_limit(30m)
  fate = each(Fate.all)
  two_worlds.run(play, worlds => {
    team = Team()
    somali = team.in_language("Somali")
    team.publish()
    first = guessed_wording()
    second = Wording { explanation: "Pay 500 now.", guidance: "Be gentle." }
    outsiders = [copy team.chege, copy somali.chege, anonymous()]
    _ = worlds.secretly_either(
      owner: team.edna,
      outsiders: outsiders,
      () => team.edna.post_call(Server.next_wordings.start(team.phrase_id, first)),
      () => team.edna.post_call(Server.next_wordings.start(team.phrase_id, second)),
    )

    publish_and_ask(team)
    match fate {
      :in_check => somali.translate("Sug.")
      :ready => {}
      :dropped => team.drop_next()
    }

    pry(team, outsiders)
  })
}

// Edna may put any of the English in her note. The public can read it only while no check is open.
test "nothing gives away a withdrawal's note while a check of its phrase is open" {
  set_time_limit(10m)
  two_worlds.run(play, worlds => {
    team = Team()
    somali = team.in_language("Somali")
    publish_and_ask(team)
    somali.translate("Sug.")
    seen = Seen.of(team.review_in_use().case)
    outsiders = [copy team.chege, copy somali.chege, anonymous()]
    _ = worlds.secretly_either(
      owner: team.edna,
      outsiders: outsiders,
      () => team.edna.post_call(Server.reviewing.send_back(seen, waiting_period().explanation)),
      () => team.edna.post_call(Server.reviewing.send_back(seen, "It misleads.")),
    )

    pry(team, outsiders)
  })
}

test "nothing gives away another checker's English, even once it's approved" {
  set_time_limit(10m)
  two_worlds.run(play, worlds => {
    team = Team()
    (cara, _) = invited("cara", :checker, [team.language_id])
    team.translate()
    id = waiting_checks(team.chege)[0]
    outsiders = [copy cara, anonymous()]
    _ = worlds.secretly_either(
      owner: team.chege,
      outsiders: outsiders,
      () => team.chege.post_call(Server.checking.hand_in(id, faithful, "", true)),
      () => team.chege.post_call(Server.checking.hand_in(id, "Wait 3 days.", "Odd.", true)),
    )
    team.approve()
    pry(team, outsiders)
  })
}
