// Each of these plays a scene twice, changing only a secret, and fails if any route then sends a
// checker or the public something different.
import calls { Edit }
import server/scenarios { anonymous }
import server/two_worlds
import ./checking
import ./main { play }
import ./people { invited }
import ./phrases { Details }
import ./team { Team, faithful, waiting_checks, waiting_period }

with scenarios

test "nothing gives away an original while one of its checks is open" {
  set_time_limit(10m)
  two_worlds.run(play, worlds => {
    team = Team()
    somali = team.in_language("Somali")
    first = Details { ..waiting_period(), explanation: "Wait 30 days.", required_words: ["wait"] }
    second = Details { term: first.term, explanation: "Pay 500 now.", guidance: "Be gentle." }
    _ = worlds.secretly_either(
      owner: team.edna,
      outsiders: [copy team.chege, copy somali.chege, anonymous()],
      () => team.edna.post_call(
        Server.phrases.update(team.phrase_id, Edit.of(waiting_period(), first))
      ),
      () => team.edna.post_call(
        Server.phrases.update(team.phrase_id, Edit.of(waiting_period(), second))
      ),
    )
    somali.translate("Sug.")
    team.publish()
  })
}

test "nothing gives away another checker's English, even once it's approved" {
  set_time_limit(10m)
  two_worlds.run(play, worlds => {
    team = Team()
    (cara, _) = invited("cara", :checker, [team.language_id])
    team.translate()
    id = waiting_checks(team.chege)[0]
    _ = worlds.secretly_either(
      owner: team.chege,
      outsiders: [cara, anonymous()],
      () => team.chege.post_call(Server.checking.hand_in(id, faithful, "", true)),
      () => team.chege.post_call(Server.checking.hand_in(id, "Wait 3 days.", "Odd.", true)),
    )
    team.approve()
  })
}
