import tasks
import test_tabs { css }
import server/scenarios { anonymous, checkpoint, wait }
import ./account { mailed_code, signed_in }
import ./main { play }
import ./people { Job, change_role, invited }
import ./phrases { Details }
import ./team { Team, faithful, in_swahili, waiting_checks }
import ./languages
import ./reset
import ./translating

with scenarios

test "a checker sees only the rendering, and hands in their English" with test_tabs {
  play(() => {
    team = Team()
    team.translate()
    tab = team.chege.open_tab("/check")
    expect tab.texts(css("#waiting strong")) == [in_swahili]
    tab.click(css("#waiting a"))
    expect tab.is_visible(in_swahili) and not tab.screen().contains("Waiting period")
    tab.type("In English", faithful)
    tab.click("Hand it in")
    expect tab.is_visible("Confirm that you haven't seen the original.")
    tab.click("I haven't seen the English original")
    tab.set_network(each(:ok, :lost_reply(1)))
    tab.click("Hand it in")
    wait(45s)
    expect tab.count(css("#waiting li")) == 0
      and tab.texts(css("#finished .badge")) == ["With editors"]
    tab.click(css("#finished a"))
    expect tab.is_visible(faithful) and not tab.is_visible("See the original")
  })
}

test "a check that was left until last is the first of the latest" {
  play(() => {
    team = Team()
    team.translate()
    other = team.on_phrase(Details { term: "Premium", explanation: "What you pay." })
    for n in 0..finished_shown {
      other.translate("Lipa {n}.")
      other.turn_back()
    }

    team.turn_back()
    expect team.chege.send(Server.checking.desk()).finished[0].text == in_swahili
  })
}

test "each checker's own checks are listed newest first, in whatever order they were done" (
  choices: [(u8, Bool); 4],
) {
  play(() => {
    team = Team()
    checkers = [copy team.chege, invited("cara", :checker, [team.language_id]).0]
    for n in 0..choices.size {
      team.on_phrase(Details { term: "Term {n}", explanation: "What you pay in Zone {n}." })
        .translate()
    }

    var handed_in: List<List<Text>> = [[], []]
    for (choice, is_cara) in choices {
      (who, waiting) = (if is_cara { 1 } else { 0 }, waiting_checks(team.chege))
      id = waiting[choice % waiting.size]
      checkers[who].send(Server.checking.hand_in(id, faithful, "", true))
      handed_in[who].insert(0, id)
      wait(1s)
    }

    for who, checker in checkers {
      expect checker.send(Server.checking.desk()).finished.map(slip => slip.id) == handed_in[who]
    }
  })
}

test "of three checkers who hand in at once, just one is taken" (delays: [u8; 3]) {
  play(() => {
    team = Team()
    checkers = ["cara", "cora", "cyrus"].map(name => invited(name, :checker, [team.language_id]).0)
    team.translate()
    id = waiting_checks(team.chege)[0]
    simulate(only: [], () => {
      replies = tasks.map_index(3, i => {
        wait(1ms * Int(delays[i] % 2))
        checkers[i].post_call(Server.checking.hand_in(id, "Wait.", "", true))
      })

      expect replies.count(reply => reply.status() == 200) == 1
      expect replies.count(reply => reply.contains("This check has already been finished.")) == 2
    })
  })
}

test "a check of words that have since been changed is refused" with test_tabs {
  play(() => {
    team = Team()
    team.translate()
    id = waiting_checks(team.chege)[0]
    tab = team.chege.open_tab("/check/{id}")
    tab.type("In English", faithful)
    team.translate("Subiri siku 3.")
    wait(15s)
    refusal = "This rendering has been changed or withdrawn, so it no longer needs a check."
    expect tab.is_visible(refusal)
      and tab.is_disabled("Hand it in")
      and tab.value("In English") == faithful
    expect team.chege.send(Server.checking.hand_in(id, faithful, "", true)) fails e
      and e.message == refusal
    expect team.stage() is :in_check
  })
}

test "a checker who steps aside leaves that phrase to others, for good" with test_tabs {
  play(() => {
    team = Team()
    (cara, _) = invited("cara", :checker, [team.language_id])
    team.translate()
    tab = team.chege.open_tab("/check/{waiting_checks(cara)[0]}")
    tab.click("I've seen it before")
    tab.click("Step aside")
    expect tab.is_visible("Nothing is waiting for you.")
    team.translate("Subiri siku 30.")
    expect waiting_checks(team.chege).is_empty() and waiting_checks(cara).size == 1
  })
}

test "a former translator or editor checks only the phrases that were written since" {
  play(() => {
    team = Team()
    (sam, _) = invited("sam", each(:translator, :editor, :admin), [team.language_id])

    // An invitation would mark them as someone who has never signed in.
    again = Server.people.invite("sam", "sam@example.com", Job {
      role: :checker,
      language_ids: [team.language_id],
    })

    expect team.admin.send(again) fails _
    change_role(team.admin, "sam", :checker)
    team.translate()
    handing_in = Server.checking.hand_in(waiting_checks(team.chege)[0], faithful, "", true)
    expect sam.send(handing_in) fails e
      and e.message.contains("may have seen this phrase's original")
    expect waiting_checks(sam).is_empty()

    team.on_phrase(Details { term: "Premium", explanation: "What you pay." })
      .translate("Unacholipa.")
    expect sam.send(Server.checking.desk()).waiting.map(slip => slip.text) == ["Unacholipa."]
  })
}

test "a checker can't reach another language's check, or ask for an original early" {
  play(() => {
    team = Team()
    team.translate()
    id = waiting_checks(team.chege)[0]
    (omar, _) = invited("omar", :checker, [team.edna.send(Server.languages.add("Somali"))])
    expect waiting_checks(omar).is_empty()
    expect omar.send(Server.checking.sheet(id)) fails e and e.kind is :forbidden
    expect omar.send(Server.checking.hand_in(id, faithful, "", true)) fails e
      and e.kind is :forbidden
    expect team.chege.send(Server.checking.see_original(id)) fails e and e.kind is :forbidden
  })
}

test "someone who was invited in the wrong role, but never signed in, can still check" {
  play(() => {
    (team, since) = (Team(), checkpoint())
    job = Job { role: :translator, language_ids: [team.language_id] }
    team.admin.send(Server.people.invite("sam", "sam@example.com", job))
    change_role(team.admin, "sam", :checker)
    anonymous().send(Server.reset.set_password(mailed_code("sam", since), "a-password"))
    team.translate()
    expect waiting_checks(signed_in("sam")).size == 1
  })
}

test "a request that a translator began before becoming a checker gets no original" {
  play(() => {
    team = Team()
    asking = Server.translating.worksheet(team.phrase_id, team.language_id)
    slow_line = team.tito.with_slow_body(4s)
    expect slow_line.post_call(asking).contains("no payout")
    (reply, _) = tasks.all(
      () => slow_line.post_call(asking),
      () => {
        wait(1s)
        change_role(team.admin, "tito", :checker)
      },
    )

    // The server notices that the caller has changed, and has them ask again.
    expect reply.status() == 503 and not reply.contains("no payout")
    expect reply.header("retry-after") == "1"
    expect team.tito.send(asking) fails e and e.kind is :forbidden
  })
}
