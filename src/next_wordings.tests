import server/scenarios { anonymous, kill }
import ../share/stages { Status }
import ./checking
import ./comparison { Flags }
import ./main { play }
import ./phrases { Details }
import ./premium {
  at_500, at_650, goat_wording, in_somali, premium_teams, public_gets_500, swahili_is_ready,
  unalipa, unalipa_650, utalipa,
}
import ./reviewing
import ./team { Team, waiting_checks }

with scenarios

test "starting a next wording calls off a revision, and each rendering is then compared with it" {
  play(() => {
    (swahili, somali) = premium_teams()
    swahili.translate(utalipa)
    swahili.start_next(goat_wording())
    expect waiting_checks(swahili.chege).is_empty() and public_gets_500(swahili, somali)
    for team in [copy swahili, copy somali] {
      expect team.assignment().status == Status { is_in_use: true, stage: :next_wanted }
    }

    swahili.translate(unalipa)
    expect swahili.public_gets(unalipa) and swahili.entries(swahili.chege).is_empty()
    swahili.turn_back(at_500)
    expect swahili.review().case.compared?.flags
      == Flags { missing_numbers: ["650"], added_numbers: ["500"] }
    expect swahili.edna.send(Server.reviewing.approve(Seen.of(swahili.review().case), "")) fails e
      and e.message == "Say why the flags don't matter."
  })
}

test "an approved rendering of a next wording is ready, and stays out of the phrasebook" {
  play(() => {
    (swahili, somali) = swahili_is_ready()
    expect swahili.stage() is :ready and public_gets_500(swahili, somali)

    swahili.chege.send(Server.checking.see_original(swahili.review_in_use().case.id))
    expect swahili.entries(swahili.chege).map(it => (it.text, it.english))
      == [(unalipa, :shown(at_500))]
    sheet = swahili.chege.send(Server.checking.sheet(swahili.review().case.id))
    expect sheet.standing is :done(own) and own.compared is none and not own.may_reveal

    for is_retired in [true, false] { swahili.set_retired(is_retired) }

    kill()
    scenarios.start([])
    expect swahili.stage() is :ready and public_gets_500(swahili, somali)
  })
}

test "whoever can't check a phrase can't check its next wording" {
  play(() => {
    (swahili, _) = premium_teams()
    swahili.chege.send(Server.checking.see_original(swahili.review().case.id))
    swahili.start_next(goat_wording())
    swahili.translate(unalipa_650)
    expect waiting_checks(swahili.chege).is_empty()
  })
}

test "a ready rendering goes back to the translators only if the next explanation is changed" {
  play(() => {
    (swahili, somali) = swahili_is_ready()
    swahili.change_next(it => { it.guidance = "From March." })
    swahili.change_next(it => { it.required_words.push("pay") })
    expect swahili.stage() is :ready
    expect swahili.translate(unalipa_650) fails e and e.message == "You haven't changed anything."
    swahili.change_next(it => { it.explanation = at_650.replace("650", "700") })
    expect swahili.stage() is :next_wanted and swahili.review().case.compared is none
    expect public_gets_500(swahili, somali)
  })
}

test "the words in use can't be kept in place of a next wording's" {
  play(() => {
    (swahili, _) = swahili_is_ready()
    swahili.send_back()
    expect swahili.stage() is :returned and swahili.public_gets(unalipa, at_500)
    expect swahili.keep() fails e and e.kind is :invalid
  })
}

test "a phrase has one next wording, which differs from the one in use and has its required words" {
  play(() => {
    (swahili, _) = premium_teams()
    (explanation, refusal) = each(
      ("{at_500} ", "That's the explanation that's in use."),
      ("You pay KSh 650.", "“goat” is required, but it isn't in the explanation."),
    )

    expect swahili.start_next(goat_wording(explanation)) fails e and e.message == refusal
    swahili.start_next(goat_wording())
    expect swahili.change_next(it => { it.explanation = explanation }) fails e
      and e.message == refusal
    expect swahili.start_next(goat_wording()) fails e
      and e.message == "This phrase already has a next wording."
  })
}

test "while there's a next wording, all but the explanation in use can be changed" {
  play(() => {
    (swahili, somali) = swahili_is_ready()
    expect swahili.edit_phrase(it => { it.explanation += " Ask us." }) fails e
      and e.message == "The explanation in use can't be changed while there's a next wording."
    swahili.edit_phrase(it => {
      it = Details {
        term: "Goat premium",
        topic: :buying,
        explanation: at_500,
        guidance: "Be brief.",
      }
    })

    expect swahili.stage() is :ready and public_gets_500(swahili, somali)
  })
}

test "no two phrases have the same explanation, in use or next" {
  play(() => {
    (swahili, _) = premium_teams()
    swahili.start_next(goat_wording())
    swahili.edit_phrase(it => { it.term = "Goat premium" })
    other = swahili.on_phrase(Details { term: "Fee", explanation: "What a goat costs." })
    (explanation, refusal) = each(
      (
        "you pay KSh 650 for each goat",
        "The phrase “Goat premium” already has that as its next wording.",
      ),
      ("you pay KSh 500 for each goat", "The phrase “Goat premium” already has that explanation."),
    )

    expect swahili.on_phrase(Details { term: "Price", explanation }) fails e
      and e.message == refusal
    expect other.edit_phrase(it => { it.explanation = explanation }) fails e
      and e.message == refusal
    expect other.start_next(goat_wording(explanation)) fails e and e.message == refusal
    other.start_next(goat_wording("What a goat costs!"))
    expect other.change_next(it => { it.explanation = explanation }) fails e
      and e.message == refusal
  })
}

test "a rendering is refused if it has the English of either wording" {
  play(() => {
    (swahili, _) = premium_teams()
    swahili.start_next(goat_wording())
    expect swahili.translate("Kwa mbuzi: you pay KSh {each(500, 650)} for each goat.") fails e
      and e.message == "Take the original out, since the checker mustn't see it."
    swahili.change_next(it => { it.explanation += " Ask your agent about the rest." })
    expect swahili.translate("{unalipa_650} Ask your agent about the rest.") fails e
      and e.message.ends_with("in English: “Ask your agent about the rest.”")
  })
}

const somali_650 = "Waxaad bixisaa KSh 650 ri kasta."

test "a next wording is put into use in all languages, and the rest carry on" {
  play(() => {
    (swahili, somali) = swahili_is_ready()
    somali.translate(somali_650)
    expect swahili.switch_shown().losing.map(it => it.name) == ["Somali"]
    swahili.use_next()
    expect swahili.public_gets(unalipa_650) and somali.has_no_entry()
    somali.turn_back(at_650)
    expect swahili.public_gets(unalipa_650, at_650) and somali.has_no_entry()
    somali.approve()
    expect somali.public_gets(somali_650, at_650)
  })
}

type Meanwhile = revised | made_ready | withdrawn | noted | reworded | started_again

test "it isn't put into use from a screen whose wording or languages have changed" {
  play(() => {
    (swahili, somali) = swahili_is_ready()
    seen = Seen.of(swahili.switch_shown())
    meanwhile = each(Meanwhile.all)
    match meanwhile {
      :revised => swahili.translate("Utalipa KSh 650 kwa kila mbuzi.")
      :made_ready => somali.publish(somali_650)
      :withdrawn => somali.withdraw()
      :noted => swahili.change_next(it => { it.guidance = "From March." })
      :reworded => swahili.change_next(it => { it.explanation += " Ask us." })
      :started_again => {
        swahili.drop_next()
        swahili.start_next(goat_wording())
      }
    }

    expect swahili.edna.send(Server.next_wordings.put_into_use(seen)) fails e
      and e.code == "changed_elsewhere"
    expect swahili.entries(anonymous()).map(it => it.text) == [unalipa]
    expect meanwhile is :withdrawn or somali.entries(anonymous()).map(it => it.text) == [in_somali]
  })
}

test "an approval is refused if the wording has gone into use since it was shown" {
  play(() => {
    (swahili, somali) = swahili_is_ready()
    somali.translate(somali_650)
    somali.turn_back(at_650)
    seen = Seen.of(somali.review().case)
    swahili.use_next()
    expect somali.edna.send(Server.reviewing.approve(seen, "")) fails e
      and e.code == "changed_elsewhere"
  })
}

test "a dropped wording's renderings end for good, and leave nothing to do" {
  play(() => {
    (swahili, somali) = swahili_is_ready()
    if each(true, false) {
      somali.translate(somali_650)
      somali.send_back()
    }

    ready_id = swahili.review().case.id
    swahili.drop_next()
    for team in [copy swahili, copy somali] {
      expect team.assignment().status == Status { is_in_use: true, stage: :approved }
      expect team.assignment().returns.is_empty()
    }

    expect swahili.worksheet().basis.last_text == unalipa and public_gets_500(swahili, somali)
    if each(true, false) {
      swahili.start_next(goat_wording())
      expect swahili.stage() is :next_wanted and public_gets_500(swahili, somali)
      swahili.use_next()
    } else {
      swahili.edit_phrase(it => { it.explanation = at_650 })
    }

    expect swahili.has_no_entry() and swahili.stage() is :outdated
    swahili.publish(unalipa_650)
    swahili.chege.send(Server.checking.see_original(swahili.review().case.id))
    expect swahili.chege.send(Server.checking.sheet(ready_id)).standing is :done(own)
      and own.compared is none
  })
}

test "a drop clears a revision that was returned before, but not one that's returned after" {
  play(() => {
    (swahili, somali) = premium_teams()
    swahili.translate(utalipa)
    swahili.send_back()
    swahili.start_next(goat_wording())
    somali.translate(somali_650)
    somali.withdraw()
    swahili.drop_next()
    expect swahili.stage() is :approved

    // Somali has nothing in use, so it's back to the words that were returned.
    expect somali.stage() is :returned and somali.worksheet().basis.last_text == in_somali
    expect somali.assignment().returns.map(it => it.words) == ["It misleads."]
    swahili.translate(utalipa)
    swahili.send_back()
    expect swahili.stage() is :returned
  })
}

test "a phrase that's only ready has never been public" {
  play(() => {
    team = Team().on_phrase(Details { term: "Premium", explanation: at_500 })
    somali = team.in_language("Somali")
    team.start_next(goat_wording())
    team.publish(unalipa_650)
    expect team.has_no_entry()
    expect team.chege.send(Server.checking.see_original(team.review().case.id)) fails e
      and e.kind is :forbidden
    somali.translate(somali_650)
    team.use_next()
    expect not somali.review().may_have_been_public
    somali.translate(in_somali)
    expect somali.review().may_have_been_public
  })
}

test "a dropped wording's rendering was never public, but an entry that has left was" {
  play(() => {
    swahili = Team().on_phrase(Details { term: "Premium", explanation: at_500 })
    somali = swahili.in_language("Somali")
    swahili.start_next(goat_wording())
    swahili.publish(unalipa_650)
    swahili.drop_next()
    swahili.translate(unalipa)
    swahili.turn_back(at_500)
    expect not swahili.review().may_have_been_public
    expect swahili.notices(anonymous()).is_empty()

    swahili.approve()
    swahili.withdraw()
    swahili.edit_phrase(it => { it.explanation = at_650 })
    somali.translate(somali_650)
    somali.turn_back(at_650)
    expect somali.review().may_have_been_public
  })
}

test "a translator or a checker can't start, change, drop or put into use a next wording" {
  play(() => {
    (swahili, somali) = swahili_is_ready()
    outsider = if each(true, false) { swahili.tito } else { swahili.chege }
    switch = swahili.switch_shown()
    (id, saved) = (swahili.phrase_id, switch.next.wording)
    replies = [
      outsider.post_call(Server.next_wordings.start(id, saved)),
      outsider.post_call(Server.next_wordings.change(id, Edit.of(saved, Wording {
        ..saved,
        guidance: "No.",
      }))),
      outsider.post_call(Server.next_wordings.drop(Seen.of(switch.next))),
      outsider.post_call(Server.next_wordings.put_into_use(Seen.of(switch))),
    ]

    expect replies.all(reply => reply.status() == 403)
    expect swahili.switch_shown() == switch and public_gets_500(swahili, somali)
  })
}

test "a crash never leaves one language with the old premium and another with the new" {
  play(() => {
    (swahili, somali) = swahili_is_ready()
    somali.publish(somali_650)
    switching = Server.next_wordings.put_into_use(Seen.of(swahili.switch_shown()))
    _ = simulate(() => swahili.edna.post_call(switching))
    expect public_gets_500(swahili, somali)
      or (swahili.public_gets(unalipa_650, at_650) and somali.public_gets(somali_650, at_650))
  })
}
