import calls { Seen }
import server/scenarios { kill }
import ../share/stages { Status }
import ./checking
import ./comparison { Flags }
import ./main { play }
import ./phrases { Details }
import ./premium {
  assignment, at_500, at_650, book, change_next, premium_teams, public_gets, public_gets_500,
  start_next, swahili_is_ready, unalipa, unalipa_650, utalipa,
}
import ./reviewing
import ./team { waiting_checks }

with scenarios

test "starting a next wording calls off a revision, and each rendering is then compared with it" {
  play(() => {
    (swahili, somali) = premium_teams()
    swahili.translate(utalipa)
    start_next(swahili)
    expect waiting_checks(swahili.chege).is_empty() and public_gets_500(swahili, somali)
    for team in [copy swahili, copy somali] {
      expect assignment(team).status == Status { is_in_use: true, stage: :next_wanted }
    }

    swahili.translate(unalipa)
    expect public_gets(swahili, unalipa) and book(swahili, swahili.chege).is_empty()
    swahili.turn_back(at_500)
    expect swahili.review().case.compared?.flags
      == Flags { missing_numbers: ["650"], added_numbers: ["500"] }
    expect swahili.edna.send(Server.reviewing.approve(Seen.of(swahili.review().case), "")) fails e
      and e.message == "Say why the flags don't matter."
  })
}

test "an approved rendering of a next wording is ready, and stays out of the phrasebook" {
  play(() => {
    (swahili, somali) = swahili_is_ready()
    expect swahili.stage() is :ready and public_gets_500(swahili, somali)

    swahili.chege.send(Server.checking.see_original(swahili.review_in_use().case.id))
    expect book(swahili, swahili.chege) == [(unalipa, :shown(at_500))]
    sheet = swahili.chege.send(Server.checking.sheet(swahili.review().case.id))
    expect sheet.standing is :done(own) and own.compared is none and not own.may_reveal

    for is_retired in [true, false] {
      swahili.edna.send(Server.phrases.set_retired(swahili.phrase_id, is_retired))
    }

    kill()
    scenarios.start([])
    expect swahili.stage() is :ready and public_gets_500(swahili, somali)
  })
}

test "whoever can't check a phrase can't check its next wording" {
  play(() => {
    (swahili, _) = premium_teams()
    swahili.chege.send(Server.checking.see_original(swahili.review().case.id))
    start_next(swahili)
    swahili.translate(unalipa_650)
    expect waiting_checks(swahili.chege).is_empty()
  })
}

test "a ready rendering goes back to the translators only if the next explanation is changed" {
  play(() => {
    (swahili, somali) = swahili_is_ready()
    change_next(swahili, it => { it.guidance = "From March." })
    change_next(swahili, it => { it.required_words.push("pay") })
    expect swahili.stage() is :ready
    expect swahili.translate(unalipa_650) fails e and e.message == "You haven't changed anything."
    change_next(swahili, it => { it.explanation = at_650.replace("650", "700") })
    expect swahili.stage() is :next_wanted and swahili.review().case.compared is none
    expect public_gets_500(swahili, somali)
  })
}

test "the words in use can't be kept in place of a next wording's" {
  play(() => {
    (swahili, _) = swahili_is_ready()
    swahili.send_back()
    expect swahili.stage() is :returned and public_gets(swahili, unalipa, at_500)
    expect swahili.keep() fails e and e.kind is :invalid
  })
}

test "a phrase has one next wording, which differs from the one in use and has its required words" {
  play(() => {
    (swahili, _) = premium_teams()
    (explanation, refusal) = each(
      ("{at_500} ", "That's the explanation that's in use."),
      ("You pay KSh 650.", "“goat” is required, but it isn't in the explanation."),
    )

    expect start_next(swahili, explanation) fails e and e.message == refusal
    start_next(swahili)
    expect change_next(swahili, it => { it.explanation = explanation }) fails e
      and e.message == refusal
    expect start_next(swahili) fails e and e.message == "This phrase already has a next wording."
  })
}

test "while there's a next wording, all but the explanation in use can be changed" {
  play(() => {
    (swahili, somali) = swahili_is_ready()
    expect swahili.edit_phrase(it => { it.explanation += " Ask us." }) fails e
      and e.message == "The explanation in use can't be changed while there's a next wording."
    swahili.edit_phrase(it => {
      it = Details {
        term: "Goat premium",
        topic: :buying,
        explanation: at_500,
        guidance: "Be brief.",
      }
    })

    expect swahili.stage() is :ready and public_gets_500(swahili, somali)
  })
}

test "no two phrases have the same explanation, in use or next" {
  play(() => {
    (swahili, _) = premium_teams()
    start_next(swahili)
    swahili.edit_phrase(it => { it.term = "Goat premium" })
    other = swahili.on_phrase(Details { term: "Fee", explanation: "What a goat costs." })
    (explanation, refusal) = each(
      (
        "you pay KSh 650 for each goat",
        "The phrase “Goat premium” already has that as its next wording.",
      ),
      ("you pay KSh 500 for each goat", "The phrase “Goat premium” already has that explanation."),
    )

    expect swahili.on_phrase(Details { term: "Price", explanation }) fails e
      and e.message == refusal
    expect other.edit_phrase(it => { it.explanation = explanation }) fails e
      and e.message == refusal
    expect start_next(other, explanation) fails e and e.message == refusal
    start_next(other, "What a goat costs!")
    expect change_next(other, it => { it.explanation = explanation }) fails e
      and e.message == refusal
  })
}

test "a rendering is refused if it has the English of either wording" {
  play(() => {
    (swahili, _) = premium_teams()
    start_next(swahili)
    expect swahili.translate("Kwa mbuzi: you pay KSh {each(500, 650)} for each goat.") fails e
      and e.message == "Take the original out, since the checker mustn't see it."
    change_next(swahili, it => { it.explanation += " Ask your agent about the rest." })
    expect swahili.translate("{unalipa_650} Ask your agent about the rest.") fails e
      and e.message.ends_with("in English: “Ask your agent about the rest.”")
  })
}
