import test_tabs { css }
import server/scenarios { wait }
import ./main { play }
import ./people { invited }
import ./phrases { Details }
import ./retyping { retyped }
import ./team { Team, explanation, in_swahili, waiting_checks }

with scenarios

test "a translator renders a phrase once, whatever the network does" with test_tabs {
  play(() => {
    team = Team()
    _ = team.edna.send(Server.languages.add("Somali"))
    tab = team.tito.open_tab("/translate")
    expect tab.texts(css("#to-do small")) == ["Swahili"]
    tab.click("Waiting period in Swahili")
    expect tab.texts(css("mark")) == ["cover", "30", "no payout"]
    expect tab.is_visible("For translators: Keep it short.")
    tab.type("In Swahili", in_swahili)
    tab.set_network(each(:ok, :lost_request(1), :lost_reply(1)))
    tab.click("Send for checking")
    wait(45s)
    expect tab.texts(css("#sent .badge")) == ["With checkers"] and tab.count(css("#to-do li")) == 0
    expect team.worksheet().history.map(it => it.words) == [in_swahili]
  })
}

test "a translator works only in their own languages" {
  play(() => {
    team = Team()
    somali = team.edna.send(Server.languages.add("Somali"))
    seen = Seen.of(Basis { ..team.worksheet().basis, language_id: somali })
    expect team.tito.send(Server.translating.send(seen, "Sug.")) fails e
      and e.message == "That isn't one of your languages."
  })
}

test "nothing is sent over a colleague's rendering, or from English that has changed" {
  play(() => {
    team = Team()
    (tala, _) = invited("tala", :translator, [team.language_id])
    seen = Seen.of(team.worksheet().basis)
    if each(true, false) {
      team.translate()
    } else {
      team.edit_phrase(it => { it.explanation += " Ask us." })
    }

    expect tala.send(Server.translating.send(seen, "Subiri.")) fails e
      and e.code == "changed_elsewhere"
  })
}

test "sending the same words again doesn't undo their progress" {
  play(() => {
    team = Team()
    team.translate()
    expect team.translate("{in_swahili} ") fails e and e.message == "You haven't changed anything."
  })
}

test "a translator keeps their typing when the English changes under them" with test_tabs {
  play(() => {
    team = Team()
    team.translate()
    tab = team.tito.open_tab("/translate/{team.phrase_id}/{team.language_id}")
    expect tab.value("In Swahili") == in_swahili
    tab.type("In Swahili", "Subiri.")
    team.edit_phrase(it => { it.explanation = it.explanation.replace("30", "45") })
    wait(15s)
    expect tab.is_visible("English changed") and tab.is_visible("45")
    tab.click("Send for checking")
    expect tab.has_text(css("body"), "changed since") and tab.value("In Swahili") == "Subiri."
    expect team.stage() is :outdated
    tab.click("Send for checking")
    expect team.stage() is :in_check
  })
}

test "an original that was pasted in to work from isn't passed on to the checker" {
  play(() => {
    expect Team().translate("{explanation}\n{in_swahili}") fails e
      and e.message == "Take the original out, since the checker mustn't see it."
  })
}

test "nor is one that has lost its last full stop, or is translated a sentence at a time" {
  play(() => {
    pasted = each(
      "Your cover starts 30 days after you pay. Until then there is no payout\n{in_swahili}",
      "Your cover starts 30 days after you pay.\nSubiri siku 30.\nUntil then there is no payout.",
    )

    expect Team().translate(pasted) fails e
      and e.message == "Take the original out, since the checker mustn't see it."
  })
}

// What a translator may leave between two words of the English that they worked from.
const leavings: [Str] = [" ", "\n", ", ", ". ", " – ", "” “", " (siku 7) ", "\nHakuna fidia.\n"]

test "no rendering gives its checker every word of the original in order" (choices: [u8; 14]) {
  play(() => {
    team = Team()
    pasted = retyped(explanation.replace(".", "").words().list(), choices, leavings)
    expect team.translate(pasted) fails e and e.field == "text"
    expect waiting_checks(team.chege).is_empty()

    // A rendering may still borrow words, as Kenya's languages do.
    team.translate("Cover yako inaanza after 30 days. Kabla ya hapo, no payout.")
  })
}

test "a sentence that's left in English is refused, and the translator is shown it" with test_tabs {
  play(() => {
    team = Team().on_phrase(Details {
      term: "Start of cover",
      explanation: "Cover starts 30 days after you pay. Animals that die before then are not covered. Call Kenya Livestock Insurance Programme on 0722 000 123.",
    })

    left = "animals that die before then are NOT covered"
    typed = "Bima huanza siku 30 baada ya kulipa. {left}, piga simu Kenya Livestock Insurance Programme 0722 000 123."
    tab = team.tito.open_tab("/translate/{team.phrase_id}/{team.language_id}")
    tab.type("In Swahili", typed)
    tab.click("Send for checking")
    expect waiting_checks(team.chege).is_empty()
    expect tab.is_visible(refusal_for("Animals that die before then are not covered."))
    expect tab.value("In Swahili") == typed

    tab.type("In Swahili", typed.replace(left, "Wanyama wanaokufa kabla ya hapo hawalipiwi"))
    tab.click("Send for checking")
    expect team.stage() is :in_check
  })
}

fn refusal_for(sentence: Str) -> Text {
  "Translate this sentence, since the checker mustn't see it in English: “{sentence}”"
}

// Each has its count of words besides its figures.
const sentences: [(Str, Int)] = [
  ("Pay 2.5% or 5,000 by the 21st", 4),
  ("Dead calves aren’t covered here", 5),
  ("Call 0722 000 123, then keep 2.5 kilos safe", 5),
  ("Your herder's M-Pesa line gets it", 7),
]

const endings: [Str] = [". ", "! ", "? ", "?!\u{a0}", "\n", ".\n", "\r\n", " \n\n"]

// What a translator may put between two words without hiding them.
const joints: [Str] = [" ", "\n", ", ", ".", ". ", "-", " – ", "” “", " (", "/", "_", "* *"]

test "a rendering is refused just when it has a whole sentence of five words" (
  ends: [u8; 4],
  choices: [u8; 9],
) {
  set_time_limit(2m)
  play(() => {
    ended = List.filled_by(4, i => "{sentences[i].0}{endings[ends[i] % endings.size]}")
    team = Team().on_phrase(Details { term: "Claim", explanation: ended.join("") })
    for index, (sentence, word_count) in sentences {
      words = sentence.words().list()
      whole = "{each("", "Bima ")}{retyped(words, choices, joints)}sasa"
      if word_count < 5 {
        team.translate(whole)
      } else {
        expect team.translate(whole) fails e
          and e.message == refusal_for(ended[index].replace("\u{a0}", "").trim())
      }

      // With any word translated, or run on into another, it's no longer that sentence.
      var changed = copy words
      at = choices[0] % words.size
      for other in ["hapo", "ku{words[at]}", "{words[at]}ni"] {
        changed[at] = other
        team.translate(retyped(changed, choices, joints))
      }
    }
  })
}

test "a crash never leaves a changed rendering approved, or sends it twice" {
  play(() => {
    team = Team()
    team.publish()
    sending = Server.translating.send(Seen.of(team.worksheet().basis), "Subiri.")
    same_call = team.tito.with_header("idempotency-key", "revision")
    _ = simulate(() => same_call.post_call(sending))
    basis = team.worksheet().basis
    expect basis.stage == (if basis.last_text == in_swahili { :approved } else { :in_check })
    same_call.send(sending)
    expect team.worksheet().history.map(it => it.deed)
      == [:translated, :approved, :checked, :translated]
  })
}

test "the same words can be sent again after a return or a rewording, and need a new check" {
  play(() => {
    team = Team()
    team.publish()
    if each(true, false) {
      team.send_back()
    } else {
      team.edit_phrase(it => { it.explanation += " Ask us." })
    }

    team.translate()
    expect team.stage() is :in_check and team.review().case.compared is none
  })
}

test "a rendering may have 3,000 characters" with test_tabs {
  play(() => {
    team = Team().on_phrase(Details { term: "Long", explanation: "é".repeat(1_000) })
    tab = team.tito.open_tab("/translate/{team.phrase_id}/{team.language_id}")
    tab.type("In Swahili", "é".repeat(3_001))
    tab.click("Send for checking")
    expect tab.is_visible("Write it in up to 3,000 characters.")
    tab.type("In Swahili", "é".repeat(3_000))
    tab.click("Send for checking")
    expect team.stage() is :in_check
  })
}
