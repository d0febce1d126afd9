// The field where an editor chooses the required words.
import calls { Seen }
import test_tabs { css }
import server/scenarios
import ./main { play }
import ./phrases { Details }
import ./premium { switch_shown }
import ./team { Team }
import ./reviewing

with scenarios

const field = "Required words"

test "a typed \"not\" is the word that's required, so it's flagged when it's lost" with test_tabs {
  play(() => {
    others = Team()
    tab = others.edna.open_tab("/phrases/new")
    tab.type("Term", "Exclusions")
    tab.type("Explanation", "You cannot claim for theft. A sick goat is not covered.")
    tab.type(field, "not")
    tab.press_in(field, "enter")
    tab.click("Send to translators")
    phrase_id = tab.address().strip_prefix("/phrases/") else panic("it wasn't saved")
    team = Team { ..others, phrase_id }
    expect team.edna.send(Server.phrases.one(team.phrase_id)).details.required_words == ["not"]

    team.translate()
    team.turn_back("You cannot claim for theft. A sick goat is covered.")
    case = team.review().case
    expect case.compared?.flags.missing_words == ["not"]
    expect team.edna.send(Server.reviewing.approve(Seen.of(case), "")) fails e
      and e.message == "Say why the flags don't matter."
  })
}

test "a next wording gets the word that's typed, and a suggestion that's clicked" with test_tabs {
  play(() => {
    team = Team().on_phrase(Details { term: "Payout", explanation: "We pay you." })
    tab = team.edna.open_tab("/phrases/{team.phrase_id}/next/new")
    tab.type("Explanation", "The payout comes after you pay.")
    tab.type(field, "pay")
    tab.press_in(field, "enter")
    tab.type(field, "payo")
    tab.click(css("[role=option]", text: "payout"))
    tab.click("Send to translators")
    expect switch_shown(team).next.wording.required_words == ["pay", "payout"]
  })
}
