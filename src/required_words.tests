// The field where an editor chooses the required words.
import calls { Seen }
import test_tabs { BrowserTab, css, role }
import server/scenarios
import ./main { play }
import ./phrase { Wording }
import ./phrases { Details }
import ./team { Team }
import ./reviewing

with scenarios

const field = "Required words"

test "a typed \"not\" is the word that's required, so it's flagged when it's lost" with test_tabs {
  play(() => {
    others = Team()
    tab = others.edna.open_tab("/phrases/new")
    tab.type("Term", "Exclusions")
    tab.type("Explanation", "You cannot claim for theft. A sick goat is not covered.")
    tab.type(field, "not")
    tab.press_in(field, "enter")
    tab.click("Send to translators")
    phrase_id = tab.address().strip_prefix("/phrases/") else panic("it wasn't saved")
    team = Team { ..others, phrase_id }
    expect team.edna.send(Server.phrases.one(team.phrase_id)).details.required_words == ["not"]

    team.translate()
    team.turn_back("You cannot claim for theft. A sick goat is covered.")
    case = team.review().case
    expect case.compared?.flags.missing_words == ["not"]
    expect team.edna.send(Server.reviewing.approve(Seen.of(case), "")) fails e
      and e.message == "Say why the flags don't matter."
  })
}

test "a next wording gets the word that's typed, and a suggestion that's clicked" with test_tabs {
  play(() => {
    team = Team().on_phrase(Details { term: "Payout", explanation: "We pay you." })
    tab = team.edna.open_tab("/phrases/{team.phrase_id}/next/new")
    tab.type("Explanation", "The payout comes after you pay.")
    tab.type(field, "pay")
    tab.press_in(field, "enter")
    tab.type(field, "payo")
    tab.click(css("[role=option]", text: "payout"))
    tab.click("Send to translators")
    expect team.switch_shown().next.wording.required_words == ["pay", "payout"]
  })
}

test "a comma or a semicolon ends a word" with test_tabs {
  play(() => {
    tab = Team().edna.open_tab("/phrases/new")
    tab.type("Term", "Exclusions")
    tab.type("Explanation", "Drought is covered. Theft is not. Illness is not.")
    tab.type(field, "drought, not; theft")
    tab.press_in(field, "enter")
    expect tab.texts(css(".chip")) == ["drought ×", "not ×", "theft ×"]
    tab.click("Send to translators")
    expect tab.texts(css("mark")) == ["Drought", "Theft", "not", "not"]
  })
}

// Most of these words are inside one that comes before them.
const nested = "another cannot not no payout pay out"

type Form = new_phrase | phrase | new_next | next

type Way = press_enter | leave | click | use_arrows

// Returns the word that the editor asked for, which is "" if there's none.
fn enter(tab: BrowserTab, way: Way, typed: Str, chosen: [Text]) -> Text {
  tab.click(field)
  tab.type(field, typed)
  offered =
    nested.words().list().filter(it => it.contains(typed.lower_ascii()) and not chosen.has(it))
  match (way, offered.last()) {
    (:click, some(word)) => {
      tab.click(role(:option, word))
      word
    }
    (:use_arrows, some(word)) => {
      for _ in offered { tab.press_in(field, "down") }
      tab.press_in(field, "enter")
      word
    }
    else => {
      tab.press_in(field, if way is :leave { "tab" } else { "enter" })
      typed
    }
  }
}

test "every form has just the words that were typed or picked" with test_tabs {
  (form, way) = (each(Form.all), each(Way.all))
  play(() => {
    team = Team().on_phrase(Details { term: "Payout", explanation: "We pay you." })
    if form is :next { team.start_next(Wording { explanation: "We pay." }) }

    tab = team.edna.open_tab(match form {
      :new_phrase => "/phrases/new"
      :phrase => "/phrases/{team.phrase_id}/edit"
      :new_next => "/phrases/{team.phrase_id}/next/new"
      :next => "/phrases/{team.phrase_id}/next/edit"
    })

    tab.type("Explanation", nested)
    var chosen = List<Text>()
    for typed in ["", "not", "not", "no", "pay", "payo", "Out", "no payout", "out", ""] {
      word = enter(tab, way, typed, chosen)
      if not word.is_empty() and not chosen.has(word) { chosen.push(word) }
      expect tab.texts(css(".chip")) == chosen.map(it => "{it} ×")
    }
  })
}
