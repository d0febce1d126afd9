// Spaces at the ends of a text are no change to it.
import test_tabs { css }
import server/scenarios { anonymous }
import ../share/spaces
import ./main { play }
import ./phrase { Wording }
import ./premium {
  at_500, at_650, goat_wording, premium_teams, public_gets_500, swahili_is_ready, unalipa,
  unalipa_650, utalipa,
}
import ./team { waiting_checks }

with scenarios

const guidance = "Note for translators (optional)"

test "a stray space in the explanation brings no warning and ends nothing, and the rest is saved"
    with test_tabs {
  space = each(" ", "\n", "\u{a0}")
  explanation: Text = if each(true, false) { at_500 + space } else { space + at_500 }
  play(() => {
    (swahili, somali) = premium_teams()
    tab = swahili.edna.open_tab("/phrases/{swahili.phrase_id}/edit")
    tab.type("Explanation", explanation)
    tab.type(guidance, "Per goat.")
    expect tab.count(css(".alert")) == 0
    tab.click("Save")
    expect tab.is_visible("For translators: Per goat.") and public_gets_500(swahili, somali)
    for team in [copy swahili, copy somali] { expect team.notices(anonymous()).is_empty() }
  })
}

test "a new line after a next wording brings no warning, and leaves its rendering ready"
    with test_tabs {
  play(() => {
    (swahili, _) = swahili_is_ready()
    tab = swahili.edna.open_tab("/phrases/{swahili.phrase_id}/next/edit")
    tab.type("Explanation", "{at_650}\n")
    expect tab.count(css(".alert")) == 0
    tab.click("Save")
    expect tab.is_visible("Ready") and swahili.stage() is :ready
  })
}

test "a no-break space makes neither a revision nor a next wording" {
  play(() => {
    (swahili, _) = premium_teams()
    expect swahili.translate("{unalipa}\u{a0}") fails e
      and e.message == "Those words are already in use."
    expect waiting_checks(swahili.chege).is_empty()
    expect swahili.start_next(goat_wording("{at_500}\u{a0}")) fails e
      and e.message == "That's the explanation that's in use."
  })
}

const kinds: [Str] = [
  " ", "\t", "\n", "\r\n", "\u{b}", "\u{85}", "\u{a0}", "\u{2007}", "\u{2009}", "\u{200b}",
  "\u{2028}", "\u{202f}", "\u{3000}", "\u{feff}",
]

type Choices = List<u8> where it.size <= 4
data Padding { before: Choices, after: Choices }

fn Padding.around(self, text: Str) -> Text { spelled(@before) + text + spelled(@after) }

fn spelled(choices: Choices) -> Text { choices.map(it => kinds[it % kinds.size]).join("") }

test "two texts are the same just when they differ only by spaces at their ends" (
  one: Padding,
  other: Padding,
) {
  texts = ["Pay 5 now.", "Pay 5 now", "pay 5 now.", "Pay  5 now.", "Pay\u{a0}5 now.", ".Pay 5 now."]
  for first in texts {
    for second in texts {
      expect spaces.is_same_inside(one.around(first), other.around(second)) == (first == second)
    }
  }
}

test "no form takes spaces at the ends for a change, whether they're added or taken away" {
  all_kinds = kinds.join("")
  (saved, typed) = each(("", Text(all_kinds)), (Text(all_kinds), ""))
  play(() => {
    (team, _) = premium_teams()
    explanation = "{saved}You pay KSh 600 for each goat.{saved}"
    again = "{typed}You pay KSh 600 for each goat.{typed}"
    team.edit_phrase(it => { it.explanation = explanation })
    team.publish("{saved}{unalipa}{saved}")
    team.translate("{saved}{utalipa}{saved}")
    team.edit_phrase(it => { it.explanation = again })
    for words in [unalipa, utalipa] {
      expect team.translate("{typed}{words}{typed}") fails e and e.kind is :invalid
    }

    expect team.start_next(goat_wording(again)) fails e and e.kind is :invalid
    expect team.stage() is :in_check and team.notices(anonymous()).is_empty()

    team.start_next(goat_wording("{saved}{at_650}{saved}"))
    team.publish("{saved}{unalipa_650}{saved}")
    team.edit_phrase(it => { it.explanation = again })
    team.change_next(it => {
      it = Wording { explanation: "{typed}{at_650}{typed}", guidance: "Soon." }
    })

    expect team.change_next(it => { it.explanation = again }) fails e and e.kind is :invalid
    expect team.translate("{typed}{unalipa_650}{typed}") fails e and e.kind is :invalid
    expect team.stage() is :ready and team.switch_shown().next.wording.guidance == "Soon."
  })
}
