// The phrase that the tests of revisions and next wordings begin with.
import server/scenarios
import ./phrase { Wording }
import ./phrases { Details }
import ./team { Team }

pub const at_500 = "You pay KSh 500 for each goat."
pub const at_650 = "You pay KSh 650 for each goat."
pub const unalipa_650 = "Unalipa KSh 650 kwa kila mbuzi."
pub const unalipa = "Unalipa KSh 500 kwa kila mbuzi."
pub const utalipa = "Utalipa KSh 500 kwa kila mbuzi."
pub const whole_herd = "Herders took this to mean the whole herd."
pub const in_somali = "Waxaad bixisaa KSh 500 ri kasta."

// A next wording for "Premium".
pub fn goat_wording(explanation: Text = at_650) -> Wording {
  Wording { explanation, required_words: ["goat"] }
}

// Gives the Swahili team and the Somali one, each with a rendering of "Premium" in use.
pub fn premium_teams() -> (Team, Team) {
  swahili =
    Team().on_phrase(Details { term: "Premium", explanation: at_500, required_words: ["goat"] })
  somali = swahili.in_language("Somali")
  for (team, text) in [(copy swahili, unalipa), (copy somali, in_somali)] {
    team.translate(text)
    team.turn_back(at_500)
    team.approve()
  }

  (swahili, somali)
}

// The same teams, once the next wording is started and Swahili is ready.
pub fn swahili_is_ready() -> (Team, Team) {
  (swahili, somali) = premium_teams()
  swahili.start_next(goat_wording())
  swahili.translate(unalipa_650)
  swahili.turn_back("For each goat you pay 650 shillings.")
  expect swahili.review().case.compared?.flag_count == 0
  swahili.approve()
  (swahili, somali)
}

pub fn public_gets_500(swahili: Team, somali: Team) -> Bool {
  swahili.public_gets(unalipa, at_500) and somali.public_gets(in_somali, at_500)
}
