// The phrase that the tests of revisions and next wordings begin with.
import server/scenarios { TestClient, anonymous }
import ./phrasebook { English }
import ./phrases { Details }
import ./team { Team }
import ./translating { Assignment }

pub const at_500 = "You pay KSh 500 for each goat."
pub const unalipa = "Unalipa KSh 500 kwa kila mbuzi."
pub const utalipa = "Utalipa KSh 500 kwa kila mbuzi."
pub const in_somali = "Waxaad bixisaa KSh 500 ri kasta."

// Gives the Swahili team and the Somali one, each with a rendering of "Premium" in use.
pub fn premium_teams() -> (Team, Team) {
  swahili =
    Team().on_phrase(Details { term: "Premium", explanation: at_500, required_words: ["goat"] })
  somali = swahili.in_language("Somali")
  for (team, text) in [(copy swahili, unalipa), (copy somali, in_somali)] {
    team.translate(text)
    team.turn_back(at_500)
    team.approve()
  }

  (swahili, somali)
}

// Each entry in the team's language, with its English.
pub fn book(team: Team, reader: TestClient) -> List<(Text, English)> {
  reader.send(Server.phrasebook.read(team.language_id)).entries.map(it => (it.text, it.english))
}

// Whether the public gets just this entry in the team's language. Its English is hidden if none is
// given.
pub fn public_gets(team: Team, text: Text, english: Text? = none) -> Bool {
  shown: English = if english is some(words) { :shown(words) } else { :hidden }
  book(team, anonymous()) == [(text, shown)]
}

pub fn has_no_entry(team: Team) -> Bool { book(team, anonymous()).is_empty() }

// The translator's line for the phrase.
pub fn assignment(team: Team) -> Assignment {
  listed = team.tito.send(Server.translating.assignments())
  listed.first_where(it => it.phrase_id == team.phrase_id) else panic("it isn't listed")
}
