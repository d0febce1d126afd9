// The phrase that the tests of revisions and next wordings begin with.
import calls { Edit, Seen }
import time
import server/scenarios { TestClient, anonymous }
import ./next_wordings { Next, Switch }
import ./notices { Reason }
import ./phrase { Wording }
import ./phrasebook { English }
import ./phrases { Details }
import ./team { Team }
import ./translating { Assignment }

pub const at_500 = "You pay KSh 500 for each goat."
pub const at_650 = "You pay KSh 650 for each goat."
pub const unalipa_650 = "Unalipa KSh 650 kwa kila mbuzi."
pub const unalipa = "Unalipa KSh 500 kwa kila mbuzi."
pub const utalipa = "Utalipa KSh 500 kwa kila mbuzi."
pub const whole_herd = "Herders took this to mean the whole herd."
pub const in_somali = "Waxaad bixisaa KSh 500 ri kasta."

// Gives the Swahili team and the Somali one, each with a rendering of "Premium" in use.
pub fn premium_teams() -> (Team, Team) {
  swahili =
    Team().on_phrase(Details { term: "Premium", explanation: at_500, required_words: ["goat"] })
  somali = swahili.in_language("Somali")
  for (team, text) in [(copy swahili, unalipa), (copy somali, in_somali)] {
    team.translate(text)
    team.turn_back(at_500)
    team.approve()
  }

  (swahili, somali)
}

// Each entry in the team's language, with its English.
pub fn book(team: Team, reader: TestClient) -> List<(Text, English)> {
  reader.send(Server.phrasebook.read(team.language_id)).entries.map(it => (it.text, it.english))
}

// Whether the public gets just this entry in the team's language. Its English is hidden if none is
// given.
pub fn public_gets(team: Team, text: Text, english: Text? = none) -> Bool {
  shown: English = if english is some(words) { :shown(words) } else { :hidden }
  book(team, anonymous()) == [(text, shown)]
}

pub fn has_no_entry(team: Team) -> Bool { book(team, anonymous()).is_empty() }

// Each notice in the team's language, with its term and the day of March 2027 that its entry left.
pub fn notices_for(team: Team, reader: TestClient) -> List<(Text, Int, Reason)> {
  found = reader.send(Server.phrasebook.read(team.language_id)).notices
  found.map(it => (it.term, Int(time.date(it.left_at).day), it.reason))
}

// The translator's line for the phrase.
pub fn assignment(team: Team) -> Assignment {
  listed = team.tito.send(Server.translating.assignments())
  listed.first_where(it => it.phrase_id == team.phrase_id) else panic("it isn't listed")
}

pub fn start_next(team: Team, explanation: Text = at_650) {
  team.edna.send(Server.next_wordings.start(team.phrase_id, Wording {
    explanation,
    required_words: ["goat"],
  }))
}

pub fn switch_shown(team: Team) -> Switch {
  team.edna.send(Server.next_wordings.one(team.phrase_id)).switch
    else panic("it has no next wording")
}

pub fn change_next(team: Team, change: fn(edit Wording)) {
  saved = switch_shown(team).next.wording
  var edited = copy saved
  change(edit edited)
  _ = team.edna.send(Server.next_wordings.change(team.phrase_id, Edit.of(saved, edited)))
}

pub fn drop_next(team: Team) {
  team.edna.send(Server.next_wordings.drop(Seen.of(switch_shown(team).next)))
}

pub fn use_next(team: Team) {
  team.edna.send(Server.next_wordings.put_into_use(Seen.of(switch_shown(team))))
}

// The same teams, once the next wording is started and Swahili is ready.
pub fn swahili_is_ready() -> (Team, Team) {
  (swahili, somali) = premium_teams()
  start_next(swahili)
  swahili.translate(unalipa_650)
  swahili.turn_back("For each goat you pay 650 shillings.")
  expect swahili.review().case.compared?.flag_count == 0
  swahili.approve()
  (swahili, somali)
}

pub fn public_gets_500(swahili: Team, somali: Team) -> Bool {
  public_gets(swahili, unalipa, at_500) and public_gets(somali, in_somali, at_500)
}

// Each outsider guesses at a next wording, and mustn't be told whether they were right. two_worlds
// can't make up these calls by itself.
pub fn guess_at(phrase_id: Text, outsiders: [TestClient]) {
  next = Next { phrase_id, edition: 2, wording: guessed_wording() }
  for outsider in outsiders {
    _ = outsider.post_call(
      Server.next_wordings.change(phrase_id, Edit.of(next.wording, next.wording))
    )
    _ = outsider.post_call(Server.next_wordings.drop(Seen.of(next)))
    _ = outsider.post_call(Server.next_wordings.put_into_use(Seen.of(Switch { next, losing: [] })))
  }
}

pub fn guessed_wording() -> Wording {
  Wording { explanation: "Wait 30 days.", required_words: ["wait"] }
}
