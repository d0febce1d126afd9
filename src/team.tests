// The people and the phrase that most scenes begin with.
import calls
import server/scenarios { TestClient }
import ../share/stages { Stage }
import ./account { signed_in }
import ./checking
import ./languages
import ./people { invited }
import ./phrases { Details }
import ./reviewing { Review }
import ./translating { Worksheet }

pub const explanation = "Your cover starts 30 days after you pay. Until then there is no payout."
pub const in_swahili = "Bima yako inaanza siku 30 baada ya kulipa. Kabla ya hapo hakuna fidia."
pub const faithful = "Your cover begins thirty days after paying. Before that there is no payout."

pub fn waiting_period() -> Details {
  Details {
    term: "Waiting period",
    explanation,
    required_words: ["cover", "no payout"],
    guidance: "Keep it short.",
  }
}

// Edna edits. Tito translates into Swahili, and Chege checks it.
pub data Team {
  admin: TestClient,
  edna: TestClient,
  tito: TestClient,
  chege: TestClient,
  language_id: Text,
  phrase_id: Text,
}

// A `suffix` goes on each name and on the explanation, so that two teams can share a server.
pub fn Team.new(suffix: Str = "") -> Team {
  (edna, _) = invited("edna{suffix}", :editor)
  language_id = edna.send(Server.languages.add("Swahili{suffix}"))
  Team {
    admin: signed_in("admin"),
    tito: invited("tito{suffix}", :translator, [language_id]).0,
    chege: invited("chege{suffix}", :checker, [language_id]).0,
    phrase_id: edna.send(Server.phrases.add(Details {
      ..waiting_period(),
      term: "Waiting period{suffix}",
      explanation: "{explanation}{suffix}",
    })),
    edna,
    language_id,
  }
}

// The same people, at work on a new phrase.
pub fn Team.on_phrase(self, written: Details) -> Team {
  Team { ..self, phrase_id: @edna.send(Server.phrases.add(written)) }
}

// The same phrase, with a new language's own translator and checker.
pub fn Team.in_language(self, name: Str) -> Team {
  language_id = @edna.send(Server.languages.add(name))
  Team {
    ..self,
    tito: invited("tito-{name.lower_ascii()}", :translator, [language_id]).0,
    chege: invited("chege-{name.lower_ascii()}", :checker, [language_id]).0,
    language_id,
  }
}

pub fn Team.edit_phrase(self, change: fn(edit Details)) {
  saved = @edna.send(Server.phrases.one(@phrase_id)).details
  var edited = copy saved
  change(edit edited)
  _ = @edna.send(Server.phrases.update(@phrase_id, calls.Edit.of(saved, edited)))
}

pub fn Team.worksheet(self) -> Worksheet {
  @tito.send(Server.translating.worksheet(@phrase_id, @language_id))
}

pub fn Team.stage(self) -> Stage { @worksheet().basis.stage }

pub fn Team.translate(self, text: Str = in_swahili) {
  @tito.send(Server.translating.send(calls.Seen.of(@worksheet().basis), text))
}

pub fn Team.keep(self) {
  @tito.send(Server.translating.keep(calls.Seen.of(@worksheet().basis)))
}

// Returns their ids.
pub fn waiting_checks(checker: TestClient) -> List<Text> {
  checker.send(Server.checking.desk()).waiting.map(slip => slip.id)
}

// Chege checks the rendering that was sent last.
pub fn Team.turn_back(self, english: Str = faithful, remark: Str = "") {
  id = waiting_checks(@chege).last() else panic("no check is waiting")
  @chege.send(Server.checking.hand_in(id, english, remark, true))
}

pub fn Team.review(self) -> Review { @edna.send(Server.reviewing.one(@phrase_id, @language_id)) }

pub fn Team.approve(self) {
  @edna.send(Server.reviewing.approve(calls.Seen.of(@review().case), "Close enough."))
}

pub fn Team.send_back(self) {
  @edna.send(Server.reviewing.send_back(calls.Seen.of(@review().case), "Try again."))
}

pub fn Team.review_in_use(self) -> Review {
  @edna.send(Server.reviewing.in_use(@phrase_id, @language_id))
}

// Returns the rendering in use to the translators.
pub fn Team.withdraw(self, note: Text = "It misleads.") {
  @edna.send(Server.reviewing.send_back(calls.Seen.of(@review_in_use().case), note))
}

// Takes a rendering all the way into the phrasebook.
pub fn Team.publish(self, text: Str = in_swahili) {
  @translate(text)
  @turn_back()
  @approve()
}
