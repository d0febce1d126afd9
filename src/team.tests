// The people and the phrase that most scenes begin with.
import calls
import server/scenarios { TestClient }
import ../share/stages { Stage }
import ./account { signed_in }
import ./languages
import ./people { invited }
import ./phrases { Details }
import ./translating { Worksheet }

pub const explanation = "Your cover starts 30 days after you pay. Until then there is no payout."
pub const in_swahili = "Bima yako inaanza siku 30 baada ya kulipa. Kabla ya hapo hakuna fidia."

pub fn waiting_period() -> Details {
  Details {
    term: "Waiting period",
    explanation,
    required_words: ["cover", "no payout"],
    guidance: "Keep it short.",
  }
}

// Edna edits. Tito translates into Swahili, and Chege checks it.
pub data Team {
  admin: TestClient,
  edna: TestClient,
  tito: TestClient,
  chege: TestClient,
  swahili: Text,
  phrase_id: Text,
}

pub fn Team.new() -> Team {
  (edna, _) = invited("edna", :editor)
  swahili = edna.send(Server.languages.add("Swahili"))
  Team {
    admin: signed_in("admin"),
    tito: invited("tito", :translator, [swahili]).0,
    chege: invited("chege", :checker, [swahili]).0,
    phrase_id: edna.send(Server.phrases.add(waiting_period())),
    edna,
    swahili,
  }
}

pub fn Team.edit_phrase(self, change: fn(edit Details)) {
  saved = @edna.send(Server.phrases.one(@phrase_id)).details
  var edited = copy saved
  change(edit edited)
  _ = @edna.send(Server.phrases.update(@phrase_id, calls.Edit.of(saved, edited)))
}

pub fn Team.worksheet(self) -> Worksheet {
  @tito.send(Server.translating.worksheet(@phrase_id, @swahili))
}

pub fn Team.stage(self) -> Stage { @worksheet().basis.stage }

pub fn Team.translate(self, text: Str = in_swahili) {
  @tito.send(Server.translating.send(calls.Seen.of(@worksheet().basis), text))
}
