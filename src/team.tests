// The people and the phrase that most scenes begin with, and each step that they can take.
import calls
import test_tabs { BrowserTab }
import time
import server/scenarios { TestClient, anonymous }
import ../share/stages { Stage }
import ./account { signed_in }
import ./checking
import ./languages
import ./next_wordings { Switch }
import ./notices { Reason }
import ./people { invited }
import ./phrase { Wording }
import ./phrasebook { English, Entry }
import ./phrases { Details }
import ./reviewing { Review }
import ./translating { Assignment, Worksheet }

pub const explanation = "Your cover starts 30 days after you pay. Until then there is no payout."
pub const in_swahili = "Bima yako inaanza siku 30 baada ya kulipa. Kabla ya hapo hakuna fidia."
pub const faithful = "Your cover begins thirty days after paying. Before that there is no payout."

pub fn waiting_period() -> Details {
  Details {
    term: "Waiting period",
    explanation,
    required_words: ["cover", "no payout"],
    guidance: "Keep it short.",
  }
}

// Edna edits. Tito translates into Swahili, and Chege checks it.
pub data Team {
  admin: TestClient,
  edna: TestClient,
  tito: TestClient,
  chege: TestClient,
  language_id: Text,
  phrase_id: Text,
}

// A `suffix` goes on each name and on the explanation, so that two teams can share a server.
pub fn Team.new(suffix: Str = "") -> Team {
  (edna, _) = invited("edna{suffix}", :editor)
  language_id = edna.send(Server.languages.add("Swahili{suffix}"))
  Team {
    admin: signed_in("admin"),
    tito: invited("tito{suffix}", :translator, [language_id]).0,
    chege: invited("chege{suffix}", :checker, [language_id]).0,
    phrase_id: edna.send(Server.phrases.add(Details {
      ..waiting_period(),
      term: "Waiting period{suffix}",
      explanation: "{explanation}{suffix}",
    })),
    edna,
    language_id,
  }
}

// The same people, at work on a new phrase.
pub fn Team.on_phrase(self, written: Details) -> Team {
  Team { ..self, phrase_id: @edna.send(Server.phrases.add(written)) }
}

// The same phrase, with a new language's own translator and checker.
pub fn Team.in_language(self, name: Str) -> Team {
  language_id = @edna.send(Server.languages.add(name))
  Team {
    ..self,
    tito: invited("tito-{name.lower_ascii()}", :translator, [language_id]).0,
    chege: invited("chege-{name.lower_ascii()}", :checker, [language_id]).0,
    language_id,
  }
}

// ## Writing

pub fn Team.edit_phrase(self, change: fn(edit Details)) {
  saved = @edna.send(Server.phrases.one(@phrase_id)).details
  var edited = copy saved
  change(edit edited)
  _ = @edna.send(Server.phrases.update(@phrase_id, calls.Edit.of(saved, edited)))
}

pub fn Team.set_retired(self, is_retired: Bool) {
  @edna.send(Server.phrases.set_retired(@phrase_id, is_retired))
}

// ## Translating and checking

// The translator's line for the phrase.
pub fn Team.assignment(self) -> Assignment {
  listed = @tito.send(Server.translating.assignments())
  listed.first_where(it => it.phrase_id == @phrase_id) else panic("it isn't listed")
}

pub fn Team.worksheet(self) -> Worksheet {
  @tito.send(Server.translating.worksheet(@phrase_id, @language_id))
}

pub fn Team.stage(self) -> Stage { @worksheet().basis.stage }

pub fn Team.translate(self, text: Str = in_swahili) {
  @tito.send(Server.translating.send(calls.Seen.of(@worksheet().basis), text))
}

pub fn Team.keep(self) {
  @tito.send(Server.translating.keep(calls.Seen.of(@worksheet().basis)))
}

// Returns their ids.
pub fn waiting_checks(checker: TestClient) -> List<Text> {
  checker.send(Server.checking.desk()).waiting.map(slip => slip.id)
}

// Chege checks the rendering that was sent last.
pub fn Team.turn_back(self, english: Str = faithful, remark: Str = "") {
  id = waiting_checks(@chege).last() else panic("no check is waiting")
  @chege.send(Server.checking.hand_in(id, english, remark, true))
}

// ## Reviewing

pub fn Team.review_address(self) -> Text { "/review/{@phrase_id}/{@language_id}" }

pub fn Team.open_review(self) -> BrowserTab { @edna.open_tab(@review_address()) }

pub fn Team.review(self) -> Review { @edna.send(Server.reviewing.one(@phrase_id, @language_id)) }

pub fn Team.approve(self) {
  @edna.send(Server.reviewing.approve(calls.Seen.of(@review().case), "Close enough."))
}

pub fn Team.send_back(self) {
  @edna.send(Server.reviewing.send_back(calls.Seen.of(@review().case), "Try again."))
}

pub fn Team.review_in_use(self) -> Review {
  @edna.send(Server.reviewing.in_use(@phrase_id, @language_id))
}

// Returns the rendering in use to the translators.
pub fn Team.withdraw(self, note: Text = "It misleads.") {
  @edna.send(Server.reviewing.send_back(calls.Seen.of(@review_in_use().case), note))
}

// Takes a rendering all the way into the phrasebook.
pub fn Team.publish(self, text: Str = in_swahili) {
  @translate(text)
  @turn_back()
  @approve()
}

// ## Next wordings

pub fn Team.start_next(self, written: Wording) {
  @edna.send(Server.next_wordings.start(@phrase_id, written))
}

pub fn Team.switch_shown(self) -> Switch {
  @edna.send(Server.next_wordings.one(@phrase_id)).switch else panic("it has no next wording")
}

pub fn Team.change_next(self, change: fn(edit Wording)) {
  saved = @switch_shown().next.wording
  var edited = copy saved
  change(edit edited)
  _ = @edna.send(Server.next_wordings.change(@phrase_id, calls.Edit.of(saved, edited)))
}

pub fn Team.drop_next(self) {
  @edna.send(Server.next_wordings.drop(calls.Seen.of(@switch_shown().next)))
}

pub fn Team.use_next(self) {
  @edna.send(Server.next_wordings.put_into_use(calls.Seen.of(@switch_shown())))
}

// ## The phrasebook in the team's language

pub fn Team.entries(self, reader: TestClient) -> List<Entry> {
  reader.send(Server.phrasebook.read(@language_id)).entries
}

pub fn Team.has_no_entry(self) -> Bool { @entries(anonymous()).is_empty() }

// Whether the public gets just this entry. Its English is hidden if none is given.
pub fn Team.public_gets(self, text: Text, english: Text? = none) -> Bool {
  shown: English = if english is some(words) { :shown(words) } else { :hidden }
  @entries(anonymous()).map(it => (it.text, it.english)) == [(text, shown)]
}

// Each notice's term, the day of March 2027 that its entry left, and its reason.
pub fn Team.notices(self, reader: TestClient) -> List<(Text, Int, Reason)> {
  found = reader.send(Server.phrasebook.read(@language_id)).notices
  found.map(it => (it.term, Int(time.date(it.left_at).day), it.reason))
}
