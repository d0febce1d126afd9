// What the tests of secrets and access have an outsider try.
import calls { Edit, Seen }
import server/scenarios { TestClient }
import ./next_wordings { Next, Switch }
import ./phrase { Wording }

// Each outsider guesses at a next wording, and mustn't be told whether they were right. two_worlds
// can't make up these calls by itself.
pub fn guess_at(phrase_id: Text, outsiders: [TestClient]) {
  next = Next { phrase_id, edition: 2, wording: guessed_wording() }
  for outsider in outsiders {
    _ = outsider.post_call(
      Server.next_wordings.change(phrase_id, Edit.of(next.wording, next.wording))
    )
    _ = outsider.post_call(Server.next_wordings.drop(Seen.of(next)))
    _ = outsider.post_call(Server.next_wordings.put_into_use(Seen.of(Switch { next, losing: [] })))
  }
}

pub fn guessed_wording() -> Wording {
  Wording { explanation: "Wait 30 days.", required_words: ["wait"] }
}
