// Who may see and do what. Queries and mutations get their rows from these functions, and don't
// test the user themselves.
import calls
import server/backend { User }
import server/private_rows
import ../share/roles { Role }
import ./phrase { Original, Phrase }
import ./state { LanguageName, State }

pub table Work | refusal: Str {
  editing      | "Only an editor can do that."
  translating  | "Only a translator can do that."
  checking     | "Only a checker can do that."
}

// No role includes a lower one, since whoever has read an original can't check it.
fn does(user: User, work: Work) -> Bool {
  match work {
    :editing => user.role >= Role.editor.rank()
    :translating => user.role == Role.translator.rank()
    :checking => user.role == Role.checker.rank()
  }
}

pub fn permit(user: User, work: Work) {
  if not does(user, work) { fail calls.forbidden(work.refusal) }
}

// The languages' names are public.
pub fn language_name(db: State, id: Str) -> LanguageName {
  db.languages.get(id) else fail calls.not_found("That language isn't in the phrasebook.")
}

pub fn phrase(db: State, id: Str) -> Phrase {
  db.phrases.get(id) else fail calls.not_found("There's no such phrase.")
}

// ## Originals

// This is the only way to an original. `user` is none for the public.
pub fn visible_original(db: State, user: User?, phrase_id: Str) -> Original? {
  member = try user
  if not (does(member, :editing) or does(member, :translating)) { return none }
  stored = try db.originals.get(phrase_id)
  stored.read(private_rows.read_as(phrase_id))
}

pub fn original(db: State, user: User, phrase_id: Str) -> Original {
  visible_original(db, user, phrase_id)
    else fail calls.forbidden("That original is hidden from you.")
}
