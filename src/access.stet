// Who may see and do what. Queries and mutations get their rows from these functions, and don't
// test the user themselves.
import calls
import server/backend { User }
import server/private_rows
import ../share/roles { Role }
import ./phrase { Original, Phrase }
import ./rendering { BackTranslation, Rendering }
import ./state { LanguageName, State }

pub table Work | refusal: Str {
  editing      | "Only an editor can do that."
  translating  | "Only a translator can do that."
  checking     | "Only a checker can do that."
}

// No role includes a lower one, since whoever has read an original can't check it.
fn does(user: User, work: Work) -> Bool {
  match work {
    :editing => user.role >= Role.editor.rank()
    :translating => user.role == Role.translator.rank()
    :checking => user.role == Role.checker.rank()
  }
}

pub fn permit(user: User, work: Work) {
  if not does(user, work) { fail calls.forbidden(work.refusal) }
}

pub fn speaks(db: State, user_id: Str, language_id: Str) -> Bool {
  db.spoken.get(user_id) is some(ids) and ids.has(language_id)
}

pub fn permit_in(db: State, user: User, work: Work, language_id: Str) {
  permit(user, work)
  if not speaks(db, user.id, language_id) {
    fail calls.forbidden("That isn't one of your languages.")
  }
}

// The languages' names are public.
pub fn language_name(db: State, id: Str) -> LanguageName {
  db.languages.get(id) else fail calls.not_found("That language isn't in the phrasebook.")
}

pub fn phrase(db: State, id: Str) -> Phrase {
  db.phrases.get(id) else fail calls.not_found("There's no such phrase.")
}

pub fn active_phrase(db: State, id: Str) -> Phrase {
  found = phrase(db, id)
  if found.is_retired { fail calls.not_found("An editor has retired that phrase.") }
  found
}

// ## The two English texts

// This is the only way to an original. `user` is none for the public.
pub fn visible_original(db: State, user: User?, phrase_id: Str) -> Original? {
  member = try user
  if not (does(member, :editing) or does(member, :translating)) { return none }
  stored = try db.originals.get(phrase_id)
  stored.read(private_rows.read_as(phrase_id))
}

pub fn original(db: State, user: User, phrase_id: Str) -> Original {
  visible_original(db, user, phrase_id)
    else fail calls.forbidden("That original is hidden from you.")
}

// This is the only way to a back-translation. A checker can read only their own.
pub fn back_translation(user: User, row: Rendering) -> BackTranslation? {
  claim if result is not none and user.role == Role.checker.rank() {
    row.check?.signed.user_id == user.id
  }

  check = try row.check
  if does(user, :checking) and check.signed.user_id != user.id { return none }
  check.back.read(private_rows.read_as(check.signed.user_id))
}
