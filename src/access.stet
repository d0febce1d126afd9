// Who may see and do what. Queries and mutations get their rows from these functions, and don't
// test the user themselves.
import calls
import server/backend { User }
import server/private_rows
import ../share/roles { Role }
import ./english/copies
import ./phrase { Original, Phrase }
import ./rendering { BackTranslation, Rendering }
import ./state { LanguageName, State }

pub table Work | refusal: Str {
  editing      | "Only an editor can do that."
  translating  | "Only a translator can do that."
  checking     | "Only a checker can do that."
}

// No role includes a lower one, since whoever has read an original can't check it.
fn does(user: User, work: Work) -> Bool {
  match work {
    :editing => user.role >= Role.editor.rank()
    :translating => user.role == Role.translator.rank()
    :checking => user.role == Role.checker.rank()
  }
}

pub fn permit(user: User, work: Work) {
  if not does(user, work) { fail calls.forbidden(work.refusal) }
}

const not_their_language = "That isn't one of your languages."

pub fn speaks(db: State, user_id: Str, language_id: Str) -> Bool {
  db.spoken.get(user_id) is some(ids) and ids.has(language_id)
}

pub fn permit_in(db: State, user: User, work: Work, language_id: Str) {
  permit(user, work)
  if not speaks(db, user.id, language_id) { fail calls.forbidden(not_their_language) }
}

// The languages' names are public.
pub fn language_name(db: State, id: Str) -> LanguageName {
  db.languages.get(id) else fail calls.not_found("That language isn't in the phrasebook.")
}

pub fn phrase(db: State, id: Str) -> Phrase {
  db.phrases.get(id) else fail calls.not_found("There's no such phrase.")
}

pub fn active_phrase(db: State, id: Str) -> Phrase {
  found = phrase(db, id)
  if found.is_retired { fail calls.not_found("An editor has retired that phrase.") }
  found
}

pub fn is_active(db: State, phrase_id: Str) -> Bool {
  db.phrases.get(phrase_id)?.is_retired == false
}

// Whether it's in the phrasebook, or would be if its phrase weren't retired.
pub fn is_in_use(db: State, row: Rendering) -> Bool {
  row.is_approved() and db.phrases.get(row.phrase_id)?.edition == row.edition
}

pub fn rendering(db: State, id: Str) -> Rendering {
  db.renderings.get(id) else fail calls.not_found("There's no such rendering.")
}

// ## Checks

// Returns why this checker can't check the rendering, or none if they can.
pub fn check_refusal(db: State, checker_id: Text, row: Rendering) -> Text? {
  if row.ending is not none or not is_active(db, row.phrase_id) {
    return "This rendering has been changed or withdrawn, so it no longer needs a check."
  }

  if row.check is not none { return "This check has already been finished." }
  if not speaks(db, checker_id, row.language_id) { return not_their_language }
  if row.signed.user_id == checker_id or db.sightings.has((checker_id, row.phrase_id)) {
    return "You may have seen this phrase's original, so someone else has to check it."
  }

  none
}

// The checks that this checker could do now, oldest first.
pub fn checks_for(db: State, checker_id: Text) -> List<(Text, Rendering)> {
  open = db.renderings.all_by(it => it.open_checks).to_list()
  open
    .filter(((_, row)) => check_refusal(db, checker_id, row) is none)
    .sorted_by(((_, row)) => row.signed.at)
}

// A checker may read the renderings in their languages, and any that they've checked.
pub fn rendering_for_checker(db: State, user: User, id: Str) -> Rendering {
  permit(user, :checking)
  row = rendering(db, id)
  if row.check?.signed.user_id != user.id { permit_in(db, user, :checking, row.language_id) }
  row
}

pub fn open_check(db: State, user: User, id: Str) -> Rendering {
  row = rendering_for_checker(db, user, id)
  if check_refusal(db, user.id, row) is some(reason) { fail calls.forbidden(reason) }
  row
}

// ## Approvals

// Returns why this editor can't approve the rendering, or none if they can.
pub fn approval_refusal(editor: User, row: Rendering) -> Text? {
  check = row.check else return "This can't be approved until it's been checked."
  if row.approval is not none { return "This has already been approved." }
  if row.signed.user_id == editor.id or check.signed.user_id == editor.id {
    return "You translated or checked this, so another editor has to approve it."
  }

  none
}

// ## The phrasebook

// A checker doesn't find a phrase that's waiting for them in any language, since they may know that
// one too.
pub fn withheld_phrases(db: State, user: User?) -> Set<Text> {
  waiting = if user is some(member) and does(member, :checking) {
    checks_for(db, member.id)
  } else {
    []
  }

  Set.of(waiting.map(((_, row)) => row.phrase_id))
}

// The renderings that this reader finds in the phrasebook, with their ids.
pub fn phrasebook(db: State, user: User?) -> List<(Text, Rendering)> {
  claim every listed in result {
    listed.1.check is not none and listed.1.approval is not none and listed.1.ending is none
  }

  claim every listed in result {
    identical(db.renderings.row(listed.0), some(listed.1))
      and db.phrases.row(listed.1.phrase_id)?.is_retired == false
      and db.phrases.row(listed.1.phrase_id)?.edition == listed.1.edition
  }

  // The public gets all of them.
  claim if user is none {
    every id: Text {
      if db.renderings.row(id) is some(row)
          and row.approval is not none
          and row.ending is none
          and db.phrases.row(row.phrase_id)?.is_retired == false
          and db.phrases.row(row.phrase_id)?.edition == row.edition {
        result.any(listed => listed.0 == id)
      }
    }
  }

  withheld = withheld_phrases(db, user)
  approved = db.renderings.all_by(it => it.approved).to_list()
  approved.filter(((_, row)) => {
    db.phrases.get(row.phrase_id) is some(its)
      and not its.is_retired
      and its.edition == row.edition
      and not withheld.has(row.phrase_id)
  })
}

// ## The two English texts

pub spec fn is_writer(user: User) -> Bool { user.role >= Role.translator.rank() }

pub spec fn is_being_checked(db: State, phrase_id: Text) -> Bool {
  any id: Text {
    db.renderings.row(id) is some(row)
      and row.phrase_id == phrase_id
      and row.check is none
      and row.ending is none
  }
}

// Who is to be shown an original. This is written from the rows, and shares nothing with the code.
pub spec fn is_shown_to(db: State, user: User?, phrase_id: Text) -> Bool {
  has_entry = any id: Text {
    db.renderings.row(id) is some(row)
      and row.phrase_id == phrase_id
      and row.edition == db.phrases.row(phrase_id)?.edition
      and row.approval is not none
      and row.ending is none
  }

  is_public = db.phrases.row(phrase_id)?.is_retired == false
    and has_entry
    and not is_being_checked(db, phrase_id)
  match user {
    none => is_public
    some(member) =>
      is_writer(member) or (is_public and db.sightings.row((member.id, phrase_id)) is not none)
  }
}

// This is the only way to the original in use. `user` is none for the public.
pub fn visible_original(db: State, user: User?, phrase_id: Text) -> Original? {
  spec is_outsider = user is none or (user is some(member) and not is_writer(member))

  // Checkers and the public get nothing while any rendering of the phrase is waiting for its check.
  claim if result is not none and is_outsider {
    every id: Text {
      if db.renderings.row(id) is some(row) and row.phrase_id == phrase_id {
        row.check is not none or row.ending is not none
      }
    }
  }

  // A checker is never shown one without a record of it, which bars them from checking it.
  claim if result is not none and is_outsider and user is some(checker) {
    db.sightings.row((checker.id, phrase_id)) is not none
  }

  // Whoever may see it gets that phrase's own original, and nobody else gets anything.
  claim if is_shown_to(db, user, phrase_id) and db.originals.row(phrase_id) is some(saved) {
    result == saved.read(private_rows.read_as(phrase_id))
  } else {
    result is none
  }

  if not may_read_original(db, user, phrase_id) { return none }
  stored = try db.originals.get(phrase_id)
  stored.read(private_rows.read_as(phrase_id))
}

fn may_read_original(db: State, user: User?, phrase_id: Text) -> Bool {
  member = user else return is_released(db, phrase_id)
  does(member, :editing)
    or does(member, :translating)
    or (is_released(db, phrase_id) and db.sightings.has((member.id, phrase_id)))
}

// Whether the phrase is in the phrasebook, with none of its checks open.
fn is_released(db: State, phrase_id: Text) -> Bool {
  db.phrases.get(phrase_id) is some(found)
    and not found.is_retired
    and db.renderings.count_by(it => it.approved, (phrase_id, found.edition)) > 0
    and db.renderings.count_by(it => it.open_checks, phrase_id) == 0
}

// A checker has to wait for the approval, or nobody might be left to check a rendering that's
// returned.
pub fn may_reveal(db: State, row: Rendering) -> Bool {
  row.is_approved() and is_released(db, row.phrase_id)
}

pub fn original(db: State, user: User, phrase_id: Str) -> Original {
  visible_original(db, user, phrase_id)
    else fail calls.forbidden("That original is hidden from you.")
}

// This is the only way to a next wording.
pub fn visible_next(db: State, user: User, phrase_id: Text) -> Original? {
  // Translators and editors get that phrase's own, and a checker never gets any.
  claim if is_writer(user) and db.next_originals.row(phrase_id) is some(saved) {
    result == saved.read(private_rows.read_as(phrase_id))
  } else {
    result is none
  }

  if not does(user, :editing) and not does(user, :translating) { return none }
  stored = try db.next_originals.get(phrase_id)
  stored.read(private_rows.read_as(phrase_id))
}

// The note on an entry that was withdrawn may say what the English means, or what a checker made of
// it. A checker could be asked to check that phrase later, so they never get it.
pub fn visible_note(db: State, user: User?, row: Rendering) -> Text? {
  spec quotes_next = db.next_originals.row(row.phrase_id) is some(saved)
    and if saved.read(private_rows.read_as(row.phrase_id)) is some(next) {
      row.return_note() is some(words) and copies.quotes(words, next.explanation)
    }

  spec is_shown = match user {
    some(member) => is_writer(member)
    none => not is_being_checked(db, row.phrase_id) and not quotes_next
  }

  // It gives the note itself or nothing, and so never a word of the next wording.
  claim if is_shown { result == row.return_note() } else { result is none }

  note = try row.return_note()
  if user is some(member) {
    return if does(member, :editing) or does(member, :translating) { note } else { none }
  }

  if db.renderings.count_by(it => it.open_checks, row.phrase_id) > 0 { return none }

  // A next wording may have been written since the note, or the note before notes were public.
  stored = db.next_originals.get(row.phrase_id) else return note
  next = try stored.read(private_rows.read_as(row.phrase_id))
  if copies.quotes(note, next.explanation) { none } else { note }
}

// This is the only way to a back-translation. A checker can read only their own.
pub fn back_translation(user: User, row: Rendering) -> BackTranslation? {
  claim if result is not none and user.role == Role.checker.rank() {
    row.check?.signed.user_id == user.id
  }

  // Its checker, translators and editors get just what was handed in.
  claim if row.check is some(done) and (is_writer(user) or done.signed.user_id == user.id) {
    result == done.back.read(private_rows.read_as(done.signed.user_id))
  }

  check = try row.check
  if does(user, :checking) and check.signed.user_id != user.id { return none }
  check.back.read(private_rows.read_as(check.signed.user_id))
}
