// Compares a rendering's check with the wording that it renders, for someone who may read both.
import server/backend { User }
import ./access
import ./comparison
import ./comparison { Comparison }
import ./phrase { Original }
import ./rendering { Rendering }
import ./state { State }

// The wording that it renders, if the phrase still has that and the user may read it.
fn source(db: State, user: User, row: Rendering) -> Original? {
  phrase = try db.phrases.get(row.phrase_id)
  if row.edition == phrase.edition { return access.visible_original(db, user, row.phrase_id) }
  if row.edition == phrase.next_edition {
    access.visible_next(db, user, row.phrase_id)
  } else {
    none
  }
}

// This is none if there's no check yet, if either text is hidden from the user, or if the original
// has been reworded since.
pub fn compared(db: State, user: User, row: Rendering) -> Comparison? {
  spec rendered = if db.phrases.row(row.phrase_id)?.edition == row.edition {
    access.visible_original(db, user, row.phrase_id)
  } else if db.phrases.row(row.phrase_id)?.next_edition == row.edition {
    access.visible_next(db, user, row.phrase_id)
  } else {
    none
  }

  // It's this rendering's check that's compared, with the wording that it renders.
  claim if rendered is some(there) and access.back_translation(user, row) is some(and_back) {
    result == comparison.compare(there.explanation, there.required_words, and_back.english)
  } else {
    result is none
  }

  // A checker gets no comparison with a wording that isn't in use.
  claim if result is not none and not access.is_writer(user) {
    db.phrases.row(row.phrase_id)?.edition == row.edition
  }

  original = try source(db, user, row)
  back = try access.back_translation(user, row)
  comparison.compare(original.explanation, original.required_words, back.english)
}
