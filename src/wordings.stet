// What saving a wording takes, whether it's the one in use or the next.
import calls
import server/backend { Tx, User }
import server/private_rows
import server/private_rows { Private }
import server/store
import ../share/spaces
import ./access
import ./english/twins
import ./english/word_search
import ./phrase { Explanation, Original }
import ./rendering { Cause }
import ./rules
import ./state { State }

// The proofs of `State.rules` have to be told which explanation each change has saved.
pub spec fn explanation_in(saved: store.Table<Text, Private<Original>>, id: Text) -> Text? {
  saved.row(id)?.read(private_rows.read_as(id))?.explanation
}

// A stray space at either end is no change, so the saved explanation then stays as it is.
pub fn explanation_to_save(typed: Explanation, saved: Explanation) -> Explanation {
  if spaces.is_same_inside(typed, saved) { saved } else { typed }
}

pub fn check_required_words(written: Original) {
  for word in written.required_words {
    if word_search.find(written.explanation, word).is_empty() {
      fail calls.invalid("“{word}” is required, but it isn't in the explanation.")
    }
  }
}

// A twin's English could be public while this phrase is being checked. A retired one may come back.
pub fn check_has_no_twin(db: State, user: User, id: Text, explanation: Str) {
  check_has_no_twin_in(:in_use, db, user, id, explanation)
  check_has_no_twin_in(:next, db, user, id, explanation)
}

// Which of a phrase's two wordings, and how an editor is told of a twin there.
table Slot | refusal: Str {
  in_use   | "already has that explanation"
  next     | "already has that as its next wording"
}

fn Slot.rows(self, db: State) -> read store.Table<Text, Private<Original>> {
  if self is :in_use { db.originals } else { db.next_originals }
}

fn Slot.read(self, db: State, user: User, id: Text) -> Original {
  claim if succeeds { @rows(db).row(id)?.read(private_rows.read_as(id)) == result }

  if self is :in_use { return access.original(db, user, id) }
  access.visible_next(db, user, id) else panic("an editor can read a next wording")
}

fn check_has_no_twin_in(slot: Slot, db: State, user: User, id: Text, explanation: Str) {
  claim if succeeds { rules.is_alone_in(slot.rows(db), id, explanation) }

  ids = slot.rows(db).all().keys()
  prove every other_id: Text { slot.rows(db).row(other_id) is none or ids.has(other_id) }
  for other_id in ids {
    if other_id == id { continue }
    if twins.is_same_text(explanation, slot.read(db, user, other_id).explanation) {
      term = access.phrase(db, other_id).term
      fail calls.invalid("The phrase “{term}” {slot.refusal}.", field: "explanation")
    }
  }
}

// Ends every rendering of that edition, and changes no other.
pub fn end_edition(edit db: State, tx: Tx, phrase_id: Text, edition: Int, cause: Cause) {
  claim db.renderings.count_by(it => it.current, (phrase_id, edition)) == 0
  claim every key: Text {
    was = (old db.renderings).row(key)
    now = db.renderings.row(key)
    identical(now, was)
      or (was is some(row)
        and row.is_current()
        and row.phrase_id == phrase_id
        and row.edition == edition
        and identical(now, some(row.ended(cause, tx))))
  }

  ids = db.renderings.all_with_key(it => it.current, (phrase_id, edition)).keys()
  end_each(edit db, tx, ids, cause)

  // The proof of `State.rules` can't tell that the loop has reached them all.
  if db.renderings.count_by(it => it.current, (phrase_id, edition)) != 0 {
    panic("a rendering is still current")
  }
}

// Ends that edition's renderings that are with the checkers or the editors.
pub fn set_aside_pending(edit db: State, tx: Tx, phrase_id: Text, edition: Int) {
  current = db.renderings.all_with_key(it => it.current, (phrase_id, edition)).keys()
  pending = current.filter(id => db.renderings.get(id) is some(row) and row.is_pending())
  end_each(edit db, tx, pending, :set_aside)
}

fn end_each(edit db: State, tx: Tx, ids: [Text], cause: Cause) {
  for id in ids {
    invariant every key: Text {
      was = (old db.renderings).row(key)
      now = db.renderings.row(key)
      identical(now, was)
        or (ids.has(key)
          and was is some(row)
          and row.is_current()
          and identical(now, some(row.ended(cause, tx))))
    }

    if db.renderings.get(id) is some(row) and row.is_current() {
      db.renderings.put(id, row.ended(cause, tx))
    }
  }
}
