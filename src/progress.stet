// Where a phrase stands in one language.
import ../share/stages { Stage, Status }
import ./access
import ./rendering { Rendering }
import ./state { State }

// Returns the rendering that's in the phrasebook, or would be if its phrase weren't retired.
pub fn in_use(db: State, phrase_id: Text, language_id: Text) -> (Text, Rendering)? {
  edition = try db.phrases.get(phrase_id)?.edition
  db.renderings.find(it => it.approved_version, (phrase_id, language_id, edition))
}

// Returns the approved rendering of the next wording.
pub fn ready(db: State, phrase_id: Text, language_id: Text) -> (Text, Rendering)? {
  edition = try db.phrases.get(phrase_id)?.next_edition
  db.renderings.find(it => it.approved_version, (phrase_id, language_id, edition))
}

// Returns the rendering that's with the checkers or the editors, or is ready.
pub fn in_the_works(db: State, phrase_id: Text, language_id: Text) -> (Text, Rendering)? {
  pending = db.renderings.find(it => it.pending_version, (phrase_id, language_id))
  if pending is none { ready(db, phrase_id, language_id) } else { pending }
}

// Returns the rendering that the work is about, with its id. That's the one in the works, or else
// the one in use, or else the one that ended last.
pub fn in_hand(db: State, phrase_id: Text, language_id: Text) -> (Text, Rendering)? {
  newest = db.renderings.all_with_key(it => it.versions, (phrase_id, language_id)).reversed()
  (id, last) = try newest.limit(1).to_list().first()
  if last.is_current() or not is_settled(db, phrase_id, id) { return (id, last) }
  if in_use(db, phrase_id, language_id) is some(used) { return used }

  // A dropped wording's rendering is of use only if there's no other.
  edition = try db.phrases.get(phrase_id)?.edition
  versions(db, phrase_id, language_id)
    .sorted_by(((_, row)) => (row.edition == edition, row.ending?.signed.at else row.signed.at))
    .last()
}

// Whether a rendering that has ended needs no other in its place. A translator has then kept the
// words in use, or a next wording has been dropped since it was sent.
fn is_settled(db: State, phrase_id: Text, id: Text) -> Bool {
  since = db.milestones.all().under(phrase_id).after((phrase_id, id))
  db.kept.has(id) or since.values().any(it => it.move is :dropped)
}

// Oldest first, with their ids.
pub fn versions(db: State, phrase_id: Text, language_id: Text) -> List<(Text, Rendering)> {
  db.renderings.all_with_key(it => it.versions, (phrase_id, language_id)).to_list()
}

pub fn status(db: State, phrase_id: Text, language_id: Text) -> Status {
  Status {
    is_in_use: in_use(db, phrase_id, language_id) is not none,
    stage: stage(db, phrase_id, language_id),
  }
}

pub fn stage(db: State, phrase_id: Text, language_id: Text) -> Stage {
  (_, row) = in_hand(db, phrase_id, language_id) else return :untranslated
  if access.is_in_use(db, row) and has_next(db, phrase_id) {
    :next_wanted
  } else {
    stage_of(db, row)
  }
}

pub fn stage_of(db: State, row: Rendering) -> Stage {
  if row.has_open_check() { return :in_check }
  if row.awaits_review() { return :in_review }
  if access.is_in_use(db, row) { return :approved }
  if row.is_approved() { return :ready }
  if row.return_note() is not none
      and db.phrases.get(row.phrase_id)?.wanted_edition() == row.edition {
    return :returned
  }

  if has_next(db, row.phrase_id) { :next_wanted } else { :outdated }
}

pub fn has_next(db: State, phrase_id: Text) -> Bool {
  db.phrases.get(phrase_id)?.next_edition is not none
}
