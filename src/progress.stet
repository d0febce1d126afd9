// Where a phrase stands in one language, and how it got there.
import server/backend { User }
import ../share/stages { Stage, Status }
import ./access
import ./account
import ./comparison
import ./comparison { Comparison }
import ./phrase { Move, Original }
import ./rendering { Rendering, Signature }
import ./state { State }

// Returns the rendering that's in the phrasebook, or would be if its phrase weren't retired.
pub fn in_use(db: State, phrase_id: Text, language_id: Text) -> (Text, Rendering)? {
  edition = try db.phrases.get(phrase_id)?.edition
  db.renderings.find(it => it.approved_version, (phrase_id, language_id, edition))
}

// Returns the approved rendering of the next wording.
pub fn ready(db: State, phrase_id: Text, language_id: Text) -> (Text, Rendering)? {
  edition = try db.phrases.get(phrase_id)?.next_edition
  db.renderings.find(it => it.approved_version, (phrase_id, language_id, edition))
}

// Returns the rendering that's with the checkers or the editors, or is ready.
pub fn in_the_works(db: State, phrase_id: Text, language_id: Text) -> (Text, Rendering)? {
  pending = db.renderings.find(it => it.pending_version, (phrase_id, language_id))
  if pending is none { ready(db, phrase_id, language_id) } else { pending }
}

// Returns the rendering that the work is about, with its id. That's the one in the works, or else
// the one in use, or else the one that ended last.
pub fn in_hand(db: State, phrase_id: Text, language_id: Text) -> (Text, Rendering)? {
  newest = db.renderings.all_with_key(it => it.versions, (phrase_id, language_id)).reversed()
  (id, last) = try newest.limit(1).to_list().first()
  if last.is_current() or not is_settled(db, phrase_id, id) { return (id, last) }
  if in_use(db, phrase_id, language_id) is some(used) { return used }

  // A dropped wording's rendering is of use only if there's no other.
  edition = try db.phrases.get(phrase_id)?.edition
  versions(db, phrase_id, language_id)
    .sorted_by(((_, row)) => (row.edition == edition, row.ending?.signed.at else row.signed.at))
    .last()
}

// Whether a rendering that has ended needs no other in its place. A translator has then kept the
// words in use, or a next wording has been dropped since it was sent.
fn is_settled(db: State, phrase_id: Text, id: Text) -> Bool {
  since = db.milestones.all().under(phrase_id).after((phrase_id, id))
  db.kept.has(id) or since.values().any(it => it.move is :dropped)
}

// Oldest first, with their ids.
fn versions(db: State, phrase_id: Text, language_id: Text) -> List<(Text, Rendering)> {
  db.renderings.all_with_key(it => it.versions, (phrase_id, language_id)).to_list()
}

pub fn status(db: State, phrase_id: Text, language_id: Text) -> Status {
  Status {
    is_in_use: in_use(db, phrase_id, language_id) is not none,
    stage: stage(db, phrase_id, language_id),
  }
}

pub fn stage(db: State, phrase_id: Text, language_id: Text) -> Stage {
  (_, row) = in_hand(db, phrase_id, language_id) else return :untranslated
  if access.is_in_use(db, row) and has_next(db, phrase_id) {
    :next_wanted
  } else {
    stage_of(db, row)
  }
}

pub fn stage_of(db: State, row: Rendering) -> Stage {
  if row.has_open_check() { return :in_check }
  if row.awaits_review() { return :in_review }
  if access.is_in_use(db, row) { return :approved }
  if row.is_approved() { return :ready }
  if row.return_note() is not none
      and db.phrases.get(row.phrase_id)?.wanted_edition() == row.edition {
    return :returned
  }

  if has_next(db, row.phrase_id) { :next_wanted } else { :outdated }
}

pub fn has_next(db: State, phrase_id: Text) -> Bool {
  db.phrases.get(phrase_id)?.next_edition is not none
}

// The wording that it renders, if the phrase still has that and the user may read it.
fn source(db: State, user: User, row: Rendering) -> Original? {
  phrase = try db.phrases.get(row.phrase_id)
  if row.edition == phrase.edition { return access.visible_original(db, user, row.phrase_id) }
  if row.edition == phrase.next_edition {
    access.visible_next(db, user, row.phrase_id)
  } else {
    none
  }
}

// This is none if there's no check yet, if either text is hidden from the user, or if the original
// has been reworded since.
pub fn compared(db: State, user: User, row: Rendering) -> Comparison? {
  spec rendered = if db.phrases.row(row.phrase_id)?.edition == row.edition {
    access.visible_original(db, user, row.phrase_id)
  } else if db.phrases.row(row.phrase_id)?.next_edition == row.edition {
    access.visible_next(db, user, row.phrase_id)
  } else {
    none
  }

  // It's this rendering's check that's compared, with the wording that it renders.
  claim if rendered is some(there) and access.back_translation(user, row) is some(and_back) {
    result == comparison.compare(there.explanation, there.required_words, and_back.english)
  } else {
    result is none
  }

  // A checker gets no comparison with a wording that isn't in use.
  claim if result is not none and not access.is_writer(user) {
    db.phrases.row(row.phrase_id)?.edition == row.edition
  }

  original = try source(db, user, row)
  back = try access.back_translation(user, row)
  comparison.compare(original.explanation, original.required_words, back.english)
}

pub type Deed =
  | translated
  | checked
  | remarked
  | approved
  | returned
  | withdrew
  | kept
  | reworded
  | started_next
  | changed_next
  | dropped_next
  | used_next

// `words` is what they wrote, if anything.
pub data Event { deed: Deed, name: Text, at: Moment, words: Text }

// The returns that the translators have still to answer: that of the rendering in hand, and that of
// the one that was in use when it was sent.
pub fn open_returns(db: State, phrase_id: Text, language_id: Text) -> List<Event> {
  (id, row) = in_hand(db, phrase_id, language_id) else return []
  if access.is_in_use(db, row) { return [] }
  versions(db, phrase_id, language_id).filter_map(((other_id, other)) => {
    signed = try other.ending?.signed
    note = try other.return_note()
    if other_id == id { return Event(db, :returned, signed, note) }
    was_in_use = other.approval is not none and db.phrases.get(phrase_id)?.edition == other.edition
    if was_in_use and signed.at > row.signed.at { Event(db, :withdrew, signed, note) } else { none }
  })
}

// Gives the newest first.
pub fn history(db: State, user: User, phrase_id: Text, language_id: Text) -> List<Event> {
  sent = versions(db, phrase_id, language_id)
  var found = milestones(db, phrase_id)
  for index, (id, row) in sent {
    found.append(events(db, user, row, sent.get(index + 1).map(later => later.1.signed.at)))
    if db.kept.get(id) is some(signed) { found.push(Event(db, :kept, signed, "")) }
  }

  found.sort_by(event => event.at)

  // One change to the explanation can end two renderings.
  var listed = List<Event>()
  for event in reverse found {
    if event.deed is not :reworded or listed.last() != event { listed.push(event) }
  }

  listed
}

// What editors have done about the phrase's next wordings, oldest first.
pub fn milestones(db: State, phrase_id: Text) -> List<Event> {
  db.milestones.all()
    .under(phrase_id)
    .values()
    .map(it => Event(db, deed_of(it.move), it.signed, ""))
}

table deed_of(move: Move) -> Deed {
  :started      => :started_next
  :changed      => :changed_next
  :dropped      => :dropped_next
  :put_into_use => :used_next
}

// `followed_at` is when the next rendering was sent.
fn events(db: State, user: User, row: Rendering, followed_at: Moment?) -> List<Event> {
  var found: List<Event> = [Event(db, :translated, row.signed, row.text)]
  if row.check is some(check) and access.back_translation(user, row) is some(back) {
    found.push(Event(db, :checked, check.signed, back.english))
    if not back.remark.is_blank() { found.push(Event(db, :remarked, check.signed, back.remark)) }
  }

  if row.approval is some(approval) {
    found.push(Event(db, :approved, approval.signed, approval.reason))
  }

  ending = row.ending else return found

  // It stayed in use while the later one was in the works.
  is_overtaken = followed_at is some(at) and at < ending.signed.at
  match ending.cause {
    :returned(note) =>
      found.push(Event(db, if is_overtaken { :withdrew } else { :returned }, ending.signed, note))
    :outdated => found.push(Event(db, :reworded, ending.signed, ""))
    :replaced | :set_aside => {}
  }

  found
}

fn Event.new(db: State, deed: Deed, signed: Signature, words: Str) -> Event {
  Event { deed, name: account.name_of(db, signed.user_id), at: signed.at, words }
}
