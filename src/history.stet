// What people have done to a phrase, as its translators and editors are told of it.
import server/backend { User }
import ./access
import ./account
import ./past_use
import ./phrase { Move }
import ./progress
import ./rendering { Rendering, Signature }
import ./state { State }

pub type Deed =
  | translated
  | checked
  | remarked
  | approved
  | returned
  | withdrew
  | kept
  | reworded
  | started_next
  | changed_next
  | dropped_next
  | used_next

// `words` is what they wrote, if anything.
pub data Event { deed: Deed, name: Text, at: Moment, words: Text }

// The returns that the translators have still to answer: that of the rendering in hand, and that of
// the one that was in use when it was sent.
pub fn open_returns(db: State, phrase_id: Text, language_id: Text) -> List<Event> {
  (id, row) = progress.in_hand(db, phrase_id, language_id) else return []
  if access.is_in_use(db, row) { return [] }
  progress.versions(db, phrase_id, language_id).filter_map(((other_id, other)) => {
    signed = try other.ending?.signed
    note = try other.return_note()
    if other_id == id { return Event(db, :returned, signed, note) }
    if past_use.left_use_after(db, other, row.signed.at) {
      Event(db, :withdrew, signed, note)
    } else {
      none
    }
  })
}

// Gives the newest first.
pub fn of_language(db: State, user: User, phrase_id: Text, language_id: Text) -> List<Event> {
  sent = progress.versions(db, phrase_id, language_id)
  var found = milestones(db, phrase_id)
  for index, (id, row) in sent {
    found.append(events(db, user, row, sent.get(index + 1).map(later => later.1.signed.at)))
    if db.kept.get(id) is some(signed) { found.push(Event(db, :kept, signed, "")) }
  }

  found.sort_by(event => event.at)

  // One change to the explanation can end two renderings.
  var listed = List<Event>()
  for event in reverse found {
    if event.deed is not :reworded or listed.last() != event { listed.push(event) }
  }

  listed
}

// What editors have done about the phrase's next wordings, oldest first.
pub fn milestones(db: State, phrase_id: Text) -> List<Event> {
  db.milestones.all()
    .under(phrase_id)
    .values()
    .map(it => Event(db, deed_of(it.move), it.signed, ""))
}

table deed_of(move: Move) -> Deed {
  :started      => :started_next
  :changed      => :changed_next
  :dropped      => :dropped_next
  :put_into_use => :used_next
}

// `followed_at` is when the next rendering was sent.
fn events(db: State, user: User, row: Rendering, followed_at: Moment?) -> List<Event> {
  var found: List<Event> = [Event(db, :translated, row.signed, row.text)]
  if row.check is some(check) and access.back_translation(user, row) is some(back) {
    found.push(Event(db, :checked, check.signed, back.english))
    if not back.remark.is_blank() { found.push(Event(db, :remarked, check.signed, back.remark)) }
  }

  if row.approval is some(approval) {
    found.push(Event(db, :approved, approval.signed, approval.reason))
  }

  ending = row.ending else return found
  stayed_in_use = followed_at is some(at) and past_use.outlasted(row, at)
  match ending.cause {
    :returned(note) =>
      found.push(Event(db, if stayed_in_use { :withdrew } else { :returned }, ending.signed, note))
    :outdated => found.push(Event(db, :reworded, ending.signed, ""))
    :replaced | :set_aside => {}
  }

  found
}

fn Event.new(db: State, deed: Deed, signed: Signature, words: Str) -> Event {
  Event { deed, name: account.name_of(db, signed.user_id), at: signed.at, words }
}
