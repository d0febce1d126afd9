// Where a phrase stands in one language, and how it got there.
import server/backend { User }
import ../share/stages { Stage }
import ./access
import ./account
import ./comparison
import ./comparison { Comparison }
import ./rendering { Rendering, Signature }
import ./state { State }

// Returns the rendering that's in the phrasebook, or would be if its phrase weren't retired.
pub fn in_use(db: State, phrase_id: Text, language_id: Text) -> (Text, Rendering)? {
  db.renderings.find(it => it.approved_version, (phrase_id, language_id))
}

// Returns the last rendering that was sent, with its id.
pub fn latest(db: State, phrase_id: Text, language_id: Text) -> (Text, Rendering)? {
  versions = db.renderings.all_with_key(it => it.versions, (phrase_id, language_id))
  versions.reversed().limit(1).to_list().first()
}

pub fn stage(db: State, phrase_id: Text, language_id: Text) -> Stage {
  (_, last) = latest(db, phrase_id, language_id) else return :untranslated
  stage_of(db, last)
}

pub fn stage_of(db: State, row: Rendering) -> Stage {
  if row.has_open_check() { return :in_check }
  if row.awaits_review() { return :in_review }
  if row.is_approved() { return :approved }
  if is_outdated(db, row) { :outdated } else { :returned }
}

pub fn is_outdated(db: State, row: Rendering) -> Bool {
  db.phrases.get(row.phrase_id)?.edition != row.edition
}

// This is none if there's no check yet, if either text is hidden from the user, or if the original
// has been reworded since.
pub fn compared(db: State, user: User, row: Rendering) -> Comparison? {
  // It's this rendering's check that's compared, with its own phrase's original and required words.
  claim if db.phrases.row(row.phrase_id)?.edition == row.edition
      and access.visible_original(db, user, row.phrase_id) is some(there)
      and access.back_translation(user, row) is some(and_back) {
    result == comparison.compare(there.explanation, there.required_words, and_back.english)
  } else {
    result is none
  }

  if is_outdated(db, row) { return none }
  original = try access.visible_original(db, user, row.phrase_id)
  back = try access.back_translation(user, row)
  comparison.compare(original.explanation, original.required_words, back.english)
}

pub type Deed = translated | checked | remarked | approved | returned | withdrew | reworded

// `words` is what they wrote, if anything.
pub data Event { deed: Deed, name: Text, at: Moment, words: Text }

// Gives the newest first.
pub fn history(db: State, user: User, phrase_id: Text, language_id: Text) -> List<Event> {
  versions = db.renderings.all_with_key(it => it.versions, (phrase_id, language_id)).values()
  var found = List<Event>()
  for index, row in versions { found.append(events(db, user, row, versions.get(index + 1))) }
  found.sort_by(event => event.at)

  // One change to the explanation can end two renderings.
  var listed = List<Event>()
  for event in reverse found {
    if event.deed is not :reworded or listed.last() != event { listed.push(event) }
  }

  listed
}

// `later` is the rendering that was sent after it.
fn events(db: State, user: User, row: Rendering, later: Rendering?) -> List<Event> {
  var found: List<Event> = [Event(db, :translated, row.signed, row.text)]
  if row.check is some(check) and access.back_translation(user, row) is some(back) {
    found.push(Event(db, :checked, check.signed, back.english))
    if not back.remark.is_blank() { found.push(Event(db, :remarked, check.signed, back.remark)) }
  }

  if row.approval is some(approval) {
    found.push(Event(db, :approved, approval.signed, approval.reason))
  }

  ending = row.ending else return found

  // It stayed in use while the later one was in the works.
  is_overtaken = later is some(next) and next.signed.at < ending.signed.at
  match ending.cause {
    :returned(note) =>
      found.push(Event(db, if is_overtaken { :withdrew } else { :returned }, ending.signed, note))
    :outdated => found.push(Event(db, :reworded, ending.signed, ""))
    :replaced => {}
  }

  found
}

fn Event.new(db: State, deed: Deed, signed: Signature, words: Str) -> Event {
  Event { deed, name: account.name_of(db, signed.user_id), at: signed.at, words }
}
