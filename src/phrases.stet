// Writing, editing and retiring phrases, which is the editors' work.
import calls { Edit }
import unicode
import server/backend { Staff, Tx, User }
import server/private_rows
import server/private_rows { Private }
import server/store
import ../share/spaces
import ../share/stages { Status }
import ../share/topics { Topic }
import ./access
import ./comparison
import ./english/twins
import ./english/word_search
import ./languages
import ./marking { Piece }
import ./phrase { Explanation, Guidance, Original, Phrase, RequiredWords, Term }
import ./progress
import ./rendering { Cause }
import ./rules
import ./state { State }

// What an editor writes on a phrase's form: its term and topic, and the wording in use.
pub data Details {
  term: Term,
  topic: Topic = :cover,
  explanation: Explanation,
  required_words: RequiredWords = [],
  guidance: Guidance = "",
}

fn Details.original(self) -> Original {
  Original { explanation: @explanation, required_words: @required_words, guidance: @guidance }
}

pub data LanguageStage { language: languages.Language, status: Status }

// `marked` is the explanation, with a mark on all that has to come back.
pub data ShownPhrase {
  details: Details,
  marked: List<Piece>,
  is_retired: Bool,
  has_next: Bool,
  stages: List<LanguageStage>,
}

// The proofs of `State.rules` have to be told which explanation each change has saved.
pub spec fn explanation_in(saved: store.Table<Text, Private<Original>>, id: Text) -> Text? {
  saved.row(id)?.read(private_rows.read_as(id))?.explanation
}

fn details(db: State, user: User, id: Str) -> Details {
  Phrase { term, topic, .. } = access.phrase(db, id)
  Original { explanation, required_words, guidance } = access.original(db, user, id)
  Details { term, topic, explanation, required_words, guidance }
}

export query one(user: User, db: State, id: Text) -> ShownPhrase {
  claim before access.visible_original() { access.is_writer(user) }

  access.permit(user, :editing)
  written = details(db, user, id)
  ShownPhrase {
    marked: comparison.marked(written.explanation, written.required_words),
    details: written,
    is_retired: access.phrase(db, id).is_retired,
    has_next: progress.has_next(db, id),
    stages: languages.all(db)
      .map(language => LanguageStage { language, status: progress.status(db, id, language.id) }),
  }
}

export mutation add(staff: Staff, edit db: State, edit tx: Tx, written: Details) -> Text {
  claim before access.visible_original() { access.is_writer(User.of_staff(staff)) }

  user = User.of_staff(staff)
  access.permit(user, :editing)
  id = tx.new_id()
  check_details(db, id, written)
  check_has_no_twin(db, user, id, written.explanation)
  db.phrases.insert(id, Phrase { term: written.term, topic: written.topic })
  db.originals.insert(id, Private(id, written.original()))
  id
}

export mutation update(
  user: User,
  edit db: State,
  edit tx: Tx,
  id: Text,
  change: Edit<Details>,
) -> Details {
  claim before access.visible_original() { access.is_writer(user) }

  // A twin that's already saved can still have its other fields changed.
  claim before check_has_no_twin(_, _, _, explanation) {
    access.visible_original(old db, user, id)?.explanation != explanation
  }

  // While there's a next wording, the explanation in use stays.
  claim if succeeds and (old db.phrases).row(id)?.next_edition is not none {
    access.visible_original(db, user, id)?.explanation
      == access.visible_original(old db, user, id)?.explanation
  }

  access.permit(user, :editing)
  saved = details(db, user, id)
  var written = change.over(saved)
  if spaces.is_same_inside(written.explanation, saved.explanation) {
    written.explanation = saved.explanation
  }

  check_details(db, id, written)
  var phrase = Phrase { ..access.phrase(db, id), term: written.term, topic: written.topic }
  if written.explanation != saved.explanation {
    if phrase.next_edition is not none {
      fail calls.invalid(
        "The explanation in use can't be changed while there's a next wording.",
        field: "explanation",
      )
    }

    check_has_no_twin(db, user, id, written.explanation)
    prove not spaces.is_same_inside(saved.explanation, written.explanation)
    end_edition(edit db, tx, id, phrase.edition, :outdated)
    phrase.edition = phrase.unused_edition()
  }

  db.phrases.put(id, phrase)
  db.originals.put(id, Private(id, written.original()))
  prove explanation_in(old db.originals, id) == saved.explanation
  prove explanation_in(db.originals, id) == written.explanation
  written
}

// Ends every rendering of that edition.
pub fn end_edition(edit db: State, tx: Tx, phrase_id: Text, edition: Int, cause: Cause) {
  claim db.renderings.count_by(it => it.current, (phrase_id, edition)) == 0

  end_renderings(edit db, tx, phrase_id, edition, cause)

  // The proof of `State.rules` can't tell that the loop has reached them all.
  if db.renderings.count_by(it => it.current, (phrase_id, edition)) != 0 {
    panic("a rendering is still current")
  }
}

pub fn end_renderings(
  edit db: State,
  tx: Tx,
  phrase_id: Text,
  edition: Int,
  cause: Cause,
  spares_approved: Bool = false,
) {
  for id in db.renderings.all_with_key(it => it.current, (phrase_id, edition)).keys() {
    invariant every key: Text {
      was = (old db.renderings).row(key)
      now = db.renderings.row(key)
      identical(now, was)
        or (was is some(row)
          and row.is_current()
          and row.phrase_id == phrase_id
          and row.edition == edition
          and not (spares_approved and row.is_approved())
          and identical(now, some(row.ended(cause, tx))))
    }

    if db.renderings.get(id) is some(row)
        and row.is_current()
        and not (spares_approved and row.is_approved()) {
      db.renderings.put(id, row.ended(cause, tx))
    }
  }
}

// A retired phrase leaves the phrasebook and everyone's work, and keeps its history.
export mutation set_retired(_: Staff, edit db: State, id: Text, is_retired: Bool) {
  db.phrases.put(id, Phrase { ..access.phrase(db, id), is_retired })
}

fn check_details(db: State, id: Str, written: Details) {
  for row in db.phrases.all() {
    if row.key() != id and unicode.name_key(row.value().term) == unicode.name_key(written.term) {
      fail calls.invalid("There's already a phrase for that term.", field: "term")
    }
  }

  check_required_words(written.original())
}

pub fn check_required_words(written: Original) {
  for word in written.required_words {
    if word_search.find(written.explanation, word).is_empty() {
      fail calls.invalid("“{word}” is required, but it isn't in the explanation.")
    }
  }
}

// A twin's English could be public while this phrase is being checked. A retired one may come back.
pub fn check_has_no_twin(db: State, user: User, id: Text, explanation: Str) {
  check_none_uses(db, user, id, explanation)
  check_none_prepares(db, user, id, explanation)
}

fn check_none_uses(db: State, user: User, id: Text, explanation: Str) {
  claim if succeeds { rules.is_alone_in(db.originals, id, explanation) }

  for other_id in db.originals.all().keys() {
    if other_id == id { continue }
    if twins.is_same_text(explanation, access.original(db, user, other_id).explanation) {
      term = access.phrase(db, other_id).term
      fail calls.invalid("The phrase “{term}” already has that explanation.", field: "explanation")
    }
  }
}

fn check_none_prepares(db: State, user: User, id: Text, explanation: Str) {
  claim if succeeds { rules.is_alone_in(db.next_originals, id, explanation) }

  for other_id in db.next_originals.all().keys() {
    if other_id == id { continue }
    next = access.visible_next(db, user, other_id) else panic("an editor can read a next wording")
    if twins.is_same_text(explanation, next.explanation) {
      term = access.phrase(db, other_id).term
      fail calls.invalid(
        "The phrase “{term}” already has that as its next wording.",
        field: "explanation",
      )
    }
  }
}
