// A translator's work.
import calls { Seen }
import server/backend { Tx, User }
import ../share/spaces
import ../share/stages { Stage, Status }
import ./access
import ./comparison
import ./comparison { Comparison }
import ./english/copies
import ./history { Event }
import ./languages
import ./languages { Language }
import ./marking { Piece }
import ./phrase { Original }
import ./phrasebook
import ./progress
import ./rendering { Passage, Rendering, Signature }
import ./side_by_side
import ./state { State }

pub data Assignment {
  phrase_id: Text,
  term: Text,
  language: Language,
  status: Status,
  returns: List<Event>,
}

// Every phrase in each of the translator's languages, oldest first.
export query assignments(user: User, db: State) -> List<Assignment> {
  access.permit(user, :translating)
  spoken = languages.spoken_by(db, user.id)
  var found = List<Assignment>()
  for (phrase_id, phrase) in db.phrases.all().to_list() {
    if phrase.is_retired { continue }
    for language in spoken {
      status = progress.status(db, phrase_id, language.id)
      returns = if status.stage is :approved | :untranslated {
        []
      } else {
        history.open_returns(db, phrase_id, language.id)
      }

      found.push(Assignment { phrase_id, term: phrase.term, language, status, returns })
    }
  }

  found
}

// What a translator was working from. If any of it has changed, they have to look again before they
// send.
pub data Basis {
  phrase_id: Text,
  language_id: Text,
  edition: Int,
  last_text: Text,
  words_in_use: Text?,
  stage: Stage,
}

fn Basis.new(db: State, phrase_id: Text, language_id: Text) -> Basis {
  Basis {
    phrase_id,
    language_id,
    edition: access.active_phrase(db, phrase_id).wanted_edition(),
    last_text: progress.in_hand(db, phrase_id, language_id).map(((_, row)) => row.text) else "",
    words_in_use: progress.in_use(db, phrase_id, language_id).map(((_, row)) => row.text),
    stage: progress.stage(db, phrase_id, language_id),
  }
}

// The words in use can't stand for a next wording without a check.
fn Basis.may_keep(self, db: State) -> Bool {
  @stage is :returned and @words_in_use is not none and not progress.has_next(db, @phrase_id)
}

// A wording to translate from, with a mark on all that has to come back.
pub data Source { marked: List<Piece>, guidance: Text }

fn Source.new(original: Original) -> Source {
  Source {
    marked: comparison.marked(original.explanation, original.required_words),
    guidance: original.guidance,
  }
}

pub data Worksheet {
  basis: Basis,
  may_keep: Bool,
  returns: List<Event>,
  term: Text,
  language: Text,
  original: Source,
  next: Source?,
  last_check: Comparison?,
  history: List<Event>,
}

export query worksheet(user: User, db: State, phrase_id: Text, language_id: Text) -> Worksheet {
  claim before access.visible_original() { access.is_writer(user) }

  access.permit_in(db, user, :translating, language_id)
  basis = Basis(db, phrase_id, language_id)
  last = progress.in_hand(db, phrase_id, language_id)
  Worksheet {
    may_keep: basis.may_keep(db),
    basis,
    returns: history.open_returns(db, phrase_id, language_id),
    term: access.phrase(db, phrase_id).term,
    language: access.language_name(db, language_id),
    original: Source(access.original(db, user, phrase_id)),
    next: access.visible_next(db, user, phrase_id).map(it => Source(it)),
    last_check: if last is some((_, row)) and row.edition == basis.edition {
      side_by_side.compared(db, user, row)
    } else {
      none
    },
    history: history.of_language(db, user, phrase_id, language_id),
  }
}

// Opens a check. Any rendering in the works ends, and the one in use stays.
export mutation send(user: User, edit db: State, edit tx: Tx, seen: Seen<Basis>, text: Passage) {
  claim before access.visible_original() { access.is_writer(user) }
  claim if succeeds { phrasebook.is_unchanged(old db, db) }

  Basis { phrase_id, language_id, edition, .. } = seen.value
  access.permit_in(db, user, :translating, language_id)
  seen.check_unchanged(Basis(db, phrase_id, language_id))
  check_has_no_english(text, access.original(db, user, phrase_id).explanation)
  if access.visible_next(db, user, phrase_id) is some(next) {
    check_has_no_english(text, next.explanation)
  } else if seen.value.words_in_use is some(words) and spaces.is_same_inside(words, text) {
    fail calls.invalid("Those words are already in use.", field: "text")
  }

  if progress.in_the_works(db, phrase_id, language_id) is some((id, current)) {
    if spaces.is_same_inside(current.text, text) {
      fail calls.invalid("You haven't changed anything.", field: "text")
    }

    db.renderings.put(id, current.ended(:replaced, tx))
  }

  sent = Rendering { phrase_id, language_id, edition, text, signed: Signature(tx) }
  db.renderings.insert(tx.new_id(), sent)
}

fn check_has_no_english(text: Str, explanation: Str) {
  if copies.has_copy(text, explanation) {
    fail calls.invalid("Take the original out, since the checker mustn't see it.", field: "text")
  }

  if copies.copied_sentence(text, explanation) is some(sentence) {
    fail calls.invalid(
      "Translate this sentence, since the checker mustn't see it in English: “{sentence}”",
      field: "text",
    )
  }
}

// Takes a returned revision off the translators' list. The words in use have had their check.
export mutation keep(user: User, edit db: State, edit tx: Tx, seen: Seen<Basis>) {
  claim if succeeds { phrasebook.is_unchanged(old db, db) }

  Basis { phrase_id, language_id, .. } = seen.value
  access.permit_in(db, user, :translating, language_id)
  seen.check_unchanged(Basis(db, phrase_id, language_id))
  if not seen.value.may_keep(db) {
    fail calls.invalid("You can keep the words in use only after their revision is returned.")
  }

  (id, _) = progress.in_hand(db, phrase_id, language_id) else panic("a revision was returned")
  db.kept.insert(id, Signature(tx))
}
