// Writing, editing and retiring phrases, which is the editors' work.
import calls { Edit }
import unicode
import server/backend { Staff, Tx, User }
import server/private_rows { Private }
import ../share/stages { Status }
import ../share/topics { Topic }
import ./access
import ./comparison
import ./languages
import ./marking { Piece }
import ./phrase { Explanation, Guidance, Original, Phrase, RequiredWords, Term }
import ./progress
import ./state { State }
import ./wordings { explanation_in }

// What an editor writes on a phrase's form: its term and topic, and the wording in use.
pub data Details {
  term: Term,
  topic: Topic = :cover,
  explanation: Explanation,
  required_words: RequiredWords = [],
  guidance: Guidance = "",
}

fn Details.original(self) -> Original {
  Original { explanation: @explanation, required_words: @required_words, guidance: @guidance }
}

pub data LanguageStage { language: languages.Language, status: Status }

// `marked` is the explanation, with a mark on all that has to come back.
pub data ShownPhrase {
  details: Details,
  marked: List<Piece>,
  is_retired: Bool,
  has_next: Bool,
  stages: List<LanguageStage>,
}

fn details(db: State, user: User, id: Str) -> Details {
  Phrase { term, topic, .. } = access.phrase(db, id)
  Original { explanation, required_words, guidance } = access.original(db, user, id)
  Details { term, topic, explanation, required_words, guidance }
}

export query one(user: User, db: State, id: Text) -> ShownPhrase {
  claim before access.visible_original() { access.is_writer(user) }

  access.permit(user, :editing)
  written = details(db, user, id)
  ShownPhrase {
    marked: comparison.marked(written.explanation, written.required_words),
    details: written,
    is_retired: access.phrase(db, id).is_retired,
    has_next: progress.has_next(db, id),
    stages: languages.all(db)
      .map(language => LanguageStage { language, status: progress.status(db, id, language.id) }),
  }
}

export mutation add(staff: Staff, edit db: State, edit tx: Tx, written: Details) -> Text {
  claim before access.visible_original() { access.is_writer(User.of_staff(staff)) }

  user = User.of_staff(staff)
  access.permit(user, :editing)
  id = tx.new_id()
  check_details(db, id, written)
  wordings.check_has_no_twin(db, user, id, written.explanation)
  db.phrases.insert(id, Phrase { term: written.term, topic: written.topic })
  db.originals.insert(id, Private(id, written.original()))
  id
}

export mutation update(
  user: User,
  edit db: State,
  edit tx: Tx,
  id: Text,
  change: Edit<Details>,
) -> Details {
  claim before access.visible_original() { access.is_writer(user) }

  // A twin that's already saved can still have its other fields changed.
  claim before wordings.check_has_no_twin(_, _, _, explanation) {
    access.visible_original(old db, user, id)?.explanation != explanation
  }

  // While there's a next wording, the explanation in use stays.
  claim if succeeds and (old db.phrases).row(id)?.next_edition is not none {
    access.visible_original(db, user, id)?.explanation
      == access.visible_original(old db, user, id)?.explanation
  }

  access.permit(user, :editing)
  saved = details(db, user, id)
  var written = change.over(saved)
  written.explanation = wordings.explanation_to_save(written.explanation, saved.explanation)
  check_details(db, id, written)
  var phrase = Phrase { ..access.phrase(db, id), term: written.term, topic: written.topic }
  if written.explanation != saved.explanation {
    if phrase.next_edition is not none {
      fail calls.invalid(
        "The explanation in use can't be changed while there's a next wording.",
        field: "explanation",
      )
    }

    wordings.check_has_no_twin(db, user, id, written.explanation)
    wordings.end_edition(edit db, tx, id, phrase.edition, :outdated)
    phrase.edition = phrase.unused_edition()
  }

  db.phrases.put(id, phrase)
  db.originals.put(id, Private(id, written.original()))
  prove explanation_in(db.originals, id) == written.explanation
  written
}

// A retired phrase leaves the phrasebook and everyone's work, and keeps its history.
export mutation set_retired(_: Staff, edit db: State, id: Text, is_retired: Bool) {
  db.phrases.put(id, Phrase { ..access.phrase(db, id), is_retired })
}

fn check_details(db: State, id: Str, written: Details) {
  for row in db.phrases.all() {
    if row.key() != id and unicode.name_key(row.value().term) == unicode.name_key(written.term) {
      fail calls.invalid("There's already a phrase for that term.", field: "term")
    }
  }

  wordings.check_required_words(written.original())
}
