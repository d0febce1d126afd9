// The public phrasebook, which field agents read with no account.
import unicode
import server/backend { User }
import ../share/topics { Topic }
import ./access
import ./languages
import ./languages { Language }
import ./notices
import ./notices { Notice }
import ./rendering { Rendering }
import ./state { State }

// It's hidden while the phrase has an open check. Otherwise only a checker has to ask for it.
pub type English = shown(Text) | hidden | on_request

pub data Entry {
  key id: Text,
  term: Text,
  topic: Topic,
  text: Text,
  english: English,
  approved_at: Moment,
}

// `languages` has those with any entries or notices, and `language` is none if there aren't any.
pub data Book {
  languages: List<Language>,
  language: Language?,
  notices: List<Notice>,
  entries: List<Entry>,
}

// Whether this rendering belongs in the phrasebook for that language.
pub spec fn belongs(db: State, id: Text, language_id: Text?) -> Bool {
  db.renderings.row(id) is some(row)
    and row.check is not none
    and row.approval is not none
    and row.ending is none
    and row.language_id == language_id
    and db.phrases.row(row.phrase_id)?.is_retired == false
    and db.phrases.row(row.phrase_id)?.edition == row.edition
}

// Whether every entry is still there with the same words, and no other has come in.
pub spec fn is_unchanged(was: State, now: State) -> Bool {
  every id: Text, language_id: Text {
    belongs(now, id, language_id) == belongs(was, id, language_id)
      and if belongs(was, id, language_id) {
        now.renderings.row(id)?.text == was.renderings.row(id)?.text
      }
  }
}

spec fn is_as_saved(db: State, user: User?, entry: Entry) -> Bool {
  db.renderings.row(entry.id) is some(row)
    and entry.text == row.text
    and entry.term == db.phrases.row(row.phrase_id)?.term
    and if access.visible_original(db, user, row.phrase_id) is some(original) {
      entry.english == :shown(original.explanation)
    } else {
      entry.english is not :shown(_)
    }
}

// With no `language_id`, this gives the first language that has any entries or notices.
export query read(user: User?, db: State, language_id: Text?) -> Book by anyone {
  // An agent reads only approved words, under their own term, language and English.
  claim if succeeds {
    every entry in result.entries {
      belongs(db, entry.id, result.language?.id) and is_as_saved(db, user, entry)
    }
  }

  // The public gets all of those in the language that they asked for.
  claim if succeeds and language_id is not none { result.language?.id == language_id }
  claim if succeeds and user is none {
    every id: Text {
      if belongs(db, id, result.language?.id) { result.entries.any(entry => entry.id == id) }
    }
  }

  // A notice is given only for an entry that's been lost, and the public gets one for each.
  claim if succeeds {
    every notice in result.notices {
      result.language is some(language)
        and notices.is_due(db, notice.phrase_id, language.id)
        and notices.is_as_saved(db, user, notice, language.id)
    }
  }

  claim if succeeds and user is none and result.language is some(language) {
    every id: Text {
      if notices.is_due(db, id, language.id) { result.notices.any(it => it.phrase_id == id) }
    }
  }

  // Nobody is both given a phrase and told not to use it.
  claim if succeeds {
    every notice in result.notices {
      every entry in result.entries { db.renderings.row(entry.id)?.phrase_id != notice.phrase_id }
    }
  }

  // No note is about an explanation that's no longer in use.
  claim if succeeds {
    every notice in result.notices {
      if notice.reason is :withdrawn(some(note)) {
        any id: Text {
          db.renderings.row(id) is some(row)
            and row.phrase_id == notice.phrase_id
            and row.return_note() == note
            and db.phrases.row(row.phrase_id)?.edition == row.edition
        }
      }
    }
  }

  // No note can spoil a blind check.
  claim if succeeds {
    every notice in result.notices {
      if notice.reason is :withdrawn(some(_)) {
        match user {
          some(member) => access.is_writer(member)
          none => not access.is_being_checked(db, notice.phrase_id)
        }
      }
    }
  }

  listed = access.phrasebook(db, user)
  offered = languages_offered(db, user, listed)
  language = if language_id is some(id) {
    some(Language { id, name: access.language_name(db, id) })
  } else {
    offered.first()
  }

  chosen = listed.filter(((_, row)) => row.language_id == language?.id)
  entries = chosen.map(((id, row)) => Entry(db, user, id, row))
  Book {
    languages: offered,
    language,
    notices: if language is some(it) { notices.all(db, user, it.id) } else { [] },
    entries: by_term(entries),
  }
}

pub fn languages_offered(db: State, user: User?, listed: [(Text, Rendering)]) -> List<Language> {
  languages.all(db).filter(it => {
    listed.any(((_, row)) => row.language_id == it.id) or notices.has_any(db, user, it.id)
  })
}

// This isn't given the State, so secrecy.stet's proof needn't look inside the sort.
fn by_term(take entries: List<Entry>) -> List<Entry> {
  claim is_permutation(result, old entries)

  entries.sort_by(entry => unicode.name_key(entry.term))
  entries
}

fn Entry.new(db: State, user: User?, id: Text, row: Rendering) -> Entry {
  phrase = db.phrases.get(row.phrase_id) else panic("only a phrase in use is listed")
  Entry {
    id,
    term: phrase.term,
    topic: phrase.topic,
    text: row.text,
    english: english(db, user, row),
    approved_at: row.approval?.signed.at else panic("only approved renderings are listed"),
  }
}

fn english(db: State, user: User?, row: Rendering) -> English {
  if access.visible_original(db, user, row.phrase_id) is some(original) {
    return :shown(original.explanation)
  }

  if access.may_reveal(db, row) { :on_request } else { :hidden }
}
