// Proves that an original makes no difference to what's sent to someone it's hidden from. Nothing
// calls this code.
//
// main.stet lists the exports that can look at an original. Checkers and the public can use only
// the two here, and each of the rest claims that it looks only for a translator or an editor.
import server/backend { User }
import server/private_rows { Private }
import ./access
import ./checking
import ./languages
import ./notices
import ./phrase { Original }
import ./phrasebook
import ./state { State }

// A refusal could give an original away too.
type Outcome<T, E> = replied(T) | refused(E)

fn outcome<T, E>(query: fn() -> T fails E) -> Outcome<T, E> {
  :replied(query() catch refusal { return :refused(refusal) })
}

pub fn hidden_original_changes_no_book(
  edit db: State,
  user: User?,
  language_id: Text?,
  phrase_id: Text,
  other: Original,
) -> ProofOnly<Bool> fails nothing {
  proved require not access.is_shown_to(db, user, phrase_id)
  claim result

  before = outcome(() => phrasebook.read(user, db, language_id))
  spec was = db
  db.originals.put(phrase_id, Private(phrase_id, other))

  // The book is made from these, and none of them has changed.
  prove identical(access.phrasebook(db, user), access.phrasebook(was, user))
  prove identical(languages.all(db), languages.all(was))
  prove every id: Text {
    identical(notices.all(db, user, id), notices.all(was, user, id))
  }

  prove every id: Text {
    identical(access.visible_original(db, user, id), access.visible_original(was, user, id))
  }

  prove every id: Text {
    notices.has_any(db, user, id) == notices.has_any(was, user, id)
  }

  prove identical(
    phrasebook.languages_offered(db, user, access.phrasebook(db, user)),
    phrasebook.languages_offered(was, user, access.phrasebook(was, user)),
  )

  after = outcome(() => phrasebook.read(user, db, language_id))
  proof_only(identical(before, after))
}

pub fn hidden_original_changes_no_sheet(
  edit db: State,
  user: User,
  rendering_id: Text,
  phrase_id: Text,
  other: Original,
) -> ProofOnly<Bool> fails nothing {
  proved require not access.is_shown_to(db, user, phrase_id)
  claim result

  before = outcome(() => checking.sheet(user, db, rendering_id))
  db.originals.put(phrase_id, Private(phrase_id, other))
  after = outcome(() => checking.sheet(user, db, rendering_id))
  proof_only(identical(before, after))
}
