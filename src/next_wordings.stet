// Preparing a phrase's next wording while the one in use stays, which is the editors' work.
import calls { Edit, Seen }
import server/backend { Tx, User }
import server/private_rows { Private }
import ../share/spaces
import ./access
import ./comparison
import ./history { Event }
import ./languages
import ./languages { Language }
import ./marking { Piece }
import ./phrase { Milestone, Move, Phrase, Wording }
import ./phrasebook
import ./progress
import ./rendering { Signature }
import ./rules
import ./state { State }
import ./wordings { explanation_in }

// A phrase's next wording, as an editor sees it.
pub data Next { phrase_id: Text, edition: Int, wording: Wording }

fn find(db: State, user: User, phrase_id: Text) -> Next? {
  claim if result is some(next) {
    db.phrases.row(phrase_id)?.next_edition == next.edition
      and explanation_in(db.next_originals, phrase_id) == next.wording.explanation
  }

  edition = try db.phrases.get(phrase_id)?.next_edition
  Next { phrase_id, edition, wording: Wording(try access.visible_next(db, user, phrase_id)) }
}

const has_none = "This phrase no longer has a next wording."

// What an editor decides on when they put a next wording into use. `losing` has the languages that
// will lose their entry.
pub data Switch { next: Next, losing: List<Language> }

fn Switch.new(db: State, next: Next) -> Switch {
  losing = languages.all(db).filter(language => {
    progress.in_use(db, next.phrase_id, language.id) is not none
      and progress.ready(db, next.phrase_id, language.id) is none
  })

  Switch { next, losing }
}

// `history` has the newest first.
pub data Outlook { switch: Switch?, marked: List<Piece>, history: List<Event> }

export query one(user: User, db: State, id: Text) -> Outlook {
  access.permit(user, :editing)
  next = find(db, user, id)
  Outlook {
    marked: next.map(it => comparison.marked(it.wording.explanation, it.wording.required_words))
      else [],
    switch: next.map(it => Switch(db, it)),
    history: history.milestones(db, id).reversed(),
  }
}

// Agents have the same entries as before, and the same English for them.
spec fn leaves_agents_alone(was: State, now: State) -> Bool {
  phrasebook.is_unchanged(was, now) and identical(now.originals, was.originals)
}

// The revisions that are in the works go back to the translators.
export mutation start(user: User, edit db: State, edit tx: Tx, id: Text, written: Wording) {
  claim before access.visible_original() { access.is_writer(user) }
  claim if succeeds { leaves_agents_alone(old db, db) }

  access.permit(user, :editing)
  phrase = access.phrase(db, id)
  if phrase.next_edition is not none {
    fail calls.invalid("This phrase already has a next wording.")
  }

  wordings.check_required_words(written.original())
  check_is_new(db, user, id, written.explanation)
  wordings.set_aside_pending(edit db, tx, id, phrase.edition)
  edition = phrase.unused_edition()
  db.phrases.put(id, Phrase { ..phrase, next_edition: edition })
  db.next_originals.put(id, Private(id, written.original()))
  record(edit db, edit tx, id, :started, edition)
  prove explanation_in(db.next_originals, id) == written.explanation
  prove explanation_in(old db.originals, id) is some(was)
    and not spaces.is_same_inside(was, written.explanation)
}

// If the explanation is changed, its renderings go back to the translators.
export mutation change(
  user: User,
  edit db: State,
  edit tx: Tx,
  id: Text,
  edited: Edit<Wording>,
) -> Wording {
  claim before access.visible_original() { access.is_writer(user) }
  claim if succeeds { leaves_agents_alone(old db, db) }

  access.permit(user, :editing)
  phrase = access.phrase(db, id)
  saved = find(db, user, id) else fail calls.invalid(has_none)
  var written = edited.over(saved.wording)
  written.explanation = wordings.explanation_to_save(written.explanation, saved.wording.explanation)
  if written == saved.wording { return written }
  wordings.check_required_words(written.original())
  var edition = saved.edition
  if written.explanation != saved.wording.explanation {
    check_is_new(db, user, id, written.explanation)
    wordings.end_edition(edit db, tx, id, edition, :set_aside)
    edition = phrase.unused_edition()
  }

  db.phrases.put(id, Phrase { ..phrase, next_edition: edition })
  db.next_originals.put(id, Private(id, written.original()))
  record(edit db, edit tx, id, :changed, edition)
  prove explanation_in(db.next_originals, id) == written.explanation
  written
}

// Its renderings end for good, since no later wording gets their edition.
export mutation drop(user: User, edit db: State, edit tx: Tx, seen: Seen<Next>) {
  claim if succeeds { leaves_agents_alone(old db, db) }

  access.permit(user, :editing)
  id = seen.value.phrase_id
  next = find(db, user, id) else fail calls.invalid(has_none)
  seen.check_unchanged(next)
  wordings.end_edition(edit db, tx, id, next.edition, :set_aside)
  db.phrases.put(id, Phrase {
    ..access.phrase(db, id),
    next_edition: none,
    dropped_edition: next.edition,
  })

  db.next_originals.remove(id)
  record(edit db, edit tx, id, :dropped, next.edition)
}

// The phrasebook lists the edition in use, so the ready renderings all enter it with this one
// change.
export mutation put_into_use(user: User, edit db: State, edit tx: Tx, seen: Seen<Switch>) {
  spec shown = seen.value.next

  claim before access.visible_original() { access.is_writer(user) }

  // What goes into use is the saved next wording, and it's the one that the editor was shown.
  claim if succeeds {
    access.visible_next(old db, user, shown.phrase_id) == shown.wording.original()
      and db.originals.row(shown.phrase_id) == Private(shown.phrase_id, shown.wording.original())
  }

  // Its explanation differs from the last one by more than spaces at its ends.
  claim if succeeds {
    explanation_in(db.originals, shown.phrase_id) is some(now)
      and explanation_in(old db.next_originals, shown.phrase_id) == now
      and explanation_in(old db.originals, shown.phrase_id) is some(was)
      and not spaces.is_same_inside(was, now)
  }

  // In every language at once, the phrase's entries become just its ready renderings. No other
  // phrase's change.
  claim if succeeds {
    every id: Text, language_id: Text {
      phrasebook.belongs(db, id, language_id)
        == if (old db.renderings).row(id) is some(row) and row.phrase_id == shown.phrase_id {
          row.is_approved()
            and row.language_id == language_id
            and (old db.phrases).row(row.phrase_id)?.next_edition == row.edition
            and (old db.phrases).row(row.phrase_id)?.is_retired == false
        } else {
          phrasebook.belongs(old db, id, language_id)
        }
    }
  }

  access.permit(user, :editing)
  id = seen.value.next.phrase_id
  next = find(db, user, id) else fail calls.invalid(has_none)
  seen.check_unchanged(Switch(db, next))

  // An earlier release accepted one that only added a no-break space.
  if repeats_explanation_in_use(db, user, id, next.wording.explanation) {
    fail calls.invalid("This next wording is the explanation that's in use. Change it or drop it.")
  }

  phrase = access.phrase(db, id)
  wordings.end_edition(edit db, tx, id, phrase.edition, :set_aside)
  db.phrases.put(id, Phrase { ..phrase, edition: next.edition, next_edition: none })
  db.originals.put(id, Private(id, next.wording.original()))
  db.next_originals.remove(id)
  record(edit db, edit tx, id, :put_into_use, next.edition)
  prove explanation_in(db.originals, id) == next.wording.explanation
}

fn check_is_new(db: State, user: User, id: Text, explanation: Str) {
  claim if succeeds {
    rules.is_alone_in(db.originals, id, explanation)
      and rules.is_alone_in(db.next_originals, id, explanation)
  }

  if repeats_explanation_in_use(db, user, id, explanation) {
    fail calls.invalid("That's the explanation that's in use.", field: "explanation")
  }

  wordings.check_has_no_twin(db, user, id, explanation)
}

fn repeats_explanation_in_use(db: State, user: User, id: Text, explanation: Str) -> Bool {
  spaces.is_same_inside(explanation, access.original(db, user, id).explanation)
}

fn record(edit db: State, edit tx: Tx, phrase_id: Text, move: Move, edition: Int) {
  db.milestones.insert((phrase_id, tx.new_id()), Milestone { move, edition, signed: Signature(tx) })
}
