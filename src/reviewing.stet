// An editor's decision on each rendering.
import calls { Seen }
import server/backend { Staff, Tx, User }
import ../share/roles { Role }
import ../share/stages { Stage }
import ./access
import ./comparison { Comparison }
import ./english/copies
import ./history { Event }
import ./past_use
import ./phrasebook
import ./progress
import ./rendering { Approval, Remark, Rendering, ReturnNote, Signature }
import ./side_by_side
import ./state { database, State }

// `since` is when it began to wait.
pub data Waiting { phrase_id: Text, language_id: Text, term: Text, language: Text, since: Moment }

fn Waiting.new(db: State, row: Rendering) -> Waiting {
  Waiting {
    phrase_id: row.phrase_id,
    language_id: row.language_id,
    term: access.phrase(db, row.phrase_id).term,
    language: access.language_name(db, row.language_id),
    since: row.check?.signed.at else row.signed.at,
  }
}

pub data Checked { waiting: Waiting, flag_count: Int }

// The renderings that have come back, oldest first.
export query queue(user: User, db: State) -> List<Checked> {
  claim before access.visible_original() { access.is_writer(user) }

  access.permit(user, :editing)
  var found = List<Checked>()
  for row in db.renderings.all_by(it => it.to_review).values() {
    if not access.is_active(db, row.phrase_id) { continue }
    compared = side_by_side.compared(db, user, row) else panic("an editor can read both texts")
    found.push(Checked { waiting: Waiting(db, row), flag_count: compared.flag_count })
  }

  found.sorted_by(checked => checked.waiting.since)
}

// The open checks that nobody on the team can do. Each keeps its original hidden until it's dealt
// with.
export query stranded(_: Staff) -> List<Waiting> {
  can_sign_in = database.members().list().items.filter(it => not it.disabled and not it.invited)
  checkers = can_sign_in.filter(it => it.role == Role.checker.rank())
  db = database.state()
  var rows = db.renderings.all_by(it => it.open_checks).values()
  rows.retain(row => access.is_active(db, row.phrase_id))
  rows.retain(row => checkers.all(it => access.check_refusal(db, it.id, row) is not none))
  rows.map(row => Waiting(db, row))
}

// What an editor decides on. If any of it has changed, they have to look again.
pub data Case {
  id: Text,
  term: Text,
  text: Text,
  stage: Stage,
  is_of_next: Bool,
  compared: Comparison?,
}

fn Case.new(db: State, user: User, id: Text) -> Case {
  row = access.rendering(db, id)
  Case {
    id,
    term: access.active_phrase(db, row.phrase_id).term,
    text: row.text,
    stage: progress.stage_of(db, row),
    is_of_next: db.phrases.get(row.phrase_id)?.next_edition == row.edition,
    compared: side_by_side.compared(db, user, row),
  }
}

// Whether the case has its rendering's words and comparison as they're saved now.
spec fn is_up_to_date(case: Case, db: State, user: User) -> Bool {
  db.renderings.row(case.id) is some(row)
    and case.text == row.text
    and case.compared == side_by_side.compared(db, user, row)
}

// `words_in_use` is there if the case is about another rendering than the one in use.
pub data Review {
  case: Case,
  words_in_use: Text?,
  language: Text,
  checker_remark: Text,
  may_have_been_public: Bool,
  approval_refusal: Text?,
  history: List<Event>,
}

// Gives the rendering in the works, if there is one.
export query one(user: User, db: State, phrase_id: Text, language_id: Text) -> Review {
  claim before access.visible_original() { access.is_writer(user) }
  claim if succeeds { is_up_to_date(result.case, db, user) }

  access.permit(user, :editing)
  (id, _) = progress.in_hand(db, phrase_id, language_id)
    else fail calls.not_found("That hasn't been translated yet.")
  Review(db, user, id)
}

export query in_use(user: User, db: State, phrase_id: Text, language_id: Text) -> Review {
  claim before access.visible_original() { access.is_writer(user) }
  claim if succeeds { is_up_to_date(result.case, db, user) }

  access.permit(user, :editing)
  (id, _) = progress.in_use(db, phrase_id, language_id)
    else fail calls.not_found("No rendering of that is in use.")
  Review(db, user, id)
}

fn Review.new(db: State, user: User, id: Text) -> Review {
  row = access.rendering(db, id)
  (phrase_id, language_id) = (row.phrase_id, row.language_id)
  listed = progress.in_use(db, phrase_id, language_id)
  Review {
    case: Case(db, user, id),
    words_in_use: if listed is some((used_id, used)) and used_id != id { used.text } else { none },
    language: access.language_name(db, language_id),
    checker_remark: access.back_translation(user, row)?.remark else "",
    may_have_been_public: past_use.may_have_been_listed_before(db, row),
    approval_refusal: access.approval_refusal(user, row),
    history: history.of_language(db, user, phrase_id, language_id),
  }
}

// A revision takes the place of the rendering in use. One of a next wording becomes ready.
export mutation approve(
  user: User,
  edit db: State,
  edit tx: Tx,
  seen: Seen<Case>,
  reason: Remark = "",
) {
  claim before access.visible_original() { access.is_writer(user) }

  // The editor has decided on the texts that were on their screen. No other rendering changes,
  // apart from the one whose place it takes.
  claim if succeeds { is_up_to_date(seen.value, old db, user) }
  claim if succeeds {
    every id: Text {
      id == seen.value.id
        or identical(db.renderings.row(id), (old db.renderings).row(id))
        or ((old db.renderings).row(id) is some(was)
          and db.renderings.row(seen.value.id) is some(now)
          and was.is_approved()
          and (was.phrase_id, was.language_id, was.edition)
            == (now.phrase_id, now.language_id, now.edition)
          and db.renderings.row(id) == was.ended(:replaced, tx))
    }
  }

  claim if succeeds { db.renderings.row(seen.value.id)?.approval?.reason == reason }
  claim if succeeds and seen.value.is_of_next { phrasebook.is_unchanged(old db, db) }

  row = decided_on(db, user, seen)
  if access.approval_refusal(user, row) is some(refusal) { fail calls.forbidden(refusal) }
  if side_by_side.compared(db, user, row)?.flag_count != 0 and reason.is_blank() {
    fail calls.invalid("Say why the flags don't matter.", field: "reason")
  }

  place = (row.phrase_id, row.language_id, row.edition)
  if db.renderings.find(it => it.approved_version, place) is some((id, used)) {
    db.renderings.put(id, used.ended(:replaced, tx))
  }

  db.renderings.put(seen.value.id, Rendering {
    ..row,
    approval: Approval { reason, signed: Signature(tx) },
  })
}

// This also calls off an open check, or takes an approved rendering out of the phrasebook.
export mutation send_back(
  user: User,
  edit db: State,
  edit tx: Tx,
  seen: Seen<Case>,
  note: ReturnNote,
) {
  claim before access.visible_original() { access.is_writer(user) }

  // The editor has decided on the texts that were on their screen, and on no other rendering.
  claim if succeeds {
    is_up_to_date(seen.value, old db, user)
      and db.renderings.differs_only_at(old db.renderings, seen.value.id)
  }

  claim if succeeds {
    db.renderings.row(seen.value.id)?.ending?.cause == :returned(note)
  }

  row = decided_on(db, user, seen)
  if access.is_in_use(db, row) { check_is_fit_for_agents(db, user, row.phrase_id, note) }
  db.renderings.put(seen.value.id, row.ended(:returned(note), tx))
}

// Once a next wording has been changed or dropped, nothing could tell that a note quotes it.
fn check_is_fit_for_agents(db: State, user: User, phrase_id: Text, note: Str) {
  next = access.visible_next(db, user, phrase_id) else return
  if copies.quotes(note, next.explanation) {
    fail calls.invalid("Take the next wording out, since agents can read this note.", field: "note")
  }
}

fn decided_on(db: State, user: User, seen: Seen<Case>) -> Rendering {
  access.permit(user, :editing)
  seen.check_unchanged(Case(db, user, seen.value.id))
  row = access.rendering(db, seen.value.id)
  if not row.is_current() {
    fail calls.invalid("This is already back with the translators.")
  }

  row
}
