// The test behind each rule in `State.rules`, in the same order. Each says whether a change from
// `before` to `after` is allowed.
import server/private_rows { Private }
import server/saved_state { Tx }
import server/store
import ../share/roles { Role }
import ../share/spaces
import ./comparison
import ./english/copies
import ./english/twins
import ./phrase { Original }
import ./rendering { Rendering }
import ./state { State }

// ## Who may change what

fn is_by_editor(tx: Tx) -> Bool { tx.role >= Role.editor.rank() }

pub fn names_are_own(before: State, after: State, tx: Tx) -> Bool {
  is_by_editor(tx) or after.names.all_changes(before.names, (id, _, _) => id == tx.user_id)
}

pub fn editors_keep_languages(before: State, after: State, tx: Tx) -> Bool {
  is_by_editor(tx)
    or (after.languages.all_changes(before.languages, (_, _, _) => false)
      and after.spoken.all_changes(before.spoken, (_, _, _) => false))
}

pub fn editors_write_phrases(before: State, after: State, tx: Tx) -> Bool {
  is_by_editor(tx)
    or (after.phrases.all_changes(before.phrases, (_, _, _) => false)
      and after.originals.all_changes(before.originals, (_, _, _) => false)
      and after.next_originals.all_changes(before.next_originals, (_, _, _) => false))
}

pub fn milestones_are_signed(before: State, after: State, tx: Tx) -> Bool {
  after.milestones.all_changes(before.milestones, (_, old_row, new_row) => {
    old_row is none and is_by_editor(tx) and new_row?.signed.user_id == tx.user_id
  })
}

pub fn history_is_fixed(before: State, after: State) -> Bool {
  after.renderings.all_changes(before.renderings, (_, old_row, new_row) => {
    was = old_row else return true
    new_row is some(now) and was.ending is none and only_adds_to(was, now)
  })
}

fn only_adds_to(was: Rendering, now: Rendering) -> Bool {
  now.phrase_id == was.phrase_id
    and now.language_id == was.language_id
    and now.edition == was.edition
    and now.text == was.text
    and now.signed == was.signed
    and (was.check is none or now.check == was.check)
    and (was.approval is none or now.approval == was.approval)
}

pub fn renderings_begin_unchecked(before: State, after: State, tx: Tx) -> Bool {
  after.renderings.all_changes(before.renderings, (_, old_row, new_row) => {
    (none, some(sent)) = (old_row, new_row) else return true
    tx.role == Role.translator.rank()
      and sent.signed.user_id == tx.user_id
      and sent.check is none
      and sent.approval is none
  })
}

pub fn renderings_are_of_wanted_edition(before: State, after: State) -> Bool {
  after.renderings.all_changes(before.renderings, (_, old_row, new_row) => {
    (none, some(sent)) = (old_row, new_row) else return true
    after.phrases.get(sent.phrase_id)?.wanted_edition() == sent.edition
  })
}

pub fn checks_are_blind(before: State, after: State, tx: Tx) -> Bool {
  after.renderings.all_changes(before.renderings, (_, old_row, new_row) => {
    (some(was), some(now)) = (old_row, new_row) else return true
    (none, some(check)) = (was.check, now.check) else return true
    tx.role == Role.checker.rank()
      and check.signed.user_id == tx.user_id
      and now.signed.user_id != tx.user_id
      and not before.sightings.has((tx.user_id, now.phrase_id))
  })
}

pub fn sightings_stay(before: State, after: State) -> Bool {
  after.sightings.all_changes(before.sightings, (_, _, since) => since is not none)
}

pub fn approvals_are_independent(before: State, after: State, tx: Tx) -> Bool {
  after.renderings.all_changes(before.renderings, (_, old_row, new_row) => {
    (some(was), some(now)) = (old_row, new_row) else return true
    (none, some(approval)) = (was.approval, now.approval) else return true
    is_by_editor(tx)
      and approval.signed.user_id == tx.user_id
      and now.signed.user_id != tx.user_id
      and was.check is some(check)
      and check.signed.user_id != tx.user_id
  })
}

pub fn approvals_stand_alone(before: State, after: State) -> Bool {
  after.renderings.all_changes(before.renderings, (_, _, new_row) => {
    row = new_row else return true
    place = (row.phrase_id, row.language_id, row.edition)
    not row.is_approved() or after.renderings.count_by(it => it.approved_version, place) <= 1
  })
}

// A translator can only mark one as replaced.
pub fn editors_return_renderings(before: State, after: State, tx: Tx) -> Bool {
  after.renderings.all_changes(before.renderings, (_, _, new_row) => {
    ending = new_row?.ending else return true
    ending.signed.user_id == tx.user_id
      and (is_by_editor(tx) or (ending.cause is :replaced and tx.role == Role.translator.rank()))
  })
}

pub fn translators_keep_words(before: State, after: State, tx: Tx) -> Bool {
  after.kept.all_changes(before.kept, (id, old_row, new_row) => {
    (none, some(signed)) = (old_row, new_row) else return false
    tx.role == Role.translator.rank()
      and signed.user_id == tx.user_id
      and before.renderings.get(id) is some(row)
      and row.return_note() is not none
      and before.spoken.get(tx.user_id) is some(language_ids)
      and language_ids.has(row.language_id)
  })
}

pub fn work_is_assigned(before: State, after: State, tx: Tx) -> Bool {
  after.renderings.all_changes(before.renderings, (_, old_row, new_row) => {
    now = new_row else return true
    if old_row is some(was) and (was.check is not none or now.check is none) { return true }
    before.phrases.get(now.phrase_id)?.is_retired == false
      and before.spoken.get(tx.user_id) is some(language_ids)
      and language_ids.has(now.language_id)
  })
}

// ## Rules that look inside the English
// A claim in main.stet lets only `State.rules` do that, so nothing else can call these.

// This compares the texts itself, so it doesn't rest on what a screen was shown.
pub fn flagged_approvals_have_reasons(before: State, after: State) -> Bool {
  after.renderings.all_changes(before.renderings, (_, old_row, new_row) => {
    (none, some(row)) = (old_row?.approval, new_row) else return true
    (some(approval), some(check)) = (row.approval, row.check) else return true
    if not approval.reason.is_blank() { return true }
    original = original_of(after, row.phrase_id, row.edition) else return false
    back = check.back.read(private_rows.read_as(check.signed.user_id)) else return false
    comparison.flags(original.explanation, original.required_words, back.english).count() == 0
  })
}

pub fn renderings_copy_no_sentence(before: State, after: State) -> Bool {
  after.renderings.all_changes(before.renderings, (_, old_row, new_row) => {
    (none, some(sent)) = (old_row, new_row) else return true
    id = sent.phrase_id
    in_use = explanation_in(after.originals.get(id), id) else return false
    if copies.copied_sentence(sent.text, in_use) is not none { return false }
    next = explanation_in(after.next_originals.get(id), id) else return true
    copies.copied_sentence(sent.text, next) is none
  })
}

pub fn renderings_end_with_explanation(before: State, after: State) -> Bool {
  after.phrases.all_changes(before.phrases, (id, _, _) => leaves_none(before, after, id))
    and after.originals.all_changes(
      before.originals,
      (id, _, new_row) => new_row is not none and leaves_none(before, after, id),
    )
    and after.next_originals.all_changes(
      before.next_originals,
      (id, _, _) => leaves_none(before, after, id),
    )
}

// Whether each of the phrase's wordings has kept its explanation, or has no renderings left.
fn leaves_none(before: State, after: State, phrase_id: Text) -> Bool {
  was = before.phrases.get(phrase_id) else return true
  leaves_none_of(before, after, phrase_id, was.edition)
    and leaves_none_of(before, after, phrase_id, was.wanted_edition())
}

fn leaves_none_of(before: State, after: State, phrase_id: Text, edition: Int) -> Bool {
  after.renderings.count_by(it => it.current, (phrase_id, edition)) == 0
    or not is_reworded(before, after, phrase_id, edition)
}

// This is how a notice can tell that the English has changed, even if the old words are back.
pub fn editions_only_rise(before: State, after: State) -> Bool {
  after.phrases.all_changes(before.phrases, (_, old_row, new_row) => {
    was = old_row else return true
    new_row is some(now) and now.edition >= was.edition
  })
    and after.originals.all_changes(before.originals, (id, old_row, new_row) => {
      explanation_in(old_row, id) == explanation_in(new_row, id)
        or before.phrases.get(id) is none
        or before.phrases.get(id)?.edition != after.phrases.get(id)?.edition
    })
}

// Twins that were saved before this rule stay, until one's explanation is changed. A next wording
// that goes into use was tested when it was written.
pub fn no_twins_are_made(before: State, after: State) -> Bool {
  after.originals.all_changes(before.originals, (id, old_row, new_row) => {
    now = explanation_in(new_row, id) else return true
    explanation_in(old_row, id) == now
      or explanation_in(before.next_originals.get(id), id) == now
      or has_no_twin(after, id, now)
  })
    and after.next_originals.all_changes(before.next_originals, (id, old_row, new_row) => {
      now = explanation_in(new_row, id) else return true
      explanation_in(old_row, id) == now or has_no_twin(after, id, now)
    })
}

fn has_no_twin(db: State, phrase_id: Text, explanation: Str) -> Bool {
  has_no_twin_in(db.originals, phrase_id, explanation)
    and has_no_twin_in(db.next_originals, phrase_id, explanation)
}

fn has_no_twin_in(
  saved: store.Table<Text, Private<Original>>,
  phrase_id: Text,
  explanation: Str,
) -> Bool {
  claim result == is_alone_in(saved, phrase_id, explanation)

  saved.all().to_list().all(((other_id, stored)) => {
    other = stored.read(private_rows.read_as(other_id)) else return true
    other_id == phrase_id or not twins.is_same_text(explanation, other.explanation)
  })
}

// No other phrase has that explanation there.
pub spec fn is_alone_in(
  saved: store.Table<Text, Private<Original>>,
  phrase_id: Text,
  explanation: Str,
) -> Bool {
  every other_id: Text {
    if other_id != phrase_id
        and saved.row(other_id)?.read(private_rows.read_as(other_id)) is some(other) {
      not twins.is_same_text(explanation, other.explanation)
    }
  }
}

// Ending a rendering can finish its check, and so make its original public.
pub fn endings_have_true_causes(before: State, after: State) -> Bool {
  after.renderings.all_changes(before.renderings, (_, _, new_row) => {
    row = new_row else return true
    cause = row.ending?.cause else return true
    (id, language_id) = (row.phrase_id, row.language_id)
    was_in_use = row.approval is not none and before.phrases.get(id)?.edition == row.edition
    match cause {
      :returned(_) => true
      // Only another that's approved can take the place of the one in use.
      :replaced => (row.approval is not none
          and after.renderings.count_by(it => it.approved_version, (id, language_id, row.edition))
            > 0)
        or (not was_in_use
          and after.renderings.count_by(it => it.pending_version, (id, language_id)) > 0)
      :outdated => is_reworded(before, after, id, row.edition)
      :set_aside => is_reworded(before, after, id, row.edition)
        or (row.approval is none
          and before.phrases.get(id)?.next_edition is none
          and after.phrases.get(id)?.next_edition is not none)
    }
  })
}

pub fn spaces_end_no_rendering(before: State, after: State) -> Bool {
  after.renderings.all_changes(before.renderings, (_, _, new_row) => {
    row = new_row else return true
    row.ending?.cause is not some(:outdated | :set_aside)
      or not is_only_respaced(before, after, row.phrase_id, row.edition)
  })
}

// Whether translators now work from that edition's explanation, apart from spaces at its ends. A
// next wording that's dropped has nothing in its place.
fn is_only_respaced(before: State, after: State, phrase_id: Text, edition: Int) -> Bool {
  now = after.phrases.get(phrase_id) else return false
  if now.next_edition is none and before.phrases.get(phrase_id)?.next_edition == edition {
    return false
  }

  original_of(before, phrase_id, edition) is some(was)
    and original_of(after, phrase_id, now.wanted_edition()) is some(wanted)
    and spaces.is_same_inside(was.explanation, wanted.explanation)
}

// ## What those rules share

fn explanation_in(stored: Private<Original>?, phrase_id: Str) -> Text? {
  stored?.read(private_rows.read_as(phrase_id))?.explanation
}

// This is none unless the edition is the one in use, or the next.
fn original_of(db: State, phrase_id: Text, edition: Int) -> Original? {
  phrase = try db.phrases.get(phrase_id)
  if not phrase.has_edition(edition) { return none }
  stored = try if edition == phrase.edition {
    db.originals.get(phrase_id)
  } else {
    db.next_originals.get(phrase_id)
  }

  stored.read(private_rows.read_as(phrase_id))
}

// Whether the phrase has lost that edition, or changed its explanation.
fn is_reworded(before: State, after: State, phrase_id: Text, edition: Int) -> Bool {
  was = before.phrases.get(phrase_id) else return false
  now = after.phrases.get(phrase_id) else return true
  (was.has_edition(edition) and not now.has_edition(edition))
    or original_of(before, phrase_id, edition)?.explanation
      != original_of(after, phrase_id, edition)?.explanation
}
