// The tests behind `State.rules`. Each says whether a change from `before` to `after` is allowed.
import server/saved_state { Tx }
import ../share/roles { Role }
import ./rendering { Rendering }
import ./state { State }

fn is_by_editor(tx: Tx) -> Bool { tx.role >= Role.editor.rank() }

pub fn names_are_own(before: State, after: State, tx: Tx) -> Bool {
  is_by_editor(tx) or after.names.all_changes(before.names, (id, _, _) => id == tx.user_id)
}

pub fn editors_keep_languages(before: State, after: State, tx: Tx) -> Bool {
  is_by_editor(tx)
    or (after.languages.all_changes(before.languages, (_, _, _) => false)
      and after.spoken.all_changes(before.spoken, (_, _, _) => false))
}

pub fn editors_write_phrases(before: State, after: State, tx: Tx) -> Bool {
  is_by_editor(tx)
    or (after.phrases.all_changes(before.phrases, (_, _, _) => false)
      and after.originals.all_changes(before.originals, (_, _, _) => false)
      and after.next_originals.all_changes(before.next_originals, (_, _, _) => false))
}

pub fn milestones_are_signed(before: State, after: State, tx: Tx) -> Bool {
  after.milestones.all_changes(before.milestones, (_, old_row, new_row) => {
    old_row is none and is_by_editor(tx) and new_row?.signed.user_id == tx.user_id
  })
}

pub fn history_is_fixed(before: State, after: State) -> Bool {
  after.renderings.all_changes(before.renderings, (_, old_row, new_row) => {
    was = old_row else return true
    new_row is some(now) and was.ending is none and only_adds_to(was, now)
  })
}

fn only_adds_to(was: Rendering, now: Rendering) -> Bool {
  now.phrase_id == was.phrase_id
    and now.language_id == was.language_id
    and now.edition == was.edition
    and now.text == was.text
    and now.signed == was.signed
    and (was.check is none or now.check == was.check)
    and (was.approval is none or now.approval == was.approval)
}

pub fn renderings_begin_unchecked(before: State, after: State, tx: Tx) -> Bool {
  after.renderings.all_changes(before.renderings, (_, old_row, new_row) => {
    (none, some(sent)) = (old_row, new_row) else return true
    tx.role == Role.translator.rank()
      and sent.signed.user_id == tx.user_id
      and sent.check is none
      and sent.approval is none
  })
}

pub fn renderings_are_of_wanted_edition(before: State, after: State) -> Bool {
  after.renderings.all_changes(before.renderings, (_, old_row, new_row) => {
    (none, some(sent)) = (old_row, new_row) else return true
    after.phrases.get(sent.phrase_id)?.wanted_edition() == sent.edition
  })
}

pub fn checks_are_blind(before: State, after: State, tx: Tx) -> Bool {
  after.renderings.all_changes(before.renderings, (_, old_row, new_row) => {
    (some(was), some(now)) = (old_row, new_row) else return true
    (none, some(check)) = (was.check, now.check) else return true
    tx.role == Role.checker.rank()
      and check.signed.user_id == tx.user_id
      and now.signed.user_id != tx.user_id
      and not before.sightings.has((tx.user_id, now.phrase_id))
  })
}

pub fn approvals_are_independent(before: State, after: State, tx: Tx) -> Bool {
  after.renderings.all_changes(before.renderings, (_, old_row, new_row) => {
    (some(was), some(now)) = (old_row, new_row) else return true
    (none, some(approval)) = (was.approval, now.approval) else return true
    is_by_editor(tx)
      and approval.signed.user_id == tx.user_id
      and now.signed.user_id != tx.user_id
      and was.check is some(check)
      and check.signed.user_id != tx.user_id
  })
}

pub fn approvals_stand_alone(before: State, after: State) -> Bool {
  after.renderings.all_changes(before.renderings, (_, _, new_row) => {
    row = new_row else return true
    place = (row.phrase_id, row.language_id, row.edition)
    not row.is_approved() or after.renderings.count_by(it => it.approved_version, place) <= 1
  })
}

// A translator can only mark one as replaced.
pub fn editors_return_renderings(before: State, after: State, tx: Tx) -> Bool {
  after.renderings.all_changes(before.renderings, (_, _, new_row) => {
    ending = new_row?.ending else return true
    ending.signed.user_id == tx.user_id
      and (is_by_editor(tx) or (ending.cause is :replaced and tx.role == Role.translator.rank()))
  })
}

pub fn translators_keep_words(before: State, after: State, tx: Tx) -> Bool {
  after.kept.all_changes(before.kept, (id, old_row, new_row) => {
    (none, some(signed)) = (old_row, new_row) else return false
    tx.role == Role.translator.rank()
      and signed.user_id == tx.user_id
      and before.renderings.get(id) is some(row)
      and row.return_note() is not none
      and before.spoken.get(tx.user_id) is some(language_ids)
      and language_ids.has(row.language_id)
  })
}

pub fn work_is_assigned(before: State, after: State, tx: Tx) -> Bool {
  after.renderings.all_changes(before.renderings, (_, old_row, new_row) => {
    now = new_row else return true
    if old_row is some(was) and (was.check is not none or now.check is none) { return true }
    before.phrases.get(now.phrase_id)?.is_retired == false
      and before.spoken.get(tx.user_id) is some(language_ids)
      and language_ids.has(now.language_id)
  })
}
