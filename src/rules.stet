// The tests behind `State.rules`. Each says whether a change from `before` to `after` is allowed.
import server/saved_state { Tx }
import ../share/roles { Role }
import ./state { State }

fn is_by_editor(tx: Tx) -> Bool { tx.role >= Role.editor.rank() }

pub fn names_are_own(before: State, after: State, tx: Tx) -> Bool {
  is_by_editor(tx) or after.names.all_changes(before.names, (id, _, _) => id == tx.user_id)
}

pub fn editors_keep_languages(before: State, after: State, tx: Tx) -> Bool {
  is_by_editor(tx)
    or (after.languages.all_changes(before.languages, (_, _, _) => false)
      and after.spoken.all_changes(before.spoken, (_, _, _) => false))
}

pub fn editors_write_phrases(before: State, after: State, tx: Tx) -> Bool {
  is_by_editor(tx)
    or (after.phrases.all_changes(before.phrases, (_, _, _) => false)
      and after.originals.all_changes(before.originals, (_, _, _) => false))
}
