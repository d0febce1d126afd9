// These tests break each rule in `State.rules` on purpose. The mutations never do, so nothing else
// would notice if a rule were weakened or removed.

// Returns whether the rules let this person make this edit.
fn is_allowed(user_id: Str, role: Role, make_edit: fn(edit State)) -> Bool {
  before = State {}
  var after = copy before, tx = saved_state.fake_tx(user_id, Moment.epoch(), role.rank())
  make_edit(edit after)
  saved_state.run_rules(before, after, edit tx)
  tx.broken_rule is none
}

test "only an editor can set someone else's name" {
  expect is_allowed("ann", :checker, db => db.names.put("ann", "Ann"))
  expect not is_allowed("bo", :translator, db => db.names.put("ann", "Ann"))
  expect is_allowed("bo", :editor, db => db.names.put("ann", "Ann"))
}

test "only an editor changes the languages, or who works in them" (role: Role) {
  expect is_allowed("ann", role, db => db.spoken.put("ann", ["so"])) == role.is_editor()
  expect is_allowed("ann", role, db => db.languages.put("so", "Somali")) == role.is_editor()
}
