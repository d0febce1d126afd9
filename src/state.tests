// These tests break each rule in `State.rules` on purpose. The mutations never do, so nothing else
// would notice if a rule were weakened or removed.
import ./access
import ./comparison
import ./progress
import ./rendering { Approval, BackTranslation, Cause, Check, Ending, Passage, Remark, Signature }

// Tito has sent three renderings of one phrase. The first has an open check, Chege has checked the
// second, and Edna has approved the third. Sam has seen the original. Each rendering's language
// has the same id as it does.
fn sample_state() -> State {
  var db = State {}
  db.phrases.put("phrase", Phrase { term: "Premium", topic: :buying })
  explain(edit db, "You pay 500.")
  for id in ["open", "checked", "approved"] { send(edit db, id, "tito") }
  for id in ["checked", "approved"] { hand_in(edit db, id, "chege") }
  approve(edit db, "approved", "edna")
  db.sightings.put(("sam", "phrase"), Moment.epoch())
  for user_id in ["ann", "tito", "chege", "sam"] {
    db.spoken.put(user_id, ["open", "checked", "approved", "new"])
  }

  db
}

fn signed_by(user_id: Str) -> Signature { Signature { user_id, at: Moment.epoch() } }

fn explain(edit db: State, explanation: Text, guidance: Text = "") {
  db.originals.put("phrase", Private("phrase", Original { explanation, guidance }))
}

fn send(
  edit db: State,
  id: Str,
  user_id: Str,
  language_id: Text? = none,
  text: Passage = "Unalipa 500.",
) {
  db.renderings.put(id, Rendering {
    phrase_id: "phrase",
    language_id: language_id else id,
    text,
    signed: signed_by(user_id),
  })
}

fn hand_in(edit db: State, id: Str, user_id: Str, english: Passage = "Pay 500.") {
  back = Private(user_id, BackTranslation { english, remark: "" })
  _ = db.renderings.update(id, row => { row.check = Check { back, signed: signed_by(user_id) } })
}

fn approve(edit db: State, id: Str, user_id: Str, reason: Remark = "") {
  _ = db.renderings.update(id, row => {
    row.approval = Approval { reason, signed: signed_by(user_id) }
  })
}

fn end(edit db: State, id: Str, user_id: Str, cause: Cause) {
  _ = db.renderings.update(id, row => { row.ending = Ending { cause, signed: signed_by(user_id) } })
}

// Returns whether the rules let this person make this edit.
fn is_allowed(user_id: Str, role: Role, make_edit: fn(edit State)) -> Bool {
  is_allowed_from(sample_state(), user_id, role, make_edit)
}

fn is_allowed_from(before: State, user_id: Str, role: Role, make_edit: fn(edit State)) -> Bool {
  var after = copy before, tx = saved_state.fake_tx(user_id, Moment.epoch(), role.rank())
  make_edit(edit after)
  saved_state.run_rules(before, after, edit tx)
  tx.broken_rule is none
}

test "only an editor can set someone else's name" {
  expect is_allowed("ann", :checker, db => db.names.put("ann", "Ann"))
  expect not is_allowed("bo", :translator, db => db.names.put("ann", "Ann"))
  expect is_allowed("bo", :editor, db => db.names.put("ann", "Ann"))
}

test "only an editor changes the languages, or who works in them" (role: Role) {
  expect is_allowed("ann", role, db => db.spoken.put("ann", ["so"])) == role.is_editor()
  expect is_allowed("ann", role, db => db.languages.put("so", "Somali")) == role.is_editor()
}

test "only an editor writes a phrase" (role: Role) {
  expect is_allowed("ann", role, db => explain(edit db, "You pay 500.", "Be brief."))
    == role.is_editor()
  expect is_allowed("ann", role, db => db.phrases.put("new", Phrase {
    term: "Agent",
    topic: :help,
  })) == role.is_editor()
}

test "nothing that's been handed in is altered or erased" (role: Role) {
  id = each("open", "checked", "approved")
  expect not is_allowed("tito", role, db => db.renderings.remove(id))
  expect not is_allowed("tito", role, db => {
    _ = db.renderings.update(id, row => { row.text = "Unalipa 5." })
  })

  expect not is_allowed("ann", role, db => hand_in(edit db, "checked", "ann"))
  expect not is_allowed("ann", role, db => approve(edit db, "approved", "ann"))
}

test "a new rendering is its translator's, and needs a new check" (role: Role) {
  expect is_allowed("ann", role, db => send(edit db, "new", "ann")) == (role is :translator)
  expect not is_allowed("ann", role, db => send(edit db, "new", "tito"))
  expect not is_allowed("ann", role, db => {
    send(edit db, "new", "ann")
    hand_in(edit db, "new", "chege")
  })
}

test "no new rendering has a sentence of its explanation, but one that's been sent stays" {
  var db = sample_state()
  explain(edit db, "You pay 500. We never give it back.")
  send(edit db, "old", "tito", language_id: "new", text: "We never give it back.")
  expect is_allowed_from(db, "chege", :checker, it => hand_in(edit it, "old", "chege"))

  (text, is_copied) =
    each(("You pay 500. Hairudishwi.", false), ("Lipa. We never give it back", true))
  expect is_copied != is_allowed_from(db, "tito", :translator, it => {
    end(edit it, "old", "tito", :replaced)
    send(edit it, "new", "tito", text: text)
  })
}

test "nobody checks their own rendering, or one whose original they've seen" (role: Role) {
  expect is_allowed("ann", role, db => hand_in(edit db, "open", "ann")) == (role is :checker)
  expect not is_allowed("ann", role, db => hand_in(edit db, "open", "chege"))
  expect not is_allowed("tito", role, db => hand_in(edit db, "open", "tito"))
  expect not is_allowed("sam", role, db => hand_in(edit db, "open", "sam"))
  expect not is_allowed("sam", role, db => db.sightings.remove(("sam", "phrase")))
}

test "only an editor who had no hand in a rendering approves it" (role: Role) {
  expect is_allowed("ann", role, db => approve(edit db, "checked", "ann")) == role.is_editor()
  expect not is_allowed("ann", role, db => approve(edit db, "checked", "edna"))
  promoted = each("tito", "chege")
  expect not is_allowed(promoted, role, db => approve(edit db, "checked", promoted))
}

test "a flagged rendering is approved only with a reason" {
  (english, is_flagged) = each(
    ("Pay five hundred after thirty days.", false),
    ("Pay after 30 days.", true),
    ("Pay 500 or 600 after 30 days.", true),
    ("Pay 500 after 30 months.", true),
    ("Pay 500 after 30 minutes.", true),
    ("Give 500 after 30 days.", true),
  )

  var db = sample_state()
  original = Original { explanation: "You pay 500 after 30 days.", required_words: ["pay"] }
  db.originals.put("phrase", Private("phrase", original))
  hand_in(edit db, "open", "chege", english: english)
  expect is_allowed_from(
    db,
    "edna",
    :editor,
    it => approve(edit it, "open", "edna", reason: "Fine."),
  )
  for reason in ["", " \n", "\u{a0}\u{200b}"] {
    expect is_allowed_from(
      db,
      "edna",
      :editor,
      it => approve(edit it, "open", "edna", reason: reason),
    ) == not is_flagged
  }
}

test "only an editor returns a rendering" (role: Role) {
  expect is_allowed("ann", role, db => end(edit db, "checked", "ann", :returned("No.")))
    == role.is_editor()
  expect (role is :translator) == is_allowed("ann", role, db => {
    end(edit db, "checked", "ann", :replaced)
    send(edit db, "new", "ann", language_id: "checked")
  })

  expect not is_allowed("ann", role, db => end(edit db, "checked", "edna", :returned("No.")))
}

test "a rendering ends with no note only if it's replaced or reworded" (role: Role) {
  cause = each(Cause.replaced, :outdated, :set_aside)
  expect not is_allowed("ann", role, db => end(edit db, "open", "ann", cause))
  expect not is_allowed("ann", role, db => {
    end(edit db, "open", "ann", cause)
    send(edit db, "new", "ann")
  })

  expect not is_allowed("ann", role, db => {
    end(edit db, "open", "ann", cause)
    explain(edit db, "You pay 500.", "Be brief.")
  })
}

test "only an approved revision takes the place of the rendering in use" (role: Role) {
  expect not is_allowed("ann", role, db => {
    end(edit db, "approved", "ann", :replaced)
    send(edit db, "new", "ann", language_id: "approved")
  })

  var db = sample_state()
  send(edit db, "revision", "tito", language_id: "approved")
  hand_in(edit db, "revision", "chege")
  expect not is_allowed_from(db, "ann", role, it => end(edit it, "approved", "ann", :replaced))
  expect not is_allowed_from(db, "ann", role, it => end(edit it, "revision", "ann", :replaced))
  expect not is_allowed_from(db, "ann", role, it => approve(edit it, "revision", "ann"))
  expect role.is_editor() == is_allowed_from(db, "ann", role, it => {
    end(edit it, "approved", "ann", :replaced)
    approve(edit it, "revision", "ann")
  })
}

test "only one of its translators gives up a returned revision, and that stays on record" (
  role: Role,
) {
  var db = sample_state()
  end(edit db, "checked", "edna", :returned("No."))
  expect is_allowed_from(db, "ann", role, it => it.kept.put("checked", signed_by("ann")))
    == (role is :translator)
  expect not is_allowed_from(db, "ann", role, it => it.kept.put("checked", signed_by("tito")))
  expect not is_allowed_from(db, "bo", role, it => it.kept.put("checked", signed_by("bo")))
  expect not is_allowed_from(db, "ann", role, it => it.kept.put("open", signed_by("ann")))

  db.kept.put("checked", signed_by("tito"))
  expect not is_allowed_from(db, "tito", role, it => it.kept.remove("checked"))
  expect not is_allowed_from(db, "ann", role, it => it.kept.put("checked", signed_by("ann")))
}

test "people translate and check only in their own languages, and no retired phrase" {
  (language_ids, is_retired, is_assigned) = each<(List<Text>, Bool, Bool)>(
    (["open", "new"], false, true),
    (["open", "new"], true, false),
    (["checked"], false, false),
    ([], false, false),
  )

  var db = sample_state()
  db.spoken.put("ann", language_ids)
  _ = db.phrases.update("phrase", phrase => { phrase.is_retired = is_retired })
  expect is_allowed_from(db, "ann", :translator, it => send(edit it, "new", "ann")) == is_assigned
  expect is_allowed_from(db, "ann", :checker, it => hand_in(edit it, "open", "ann")) == is_assigned
}

test "no rendering outlives a change to its explanation" {
  spared = each("", "open", "checked", "approved")
  expect spared.is_empty()
    == is_allowed("edna", :editor, db => { reword(edit db, "You pay 600.", spared: spared) })
}

fn reword(edit db: State, explanation: Text, edition: Int = 2, spared: Str = "") {
  explain(edit db, explanation)
  _ = db.phrases.update("phrase", phrase => { phrase.edition = edition })
  for id in ["open", "checked", "approved"] {
    if id != spared { end(edit db, id, "edna", :outdated) }
  }
}

test "a new explanation in use has a later edition, and no edition comes back" {
  edition = each(0, 1, 2)
  expect is_allowed("edna", :editor, db => reword(edit db, "You pay 600.", edition: edition))
    == (edition == 2)
}

test "spaces at the ends of an explanation never end a rendering" {
  (end_of_text, is_change) = each((" ", false), ("\u{a0}\n", false), (" Now.", true))
  expect is_allowed("edna", :editor, db => reword(edit db, "You pay 500.{end_of_text}"))
    == is_change
  expect is_change == is_allowed("edna", :editor, db => {
    prepare(edit db, "You pay 500.{end_of_text}")
    end(edit db, "open", "edna", :set_aside)
  })

  var db = sample_state()
  prepare(edit db, "You pay 650.")
  send_next(edit db, "new")
  expect is_change == is_allowed_from(db, "edna", :editor, it => {
    prepare(edit it, "You pay 650.{end_of_text}", edition: 3)
    end(edit it, "new", "edna", :set_aside)
  })
}

// Gives the phrase a next wording, or changes it.
fn prepare(edit db: State, explanation: Text, edition: Int = 2) {
  _ = db.phrases.update("phrase", phrase => { phrase.next_edition = edition })
  db.next_originals.put("phrase", Private("phrase", Original { explanation }))
}

fn send_next(edit db: State, id: Str, text: Passage = "Unalipa 650.") {
  send(edit db, id, "tito", text: text)
  _ = db.renderings.update(id, row => { row.edition = 2 })
}

test "only an editor writes a next wording, or adds to its history" (role: Role) {
  var db = sample_state()
  prepare(edit db, "You pay 650.")
  expect is_allowed_from(db, "ann", role, it => prepare(edit it, "You pay 700."))
    == role.is_editor()

  key: (Text, Text) = ("phrase", "1")
  milestone = Milestone { move: :started, edition: 2, signed: signed_by("ann") }
  expect is_allowed("ann", role, it => it.milestones.put(key, milestone)) == role.is_editor()
  expect not is_allowed("bo", role, it => it.milestones.put(key, milestone))
  db.milestones.put(key, milestone)
  expect not is_allowed_from(db, "ann", role, it => it.milestones.remove(key))
}

test "a new rendering is of the next wording, and has a sentence of neither" {
  var db = sample_state()
  explain(edit db, "We never give it back.")
  prepare(edit db, "We always give it back.")
  expect is_allowed_from(db, "tito", :translator, it => send_next(edit it, "new"))
  expect not is_allowed_from(db, "tito", :translator, it => send(edit it, "new", "tito"))
  expect not is_allowed("tito", :translator, it => send_next(edit it, "new"))
  copied = "Lipa. We {each("never", "always")} give it back."
  expect not is_allowed_from(db, "tito", :translator, it => send_next(edit it, "new", text: copied))
}

test "a rendering of a next wording is flagged against that, and doesn't outlive it" {
  var db = sample_state()
  prepare(edit db, "You pay 650.")
  send_next(edit db, "new")
  amount = each(500, 650)
  hand_in(edit db, "new", "chege", english: "Pay {amount}.")
  expect is_allowed_from(db, "edna", :editor, it => approve(edit it, "new", "edna"))
    == (amount == 650)

  (is_ended, edition) = (each(true, false), each(2, 3))
  expect is_ended == is_allowed_from(db, "edna", :editor, it => {
    prepare(edit it, "You pay 700.", edition: edition)
    if is_ended { end(edit it, "new", "edna", :set_aside) }
  })
}

test "starting a next wording can end a rendering in the works, but not one in use" {
  id = each("open", "checked", "approved")
  expect (id != "approved") == is_allowed("edna", :editor, db => {
    prepare(edit db, "You pay 650.")
    end(edit db, id, "edna", :set_aside)
  })
}

test "no change gives one phrase's next wording to another" {
  var db = sample_state()
  explain_other(edit db, "You pay 600.")
  expect not is_allowed_from(db, "edna", :editor, it => prepare(edit it, "you pay 600"))
  prepare(edit db, "You pay 650.")
  expect not is_allowed_from(db, "edna", :editor, it => explain_other(edit it, "you pay 650"))
  expect not is_allowed_from(db, "edna", :editor, it => {
    it.next_originals.put("other", Private("other", Original { explanation: "you pay 650" }))
  })
}

test "no change gives two phrases the same explanation, but twins that are saved stay" {
  var db = sample_state()
  explain_other(edit db, "You pay 600.")
  (explanation, is_twin) = each(("you pay 500", true), ("You pay 5,000.", false))
  expect is_allowed("edna", :editor, it => explain_other(edit it, explanation)) != is_twin
  expect is_allowed_from(db, "edna", :editor, it => explain_other(edit it, explanation)) != is_twin

  explain_other(edit db, explanation)
  expect is_allowed_from(db, "edna", :editor, it => explain(edit it, "You pay 500.", "Be brief."))
}

fn explain_other(edit db: State, explanation: Text) {
  db.originals.put("other", Private("other", Original { explanation }))
}

// An earlier version of the app, which flagged less, may have saved such an approval.
test "an approval with no reason stands, even if its texts are flagged today" {
  var db = sample_state()
  explain(edit db, "You pay 500 a year.")
  expect comparison.flags("You pay 500 a year.", [], "Pay 500.").count() == 1
  expect progress.stage(db, "phrase", "approved") is :approved
  expect access.phrasebook(db, none).map(((id, _)) => id) == ["approved"]
}
