// What the server saves, and the rules that it follows. Rows are held in memory, and each change is
// synced to a log on disk before the reply is sent.
import server/members
import server/private_rows { Private }
import server/saved_state
import server/store
import ../share/roles { Role }
import ./phrase { Milestone, Original, Phrase }
import ./rendering { Rendering, RenderingIndexes, Signature }
import ./rules

// A form shows the message that follows each `where`.
pub type UserName = Text
  where not it.is_blank() and it.char_count() <= 100, "Enter a name of up to 100 characters."

pub type LanguageName = Text
  where not it.is_blank() and it.char_count() <= 40, "Name the language in up to 40 characters."

pub type State {
  // By user id. Show these to others, and not email addresses.
  pub names: store.Table<Text, UserName> = store.Table(),
  pub languages: store.Table<Text, LanguageName> = store.Table(),  // by id

  // By user id: the ids of the languages that they translate or check.
  pub spoken: store.Table<Text, List<Text>> = store.Table(),

  // These are by the phrase's id, which is also its original's owner.
  pub phrases: store.Table<Text, Phrase> = store.Table(),
  pub originals: store.Table<Text, Private<Original>> = store.Table(),
  pub next_originals: store.Table<Text, Private<Original>> = store.Table(),

  // By phrase, and then by an id that sorts among the renderings' in the order that they were made.
  pub milestones: store.Table<(Text, Text), Milestone> = store.Table(),

  // By id, which puts them in the order that they were sent.
  pub renderings: store.Table<Text, Rendering, store.InMemory, RenderingIndexes> = store.Table(),

  // By the id of a returned revision: who chose to keep the words in use instead.
  pub kept: store.Table<Text, Signature> = store.Table(),

  // By user and phrase: when it was recorded that they've seen its original, or had the chance to.
  pub sightings: store.Table<(Text, Text), Moment> = store.Table(),
}

pub State is store.Tables

pub fn State.record_sighting(edit self, user_id: Text, phrase_id: Text, now: Moment) {
  if not @sightings.has((user_id, phrase_id)) { @sightings.insert((user_id, phrase_id), now) }
}

pub const database = saved_state.Database<State>.new()

// Users sign in with an email address that they've shown is theirs. Their session is in a cookie.
pub const store_options: saved_state.Options = saved_state.Options {
  members: members.Options {
    token_transport: :cookie,
    names: :confirmed_emails,
    // So that an admin who leaves can be removed by another. Any admin can then demote or disable
    // the rest.
    top_role: Role.admin.rank(),
  },
}

pub State is saved_state.Stored {
  keeps_members = true
  keeps_jobs = true
  staff_role = Role.editor.rank()  // The lowest rank for an export that takes `Staff`.

  // This runs after every change, whichever mutation or job made it. If a rule is broken, nothing
  // is saved, and `proved require` has the prover show that no request breaks it. To add a rule,
  // write its test in rules.stet under the same name, and break it on purpose in state.tests.
  fn rules(before: State, after: State, edit tx: saved_state.Tx) {
    // A new table won't compile until it's listed here. Give it a rule.
    State {
      names: _,
      languages: _,
      spoken: _,
      phrases: _,
      originals: _,
      next_originals: _,
      milestones: _,
      renderings: _,
      kept: _,
      sightings: _,
    } = after

    names_are_own = tx.keeps_rule(
      "only an editor can set someone else's name",
      rules.names_are_own(before, after, tx),
    )
    proved require names_are_own

    editors_keep_languages = tx.keeps_rule(
      "only an editor changes the languages, or who works in them",
      rules.editors_keep_languages(before, after, tx),
    )
    proved require editors_keep_languages

    editors_write_phrases = tx.keeps_rule(
      "only an editor writes a phrase",
      rules.editors_write_phrases(before, after, tx),
    )
    proved require editors_write_phrases

    history_is_fixed = tx.keeps_rule(
      "nothing that's been handed in is altered or erased",
      rules.history_is_fixed(before, after),
    )
    proved require history_is_fixed

    milestones_are_signed = tx.keeps_rule(
      "a next wording's history is signed by its editors, and never altered",
      rules.milestones_are_signed(before, after, tx),
    )
    proved require milestones_are_signed

    renderings_begin_unchecked = tx.keeps_rule(
      "a new rendering is its translator's, and needs a new check",
      rules.renderings_begin_unchecked(before, after, tx),
    )
    proved require renderings_begin_unchecked

    renderings_are_of_wanted_edition = tx.keeps_rule(
      "a new rendering is of the next wording if there is one, or else of the one in use",
      rules.renderings_are_of_wanted_edition(before, after),
    )
    proved require renderings_are_of_wanted_edition

    checks_are_blind = tx.keeps_rule(
      "nobody checks their own rendering, or one whose original they've seen",
      rules.checks_are_blind(before, after, tx),
    )
    proved require checks_are_blind

    sightings_stay = tx.keeps_rule(
      "who has seen an original is never forgotten",
      rules.sightings_stay(before, after),
    )
    proved require sightings_stay

    approvals_are_independent = tx.keeps_rule(
      "only an editor who had no hand in a rendering approves it",
      rules.approvals_are_independent(before, after, tx),
    )
    proved require approvals_are_independent

    approvals_stand_alone = tx.keeps_rule(
      "a wording has at most one approved rendering in each language",
      rules.approvals_stand_alone(before, after),
    )
    proved require approvals_stand_alone

    editors_return_renderings = tx.keeps_rule(
      "only an editor returns a rendering",
      rules.editors_return_renderings(before, after, tx),
    )
    proved require editors_return_renderings

    translators_keep_words = tx.keeps_rule(
      "only one of its translators gives up a returned revision, and that stays on record",
      rules.translators_keep_words(before, after, tx),
    )
    proved require translators_keep_words

    work_is_assigned = tx.keeps_rule(
      "people translate and check only in their own languages, and no retired phrase",
      rules.work_is_assigned(before, after, tx),
    )
    proved require work_is_assigned

    flagged_approvals_have_reasons = tx.keeps_rule(
      "a flagged rendering is approved only with a reason",
      rules.flagged_approvals_have_reasons(before, after),
    )
    proved require flagged_approvals_have_reasons

    renderings_copy_no_sentence = tx.keeps_rule(
      "no new rendering has a sentence of either wording",
      rules.renderings_copy_no_sentence(before, after),
    )
    proved require renderings_copy_no_sentence

    renderings_end_with_explanation = tx.keeps_rule(
      "no rendering outlives a change to its explanation",
      rules.renderings_end_with_explanation(before, after),
    )
    proved require renderings_end_with_explanation

    editions_only_rise = tx.keeps_rule(
      "a new explanation in use has a later edition, and no edition comes back",
      rules.editions_only_rise(before, after),
    )
    proved require editions_only_rise

    no_twins_are_made = tx.keeps_rule(
      "no change gives two phrases the same explanation",
      rules.no_twins_are_made(before, after),
    )
    proved require no_twins_are_made

    endings_have_true_causes = tx.keeps_rule(
      "a rendering ends with no note only if it's replaced, or its explanation is no longer wanted",
      rules.endings_have_true_causes(before, after),
    )
    proved require endings_have_true_causes

    spaces_end_no_rendering = tx.keeps_rule(
      "spaces at the ends of an explanation never end a rendering",
      rules.spaces_end_no_rendering(before, after),
    )
    proved require spaces_end_no_rendering
  }
}
