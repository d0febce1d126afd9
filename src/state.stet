// What the server saves, and the rules that it follows. Rows are held in memory, and each change is
// synced to a log on disk before the reply is sent.
import server/members
import server/private_rows { Private }
import server/saved_state
import server/store
import ../share/roles { Role }
import ../share/spaces
import ./comparison
import ./english/wording
import ./phrase { Milestone, Original, Phrase }
import ./rendering { Rendering, RenderingIndexes, Signature }
import ./rules

// A form shows the message that follows each `where`.
pub type UserName = Text
  where not it.is_blank() and it.char_count() <= 100, "Enter a name of up to 100 characters."

pub type LanguageName = Text
  where not it.is_blank() and it.char_count() <= 40, "Name the language in up to 40 characters."

pub type State {
  // By user id. Show these to others, and not email addresses.
  pub names: store.Table<Text, UserName> = store.Table(),
  pub languages: store.Table<Text, LanguageName> = store.Table(),  // by id

  // By user id: the ids of the languages that they translate or check.
  pub spoken: store.Table<Text, List<Text>> = store.Table(),

  // These are by the phrase's id, which is also its original's owner.
  pub phrases: store.Table<Text, Phrase> = store.Table(),
  pub originals: store.Table<Text, Private<Original>> = store.Table(),
  pub next_originals: store.Table<Text, Private<Original>> = store.Table(),

  // By phrase, and then by an id that sorts among the renderings' in the order that they were made.
  pub milestones: store.Table<(Text, Text), Milestone> = store.Table(),

  // By id, which puts them in the order that they were sent.
  pub renderings: store.Table<Text, Rendering, store.InMemory, RenderingIndexes> = store.Table(),

  // By the id of a returned revision: who chose to keep the words in use instead.
  pub kept: store.Table<Text, Signature> = store.Table(),

  // By user and phrase: when it was recorded that they've seen its original, or had the chance to.
  pub sightings: store.Table<(Text, Text), Moment> = store.Table(),
}

pub State is store.Tables

pub fn State.record_sighting(edit self, user_id: Text, phrase_id: Text, now: Moment) {
  if not @sightings.has((user_id, phrase_id)) { @sightings.insert((user_id, phrase_id), now) }
}

pub const database = saved_state.Database<State>.new()

// Users sign in with an email address that they've shown is theirs. Their session is in a cookie.
pub const store_options: saved_state.Options = saved_state.Options {
  members: members.Options {
    token_transport: :cookie,
    names: :confirmed_emails,
    // So that an admin who leaves can be removed by another. Any admin can then demote or disable
    // the rest.
    top_role: Role.admin.rank(),
  },
}

pub State is saved_state.Stored {
  keeps_members = true
  keeps_jobs = true
  staff_role = Role.editor.rank()  // The lowest rank for an export that takes `Staff`.

  // This runs after every change, whichever mutation, job or sign-up made it. If a rule is broken,
  // nothing is saved. To add a rule, copy one of these, and test it in state.tests.
  fn rules(before: State, after: State, edit tx: saved_state.Tx) {
    // A new table won't compile until it's listed here. Give it a rule in rules.stet.
    State {
      names: _,
      languages: _,
      spoken: _,
      phrases,
      originals,
      next_originals,
      milestones: _,
      renderings,
      kept: _,
      sightings,
    } = after

    own_names = tx.keeps_rule(
      "only an editor can set someone else's name",
      rules.names_are_own(before, after, tx),
    )
    proved require own_names

    languages = tx.keeps_rule(
      "only an editor changes the languages, or who works in them",
      rules.editors_keep_languages(before, after, tx),
    )
    proved require languages

    writing = tx.keeps_rule(
      "only an editor writes a phrase",
      rules.editors_write_phrases(before, after, tx),
    )
    proved require writing

    history = tx.keeps_rule(
      "nothing that's been handed in is altered or erased",
      rules.history_is_fixed(before, after),
    )
    proved require history

    recording = tx.keeps_rule(
      "a next wording's history is signed by its editors, and never altered",
      rules.milestones_are_signed(before, after, tx),
    )
    proved require recording

    sending = tx.keeps_rule(
      "a new rendering is its translator's, and needs a new check",
      rules.renderings_begin_unchecked(before, after, tx),
    )
    proved require sending

    wanted = tx.keeps_rule(
      "a new rendering is of the next wording if there is one, or else of the one in use",
      rules.renderings_are_of_wanted_edition(before, after),
    )
    proved require wanted

    checking = tx.keeps_rule(
      "nobody checks their own rendering, or one whose original they've seen",
      rules.checks_are_blind(before, after, tx),
    )
    proved require checking

    memory = tx.keeps_rule(
      "who has seen an original is never forgotten",
      sightings.all_changes(before.sightings, (_, _, since) => since is not none),
    )
    proved require memory

    approving = tx.keeps_rule(
      "only an editor who had no hand in a rendering approves it",
      rules.approvals_are_independent(before, after, tx),
    )
    proved require approving

    entries = tx.keeps_rule(
      "a wording has at most one approved rendering in each language",
      rules.approvals_stand_alone(before, after),
    )
    proved require entries

    returning = tx.keeps_rule(
      "only an editor returns a rendering",
      rules.editors_return_renderings(before, after, tx),
    )
    proved require returning

    keeping = tx.keeps_rule(
      "only one of its translators gives up a returned revision, and that stays on record",
      rules.translators_keep_words(before, after, tx),
    )
    proved require keeping

    own_languages = tx.keeps_rule(
      "people translate and check only in their own languages, and no retired phrase",
      rules.work_is_assigned(before, after, tx),
    )
    proved require own_languages

    // The rest of the tests are written in this file so that no other code is let into the English
    // texts (see main.stet). This one compares them itself, so it doesn't rest on what a screen was
    // shown.
    are_explained = renderings.all_changes(before.renderings, (_, old_row, new_row) => {
      (none, some(row)) = (old_row?.approval, new_row) else return true
      (some(approval), some(check)) = (row.approval, row.check) else return true
      if not approval.reason.is_blank() { return true }
      original = after.original_of(row.phrase_id, row.edition) else return false
      back = check.back.read(private_rows.read_as(check.signed.user_id)) else return false
      comparison.flags(original.explanation, original.required_words, back.english).count() == 0
    })

    explaining = tx.keeps_rule("a flagged rendering is approved only with a reason", are_explained)
    proved require explaining

    are_translated = renderings.all_changes(before.renderings, (_, old_row, new_row) => {
      (none, some(sent)) = (old_row, new_row) else return true
      in_use = explanation_in(originals.get(sent.phrase_id), sent.phrase_id) else return false
      if wording.copied_sentence(sent.text, in_use) is not none { return false }
      next = explanation_in(next_originals.get(sent.phrase_id), sent.phrase_id) else return true
      wording.copied_sentence(sent.text, next) is none
    })

    copying = tx.keeps_rule("no new rendering has a sentence of either wording", are_translated)
    proved require copying

    none_are_left = phrases.all_changes(
      before.phrases,
      (id, _, _) => leaves_none(before, after, id),
    )
      and originals.all_changes(
        before.originals,
        (id, _, new_row) => new_row is not none and leaves_none(before, after, id),
      )
      and next_originals.all_changes(
        before.next_originals,
        (id, _, _) => leaves_none(before, after, id),
      )

    rewording = tx.keeps_rule("no rendering outlives a change to its explanation", none_are_left)
    proved require rewording

    // This is how a notice can tell that the English has changed, even if the old words are back.
    are_numbered = phrases.all_changes(before.phrases, (_, old_row, new_row) => {
      was = old_row else return true
      new_row is some(now) and now.edition >= was.edition
    })
      and originals.all_changes(before.originals, (id, old_row, new_row) => {
        explanation_in(old_row, id) == explanation_in(new_row, id)
          or before.phrases.get(id) is none
          or before.phrases.get(id)?.edition != phrases.get(id)?.edition
      })

    numbering = tx.keeps_rule(
      "a new explanation in use has a later edition, and no edition comes back",
      are_numbered,
    )
    proved require numbering

    // Twins that were saved before this rule stay, until one's explanation is changed. A next
    // wording was tested when it was written.
    are_unique = originals.all_changes(before.originals, (id, old_row, new_row) => {
      now = explanation_in(new_row, id) else return true
      explanation_in(old_row, id) == now
        or explanation_in(before.next_originals.get(id), id) == now
        or after.has_no_twin(id, now)
    })

    next_are_unique = next_originals.all_changes(before.next_originals, (id, old_row, new_row) => {
      now = explanation_in(new_row, id) else return true
      explanation_in(old_row, id) == now or after.has_no_twin(id, now)
    })

    twinning = tx.keeps_rule(
      "no change gives two phrases the same explanation",
      are_unique and next_are_unique,
    )
    proved require twinning

    // Ending a rendering can finish its check, and so make its original public.
    causes_are_true = renderings.all_changes(before.renderings, (_, _, new_row) => {
      row = new_row else return true
      cause = row.ending?.cause else return true
      (id, language_id) = (row.phrase_id, row.language_id)
      was_in_use = row.approval is not none and before.phrases.get(id)?.edition == row.edition
      match cause {
        :returned(_) => true
        // Only another that's approved can take the place of the one in use.
        :replaced => (row.approval is not none
            and renderings.count_by(it => it.approved_version, (id, language_id, row.edition)) > 0)
          or (not was_in_use
            and renderings.count_by(it => it.pending_version, (id, language_id)) > 0)
        :outdated => is_reworded(before, after, id, row.edition)
        :set_aside => is_reworded(before, after, id, row.edition)
          or (row.approval is none
            and before.phrases.get(id)?.next_edition is none
            and phrases.get(id)?.next_edition is not none)
      }
    })

    ending = tx.keeps_rule(
      "a rendering ends with no note only if it's replaced, or its explanation is no longer wanted",
      causes_are_true,
    )
    proved require ending

    spare_renderings = renderings.all_changes(before.renderings, (_, _, new_row) => {
      row = new_row else return true
      row.ending?.cause is not some(:outdated | :set_aside)
        or not is_only_respaced(before, after, row.phrase_id, row.edition)
    })

    spacing =
      tx.keeps_rule("spaces at the ends of an explanation never end a rendering", spare_renderings)
    proved require spacing
  }
}

// ## Helpers for the rules alone, since they look inside originals

fn explanation_in(stored: Private<Original>?, phrase_id: Str) -> Text? {
  stored?.read(private_rows.read_as(phrase_id))?.explanation
}

// This is none unless the edition is the one in use, or the next.
fn State.original_of(self, phrase_id: Text, edition: Int) -> Original? {
  phrase = try @phrases.get(phrase_id)
  if not phrase.has_edition(edition) { return none }
  stored = try if edition == phrase.edition {
    @originals.get(phrase_id)
  } else {
    @next_originals.get(phrase_id)
  }

  stored.read(private_rows.read_as(phrase_id))
}

// Whether the phrase has lost that edition, or changed its explanation.
fn is_reworded(before: State, after: State, phrase_id: Text, edition: Int) -> Bool {
  was = before.phrases.get(phrase_id) else return false
  now = after.phrases.get(phrase_id) else return true
  (was.has_edition(edition) and not now.has_edition(edition))
    or before.original_of(phrase_id, edition)?.explanation
      != after.original_of(phrase_id, edition)?.explanation
}

// Whether translators now work from that edition's explanation, apart from spaces at its ends. A
// next wording that's dropped has nothing in its place.
fn is_only_respaced(before: State, after: State, phrase_id: Text, edition: Int) -> Bool {
  now = after.phrases.get(phrase_id) else return false
  if now.next_edition is none and before.phrases.get(phrase_id)?.next_edition == edition {
    return false
  }

  before.original_of(phrase_id, edition) is some(was)
    and after.original_of(phrase_id, now.wanted_edition()) is some(wanted)
    and spaces.is_same_inside(was.explanation, wanted.explanation)
}

// Whether each of the phrase's wordings has kept its explanation, or has no renderings left.
fn leaves_none(before: State, after: State, phrase_id: Text) -> Bool {
  was = before.phrases.get(phrase_id) else return true
  leaves_none_of(before, after, phrase_id, was.edition)
    and leaves_none_of(before, after, phrase_id, was.wanted_edition())
}

fn leaves_none_of(before: State, after: State, phrase_id: Text, edition: Int) -> Bool {
  after.renderings.count_by(it => it.current, (phrase_id, edition)) == 0
    or not is_reworded(before, after, phrase_id, edition)
}

fn State.has_no_twin(self, phrase_id: Text, explanation: Str) -> Bool {
  has_no_twin_in(@originals, phrase_id, explanation)
    and has_no_twin_in(@next_originals, phrase_id, explanation)
}

fn has_no_twin_in(
  saved: store.Table<Text, Private<Original>>,
  phrase_id: Text,
  explanation: Str,
) -> Bool {
  claim result == is_alone_in(saved, phrase_id, explanation)

  saved.all().to_list().all(((other_id, stored)) => {
    other = stored.read(private_rows.read_as(other_id)) else return true
    other_id == phrase_id or not wording.is_same_text(explanation, other.explanation)
  })
}

// No other phrase has that explanation there.
pub spec fn is_alone_in(
  saved: store.Table<Text, Private<Original>>,
  phrase_id: Text,
  explanation: Str,
) -> Bool {
  every other_id: Text {
    if other_id != phrase_id
        and saved.row(other_id)?.read(private_rows.read_as(other_id)) is some(other) {
      not wording.is_same_text(explanation, other.explanation)
    }
  }
}
