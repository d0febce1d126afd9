// A rendering as it's saved. Its text never changes: a translator who wants other words sends a new
// rendering, which begins with no check and no approval.
import server/private_rows { Private }
import server/saved_state { Tx }
import server/store

pub type Passage = Text
  where not it.is_blank() and it.char_count() <= 3_000, "Write it in up to 3,000 characters."

pub type ReturnNote = Text
  where not it.is_blank() and it.char_count() <= 1_000,
    "Tell the translator what to change, in up to 1,000 characters."

pub type Remark = Text where it.char_count() <= 1_000, "Keep it to 1,000 characters."

pub data Signature { user_id: Text, at: Moment }

pub fn Signature.new(tx: Tx) -> Signature { Signature { user_id: tx.user_id, at: tx.now } }

// What a checker hands in. A good one is nearly the original, so it's private too.
pub data BackTranslation { english: Passage, remark: Remark }
pub data Check { back: Private<BackTranslation>, signed: Signature }

// `reason` says why any flags were accepted.
pub data Approval { reason: Remark, signed: Signature }

// A rendering is outdated when the explanation that it renders is changed. It's set aside when
// work on a next wording ends it, and the phrase's milestones say how.
pub type Cause = returned(ReturnNote) | replaced | outdated | set_aside
pub data Ending { cause: Cause, signed: Signature }

pub data Rendering {
  phrase_id: Text,
  language_id: Text,
  edition: Int = 1,  // of the explanation that it renders
  text: Passage,
  signed: Signature,
  check: Check? = none,
  approval: Approval? = none,
  ending: Ending? = none,
} where approval is none or check is not none

pub fn Rendering.is_current(self) -> Bool { @ending is none }
pub fn Rendering.has_open_check(self) -> Bool { @ending is none and @check is none }

pub fn Rendering.awaits_review(self) -> Bool {
  @ending is none and @check is not none and @approval is none
}

pub fn Rendering.is_pending(self) -> Bool { @ending is none and @approval is none }
pub fn Rendering.is_approved(self) -> Bool { @ending is none and @approval is not none }

pub fn Rendering.return_note(self) -> ReturnNote? {
  if @ending?.cause is some(:returned(note)) { note } else { none }
}

pub fn Rendering.ended(self, cause: Cause, tx: Tx) -> Rendering {
  Rendering { ..self, ending: Ending { cause, signed: Signature(tx) } }
}

pub data RenderingIndexes {
  versions: store.Index<(Text, Text)>,               // by phrase and language
  pending_version: store.Index<(Text, Text)>,        // the same
  approved_version: store.Index<(Text, Text, Int)>,  // by phrase, language and edition
  current: store.Index<(Text, Int)>,                 // by phrase and edition
  approved: store.Index<(Text, Int)>,                // the same
  open_checks: store.Index<Text>,                    // by phrase
  to_review: store.Index<Text>,                      // the same
  checker: store.Index<Text>,                        // by user
}

pub RenderingIndexes is store.Indexes<Text, Rendering> {
  fn add_keys(edit self, _id: Text, row: Rendering) {
    @versions.add((row.phrase_id, row.language_id))
    if row.is_current() { @current.add((row.phrase_id, row.edition)) }
    if row.is_pending() {
      @pending_version.add_unique((row.phrase_id, row.language_id))
    }

    if row.is_approved() {
      @approved_version.add_unique((row.phrase_id, row.language_id, row.edition))
      @approved.add((row.phrase_id, row.edition))
    }

    if row.has_open_check() { @open_checks.add(row.phrase_id) }
    if row.awaits_review() { @to_review.add(row.phrase_id) }
    if row.check is some(check) { @checker.add(check.signed.user_id) }
  }
}
