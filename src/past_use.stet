// Whether a rendering was in use at some past moment. That isn't saved, so it's worked out from
// when things were signed, and a clock that was set back can mislead it. Retiring a phrase
// makes no difference here.
//
// Four things ask, and each means something a little different:
// - A notice must never be about words that agents didn't have, so `ended_as_entry` is exact.
// - A review's warning is better given once too often, so `may_have_been_listed_before` is
//   generous.
// - The translators' list has only what's left to do, so `left_use_after` skips earlier wordings.
// - The history reads the same whatever is done later, so `outlasted` ignores the wording.
import ./notices
import ./phrase { Milestone }
import ./rendering { Rendering }
import ./state { State }

// One that ended at the very instant that its wording went into use was only ready. Had the switch
// come first, the editor's screen would have been out of date, and their return refused.
pub fn ended_as_entry(db: State, row: Rendering) -> Bool {
  claim result == notices.was_entry(db, row)

  (some(_), some(ending)) = (row.approval, row.ending) else return false
  steps = milestones(db, row.phrase_id)
  prove every step in steps {
    identical(db.milestones.row((row.phrase_id, step.0.1)), some(step.1))
  }

  went_into_use(steps, row.edition, at => at < ending.signed.at)
}

// Whether the phrase had an entry in any language by the time that this rendering was sent, so that
// its checker could have read the English while signed out. A tie counts. So does a rendering that
// was only ever ready, if its wording then went into use.
pub fn may_have_been_listed_before(db: State, row: Rendering) -> Bool {
  others = db.renderings.all_by(it => it.versions).under(row.phrase_id).values()
  steps = milestones(db, row.phrase_id)
  others.any(other => {
    other.approval is some(approval)
      and approval.signed.at <= row.signed.at
      and went_into_use(steps, other.edition, at => at <= row.signed.at)
  })
}

// Whether it was approved for the wording that's in use now, and ended after another rendering was
// sent.
pub fn left_use_after(db: State, row: Rendering, sent_at: Moment) -> Bool {
  row.approval is not none
    and db.phrases.get(row.phrase_id)?.edition == row.edition
    and outlasted(row, sent_at)
}

// Whether it ended after another rendering was sent. Sending one ends any in the works at that same
// instant, so only the one in use can outlast it.
pub fn outlasted(row: Rendering, sent_at: Moment) -> Bool {
  row.ending is some(ending) and sent_at < ending.signed.at
}

// A milestone with its key.
type Step = ((Text, Text), Milestone)

fn milestones(db: State, phrase_id: Text) -> List<Step> {
  db.milestones.all().under(phrase_id).to_list()
}

// Whether that edition went into use in time. One with no milestones was never a next wording, so
// it was in use before any of its renderings was sent.
fn went_into_use(steps: [Step], edition: Int, is_in_time: fn(Moment) -> Bool) -> Bool {
  steps.all(((_, step)) => step.edition != edition) or steps.any(((_, step)) => {
    step.edition == edition and step.move is :put_into_use and is_in_time(step.signed.at)
  })
}
