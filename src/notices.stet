// Tells agents which phrases have lost their entry. Notices are worked out from the renderings'
// history, so nothing is saved for them.
import unicode
import server/backend { User }
import ./access
import ./past_use
import ./phrasebook
import ./rendering { Rendering }
import ./state { State }

// The editor's `note` is none if it's hidden from the reader. Nobody gets it once the explanation
// has changed, since it may give an old price. Only an old release took an entry out to be
// `revised`, as soon as its revision was sent.
pub type Reason = withdrawn(note: Text?) | withdrawn_then_reworded | reworded | revised

pub data Notice { key phrase_id: Text, term: Text, left_at: Moment, reason: Reason }

// Whether the rendering ended while it was approved and its wording was in use. A wording with no
// milestones was in use from the start.
pub spec fn was_entry(db: State, row: Rendering) -> Bool {
  was_prepared = any id: Text {
    db.milestones.row((row.phrase_id, id))?.edition == row.edition
  }

  row.approval is not none
    and row.ending is some(ending)
    and if was_prepared {
      any id: Text {
        db.milestones.row((row.phrase_id, id)) is some(step)
          and step.edition == row.edition
          and step.move is :put_into_use
          and step.signed.at < ending.signed.at
      }
    }
}

// Whether this rendering was once the phrase's entry in that language.
pub spec fn has_left(db: State, id: Text, phrase_id: Text, language_id: Text) -> Bool {
  db.renderings.row(id) is some(row)
    and row.phrase_id == phrase_id
    and row.language_id == language_id
    and was_entry(db, row)
}

// Whether the phrase isn't retired, once had an entry in that language, and has none now.
pub spec fn is_due(db: State, phrase_id: Text, language_id: Text) -> Bool {
  has_entry = any id: Text {
    phrasebook.belongs(db, id, language_id) and db.renderings.row(id)?.phrase_id == phrase_id
  }

  had_entry = any id: Text { has_left(db, id, phrase_id, language_id) }
  db.phrases.row(phrase_id)?.is_retired == false and had_entry and not has_entry
}

// Whether the notice has its phrase's term, and the day and reason of the last entry that left.
pub spec fn is_as_saved(db: State, user: User?, notice: Notice, language_id: Text) -> Bool {
  notice.term == db.phrases.row(notice.phrase_id)?.term and any id: Text {
    has_left(db, id, notice.phrase_id, language_id)
      and every other: Text {
        if has_left(db, other, notice.phrase_id, language_id) { other <= id }
      }
      and db.renderings.row(id) is some(row)
      and row.ending is some(ending)
      and notice.left_at == ending.signed.at
      and match notice.reason {
        :withdrawn(note) => ending.cause is :returned(_)
          and db.phrases.row(row.phrase_id)?.edition == row.edition
          and note == access.visible_note(db, user, row)
        :withdrawn_then_reworded =>
          ending.cause is :returned(_) and db.phrases.row(row.phrase_id)?.edition != row.edition
        :reworded => ending.cause is :outdated | :set_aside
        :revised => ending.cause is :replaced
      }
  }
}

// The notices that this reader finds in that language, in the order of their terms.
pub fn all(db: State, user: User?, language_id: Text) -> List<Notice> {
  claim every notice in result {
    is_due(db, notice.phrase_id, language_id) and is_as_saved(db, user, notice, language_id)
  }

  claim if user is none {
    every id: Text {
      if is_due(db, id, language_id) { result.any(it => it.phrase_id == id) }
    }
  }

  withheld = access.withheld_phrases(db, user)
  found = db.phrases.all().keys().filter_map(id => {
    if withheld.has(id) { none } else { find(db, user, id, language_id) }
  })

  by_term(found)
}

// This stops at the first, since testing every note for a quotation can be slow.
pub fn has_any(db: State, user: User?, language_id: Text) -> Bool {
  withheld = access.withheld_phrases(db, user)
  db.phrases.all()
    .keys()
    .any(id => not withheld.has(id) and find(db, user, id, language_id) is not none)
}

fn by_term(take notices: List<Notice>) -> List<Notice> {
  claim is_permutation(result, old notices)

  notices.sort_by(notice => unicode.name_key(notice.term))
  notices
}

fn find(db: State, user: User?, phrase_id: Text, language_id: Text) -> Notice? {
  claim (result is not none) == is_due(db, phrase_id, language_id)
  claim if result is some(notice) {
    notice.phrase_id == phrase_id and is_as_saved(db, user, notice, language_id)
  }

  phrase = try db.phrases.get(phrase_id)
  place = (phrase_id, language_id, phrase.edition)
  if phrase.is_retired or db.renderings.count_by(it => it.approved_version, place) > 0 {
    return none
  }

  (_, row) = try last_to_leave(db, phrase_id, language_id)
  ending = row.ending else panic("an entry that left has ended")
  Notice {
    phrase_id,
    term: phrase.term,
    left_at: ending.signed.at,
    reason: match ending.cause {
      :returned(_) if row.edition != phrase.edition => :withdrawn_then_reworded
      :returned(_) => :withdrawn(access.visible_note(db, user, row))
      :outdated | :set_aside => :reworded
      :replaced => :revised
    },
  }
}

// Only one rendering is in the works at a time, so they come into use in the order of their ids.
fn last_to_leave(db: State, phrase_id: Text, language_id: Text) -> (Text, Rendering)? {
  claim if result is some((id, row)) {
    identical(db.renderings.row(id), some(row)) and has_left(db, id, phrase_id, language_id)
  }

  claim every other: Text {
    if has_left(db, other, phrase_id, language_id) { result is some((id, _)) and other <= id }
  }

  sent = db.renderings.all_with_key(it => it.versions, (phrase_id, language_id)).to_list()
  sent.last_where(((_, row)) => past_use.ended_as_entry(db, row))
}
