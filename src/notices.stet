// Tells agents which phrases have lost their entry. Notices are worked out from the renderings'
// history, so nothing is saved for them.
import unicode
import server/backend { User }
import ./access
import ./progress
import ./rendering { Rendering }
import ./state { State }

// The editor's `note` is none if it's hidden from the reader. Only an old release took an entry out
// to be `revised`, as soon as its revision was sent.
pub type Reason = withdrawn(note: Text?) | reworded | revised

pub data Notice { key phrase_id: Text, term: Text, left_at: Moment, reason: Reason }

// The notices that this reader finds in that language, in the order of their terms.
pub fn all(db: State, user: User?, language_id: Text) -> List<Notice> {
  withheld = access.withheld_phrases(db, user)
  found = db.phrases.all().keys().filter_map(phrase_id => {
    if not access.is_active(db, phrase_id) or withheld.has(phrase_id) { return none }
    Notice(db, user, try progress.lost_entry(db, phrase_id, language_id))
  })

  by_term(found)
}

fn by_term(take notices: List<Notice>) -> List<Notice> {
  notices.sort_by(notice => unicode.name_key(notice.term))
  notices
}

fn Notice.new(db: State, user: User?, row: Rendering) -> Notice {
  ending = row.ending else panic("a lost entry has ended")
  Notice {
    phrase_id: row.phrase_id,
    term: db.phrases.get(row.phrase_id)?.term else panic("only a phrase in use has a notice"),
    left_at: ending.signed.at,
    reason: match ending.cause {
      :returned(_) => :withdrawn(access.visible_note(db, user, row))
      :outdated | :set_aside => :reworded
      :replaced => :revised
    },
  }
}
