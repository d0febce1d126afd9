// A checker's work. A check goes by its rendering's id, and never names its phrase or its term.
import calls
import server/backend { Tx, User }
import server/private_rows { Private }
import ./access
import ./comparison { Comparison }
import ./phrasebook
import ./rendering { BackTranslation, Check, Passage, Remark, Rendering, Signature }
import ./side_by_side
import ./state { State }

pub type Outcome = waiting | approved | not_used

pub data Slip { key id: Text, language: Text, text: Text, sent_at: Moment, outcome: Outcome }

fn Slip.new(db: State, id: Text, row: Rendering) -> Slip {
  Slip {
    id,
    language: access.language_name(db, row.language_id),
    text: row.text,
    sent_at: row.signed.at,
    outcome: if row.is_approved() {
      :approved
    } else if row.is_current() {
      :waiting
    } else {
      :not_used
    },
  }
}

// `waiting` has the oldest first, and `finished` has the checker's latest ones.
pub data Desk { waiting: List<Slip>, finished: List<Slip> }

const finished_shown = 20

export query desk(user: User, db: State) -> Desk {
  access.permit(user, :checking)
  var own = db.renderings.all_with_key(it => it.checker, user.id).to_list()
  own.sort_by(((_, row)) => row.check?.signed.at else panic("only a checked one has a checker"))
  own.reverse()
  own.truncate(finished_shown)
  Desk {
    waiting: access.checks_for(db, user.id).map(((id, row)) => Slip(db, id, row)),
    finished: own.map(((id, row)) => Slip(db, id, row)),
  }
}

// `compared` is there once the checker has been shown the original.
pub data OwnCheck { english: Text, may_reveal: Bool, compared: Comparison? }

// `closed` says why this checker can't do it.
pub type Standing = open | closed(Text) | done(OwnCheck)

pub data Sheet { slip: Slip, standing: Standing }

export query sheet(user: User, db: State, id: Text) -> Sheet {
  row = access.rendering_for_checker(db, user, id)
  Sheet { slip: Slip(db, id, row), standing: standing(db, user, row) }
}

fn standing(db: State, user: User, row: Rendering) -> Standing {
  if access.back_translation(user, row) is some(back) {
    return :done(OwnCheck {
      english: back.english,
      // A ready one would have nothing to be compared with.
      may_reveal: access.may_reveal(db, row) and access.is_in_use(db, row),
      compared: side_by_side.compared(db, user, row),
    })
  }

  if access.check_refusal(db, user.id, row) is some(reason) { :closed(reason) } else { :open }
}

// The app can't know what someone has read elsewhere, so `is_blind` is the checker's own word.
export mutation hand_in(
  user: User,
  edit db: State,
  edit tx: Tx,
  id: Text,
  english: Passage,
  remark: Remark,
  is_blind: Bool,
) {
  claim if succeeds { phrasebook.is_unchanged(old db, db) }

  row = access.open_check(db, user, id)
  if not is_blind {
    fail calls.invalid("Confirm that you haven't seen the original.", field: "is_blind")
  }

  check = Check {
    back: Private(user.id, BackTranslation { english, remark }),
    signed: Signature(tx),
  }

  db.renderings.put(id, Rendering { ..row, check })
}

// For a checker who recognizes the phrase. The check stays open for someone else.
export mutation step_aside(user: User, edit db: State, edit tx: Tx, id: Text) {
  row = access.open_check(db, user, id)
  db.record_sighting(user.id, row.phrase_id, tx.now)
}

// Lets a checker read an approved rendering's original, at the price of never checking that phrase
// again.
export mutation see_original(user: User, edit db: State, edit tx: Tx, id: Text) {
  access.permit(user, :checking)
  row = access.rendering(db, id)
  if not access.may_reveal(db, row) {
    fail calls.forbidden(
      "The original is hidden until this is approved and all its checks are finished."
    )
  }

  db.record_sighting(user.id, row.phrase_id, tx.now)
}
