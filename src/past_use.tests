// Where the four readings differ. No scene can make two things happen at one instant, so these
// write the rows themselves.
import server/private_rows { Private }
import ./phrase { Phrase }
import ./rendering { Approval, BackTranslation, Check, Ending, Signature }

fn at(hour: Int) -> Moment { Moment.epoch() + 1h * hour }

fn signed_at(hour: Int) -> Signature { Signature { user_id: "edna", at: at(hour) } }

fn sent_at(hour: Int) -> Rendering {
  Rendering {
    phrase_id: "premium",
    language_id: "sw",
    edition: 2,
    text: "Lipa.",
    signed: signed_at(hour),
  }
}

// A rendering of edition 2 is approved at hour 1, and returned at that hour. Its wording goes into
// use at hour 5.
fn returned_at(hour: Int) -> (State, Rendering) {
  back = Private("chege", BackTranslation { english: "Pay.", remark: "" })
  row = Rendering {
    ..sent_at(1),
    check: Check { back, signed: signed_at(1) },
    approval: Approval { reason: "", signed: signed_at(1) },
    ending: Ending { cause: :returned("No."), signed: signed_at(hour) },
  }

  var db = State {}
  db.phrases.put("premium", Phrase { term: "Premium", topic: :buying, edition: 2 })
  db.milestones.put(("premium", "1"), Milestone {
    move: :started,
    edition: 2,
    signed: signed_at(0),
  })

  db.renderings.put("2", row)
  db.milestones.put(("premium", "3"), Milestone {
    move: :put_into_use,
    edition: 2,
    signed: signed_at(5),
  })

  (db, row)
}

test "a rendering was an entry only if it ended after its wording went into use" {
  hour = each(4, 5, 6)
  (db, row) = returned_at(hour)
  expect ended_as_entry(db, row) == (hour == 6)
}

test "a review warns from the instant that a wording goes into use, even if it had no entry" {
  (db, _) = returned_at(each(4, 6))
  hour = each(4, 5, 6)
  expect may_have_been_listed_before(db, sent_at(hour)) == (hour >= 5)
}

test "a withdrawal stays in the history, and leaves the translators' list with its wording" {
  var db = returned_at(7).0
  row = returned_at(7).1
  hour = each(6, 7, 8)
  expect outlasted(row, at(hour)) == (hour == 6)
  expect left_use_after(db, row, at(hour)) == (hour == 6)
  expect not left_use_after(db, Rendering { ..row, approval: none }, at(hour))
  _ = db.phrases.update("premium", phrase => { phrase.edition = 3 })
  expect not left_use_after(db, row, at(hour))
}
