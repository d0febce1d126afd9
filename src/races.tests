// People who act at once, each from the screen that they had. The model in model.tests says what
// may come of it.
import tasks
import server/scenarios { set_disk_fault, wait }
import ./main { play }
import ./model { Model, Step, Tongue }
import ./workflow { Office, Start, is_accepted }

with scenarios

// Somali is in use, and the Swahili rendering has come that far. With `has_next`, both are in use,
// and it's the Swahili rendering of a next wording that has.
fn office_at(start: Start, has_next: Bool) -> Office {
  if not has_next { return Office(start, :approved) }
  var office = Office(:approved, :approved)
  office.take_in_turn([:start_next])
  office.advance(start, :untranslated)
  office
}

// The store makes one change at a time, so a race comes down to which request gets there first.
fn arrive_in_turn(start: Start, steps: [Step], has_next: Bool = false) {
  play(() => {
    var office = office_at(start, has_next)
    office.take_in_turn(steps)
    office.expect_models_screens()
  })
}

// All that can touch a Swahili rendering, or its original, while it's on its way.
const racers: List<Step> = [
  :translate(:swahili), :translate(:somali), :check(:chege, :swahili, true),
  :check(:cara, :swahili, false), :step_aside(:chege, :swahili), :see_original(:chege, :somali),
  :approve(:swahili, false), :send_back(:swahili), :reword, :require_word, :set_retired(true),
]

test "any two requests may arrive in either order" {
  set_time_limit(5m)
  arrive_in_turn(each(Start.in_check, :in_review, :approved), [each(racers), each(racers)])
}

// All that can touch a Swahili revision, or the rendering that it would replace.
const revision_racers: List<Step> = [
  :translate(:swahili), :keep(:swahili), :approve(:swahili, false), :send_back(:swahili),
  :withdraw(:swahili), :reword, :start_next,
]

test "so may any two that touch a revision" {
  set_time_limit(5m)
  start = each(Start.revision_checked, :revision_returned)
  arrive_in_turn(start, [each(revision_racers), each(revision_racers)])
}

// All that can touch a next wording, or its Swahili rendering.
const next_racers: List<Step> = [
  :translate(:swahili), :check(:chege, :swahili, true), :approve(:swahili, false),
  :send_back(:swahili), :withdraw(:swahili), :change_next, :drop_next, :put_into_use,
]

test "so may any two that touch a next wording" {
  set_time_limit(5m)
  start = each(Start.in_check, :in_review, :approved)
  arrive_in_turn(start, [each(next_racers), each(next_racers)], has_next: true)
}

// When each request is sent, and whether they then overlap while the disk syncs.
data Timing { delays: [u8; 3], is_disk_slow: Bool }

const orders = [[0, 1, 2], [0, 2, 1], [1, 0, 2], [1, 2, 0], [2, 0, 1], [2, 1, 0]]

// Some order of the three steps has to explain both their replies and what everyone then sees.
fn race(start: Start, steps: [Step], timing: Timing, has_next: Bool = false) {
  play(() => {
    var office = office_at(start, has_next)
    prepared = steps.map(step => office.prepare(step) else panic("there's no screen for it"))
    if timing.is_disk_slow { set_disk_fault(:slow(20ms)) }
    accepted = tasks.map_index(3, i => {
      wait(10ms * Int(timing.delays[i] % 3))
      is_accepted(prepared[i].send())
    })

    office.note_renderings()
    screens = Tongue.all.map(tongue => office.screens(tongue))
    expect orders.any(order => {
      var model = copy office.model
      for i in order {
        if model.apply(steps[i], office.model) != accepted[i] { return false }
      }

      screens == Tongue.all.map(tongue => model.screens(tongue))
    })
  })
}

test "a revision and a rewording race a check" (timing: Timing) {
  race(:in_check, [:check(:chege, :swahili, true), :translate(:swahili), :reword], timing)
}

test "a revision and a rewording race an approval" (timing: Timing) {
  race(:in_review, [:approve(:swahili, false), :translate(:swahili), :reword], timing)
}

test "two checks race a return" (timing: Timing) {
  race(
    :in_check,
    [:check(:chege, :swahili, true), :check(:cara, :swahili, false), :send_back(:swahili)],
    timing,
  )
}

test "an approval with no reason races a return and a new required word" (timing: Timing) {
  race(:in_review, [:approve(:swahili, false), :send_back(:swahili), :require_word], timing)
}

test "asking for an original races a revision and a rewording" (timing: Timing) {
  race(:approved, [:see_original(:chege, :somali), :translate(:swahili), :reword], timing)
}

test "putting a wording into use races an approval and a drop" (timing: Timing) {
  race(:in_review, [:put_into_use, :approve(:swahili, false), :drop_next], timing, has_next: true)
}

test "putting a wording into use races a new rendering and a change" (timing: Timing) {
  race(:approved, [:put_into_use, :translate(:swahili), :change_next], timing, has_next: true)
}
