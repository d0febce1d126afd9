// A plain model of one phrase in two languages, written from NOTES.md. It calls none of the
// server's code.
import ../share/stages { Stage, Status }
import ./notices { Reason }
import ./phrasebook { English }
import ./team { explanation }

pub type Tongue = swahili | somali
pub type Checker = chege | cara

pub type Step =
  | translate(Tongue)
  | keep(Tongue)
  | check(Checker, Tongue, is_faithful: Bool)
  | step_aside(Checker, Tongue)
  | see_original(Checker, Tongue)
  | approve(Tongue, has_reason: Bool)
  | send_back(Tongue)
  | withdraw(Tongue)  // Returns the rendering in use.
  | reword
  | require_word  // No back-translation has that word, and no next wording requires it.
  | set_retired(Bool)
  | start_next
  | change_next
  | drop_next
  | put_into_use

// The `number`th explanation that was written.
pub data Wording { number: Int = 0, text: Text = explanation }

// A rendering, which is the `count`th that was sent in its language. Its `stage` is `approved`
// whether it's in use or ready, and `outdated` if it ended with no note.
pub data Sent {
  count: Int = 0,
  wording: Int = 0,
  stage: Stage = :untranslated,
  checker: Checker? = none,
  is_faithful: Bool = true,
}

fn Sent.is_live(self) -> Bool { @stage is :in_check | :in_review | :approved }

// One language's renderings.
pub data Shelf {
  sent: Int = 0,
  in_use: Sent? = none,
  latest: Sent = Sent {},    // the one in the works, if there is one
  last_ended: Sent? = none,  // of the wording in use
  lost: Reason? = none,      // why the last entry left
}

pub data Model {
  shelves: List<Shelf> = [Shelf {}, Shelf {}],  // by Tongue
  has_seen: List<Bool> = [false, false],        // by Checker
  written: Int = 0,
  wording: Wording = Wording {},
  next: Wording? = none,
  requires_word: Bool = false,
  is_retired: Bool = false,
}

pub fn Model.of(self, tongue: Tongue) -> Sent { @shelves[Int(tongue)].latest }
pub fn Model.used(self, tongue: Tongue) -> Sent? { @shelves[Int(tongue)].in_use }

fn Model.wanted(self) -> Int { @next?.number else @wording.number }

fn Model.stage(self, tongue: Tongue) -> Stage {
  latest = @of(tongue)
  if latest.count == 0 { return :untranslated }
  if @next is none {
    return if latest.wording == @wording.number { latest.stage } else { :outdated }
  }

  if latest.wording != @wanted() { return :next_wanted }
  if latest.stage is :approved { :ready } else { latest.stage }
}

fn Model.would_lose_entry(self, tongue: Tongue) -> Bool {
  @next is not none and @used(tongue) is not none and @stage(tongue) is not :ready
}

fn Model.is_public(self) -> Bool {
  not @is_retired
    and @shelves.any(it => it.in_use is not none)
    and not @shelves.any(it => it.latest.stage is :in_check)
}

fn Model.may_check(self, checker: Checker, tongue: Tongue) -> Bool {
  not @is_retired and @of(tongue).stage is :in_check and not @has_seen[Int(checker)]
}

// This is none unless there's a check of a wording that the phrase still has.
fn Model.flag_count(self, sent: Sent) -> Int? {
  is_of_use = sent.wording == @wording.number
  if sent.checker is none or not (is_of_use or sent.wording == @wanted()) { return none }
  (if sent.is_faithful { 0 } else { 1 }) + (if is_of_use and @requires_word { 1 } else { 0 })
}

fn Model.may_write(self, shown: Model, tongue: Tongue) -> Bool {
  not @is_retired
    and @of(tongue).count == shown.of(tongue).count
    and @stage(tongue) == shown.stage(tongue)
    and @used(tongue) == shown.used(tongue)
    and @wanted() == shown.wanted()
}

// `seen` is the rendering that was on the editor's screen.
fn Model.may_decide(self, shown: Model, tongue: Tongue, seen: Sent) -> Bool {
  not @is_retired
    and seen.is_live()
    and (@of(tongue) == seen or @used(tongue) == seen)
    and @flag_count(seen) == shown.flag_count(seen)
    and @wording == shown.wording
}

// `shown` is how things stood when the person's screen was drawn.
fn Model.accepts(self, step: Step, shown: Model) -> Bool {
  is_form_fresh = @wording == shown.wording and @requires_word == shown.requires_word
  is_next_fresh = @next is not none and @next == shown.next
  match step {
    :translate(tongue) => @may_write(shown, tongue)
    :keep(tongue) => @may_write(shown, tongue)
      and @stage(tongue) is :returned
      and @used(tongue) is not none
      and @next is none
    :check(checker, tongue, _) | :step_aside(checker, tongue) =>
      @may_check(checker, tongue) and @of(tongue).count == shown.of(tongue).count
    :see_original(_, tongue) => {
      asked = shown.asked_about(tongue)
      @is_public()
        and (@used(tongue)?.count == asked
          or (@stage(tongue) is :ready and @of(tongue).count == asked))
    }
    :approve(tongue, has_reason) => @may_decide(shown, tongue, shown.of(tongue))
      and shown.of(tongue).stage is :in_review
      and (has_reason or @flag_count(@of(tongue)) == 0)
    :send_back(tongue) => @may_decide(shown, tongue, shown.of(tongue))
    :withdraw(tongue) => shown.used(tongue) is some(seen) and @may_decide(shown, tongue, seen)
    :reword => is_form_fresh and @next is none
    :require_word => is_form_fresh
    :set_retired(_) => true
    :start_next => @next is none
    :change_next | :drop_next => is_next_fresh
    :put_into_use =>
      is_next_fresh and Tongue.all.all(it => @would_lose_entry(it) == shown.would_lose_entry(it))
  }
}

// The count of the rendering whose original a checker would ask for.
pub fn Model.asked_about(self, tongue: Tongue) -> Int { (@used(tongue) else @of(tongue)).count }

// The explanation that an editor would write in that step. No two are alike.
pub fn Model.text_for(self, step: Step) -> Text {
  explanation + (if step is :reword { " Ask us." } else { " Ask soon." }).repeat(@written + 1)
}

// Returns whether the step is accepted. One that's refused changes nothing.
pub fn Model.apply(edit self, step: Step, shown: Model) -> Bool {
  if not @accepts(step, shown) { return false }
  (in_use, wanted) = (@wording.number, @wanted())
  match step {
    :translate(tongue) => {
      edit shelf = @shelves[Int(tongue)]
      shelf.sent += 1
      shelf.latest = Sent { count: shelf.sent, wording: wanted, stage: :in_check }
    }
    :keep(tongue) => @shelves[Int(tongue)].latest = @used(tongue) else panic("one is in use")
    :check(checker, tongue, is_faithful) => @shelves[Int(tongue)].latest = Sent {
      ..@of(tongue),
      stage: :in_review,
      checker,
      is_faithful,
    }
    :step_aside(checker, _) | :see_original(checker, _) => @has_seen[Int(checker)] = true
    :approve(tongue, _) => {
      edit shelf = @shelves[Int(tongue)]
      shelf.latest.stage = :approved
      if wanted == in_use { shelf.in_use = shelf.latest }
    }
    :send_back(tongue) => @send_back(tongue, shown.of(tongue), "Try again.")
    :withdraw(tongue) =>
      @send_back(tongue, shown.used(tongue) else panic("one is in use"), "It misleads.")
    :reword => {
      @end_works()
      @written += 1
      @use(Wording { number: @written, text: shown.text_for(step) })
    }
    :require_word => @requires_word = true
    :set_retired(is_retired) => @is_retired = is_retired
    :start_next | :change_next => {
      @end_works()
      @written += 1
      @next = Wording { number: @written, text: shown.text_for(step) }
    }
    :drop_next => {
      @end_works()
      @next = none
      for edit shelf in @shelves {
        shelf.latest = shelf.in_use else shelf.last_ended else shelf.latest
      }
    }
    :put_into_use => {
      @use(@next.take() else panic("there's a next wording"))
      @requires_word = false
    }
  }

  true
}

fn Model.send_back(edit self, tongue: Tongue, sent: Sent, note: Text) {
  if @used(tongue) == sent { @shelves[Int(tongue)].lost = :withdrawn(note) }
  @end(tongue, sent, :returned)
}

fn Model.end(edit self, tongue: Tongue, take sent: Sent, stage: Stage) {
  sent.stage = stage
  edit shelf = @shelves[Int(tongue)]
  if shelf.latest.count == sent.count { shelf.latest = sent }
  if shelf.in_use?.count == sent.count { shelf.in_use = none }
  if sent.wording == @wording.number { shelf.last_ended = sent }
}

fn Model.end_works(edit self) {
  for tongue in Tongue.all {
    if @of(tongue).is_live() and @used(tongue) != @of(tongue) {
      @end(tongue, @of(tongue), :outdated)
    }
  }
}

// The old renderings leave the phrasebook, and the ready ones enter it.
fn Model.use(edit self, take wording: Wording) {
  for tongue in Tongue.all {
    if @used(tongue) is some(used) {
      @shelves[Int(tongue)].lost = :reworded
      @end(tongue, used, :outdated)
    }

    edit shelf = @shelves[Int(tongue)]
    if shelf.lost is some(:withdrawn(_)) { shelf.lost = :withdrawn_then_reworded }
    shelf.last_ended = if shelf.latest.wording == wording.number
        and shelf.latest.stage is :returned {
      shelf.latest
    } else {
      none
    }

    if shelf.latest.stage is :approved { shelf.in_use = shelf.latest }
  }

  @wording = wording
}

pub fn rendering_text(tongue: Tongue, count: Int) -> Text { "{tongue.name} {count}" }

// All that people are shown of the phrase in one language.
pub data Screens {
  status: Status,
  would_lose_entry: Bool,
  flag_count: Int?,
  in_phrasebook: List<(Text, English)?>,  // for the public, and then for each checker
  notices: List<Reason?>,  // the same
  to_check: List<Text?>,  // by Checker
  is_compared: List<Bool>,  // by Checker: whether their sheet has the original beside their English
}

pub fn Model.screens(self, tongue: Tongue) -> Screens {
  latest = @of(tongue)
  text = rendering_text(tongue, latest.count)
  readers = [none, some(Checker.chege), some(Checker.cara)]
  Screens {
    status: Status { is_in_use: @used(tongue) is not none, stage: @stage(tongue) },
    would_lose_entry: @would_lose_entry(tongue),
    flag_count: if @is_retired { none } else { @flag_count(latest) },
    in_phrasebook: readers.map(reader => @entry(tongue, reader)),
    notices: readers.map(reader => @notice(tongue, reader)),
    to_check: Checker.all.map(it => if @may_check(it, tongue) { some(copy text) } else { none }),
    is_compared: Checker.all.map(
      it => latest.checker == it and @english(it) is :shown(_) and latest.wording == @wording.number
    ),
  }
}

fn Model.is_found_by(self, reader: Checker?) -> Bool {
  is_waiting = reader is some(checker) and Tongue.all.any(it => @may_check(checker, it))
  not @is_retired and not is_waiting
}

fn Model.entry(self, tongue: Tongue, reader: Checker?) -> (Text, English)? {
  if not @is_found_by(reader) { return none }
  (rendering_text(tongue, (try @used(tongue)).count), @english(reader))
}

fn Model.notice(self, tongue: Tongue, reader: Checker?) -> Reason? {
  if not @is_found_by(reader) or @used(tongue) is not none { return none }
  reason = try @shelves[Int(tongue)].lost
  hides_note = reader is not none or @shelves.any(it => it.latest.stage is :in_check)
  if reason is :withdrawn(_) and hides_note { Reason.withdrawn(none) } else { reason }
}

fn Model.english(self, reader: Checker?) -> English {
  if not @is_public() { return :hidden }
  if reader is some(checker) and not @has_seen[Int(checker)] { return :on_request }
  :shown(@wording.text)
}
