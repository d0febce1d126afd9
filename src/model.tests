// A plain model of one phrase in two languages, written from NOTES.md. It calls none of the
// server's code.
import ../share/stages { Stage, Status }
import ./phrasebook { English }
import ./team { explanation }

pub type Tongue = swahili | somali
pub type Checker = chege | cara

pub type Step =
  | translate(Tongue)
  | keep(Tongue)
  | check(Checker, Tongue, is_faithful: Bool)
  | step_aside(Checker, Tongue)
  | see_original(Checker, Tongue)
  | approve(Tongue, has_reason: Bool)
  | send_back(Tongue)
  | withdraw(Tongue)  // Returns the rendering in use.
  | reword
  | require_word  // No back-translation has that word.
  | set_retired(Bool)

// A rendering, which is the `count`th that was sent in its language.
pub data Latest {
  count: Int = 0,
  stage: Stage = :untranslated,
  checker: Checker? = none,
  is_faithful: Bool = true,
}

pub data Model {
  sent: List<Int> = [0, 0],                       // by Tongue: how many
  latest: List<Latest> = [Latest {}, Latest {}],  // by Tongue
  in_use: List<Latest?> = [none, none],           // by Tongue
  has_seen: List<Bool> = [false, false],          // by Checker
  rewordings: Int = 0,
  requires_word: Bool = false,
  is_retired: Bool = false,
}

pub fn Model.of(self, tongue: Tongue) -> Latest { @latest[Int(tongue)] }

pub fn Model.used(self, tongue: Tongue) -> Latest? { @in_use[Int(tongue)] }

fn Model.is_public(self) -> Bool {
  not @is_retired
    and @in_use.any(it => it is not none)
    and not @latest.any(it => it.stage is :in_check)
}

fn Model.may_check(self, checker: Checker, tongue: Tongue) -> Bool {
  not @is_retired and @of(tongue).stage is :in_check and not @has_seen[Int(checker)]
}

// This is none unless there's a check of the explanation as it is now.
fn Model.flag_count(self, latest: Latest) -> Int? {
  if latest.checker is none or latest.stage is :outdated { return none }
  (if latest.is_faithful { 0 } else { 1 }) + (if @requires_word { 1 } else { 0 })
}

fn Model.may_write(self, shown: Model, tongue: Tongue) -> Bool {
  not @is_retired
    and @of(tongue) == shown.of(tongue)
    and @used(tongue) == shown.used(tongue)
    and @rewordings == shown.rewordings
}

// `seen` is the rendering that was on the editor's screen.
fn Model.may_decide(self, shown: Model, tongue: Tongue, seen: Latest) -> Bool {
  not @is_retired
    and (@of(tongue) == seen or @used(tongue) == seen)
    and @flag_count(seen) == shown.flag_count(seen)
}

// `shown` is how things stood when the person's screen was drawn.
fn Model.accepts(self, step: Step, shown: Model) -> Bool {
  match step {
    :translate(tongue) => @may_write(shown, tongue)
    :keep(tongue) =>
      @may_write(shown, tongue) and @of(tongue).stage is :returned and @used(tongue) is not none
    :check(checker, tongue, _) | :step_aside(checker, tongue) =>
      @may_check(checker, tongue) and @of(tongue).count == shown.of(tongue).count
    :see_original(_, tongue) => @is_public()
      and @used(tongue) is some(used)
      and used.count == (shown.used(tongue) else shown.of(tongue)).count
    :approve(tongue, has_reason) => @may_decide(shown, tongue, shown.of(tongue))
      and @of(tongue).stage is :in_review
      and (has_reason or @flag_count(@of(tongue)) == 0)
    :send_back(tongue) => @may_decide(shown, tongue, shown.of(tongue))
      and shown.of(tongue).stage is :in_check | :in_review | :approved
    :withdraw(tongue) => shown.used(tongue) is some(seen) and @may_decide(shown, tongue, seen)
    :reword | :require_word =>
      @rewordings == shown.rewordings and @requires_word == shown.requires_word
    :set_retired(_) => true
  }
}

// Returns whether the step is accepted. One that's refused changes nothing.
pub fn Model.apply(edit self, step: Step, shown: Model) -> Bool {
  if not @accepts(step, shown) { return false }
  match step {
    :translate(tongue) => {
      @sent[Int(tongue)] += 1
      @latest[Int(tongue)] = Latest { count: @sent[Int(tongue)], stage: :in_check }
    }
    :keep(tongue) => @latest[Int(tongue)] = @used(tongue) else panic("one is in use")
    :check(checker, tongue, is_faithful) => @latest[Int(tongue)] = Latest {
      count: @of(tongue).count,
      stage: :in_review,
      checker,
      is_faithful,
    }
    :step_aside(checker, _) | :see_original(checker, _) => @has_seen[Int(checker)] = true
    :approve(tongue, _) => {
      @latest[Int(tongue)].stage = :approved
      @in_use[Int(tongue)] = @of(tongue)
    }
    :send_back(tongue) => @send_back(tongue, shown.of(tongue).count)
    :withdraw(tongue) => @send_back(tongue, shown.used(tongue)?.count)
    :reword => {
      @in_use = [none, none]
      @rewordings += 1
      for edit latest in @latest {
        if latest.count > 0 { latest.stage = :outdated }
      }
    }
    :require_word => @requires_word = true
    :set_retired(is_retired) => @is_retired = is_retired
  }

  true
}

fn Model.send_back(edit self, tongue: Tongue, count: Int?) {
  if @of(tongue).count == count { @latest[Int(tongue)].stage = :returned }
  if @used(tongue)?.count == count { @in_use[Int(tongue)] = none }
}

pub fn rendering_text(tongue: Tongue, count: Int) -> Text { "{tongue.name} {count}" }

pub fn explanation_after(rewordings: Int) -> Text { explanation + " Ask us.".repeat(rewordings) }

// All that people are shown of the phrase in one language.
pub data Screens {
  status: Status,
  flag_count: Int?,
  in_phrasebook: List<(Text, English)?>,  // for the public, and then for each checker
  to_check: List<Text?>,  // by Checker
  is_compared: List<Bool>,  // by Checker: whether their sheet has the original beside their English
}

pub fn Model.screens(self, tongue: Tongue) -> Screens {
  latest = @of(tongue)
  text = rendering_text(tongue, latest.count)
  Screens {
    status: Status { is_in_use: @used(tongue) is not none, stage: latest.stage },
    flag_count: if @is_retired { none } else { @flag_count(latest) },
    in_phrasebook: [none, some(Checker.chege), some(Checker.cara)].map(
      reader => @entry(tongue, reader)
    ),
    to_check: Checker.all.map(it => if @may_check(it, tongue) { some(copy text) } else { none }),
    is_compared: Checker.all.map(
      it => latest.checker == it and @english(it) is :shown(_) and latest.stage is not :outdated
    ),
  }
}

fn Model.entry(self, tongue: Tongue, reader: Checker?) -> (Text, English)? {
  is_waiting = reader is some(checker) and Tongue.all.any(it => @may_check(checker, it))
  if @is_retired or is_waiting { return none }
  (rendering_text(tongue, (try @used(tongue)).count), @english(reader))
}

fn Model.english(self, reader: Checker?) -> English {
  if not @is_public() { return :hidden }
  if reader is some(checker) and not @has_seen[Int(checker)] { return :on_request }
  :shown(explanation_after(@rewordings))
}
