// Takes the same steps on the server and in the model, and compares what everyone is shown.
import calls { Edit, Seen }
import server/scenarios { Call, Reply, TestClient, anonymous }
import ./checking
import ./main { play }
import ./model { Checker, Model, Screens, Step, Tongue, explanation_after, rendering_text }
import ./people { invited }
import ./phrasebook
import ./phrases
import ./reviewing
import ./team { Team, faithful }
import ./translating
import ./languages

with scenarios

// Everyone works in both languages.
pub data Office {
  teams: List<Team>,                     // by Tongue
  checkers: List<TestClient>,            // by Checker
  rendering_ids: List<Text> = ["", ""],  // by Tongue: the latest
  used_ids: List<Text> = ["", ""],       // by Tongue: the last that was in use
  model: Model = Model {},
}

// How far a rendering has come when a test begins.
pub type Start =
  | untranslated
  | in_check
  | in_review
  | approved
  | revised
  | revision_checked
  | revision_returned

pub fn Office.new(swahili: Start, somali: Start) -> Office {
  team = Team()
  ids: List<Text> = [team.language_id, team.edna.send(Server.languages.add("Somali"))]
  (tala, _) = invited("tala", :translator, ids)
  var office = Office {
    teams: ids.map(language_id => Team { ..team, tito: tala, language_id }),
    checkers: Checker.all.map(it => invited("{it.name}-of-both", :checker, ids).0),
  }

  for (tongue, start) in [(Tongue.swahili, swahili), (Tongue.somali, somali)] {
    (translate, check) = (Step.translate(tongue), Step.check(:chege, tongue, true))
    steps: [Step] = [
      translate,
      check,
      :approve(tongue, false),
      translate,
      check,
      :send_back(tongue),
    ]
    for step in steps[..Int(start)] { office.take_in_turn([step]) }
  }

  office
}

// Fills in the step's form from the screen as it is now. It's none if there's no such screen.
pub fn Office.prepare(self, step: Step) -> Call? {
  (admin, phrase_id) = (@teams[0].admin, @teams[0].phrase_id)
  match step {
    :translate(tongue) => {
      if @model.is_retired { return none }
      team = @teams[Int(tongue)]
      text = rendering_text(tongue, @model.sent[Int(tongue)] + 1)
      team.tito.new_call(Server.translating.send(Seen.of(team.worksheet().basis), text))
    }
    :keep(tongue) => {
      if @model.is_retired { return none }
      team = @teams[Int(tongue)]
      team.tito.new_call(Server.translating.keep(Seen.of(team.worksheet().basis)))
    }
    :check(checker, tongue, is_faithful) => {
      english = if is_faithful { Text(faithful) } else { faithful.replace("thirty", "some") }
      handing_in = Server.checking.hand_in(@rendering_ids[Int(tongue)], english, "", true)
      @checkers[Int(checker)].new_call(handing_in)
    }
    :step_aside(checker, tongue) =>
      @checkers[Int(checker)].new_call(Server.checking.step_aside(@rendering_ids[Int(tongue)]))
    :see_original(checker, tongue) => {
      id = if @model.used(tongue) is none {
        @rendering_ids[Int(tongue)]
      } else {
        @used_ids[Int(tongue)]
      }

      @checkers[Int(checker)].new_call(Server.checking.see_original(id))
    }
    :approve(tongue, has_reason) => {
      reason = if has_reason { "Close enough." } else { "" }
      @teams[0].edna.new_call(Server.reviewing.approve(Seen.of(try @case(tongue)), reason))
    }
    :send_back(tongue) =>
      admin.new_call(Server.reviewing.send_back(Seen.of(try @case(tongue)), "Try again."))
    :withdraw(tongue) =>
      admin.new_call(Server.reviewing.send_back(Seen.of(try @case_in_use(tongue)), "It misleads."))
    :reword | :require_word => {
      saved = admin.send(Server.phrases.one(phrase_id)).details
      var edited = copy saved
      if step is :reword {
        edited.explanation = explanation_after(@model.rewordings + 1)
      } else if not @model.requires_word {
        edited.required_words.push("until")
      }

      admin.new_call(Server.phrases.update(phrase_id, Edit.of(saved, edited)))
    }
    :set_retired(is_retired) => admin.new_call(Server.phrases.set_retired(phrase_id, is_retired))
  }
}

fn Office.case(self, tongue: Tongue) -> reviewing.Case? {
  if @model.is_retired or @model.of(tongue).count == 0 { return none }
  @teams[Int(tongue)].review().case
}

fn Office.case_in_use(self, tongue: Tongue) -> reviewing.Case? {
  review = @teams[Int(tongue)].review_in_use() catch e {
    expect e.kind is :not_found
    return none
  }

  review.case
}

// A 500 would mean that only `State.rules` had stopped it.
pub fn is_accepted(reply: Reply) -> Bool {
  expect reply.status() == 200 or 400 <= reply.status() < 500
  reply.status() == 200
}

// Everyone looks at their screen first, so a later step may be out of date when it's sent.
pub fn Office.take_in_turn(edit self, steps: [Step]) {
  shown = copy @model
  for (step, prepared) in steps.map(step => (step, @prepare(step))) {
    call = prepared else continue
    expect (step, is_accepted(call.send())) == (step, @model.apply(step, shown))
    @note_renderings()
  }
}

// A retired phrase has no review screen, but it gets no new renderings either.
pub fn Office.note_renderings(edit self) {
  for tongue in Tongue.all {
    if @case(tongue) is some(case) { @rendering_ids[Int(tongue)] = case.id }
    if @case_in_use(tongue) is some(case) { @used_ids[Int(tongue)] = case.id }
  }
}

pub fn Office.screens(self, tongue: Tongue) -> Screens {
  team = @teams[Int(tongue)]
  stages = team.edna.send(Server.phrases.one(team.phrase_id)).stages
  own = stages.first_where(it => it.language.id == team.language_id) else panic("not listed")
  Screens {
    status: own.status,
    flag_count: @case(tongue)?.compared?.flag_count,
    in_phrasebook: ([anonymous()] + @checkers).map(reader => {
      entries = reader.send(Server.phrasebook.read(team.language_id)).entries
      only(entries.map(it => (it.text, it.english)))
    }),
    to_check: @checkers.map(checker => {
      waiting = checker.send(Server.checking.desk()).waiting
      only(waiting.filter(it => it.language == own.language.name).map(it => it.text))
    }),
    is_compared: @checkers.map(checker => {
      id = @rendering_ids[Int(tongue)]
      id != ""
        and checker.send(Server.checking.sheet(id)).standing is :done(check)
        and check.compared is not none
    }),
  }
}

fn only<T: Copy>(items: [T]) -> T? {
  expect items.size <= 1
  items.first()
}

pub fn Office.expect_models_screens(self) {
  for tongue in Tongue.all { expect @screens(tongue) == @model.screens(tongue) }
}

type Round = List<Step> where 1 <= it.size <= 3
type Rounds = List<Round> where it.size <= 8

test "the server agrees with a plain model" (swahili: Start, somali: Start, rounds: Rounds) {
  set_time_limit(5m)
  play(() => {
    var office = Office(swahili, somali)
    office.expect_models_screens()
    for round in rounds {
      office.take_in_turn(round)
      office.expect_models_screens()
    }
  })
}
