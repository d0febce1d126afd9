// Takes the same steps on the server and in the model, and compares what everyone is shown.
import calls { Edit, Seen }
import server/scenarios { Call, Reply, TestClient, anonymous }
import ./checking
import ./main { play }
import ./model { Checker, Model, Screens, Step, Tongue, rendering_text }
import ./next_wordings { Switch }
import ./people { invited }
import ./phrase { Wording }
import ./phrasebook
import ./phrases
import ./reviewing
import ./team { Team, faithful, waiting_period }
import ./translating
import ./languages

with scenarios

// Everyone works in both languages.
pub data Office {
  teams: List<Team>,                       // by Tongue
  checkers: List<TestClient>,              // by Checker
  rendering_ids: Map<Text, Text> = Map(),  // by text
  model: Model = Model {},
}

// How far a rendering has come when a test begins.
pub type Start =
  | untranslated
  | in_check
  | in_review
  | approved
  | revised
  | revision_checked
  | revision_returned

pub fn Office.new(swahili: Start, somali: Start) -> Office {
  team = Team()
  ids: List<Text> = [team.language_id, team.edna.send(Server.languages.add("Somali"))]
  (tala, _) = invited("tala", :translator, ids)
  var office = Office {
    teams: ids.map(language_id => Team { ..team, tito: tala, language_id }),
    checkers: Checker.all.map(it => invited("{it.name}-of-both", :checker, ids).0),
  }

  office.advance(swahili, somali)
  office
}

// Takes a new rendering that far in each language.
pub fn Office.advance(edit self, swahili: Start, somali: Start) {
  for (tongue, start) in [(Tongue.swahili, swahili), (Tongue.somali, somali)] {
    (translate, check) = (Step.translate(tongue), Step.check(:chege, tongue, true))
    steps: [Step] = [
      translate,
      check,
      :approve(tongue, false),
      translate,
      check,
      :send_back(tongue),
    ]
    for step in steps[..Int(start)] { @take_in_turn([step]) }
  }
}

fn Office.id_of(self, tongue: Tongue, count: Int) -> Text {
  @rendering_ids.get(rendering_text(tongue, count)) else ""
}

fn Office.latest_id(self, tongue: Tongue) -> Text { @id_of(tongue, @model.of(tongue).count) }

// Fills in the step's form from the screen as it is now. It's none if there's no such screen.
pub fn Office.prepare(self, step: Step) -> Call? {
  (admin, phrase_id) = (@teams[0].admin, @teams[0].phrase_id)
  match step {
    :translate(tongue) => {
      if @model.is_retired { return none }
      team = @teams[Int(tongue)]
      text = rendering_text(tongue, @model.shelves[Int(tongue)].sent + 1)
      team.tito.new_call(Server.translating.send(Seen.of(team.worksheet().basis), text))
    }
    :keep(tongue) => {
      if @model.is_retired { return none }
      team = @teams[Int(tongue)]
      team.tito.new_call(Server.translating.keep(Seen.of(team.worksheet().basis)))
    }
    :check(checker, tongue, is_faithful) => {
      english = if is_faithful { Text(faithful) } else { faithful.replace("thirty", "some") }
      handing_in = Server.checking.hand_in(@latest_id(tongue), english, "", true)
      @checkers[Int(checker)].new_call(handing_in)
    }
    :step_aside(checker, tongue) =>
      @checkers[Int(checker)].new_call(Server.checking.step_aside(@latest_id(tongue)))
    :see_original(checker, tongue) => {
      id = @id_of(tongue, @model.asked_about(tongue))
      @checkers[Int(checker)].new_call(Server.checking.see_original(id))
    }
    :approve(tongue, has_reason) => {
      reason = if has_reason { "Close enough." } else { "" }
      @teams[0].edna.new_call(Server.reviewing.approve(Seen.of(try @case(tongue)), reason))
    }
    :send_back(tongue) =>
      admin.new_call(Server.reviewing.send_back(Seen.of(try @case(tongue)), "Try again."))
    :withdraw(tongue) =>
      admin.new_call(Server.reviewing.send_back(Seen.of(try @case_in_use(tongue)), "It misleads."))
    :reword | :require_word => {
      saved = admin.send(Server.phrases.one(phrase_id)).details
      var edited = copy saved
      if step is :reword {
        edited.explanation = @model.text_for(step)
      } else if not @model.requires_word {
        edited.required_words.push("until")
      }

      admin.new_call(Server.phrases.update(phrase_id, Edit.of(saved, edited)))
    }
    :set_retired(is_retired) => admin.new_call(Server.phrases.set_retired(phrase_id, is_retired))
    :start_next => admin.new_call(Server.next_wordings.start(phrase_id, @next_wording(step)))
    :change_next => {
      change = Edit.of((try @switch()).next.wording, @next_wording(step))
      admin.new_call(Server.next_wordings.change(phrase_id, change))
    }
    :drop_next => admin.new_call(Server.next_wordings.drop(Seen.of((try @switch()).next)))
    :put_into_use => admin.new_call(Server.next_wordings.put_into_use(Seen.of(try @switch())))
  }
}

fn Office.next_wording(self, step: Step) -> Wording {
  Wording { explanation: @model.text_for(step), required_words: waiting_period().required_words }
}

fn Office.switch(self) -> Switch? {
  @teams[0].edna.send(Server.next_wordings.one(@teams[0].phrase_id)).switch
}

fn Office.case(self, tongue: Tongue) -> reviewing.Case? {
  if @model.is_retired or @model.of(tongue).count == 0 { return none }
  @teams[Int(tongue)].review().case
}

fn Office.case_in_use(self, tongue: Tongue) -> reviewing.Case? {
  review = @teams[Int(tongue)].review_in_use() catch e {
    expect e.kind is :not_found
    return none
  }

  review.case
}

// A 500 would mean that only `State.rules` had stopped it.
pub fn is_accepted(reply: Reply) -> Bool {
  expect reply.status() == 200 or 400 <= reply.status() < 500
  reply.status() == 200
}

// Everyone looks at their screen first, so a later step may be out of date when it's sent.
pub fn Office.take_in_turn(edit self, steps: [Step]) {
  shown = copy @model
  for (step, prepared) in steps.map(step => (step, @prepare(step))) {
    call = prepared else continue
    expect (step, is_accepted(call.send())) == (step, @model.apply(step, shown))
    @note_renderings()
  }
}

// A retired phrase has no review screen, but it gets no new renderings either.
pub fn Office.note_renderings(edit self) {
  for tongue in Tongue.all {
    if @case(tongue) is some(case) { @rendering_ids[case.text] = case.id }
  }
}

pub fn Office.screens(self, tongue: Tongue) -> Screens {
  team = @teams[Int(tongue)]
  stages = team.edna.send(Server.phrases.one(team.phrase_id)).stages
  own = stages.first_where(it => it.language.id == team.language_id) else panic("not listed")
  case = @case(tongue)
  books = ([anonymous()] + @checkers).map(it => it.send(Server.phrasebook.read(team.language_id)))
  Screens {
    status: own.status,
    would_lose_entry: @switch() is some(switch) and switch.losing.has(own.language),
    flag_count: case?.compared?.flag_count,
    in_phrasebook: books.map(book => only(book.entries.map(it => (it.text, it.english)))),
    notices: books.map(book => only(book.notices.map(it => it.reason))),
    to_check: @checkers.map(checker => {
      waiting = checker.send(Server.checking.desk()).waiting
      only(waiting.filter(it => it.language == own.language.name).map(it => it.text))
    }),
    is_compared: @checkers.map(checker => {
      id = case?.id else @latest_id(tongue)
      id != ""
        and checker.send(Server.checking.sheet(id)).standing is :done(check)
        and check.compared is not none
    }),
  }
}

fn only<T: Copy>(items: [T]) -> T? {
  expect items.size <= 1
  items.first()
}

pub fn Office.expect_models_screens(self) {
  for tongue in Tongue.all { expect @screens(tongue) == @model.screens(tongue) }
}

type Round = List<Step> where 1 <= it.size <= 3
type Rounds = List<Round> where it.size <= 8

fn Office.play_rounds(edit self, rounds: Rounds) {
  @expect_models_screens()
  for round in rounds {
    @take_in_turn(round)
    @expect_models_screens()
  }
}

test "the server agrees with a plain model" (swahili: Start, somali: Start, rounds: Rounds) {
  set_time_limit(5m)
  play(() => {
    var office = Office(swahili, somali)
    office.play_rounds(rounds)
  })
}

test "it agrees when a next wording is under way" (
  old_starts: [Start; 2],
  starts: [Start; 2],
  rounds: Rounds,
) {
  set_time_limit(5m)
  play(() => {
    var office = Office(old_starts[0], old_starts[1])
    office.take_in_turn([:start_next])
    office.advance(starts[0], starts[1])
    office.play_rounds(rounds)
  })
}
