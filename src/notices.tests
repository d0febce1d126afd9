import calls { Seen }
import server/private_rows { Private }
import server/scenarios { anonymous, kill, start, wait }
import ./main { play }
import ./phrase { Milestone, Phrase }
import ./phrasebook
import ./phrases { Details }
import ./premium {
  at_500, at_650, goat_wording, in_somali, premium_teams, swahili_is_ready, unalipa_650, utalipa,
  whole_herd,
}
import ./reviewing
import ./rendering { Approval, BackTranslation, Check, Ending, Signature }
import ./team { Team }

with scenarios

// Whether an agent gets just this notice of "Premium", and no entry. Scenes begin on day 1.
fn agent_is_told(team: Team, reason: Reason, day: Int = 1) -> Bool {
  team.notices(anonymous()) == [("Premium", day, reason)] and team.has_no_entry()
}

fn has_no_notice(team: Team) -> Bool { team.notices(anonymous()).is_empty() }

fn languages_offered() -> List<Text> {
  anonymous().send(Server.phrasebook.read(none)).languages.map(it => it.name)
}

test "a withdrawn entry's notice outlasts a restart, and is away while its phrase is retired" {
  play(() => {
    (swahili, somali) = premium_teams()
    swahili.withdraw(whole_herd)
    expect agent_is_told(swahili, :withdrawn(whole_herd))
      and languages_offered() == ["Somali", "Swahili"]
    expect somali.public_gets(in_somali, at_500) and has_no_notice(somali)
    wait(24h)
    kill()
    start([])
    expect agent_is_told(swahili, :withdrawn(whole_herd))
    swahili.set_retired(true)
    expect has_no_notice(swahili) and has_no_notice(somali) and languages_offered().is_empty()
    swahili.set_retired(false)
    expect agent_is_told(swahili, :withdrawn(whole_herd)) and has_no_notice(somali)
  })
}

test "a phrase that's brought back has notices of what was done while it was retired" {
  play(() => {
    (swahili, somali) = premium_teams()
    swahili.withdraw("Too stiff.")
    swahili.set_retired(true)
    wait(24h)
    swahili.edit_phrase(it => { it.term = "Contribution" })
    swahili.edit_phrase(it => { it.explanation = at_650 })
    expect has_no_notice(swahili) and has_no_notice(somali)
    wait(24h)
    swahili.set_retired(false)
    expect swahili.notices(anonymous()) == [("Contribution", 1, :withdrawn_then_reworded)]
    expect somali.notices(anonymous()) == [("Contribution", 2, :reworded)]
  })
}

test "a notice ends with a new entry, and the next is about that one alone" {
  play(() => {
    (swahili, _) = premium_teams()
    swahili.withdraw(whole_herd)
    swahili.publish(utalipa)
    expect swahili.public_gets(utalipa, at_500) and has_no_notice(swahili)
    wait(48h)
    swahili.withdraw("Use the coastal word for goat.")
    expect agent_is_told(swahili, :withdrawn("Use the coastal word for goat."), day: 3)
  })
}

test "a changed explanation leaves a notice in each language, which later work doesn't change" {
  play(() => {
    (swahili, somali) = premium_teams()
    swahili.edit_phrase(it => { it.explanation = at_650 })
    expect agent_is_told(swahili, :reworded) and agent_is_told(somali, :reworded)
    wait(24h)
    swahili.translate(unalipa_650)
    expect agent_is_told(swahili, :reworded)
    swahili.turn_back(at_650)
    expect agent_is_told(swahili, :reworded)
    swahili.send_back()
    expect agent_is_told(swahili, :reworded)
  })
}

test "putting a wording into use leaves a notice only where a language wasn't ready" {
  play(() => {
    (swahili, somali) = swahili_is_ready()
    expect has_no_notice(swahili) and has_no_notice(somali)
    wait(24h)
    swahili.use_next()
    expect swahili.public_gets(unalipa_650, at_650) and has_no_notice(swahili)
    expect agent_is_told(somali, :reworded, day: 2)
    swahili.withdraw(whole_herd)
    expect agent_is_told(swahili, :withdrawn(whole_herd), day: 2)
  })
}

test "a withdrawal's notice keeps its day, and its note until the English is changed" {
  play(() => {
    (swahili, somali) = swahili_is_ready()
    swahili.withdraw(whole_herd)
    wait(24h)
    swahili.send_back()
    expect agent_is_told(swahili, :withdrawn(whole_herd))
    swahili.use_next()
    swahili.edit_phrase(it => { it.explanation = at_500 })
    expect agent_is_told(swahili, :withdrawn_then_reworded)

    // There's no note left to hide from a checker, or while a check is open.
    somali.translate(in_somali)
    for reader in [anonymous(), copy swahili.chege, copy swahili.tito, copy swahili.edna] {
      expect swahili.notices(reader) == [("Premium", 1, :withdrawn_then_reworded)]
    }
  })
}

type Harmless = revision_returned | revision_approved | ready_returned | dropped | first_returned

test "no notice is given where no entry was lost" {
  work = each(Harmless.all)
  play(() => {
    (swahili, somali) = if work is :ready_returned | :dropped {
      swahili_is_ready()
    } else {
      premium_teams()
    }

    match work {
      :revision_returned => {
        swahili.translate(utalipa)
        swahili.send_back()
      }
      :revision_approved => swahili.publish(utalipa)
      :ready_returned => swahili.send_back()
      :dropped => swahili.drop_next()
      :first_returned => {
        agent = swahili.on_phrase(Details { term: "Agent", explanation: "Who helps you." })
        agent.translate("Wakala.")
        agent.turn_back()
        agent.send_back()
      }
    }

    expect has_no_notice(swahili) and has_no_notice(somali)
  })
}

type ReadyEnd = returned | replaced | dropped

// Somali had an entry before it, and Borana never had one.
test "a ready rendering that ends was never an entry, even if its wording is then put into use" {
  end = each(ReadyEnd.all)
  play(() => {
    (_, somali) = premium_teams()
    borana = somali.in_language("Borana")
    somali.start_next(goat_wording())
    for team in [copy somali, copy borana] {
      team.publish("Ri kasta 650.")
      if end is :returned { team.send_back() }
      if end is :replaced { team.translate("650 ri kasta.") }
    }

    if end is :dropped {
      somali.drop_next()
      somali.start_next(goat_wording())
    }

    wait(24h)
    somali.use_next()
    expect agent_is_told(somali, :reworded, day: 2) and has_no_notice(borana)
    expect languages_offered() == ["Somali", "Swahili"]
  })
}

test "notices are in the order of their terms, whatever their topics and capitals" {
  play(() => {
    team = Team()
    team.publish()
    team.withdraw()
    for (term, explanation) in [("Premium", "What you pay."), ("agent", "Who helps you.")] {
      other = team.on_phrase(Details { term, topic: :help, explanation })
      other.publish()
      other.withdraw()
    }

    expect team.notices(anonymous()).map(it => it.0) == ["agent", "Premium", "Waiting period"]
  })
}

test "a checker gets no notice of a phrase that's waiting for them, in any language" {
  play(() => {
    (swahili, somali) = premium_teams()
    swahili.edit_phrase(it => { it.explanation = at_650 })
    swahili.translate(unalipa_650)
    expect swahili.notices(swahili.chege).is_empty()
    expect somali.notices(swahili.chege).is_empty()
    expect swahili.chege.send(Server.phrasebook.read(none)).languages.is_empty()
    expect swahili.notices(somali.chege) == [("Premium", 1, :reworded)]
    swahili.turn_back(at_650)
    expect swahili.notices(swahili.chege) == [("Premium", 1, :reworded)]
  })
}

test "the public gets no note while any check of its phrase is open, and a checker never does" {
  play(() => {
    (swahili, somali) = premium_teams()
    note = "It means 500 shillings a goat."
    swahili.withdraw(note)
    swahili.on_phrase(Details { term: "Agent", explanation: "Who helps you." }).translate("Wakala.")
    expect agent_is_told(swahili, :withdrawn(note))
    expect swahili.notices(swahili.chege) == [("Premium", 1, :withdrawn(none))]

    team = if each(true, false) { copy swahili } else { copy somali }
    team.translate("500.")
    expect agent_is_told(swahili, :withdrawn(none))
    for writer in [copy swahili.edna, copy somali.tito] {
      expect swahili.notices(writer) == [("Premium", 1, :withdrawn(note))]
    }

    team.turn_back(at_500)
    expect agent_is_told(swahili, :withdrawn(note))
  })
}

const two_sentences = "{at_650} Pay by June."

test "a note that agents would read is refused if it quotes the next wording" {
  play(() => {
    (swahili, _) = premium_teams()
    swahili.start_next(goat_wording(two_sentences))
    quote =
      each("Soon: YOU PAY KSh 650 for each goat", "You pay KSh 650 (for each goat), pay by June")
    expect swahili.withdraw(quote) fails e and e.kind is :invalid
    expect has_no_notice(swahili)

    // Only translators read this one.
    swahili.translate(unalipa_650)
    swahili.edna.send(Server.reviewing.send_back(Seen.of(swahili.review().case), quote))
    swahili.withdraw(at_500)
    expect agent_is_told(swahili, :withdrawn(at_500))
  })
}

test "a note that a later next wording is taken from is hidden while there's that wording" {
  play(() => {
    (swahili, somali) = premium_teams()
    note = "It's too low. {at_650}"
    swahili.withdraw(note)
    somali.withdraw(whole_herd)
    swahili.start_next(goat_wording(each(Text(at_650), two_sentences)))
    expect agent_is_told(swahili, :withdrawn(none))
      and agent_is_told(somali, :withdrawn(whole_herd))
    is_dropped = each(false, true)
    if is_dropped { swahili.drop_next() } else { swahili.use_next() }
    expect agent_is_told(
      swahili,
      if is_dropped { :withdrawn(note) } else { :withdrawn_then_reworded },
    )
  })
}

// "Premium", at that edition, with one Swahili rendering that was approved and then ended.
fn state_with_ended(edition: Int, ending: Ending) -> State {
  signed = Signature { user_id: "tito", at: Moment.epoch() }
  back = Private("chege", BackTranslation { english: "You pay.", remark: "" })
  var db = State {}
  db.phrases.put("premium", Phrase { term: "Premium", topic: :buying, edition })
  db.renderings.put("1", Rendering {
    phrase_id: "premium",
    language_id: "sw",
    edition,
    text: "Unalipa.",
    signed,
    check: Check { back, signed },
    approval: Approval { reason: "", signed },
    ending,
  })

  db
}

// No step saves these rows today.
test "an entry that an old release took out for its revision has a notice" {
  signed = Signature { user_id: "tito", at: Moment.epoch() + 24h }
  var db = state_with_ended(1, Ending { cause: :replaced, signed })
  revision = Rendering { phrase_id: "premium", language_id: "sw", text: utalipa, signed }
  db.renderings.put("2", revision)
  expect all(db, none, "sw")
    == [Notice { phrase_id: "premium", term: "Premium", left_at: signed.at, reason: :revised }]
}

// A return that came second would have been refused, since its screen said "Ready".
test "a rendering that's returned at the instant that its wording goes into use was only ready" {
  delay = each(0ms, 1ms)
  signed = Signature { user_id: "edna", at: Moment.epoch() + 24h }
  ending = Ending {
    cause: :returned(whole_herd),
    signed: Signature { ..signed, at: signed.at + delay },
  }

  var db = state_with_ended(2, ending)
  db.milestones.put(("premium", "2"), Milestone { move: :put_into_use, edition: 2, signed })
  expect all(db, none, "sw").is_empty() == (delay == 0ms)
}
