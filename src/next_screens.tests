// What each person is shown of a next wording.
import test_tabs { css }
import server/scenarios { anonymous, wait }
import ./main { play }
import ./premium {
  at_500, at_650, goat_wording, premium_teams, public_gets_500, swahili_is_ready, unalipa,
  unalipa_650,
}

with scenarios

test "an editor is warned, and starts a next wording from the one in use" with test_tabs {
  play(() => {
    (swahili, somali) = premium_teams()
    tab = swahili.edna.open_tab("/phrases/{swahili.phrase_id}")
    tab.click("Start a next wording")
    expect tab.value("Explanation") == at_500
    expect tab.has_text(css(".alert.warning"), "sends the renderings in the works back")
    tab.click("Send to translators")
    expect tab.is_visible("That's the explanation that's in use.")
    tab.type("Explanation", at_650)
    tab.click("Send to translators")
    expect tab.texts(css(".passage")) == [at_500, at_650]
    expect tab.texts(css("mark")) == ["500", "goat", "650", "goat"]
    expect tab.texts(css("#losing"))
      == ["If it's put into use now, Somali and Swahili will lose their entries."]
    expect tab.texts(css("#stages .badge"))
      == ["In use", "Next wording to translate", "In use", "Next wording to translate"]
    expect public_gets_500(swahili, somali) and not tab.is_visible("Start a next wording")
    tab.click("Edit")
    expect tab.has_text(css(".alert"), "can't be changed while there's a next wording")
  })
}

test "an editor is warned only of a change to the explanation, and can drop the wording"
    with test_tabs {
  play(() => {
    (swahili, somali) = swahili_is_ready()
    tab = swahili.edna.open_tab("/phrases/{swahili.phrase_id}")
    tab.click("Edit the next wording")
    tab.type("Note for translators (optional)", "From March.")
    expect tab.count(css(".alert.warning")) == 0
    tab.click("Save")
    expect tab.is_visible("For translators: From March.") and tab.is_visible("Ready")

    tab.click("Edit the next wording")
    tab.type("Explanation", at_650.replace("650", "700"))
    expect tab.has_text(css(".alert.warning"), "even those that are ready")
    tab.click("Save")
    expect not tab.is_visible("Ready")

    tab.click("Drop")
    tab.click("Drop it")
    expect tab.texts(css("#stages .badge")) == ["In use", "In use"]
    expect tab.texts(css(".passage")) == [at_500] and public_gets_500(swahili, somali)
    expect tab.texts(css(".history strong")) == [
      "edna dropped the next wording",
      "edna changed the next wording",
      "edna changed the next wording",
      "edna started a next wording",
    ]
  })
}

test "an editor is shown who will lose an entry, and puts the wording into use once"
    with test_tabs {
  play(() => {
    (swahili, somali) = swahili_is_ready()
    tab = swahili.edna.open_tab("/phrases/{swahili.phrase_id}")
    tab.click("Put into use")
    expect tab.has_text(css("dialog"), "If it's put into use now, Somali will lose its entry.")
    tab.set_network(each(:ok, :lost_reply(1)))
    tab.click("Put it into use")
    wait(45s)
    expect swahili.public_gets(unalipa_650, at_650) and somali.has_no_entry()
    expect tab.texts(css(".passage")) == [at_650]
    expect tab.texts(css("#stages .badge")) == ["English changed", "In use"]
    expect tab.texts(css(".history strong"))
      == ["edna put the next wording into use", "edna started a next wording"]
  })
}

test "it isn't put into use if a language stops being ready while the editor decides"
    with test_tabs {
  play(() => {
    (swahili, somali) = swahili_is_ready()
    tab = swahili.edna.open_tab("/phrases/{swahili.phrase_id}")
    tab.click("Put into use")
    swahili.translate("Utalipa KSh 650 kwa kila mbuzi.")
    swahili.turn_back(at_650)
    wait(each(0s, 15s))
    tab.click("Put it into use")
    expect tab.has_text(css("body"), "changed since") and public_gets_500(swahili, somali)
  })
}

test "a translator is shown both wordings, and the rendering in use" with test_tabs {
  play(() => {
    (swahili, _) = premium_teams()
    swahili.start_next(goat_wording())
    tab = swahili.tito.open_tab("/translate")
    expect tab.texts(css("#to-do .badge"))[..2] == ["In use", "Next wording to translate"]
    tab.click("Premium in Swahili")
    expect tab.texts(css("h2.eyebrow"))
      == ["The next wording, to translate", "The wording in use", "In use in Swahili"]
    expect tab.texts(css("article .passage")) == [at_650, at_500, unalipa]
    expect tab.value("In Swahili") == unalipa
    tab.type("In Swahili", unalipa_650)
    tab.click("Send for checking")
    expect tab.texts(css("#sent .badge")) == ["In use", "With checkers"]
  })
}

test "an editor compares a rendering with the next wording, and approves it as ready"
    with test_tabs {
  play(() => {
    (swahili, somali) = premium_teams()
    swahili.start_next(goat_wording())
    swahili.translate(unalipa)
    swahili.turn_back(at_500)
    tab = swahili.edna.open_tab("/review")
    expect tab.texts(css("#checked .badge")) == ["2 flags"]
    tab.click(css("#checked a"))
    expect tab.texts(css(".there .passage")) == [at_650]
    expect tab.texts(css(".flags li")) == ["Number missing: 650", "Number added: 500"]
    tab.type("Why don't the flags matter?", "To try it.")
    tab.click("Approve as ready")
    expect tab.is_visible("Swahili is ready.") and public_gets_500(swahili, somali)

    tab.click("Phrases")
    expect tab.texts(css("tbody .badge"))[..4]
      == ["In use", "Next wording to translate", "In use", "Ready"]
    tab.click("Ready")
    expect tab.texts(css(".history strong"))[..5] == [
      "edna approved it",
      "chege turned it back",
      "tito sent a rendering",
      "edna started a next wording",
      "edna approved it",
    ]
  })
}

test "a withdrawal is said to be of the rendering in use only if another is in the works"
    with test_tabs {
  (is_ready, in_history, on_list) = each(
    (false, "edna returned it", "edna returned this: Too stiff."),
    (true, "edna returned the rendering in use", "edna returned the rendering in use: Too stiff."),
  )

  play(() => {
    (swahili, _) = if is_ready { swahili_is_ready() } else { premium_teams() }
    swahili.withdraw("Too stiff.")
    tab = swahili.tito.open_tab("/translate")
    expect tab.texts(css(".note")) == [on_list]
    tab.click("Premium in Swahili")
    expect tab.texts(css(".history strong"))[0] == in_history
    expect swahili.stage() == if is_ready { :ready } else { :returned }
    expect swahili.notices(anonymous()) == [("Premium", 1, :withdrawn("Too stiff."))]
  })
}
