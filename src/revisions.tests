// A rendering stays in use while its revision is on its way.
import test_tabs { css }
import server/scenarios
import ./main { play }
import ./premium { at_500, in_somali, premium_teams, unalipa, utalipa }
import ./team { waiting_checks }

with scenarios

test "the words in use stay public until their revision is approved" {
  play(() => {
    (swahili, somali) = premium_teams()
    swahili.translate(utalipa)
    expect swahili.public_gets(unalipa) and somali.public_gets(in_somali)
    expect swahili.entries(swahili.chege).is_empty()
    swahili.turn_back(at_500)
    expect swahili.public_gets(unalipa, at_500) and somali.public_gets(in_somali, at_500)
    swahili.approve()
    expect swahili.public_gets(utalipa, at_500)
  })
}

test "a revision with the words in use is refused, whatever is in the works" {
  play(() => {
    (swahili, _) = premium_teams()
    steps = each(0, 1, 2)
    if steps >= 1 { swahili.translate(utalipa) }
    if steps >= 2 { swahili.send_back() }
    expect swahili.translate(each("", " \n") + unalipa) fails e
      and e.message == "Those words are already in use."
  })
}

test "an editor returns a revision, and the one in use stays" with test_tabs {
  play(() => {
    (swahili, _) = premium_teams()
    swahili.translate(utalipa)
    tab = swahili.open_review()
    expect tab.texts(css(".rendering .passage")) == [utalipa]
    expect tab.texts(css(".in-use .passage")) == [unalipa]
    tab.type("What should the translator change?", "The old tense was right.")
    tab.click("Return with this note")
    expect swahili.public_gets(unalipa, at_500) and swahili.stage() is :returned
  })
}

test "an editor returns the one in use, and its revision's check stays open" with test_tabs {
  play(() => {
    (swahili, _) = premium_teams()
    swahili.translate(utalipa)
    tab = swahili.open_review()
    tab.click("Open the one in use")
    expect tab.texts(css(".rendering .passage")) == [unalipa]
    tab.type("What should the translator change?", "It misleads.")
    tab.click("Return with this note")
    expect swahili.has_no_entry() and waiting_checks(swahili.chege).size == 1

    swahili.turn_back(at_500)
    swahili.approve()
    expect swahili.public_gets(utalipa, at_500)
    tab.visit(swahili.review_address())
    expect tab.texts(css(".history strong"))[..5] == [
      "edna approved it",
      "chege turned it back",
      "edna returned the rendering in use",
      "tito sent a rendering",
      "edna approved it",
    ]
  })
}

test "a translator keeps the words in use, which clears their list and opens no check"
    with test_tabs {
  play(() => {
    (swahili, _) = premium_teams()
    swahili.translate(utalipa)
    swahili.send_back()
    tab = swahili.tito.open_tab("/translate")
    expect tab.texts(css("#to-do .titled > strong")) == ["Premium", "Waiting period"]
    expect tab.texts(css("#to-do .note")) == ["edna returned this: Try again."]
    tab.click("Premium in Swahili")
    expect tab.value("In Swahili") == utalipa and tab.texts(css(".in-use .passage")) == [unalipa]
    tab.click("Keep the words in use")
    expect tab.texts(css("#to-do .titled > strong")) == ["Waiting period"]
    expect tab.count(css(".note")) == 0 and waiting_checks(swahili.chege).is_empty()
    expect swahili.public_gets(unalipa, at_500)

    tab.click("Premium in Swahili")
    expect tab.value("In Swahili") == unalipa and not tab.is_visible("Keep the words in use")
    expect tab.texts(css(".history strong"))[..3]
      == ["tito kept the words in use", "edna returned it", "tito sent a rendering"]
  })
}

test "the words in use are kept only in place of a returned revision" {
  play(() => {
    (swahili, _) = premium_teams()
    steps = each(0, 1, 2)
    if steps >= 1 { swahili.translate(utalipa) }
    if steps >= 2 {
      swahili.send_back()
      swahili.withdraw()
    }

    expect swahili.keep() fails e
      and e.message == "You can keep the words in use only after their revision is returned."
  })
}

test "the translators get the notes of both renderings, if both are returned" {
  play(() => {
    (swahili, _) = premium_teams()
    swahili.translate(utalipa)
    swahili.withdraw()
    expect swahili.assignment().returns.map(it => it.words) == ["It misleads."]
    swahili.send_back()
    expect swahili.assignment().returns.map(it => it.words) == ["It misleads.", "Try again."]
    swahili.translate(unalipa)
    expect swahili.assignment().returns.is_empty()
  })
}

test "words that were kept can be returned in their turn" {
  play(() => {
    (swahili, _) = premium_teams()
    swahili.translate(utalipa)
    swahili.send_back()
    swahili.keep()
    swahili.send_back()
    expect swahili.has_no_entry() and swahili.stage() is :returned
    expect swahili.worksheet().basis.last_text == unalipa and swahili.assignment().returns.size == 1
  })
}

test "a changed explanation ends both renderings" {
  play(() => {
    (swahili, _) = premium_teams()
    swahili.translate(utalipa)
    swahili.edit_phrase(it => { it.explanation = it.explanation.replace("500", "650") })
    expect swahili.has_no_entry() and waiting_checks(swahili.chege).is_empty()
    expect swahili.stage() is :outdated
    expect swahili.worksheet().history.count(it => it.deed is :reworded) == 1
  })
}
