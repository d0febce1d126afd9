// What an agent sees of the notices.
import test_tabs { css, open_tab }
import server/scenarios { wait }
import ./main { play }
import ./phrases { Details }
import ./premium {
  at_500, at_650, goat_wording, in_somali, premium_teams, unalipa_650, utalipa, whole_herd,
}

with scenarios

const heading = "Don't use for now"

test "an agent can choose a language that has only a notice, search it and print it"
    with test_tabs {
  play(() => {
    (swahili, _) = premium_teams()
    swahili.withdraw(whole_herd)
    tab = open_tab("/")
    expect tab.texts(css(".passage")) == [in_somali] and not tab.is_visible(heading)
    tab.click("Swahili")
    shown: List<Text> = [heading, "Premium", "Withdrawn by an editor · Mar 1, 2027", whole_herd]
    expect tab.texts(css(".notices :is(h2, h3, p)")) == shown
    expect tab.count(css(".entry")) == 0 and not tab.screen().contains("Unalipa")
    tab.type("Search", "herd")
    expect not tab.is_visible(heading)
    tab.type("Search", "prem")
    expect tab.texts(css(".notices :is(h2, h3, p)")) == shown
    tab.set_printing(true)
    expect not tab.is_visible("Search") and shown.all(text => tab.is_visible(text))
  })
}

test "notices stand above the entries, and come and go in a phrasebook that's already open"
    with test_tabs {
  play(() => {
    (swahili, _) = premium_teams()
    swahili.on_phrase(Details { term: "Agent", explanation: "Who helps you." }).publish("Wakala.")
    wait(24h)
    tab = open_tab("/?language={swahili.language_id}")
    swahili.edit_phrase(it => { it.explanation = at_650 })
    wait(2m)
    expect tab.texts(css("h2, h3")) == [heading, "Premium", "How cover works", "Agent"]
    expect tab.texts(css(".notices p")) == ["The English changed · Mar 2, 2027"]
    tab.type("Search", "PREM")
    expect tab.texts(css("h2, h3")) == [heading, "Premium"] and tab.count(css(".empty")) == 0
    tab.type("Search", "english")
    expect tab.texts(css(".empty")) == ["No Swahili phrase matches “english”."]
    tab.type("Search", "")
    swahili.publish(unalipa_650)
    wait(2m)
    expect tab.texts(css("h2, h3")) == ["How cover works", "Agent", "Premium"]
  })
}

const warning = "Agents can read your note"

test "the editor is told who can read the note, and the agent is told when it's hidden"
    with test_tabs {
  play(() => {
    (swahili, _) = premium_teams()
    swahili.translate(utalipa)
    form = swahili.open_review()
    expect form.is_visible("Return it") and not form.screen().contains(warning)
    form.click("Open the one in use")
    expect form.screen().contains(warning)
    form.type("What should the translator change?", whole_herd)
    form.click("Return with this note")

    tab = open_tab("/?language={swahili.language_id}", browser: "agent")
    expect tab.texts(css(".notices .note"))
      == ["The editor's note is hidden for now, since it could give the English away."]
    swahili.turn_back()
    wait(2m)
    expect tab.texts(css(".notices .note")) == [whole_herd]
  })
}

const old_price = "Tell herders it is KSh 500 a goat, not a herd."
const changed_since = "The English has changed since."

test "a notice stops giving its note once a next wording is in use, but not if that's dropped"
    with test_tabs {
  is_dropped = each(false, true)
  play(() => {
    (swahili, somali) = premium_teams()
    swahili.withdraw(old_price)
    swahili.start_next(goat_wording())
    somali.publish("Waxaad bixisaa KSh 650 ri kasta.")
    address = "/?language={swahili.language_id}"
    expect open_tab(address).texts(css(".notices .note")) == [old_price]
    wait(24h)
    if is_dropped { swahili.drop_next() } else { swahili.use_next() }
    for tab in [open_tab(address, browser: "agent"), swahili.edna.open_tab(address)] {
      for is_printing in [false, true] {
        tab.set_printing(is_printing)
        expect tab.texts(css(".notices p")) == [
          "Withdrawn by an editor · Mar 1, 2027",
          if is_dropped { old_price } else { changed_since },
        ]
        expect tab.screen().contains("KSh 500") == is_dropped
      }
    }

    for history in [swahili.review().history, swahili.worksheet().history] {
      expect history.any(event => event.words == old_price)
    }
  })
}

test "an edit to the explanation takes a notice's note away for good, and no other edit does"
    with test_tabs {
  play(() => {
    (swahili, _) = premium_teams()
    swahili.withdraw(old_price)
    swahili.edit_phrase(it => { it.term = "Contribution" })
    swahili.edit_phrase(it => { it.required_words = ["pay"] })
    tab = open_tab("/?language={swahili.language_id}")
    expect tab.texts(css(".notices .note")) == [old_price]
    for explanation in [at_650, at_500] {
      swahili.edit_phrase(it => { it.explanation = explanation })
      tab.reload()
      expect tab.texts(css(".notices .note")) == [changed_since]
    }

    swahili.publish(utalipa)
    swahili.withdraw("Use the coastal word for goat.")
    tab.reload()
    expect tab.texts(css(".notices .note")) == ["Use the coastal word for goat."]
  })
}
