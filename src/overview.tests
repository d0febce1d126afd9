import test_tabs { css }
import server/scenarios
import ./account { signed_in }
import ./main { play }
import ./phrases { Details }
import ./reviewing
import ./team { Team, in_swahili, waiting_checks }
import ./translating

with scenarios

test "the overview has each phrase's stage in each language, and adds them up" with test_tabs {
  play(() => {
    team = Team()
    (somali, _) = (team.in_language("Somali"), team.in_language("Borana"))
    premium = team.on_phrase(Details { term: "Premium", explanation: "What you pay." })
    agent = somali.on_phrase(Details { term: "Agent", explanation: "Who helps you." })
    team.publish()
    premium.translate()
    premium.send_back()
    agent.translate()
    agent.turn_back()
    somali.translate()
    Team { ..somali, phrase_id: premium.phrase_id }.translate()

    tab = team.edna.open_tab("/work")
    expect tab.texts(css("tbody strong")) == ["Agent", "Premium", "Waiting period"]
    expect tab.texts(css("thead th"))[2..] == ["Borana", "Somali", "Swahili"]
    badges = tab.texts(css("tbody .badge"))
    expect badges[0..3] == ["To translate", "With editors", "To translate"]
    expect badges[3..6] == ["To translate", "With checkers", "Returned"]
    expect badges[6..] == ["To translate", "With checkers", "In use"]
    expect tab.texts(css(".stats dd")) == ["5", "2", "1", "1 of 9"]

    tab.click("Premium")
    expect tab.texts(css("#stages strong")) == ["Borana", "Somali", "Swahili"]
    expect tab.texts(css("#stages .badge")) == badges[3..6]
    tab.click("Returned")
    expect tab.address() == premium.review_address()
  })
}

test "both lists show whether a rendering is in use, and where its revision stands" with test_tabs {
  play(() => {
    team = Team()
    team.publish()
    team.translate("Subiri.")
    (overview, list) = (team.edna.open_tab("/phrases"), team.tito.open_tab("/translate"))
    expect overview.texts(css("tbody .badge")) == ["In use", "With checkers"]
    expect overview.texts(css(".stats dd")) == ["0", "1", "0", "1 of 1"]
    expect list.texts(css("#sent .badge")) == ["In use", "With checkers"]
    overview.click(css("tbody a", text: "In use"))
    expect overview.texts(css(".rendering .passage")) == [in_swahili]

    team.send_back()
    list.reload()
    expect list.texts(css("#to-do .badge")) == ["In use", "Returned"]
    team.withdraw()
    list.reload()
    expect list.texts(css("#to-do .badge")) == ["Returned"]
  })
}

test "a retired phrase leaves everyone's work, and comes back as it was" with test_tabs {
  play(() => {
    team = Team()
    somali = team.in_language("Somali")
    team.translate()
    somali.translate()
    somali.turn_back()
    tab = team.edna.open_tab("/phrases/{team.phrase_id}")
    tab.click("Retire")
    tab.click("Retire it")
    expect waiting_checks(team.chege).is_empty()
    expect team.tito.send(Server.translating.assignments()).is_empty()
    expect team.edna.send(Server.reviewing.queue()).is_empty()
    expect team.translate("Subiri.") fails e and e.message == "An editor has retired that phrase."

    tab.click("Phrases")
    expect tab.texts(css("#retired a")) == ["Waiting period"] and tab.count(css("tbody tr")) == 0
    tab.click("Waiting period")
    tab.click("Bring it back")
    expect tab.texts(css("#stages .badge")) == ["With editors", "With checkers"]
  })
}

test "each person is led to their own work" with test_tabs {
  play(() => {
    expect signed_in("admin").open_tab("/work").is_visible("Getting started")
    team = Team()
    expect team.tito.open_tab("/work").address() == "/translate"
    expect team.chege.open_tab("/work").address() == "/check"
  })
}
