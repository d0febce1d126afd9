import test_tabs { css, open_tab }
import server/scenarios { anonymous, kill, start, wait }
import ./checking
import ./main { play }
import ./phrases { Details }
import ./team { Team, explanation, in_swahili }

with scenarios

test "an agent finds the approved renderings by language, topic and search" with test_tabs {
  play(() => {
    team = Team()
    tab = open_tab("/")
    expect tab.is_visible("The first phrases will be here once they've been checked and approved.")
    team.publish()
    team.on_phrase(Details { term: "Premium", topic: :buying, explanation: "What you pay." })
      .publish("Unacholipa.")
    team.on_phrase(Details { term: "Policy", explanation: "Your contract." })
      .publish("Mkataba wako.")
    team.in_language("Somali").publish("Sug 30 maalmood.")
    team.in_language("Borana").translate("Eegi.")

    tab.reload()
    expect tab.texts(css("[role=tab]")) == ["Somali", "Swahili"]
    expect tab.texts(css(".passage")) == ["Sug 30 maalmood."]
    expect tab.is_visible("Approved Mar 1, 2027")
    tab.click("Swahili")
    expect tab.texts(css("h2")) == ["How cover works", "Buying cover"]
    expect tab.texts(css("h3")) == ["Policy", "Waiting period", "Premium"]
    expect tab.texts(css(".passage")) == ["Mkataba wako.", in_swahili, "Unacholipa."]
    tab.type("Search", "WAKO policy")
    expect tab.texts(css("h3")) == ["Policy"] and not tab.is_visible("Your contract.")
    tab.click("In English")
    expect tab.is_visible("Your contract.")
    tab.click("Large text for Policy")
    expect tab.texts(css("dialog .passage")) == ["Mkataba wako."]
  })
}

test "the English is hidden until the last open check is finished" {
  play(() => {
    team = Team()
    (somali, borana) = (team.in_language("Somali"), team.in_language("Borana"))
    somali.translate("Sug.")
    borana.translate("Eegi.")
    team.publish()
    somali.turn_back()
    kill()
    start([])
    for reader in [anonymous(), copy team.chege] {
      expect team.entries(reader)[0].english is :hidden
    }

    expect team.chege.send(Server.checking.see_original(team.review().case.id)) fails e
      and e.kind is :forbidden

    if each(true, false) { borana.turn_back() } else { borana.send_back() }
    expect team.entries(anonymous())[0].english == :shown(explanation)
    expect team.entries(team.chege)[0].english is :on_request

    somali.translate("Sug 30 maalmood.")
    expect team.entries(anonymous())[0].english is :hidden
  })
}

test "a checker isn't shown other renderings of a phrase that's waiting for them" {
  play(() => {
    team = Team()
    team.publish()
    team.on_phrase(Details { term: "Premium", explanation: "What you pay." }).publish("Unacholipa.")
    somali = team.in_language("Somali")
    expect team.entries(somali.chege).size == 2
    somali.translate("Sug.")
    expect team.entries(somali.chege).map(it => it.term) == ["Premium"]
  })
}

test "a rendering that's been checked isn't listed until it's approved" {
  play(() => {
    team = Team()
    team.translate()
    team.turn_back()
    expect team.entries(anonymous()).is_empty()
  })
}

type Withdrawal = returned | reworded | retired

test "a rendering that's withdrawn leaves a phrasebook that's already open" with test_tabs {
  play(() => {
    team = Team()
    team.publish()
    team.edit_phrase(it => { it.term = "The wait" })
    tab = open_tab("/")
    expect tab.is_visible(in_swahili)
    match each(Withdrawal.all) {
      :returned => team.send_back()
      :reworded => team.edit_phrase(it => { it.explanation += " Ask us." })
      :retired => team.set_retired(true)
    }

    wait(2m)
    expect tab.count(css(".passage")) == 0
  })
}

test "a phrasebook that's already open keeps a rendering until its revision is approved"
    with test_tabs {
  play(() => {
    team = Team()
    team.publish()
    tab = open_tab("/")
    team.translate("Subiri.")
    wait(2m)
    expect tab.texts(css(".passage")) == [in_swahili]
    expect tab.is_visible("The English is hidden while another rendering is being checked.")
    team.turn_back()
    team.approve()
    wait(2m)
    expect tab.texts(css(".passage")) == ["Subiri."]
  })
}
