import test_tabs { css }
import server/scenarios
import ./main { play }
import ./team { Team, waiting_period }

with scenarios

test "an editor writes a phrase, and sees what has to come back" with test_tabs {
  play(() => {
    tab = Team().edna.open_tab("/phrases/new")
    tab.type("Term", "Premium")
    tab.type("Explanation", "You pay 500 shillings for one cow. It is not returned.")
    for word in ["not", "refund"] {
      tab.type("Required words", word)
      tab.press_in("Required words", "enter")
    }

    tab.click("Send to translators")
    expect tab.is_visible("“refund” is required, but it isn't in the explanation.")
    tab.click(css(".chip + .chip .chip-remove"))
    tab.click("Send to translators")
    expect tab.texts(css("h1")) == ["Premium"]
    expect tab.texts(css("mark")) == ["500", "one", "not"]
  })
}

test "a term is only listed once" {
  play(() => {
    again = Details { ..waiting_period(), term: "waiting PERIOD " }
    expect Team().edna.send(Server.phrases.add(again)) fails e
      and e.message == "There's already a phrase for that term."
  })
}

const excess = "You bear the first KSh 500 of each loss."

fn twin_of(term: Str) -> Text { "The phrase “{term}” already has that explanation." }

test "an explanation is only listed once, even if its phrase is retired" with test_tabs {
  play(() => {
    team = Team().on_phrase(Details { term: "Excess", explanation: excess })
    team.edna.send(Server.phrases.set_retired(team.phrase_id, each(false, true)))
    tab = team.edna.open_tab("/phrases/new")
    tab.type("Term", "Deductible")
    tab.type("Explanation", "you bear the first KSh 500 of each loss")
    tab.click("Send to translators")
    expect tab.is_visible(twin_of("Excess"))
    expect tab.value("Explanation") == "you bear the first KSh 500 of each loss"
  })
}

test "an explanation can't be changed into another phrase's" {
  play(() => {
    team = Team()
      .on_phrase(Details { term: "Excess", explanation: excess })
      .on_phrase(Details { term: "Deductible", explanation: excess.replace("500", "5,000") })
    team.publish()
    expect team.edit_phrase(it => { it.explanation = excess }) fails e
      and e.message == twin_of("Excess")
    expect team.stage() is :approved
  })
}

test "one editor's save doesn't overwrite another's" with test_tabs {
  play(() => {
    team = Team()
    tab = team.admin.open_tab("/phrases/{team.phrase_id}/edit")
    tab.type("Term", "The wait")
    team.edit_phrase(it => { it.term = "Waiting time" })
    tab.click("Save")
    expect tab.has_text(css("body"), "This changed to “Waiting time” while you were editing")
    tab.click("Keep mine")
    tab.click("Save")
    expect tab.texts(css("h1")) == ["The wait"]
    expect tab.texts(css("mark")) == ["cover", "30", "no payout"]
  })
}
