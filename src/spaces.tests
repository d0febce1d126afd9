// Spaces at the ends of a text are no change to it.
import test_tabs { css }
import server/scenarios { anonymous }
import ./main { play }
import ./premium {
  at_500, at_650, notices_for, premium_teams, public_gets_500, start_next, swahili_is_ready,
  unalipa,
}
import ./team { waiting_checks }

with scenarios

const guidance = "Note for translators (optional)"

test "a stray space in the explanation brings no warning and ends nothing, and the rest is saved"
    with test_tabs {
  space = each(" ", "\n", "\u{a0}")
  explanation: Text = if each(true, false) { at_500 + space } else { space + at_500 }
  play(() => {
    (swahili, somali) = premium_teams()
    tab = swahili.edna.open_tab("/phrases/{swahili.phrase_id}/edit")
    tab.type("Explanation", explanation)
    tab.type(guidance, "Per goat.")
    expect tab.count(css(".alert")) == 0
    tab.click("Save")
    expect tab.is_visible("For translators: Per goat.") and public_gets_500(swahili, somali)
    for team in [copy swahili, copy somali] { expect notices_for(team, anonymous()).is_empty() }
  })
}

test "a new line after a next wording brings no warning, and leaves its rendering ready"
    with test_tabs {
  play(() => {
    (swahili, _) = swahili_is_ready()
    tab = swahili.edna.open_tab("/phrases/{swahili.phrase_id}/next/edit")
    tab.type("Explanation", "{at_650}\n")
    expect tab.count(css(".alert")) == 0
    tab.click("Save")
    expect tab.is_visible("Ready") and swahili.stage() is :ready
  })
}

test "a no-break space makes neither a revision nor a next wording" {
  play(() => {
    (swahili, _) = premium_teams()
    expect swahili.translate("{unalipa}\u{a0}") fails e
      and e.message == "Those words are already in use."
    expect waiting_checks(swahili.chege).is_empty()
    expect start_next(swahili, "{at_500}\u{a0}") fails e
      and e.message == "That's the explanation that's in use."
  })
}
