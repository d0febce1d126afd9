import tasks
import test_tabs { css }
import server/scenarios { anonymous, checkpoint, wait }
import ./account { mailed_code, signed_in }
import ./main { play }
import ./people { Job, change_role, id_of, invited }
import ./phrases { Details }
import ./team { Team, faithful, in_swahili, waiting_checks }
import ./checking
import ./reset

with scenarios

const garbled = "Your cover starts three days after you pay. Until then there is a payout."

test "an editor sees what was lost, and returns it with a note" with test_tabs {
  play(() => {
    team = Team()
    team.translate()
    team.turn_back(garbled, remark: "The end is unclear.")
    tab = team.edna.open_tab("/review")
    expect tab.texts(css("#checked .badge")) == ["3 flags"]
    tab.click(css("#checked a"))
    expect tab.texts(css(".there .mark-missing")) == ["30", "no payout"]
    expect tab.texts(css(".back .mark-added")) == ["three"]
      and tab.texts(css(".back p")) == [garbled]
    expect tab.texts(css(".flags li"))
      == ["Number missing: 30", "Number added: 3", "Word missing: no payout"]
    expect tab.is_visible("The checker says: The end is unclear.")
    tab.hover(css(".back .mark-added"))
    wait(1s)
    expect tab.is_visible("Added on the way back")

    tab.click("Return with this note")
    expect tab.is_visible("Tell the translator what to change, in up to 1,000 characters.")
    tab.type("What should the translator change?", "It's thirty days.")
    tab.click("Return with this note")
    expect tab.is_visible("Nothing is waiting for you.")

    desk = team.tito.open_tab("/translate")
    expect desk.texts(css("#to-do .badge")) == ["Returned"]
    desk.click("Waiting period in Swahili")
    expect desk.is_visible("edna returned this: It's thirty days.")
      and desk.count(css(".flags li")) == 3
  })
}

test "a flagged rendering is approved only with a reason, which is kept" with test_tabs {
  play(() => {
    team = Team()
    team.translate()
    back = faithful.replace("days", "months")
    team.turn_back(back)
    tab = team.open_review()
    expect tab.texts(css(".flags li")) == ["Unit changed: 30 days → months"]
    expect tab.has_text(css(".journey [aria-current]"), "Editor's approval")
    tab.click("Approve for the phrasebook")
    expect tab.is_visible("Say why the flags don't matter.")
    tab.type("Why don't the flags matter?", "Siku means days.")
    tab.set_network(each(:ok, :lost_reply(1)))
    tab.click("Approve for the phrasebook")
    wait(45s)
    tab.back()
    expect tab.texts(css(".history strong"))
      == ["edna approved it", "chege turned it back", "tito sent a rendering"]
    expect tab.texts(css(".history p")) == ["Siku means days.", back, in_swahili]
  })
}

// A team whose phrase has been there and back, and is waiting for the editor.
fn came_back(original: Str, back: Str) -> Team {
  team = Team().on_phrase(Details { term: "Claim", explanation: original })
  team.translate()
  team.turn_back(back)
  team
}

test "a percentage that comes back in shillings isn't approved without a reason" with test_tabs {
  play(() => {
    team = came_back(
      "You bear 10% of the loss. Report it within 7 working days.",
      "You bear KSh 10 of the loss. Report it within 7 weeks.",
    )

    tab = team.open_review()
    expect tab.texts(css(".flags li"))
      == ["Unit changed: 10 percent → shillings", "Unit changed: 7 days → weeks"]
    expect tab.texts(css(".back .mark-changed")) == ["10", "7"]
    tab.click("Approve for the phrasebook")
    expect tab.is_visible("Say why the flags don't matter.") and team.stage() is :in_review
  })
}

// The flags that the editor is shown.
fn flags_shown(team: Team) -> List<Text> { team.open_review().texts(css(".flags li")) }

test "a number that loses or gains its unit isn't approved without a reason" with test_tabs {
  play(() => {
    (month, payment) = ("Cover starts after a month.", "Cover starts with your first payment.")
    (original, back, flag) = each(
      (month, payment, "Unit changed: 1 months → no known unit"),
      (payment, month, "Unit changed: 1 with no known unit → months"),
    )

    team = came_back(original, back)
    expect flags_shown(team) == [flag]
    expect team.edna.send(Server.reviewing.approve(Seen.of(team.review().case), "")) fails e
      and e.message == "Say why the flags don't matter."
  })
}

test "shillings can't come back as dollars, or hours as minutes" with test_tabs {
  play(() => {
    team = came_back("Pay KSh 500 within 48 hours.", "Pay 500 dollars within 48 minutes.")
    expect flags_shown(team)
      == ["Unit changed: 500 shillings → no known unit", "Unit changed: 48 hours → no known unit"]
  })
}

test "a telephone number's flags show its digits as they were written" with test_tabs {
  play(() => {
    team = came_back("Call 0722 000 123 or 0733000456.", "Call 0722 00 123 or 073300456.")
    tab = team.open_review()
    expect tab.texts(css(".flags li")) == [
      "Number missing: 0722000123",
      "Number missing: 0733000456",
      "Number added: 0722",
      "Number added: 00",
      "Number added: 123",
      "Number added: 073300456",
    ]
  })
}

test "a rendering that's changed needs a new check, however far it had come" {
  play(() => {
    team = Team()
    team.translate()
    team.turn_back()
    stale = Seen.of(team.review().case)
    if each(true, false) { team.approve() }
    team.translate("Subiri siku 3.")
    expect team.stage() is :in_check and team.review().case.compared is none
    expect team.edna.send(Server.reviewing.approve(stale, "")) fails e
      and e.code == "changed_elsewhere"
    expect team.approve() fails e and e.message == "This can't be approved until it's been checked."
  })
}

test "a rendering that's been returned can't be approved" {
  play(() => {
    team = Team()
    team.translate()
    team.turn_back()
    team.send_back()
    expect team.approve() fails e and e.message == "This is already back with the translators."
  })
}

test "of two editors who decide at once, one is told to look again" (delays: [u8; 2]) {
  play(() => {
    team = Team()
    team.translate()
    team.turn_back()
    seen = Seen.of(team.review().case)
    simulate(only: [], () => {
      replies = tasks.map_index(2, i => {
        wait(1ms * Int(delays[i] % 2))
        if i == 0 {
          team.edna.post_call(Server.reviewing.approve(seen, ""))
        } else {
          team.admin.post_call(Server.reviewing.send_back(seen, "Too stiff."))
        }
      })

      expect replies.count(reply => reply.contains("changed_elsewhere")) == 1
      expect team.stage() == (if replies[0].status() == 200 { :approved } else { :returned })
    })
  })
}

test "someone who becomes an editor can't approve their own work" with test_tabs {
  play(() => {
    team = Team()
    team.translate()
    team.turn_back()
    name = each("tito", "chege")
    change_role(team.admin, name, :editor)
    promoted = if name == "tito" { team.tito } else { team.chege }
    expect promoted.open_tab(team.review_address()).is_disabled("Approve for the phrasebook")
    expect Team { ..team, edna: promoted }.approve() fails e
      and e.message.contains("another editor")
  })
}

test "editors are told of a check that nobody can do" with test_tabs {
  play(() => {
    team = Team()
    team.translate()
    expect team.edna.send(Server.reviewing.stranded()).is_empty()
    team.chege.send(Server.checking.step_aside(waiting_checks(team.chege)[0]))
    expect team.edna.open_tab("/review").texts(css("#stranded strong")) == ["Waiting period"]
    (_, cara_id) = invited("cara", :checker, [team.language_id])
    expect team.edna.send(Server.reviewing.stranded()).is_empty()
    team.edna.send(Server.people.set_disabled(cara_id, true))
    expect team.edna.send(Server.reviewing.stranded()).size == 1
  })
}

test "an invitation that's never accepted doesn't hide that nobody can do a check" {
  play(() => {
    team = Team()
    team.translate()
    team.chege.send(Server.checking.step_aside(waiting_checks(team.chege)[0]))
    job = Job { role: :checker, language_ids: [team.language_id] }
    team.edna.send(Server.people.invite("Cara", "cara@exmaple.example", job))
    expect team.edna.send(Server.reviewing.stranded()).map(it => it.term) == ["Waiting period"]
  })
}

// The check is tried too, so that the list is judged by what can really be done.
test "a check is listed as stranded just when nobody can hand it in" {
  play(() => {
    (team, since) = (Team(), checkpoint())
    team.translate()
    id = waiting_checks(team.chege)[0]
    team.chege.send(Server.checking.step_aside(id))
    job = Job { role: each(:checker, :translator), language_ids: each([team.language_id], []) }
    team.edna.send(Server.people.invite("cara", "cara@example.com", job))
    if each(true, false) {
      anonymous().send(Server.reset.set_password(mailed_code("cara", since), "a-password"))
    }

    team.edna.send(Server.people.set_disabled(id_of(team.edna, "cara"), each(false, true)))
    is_listed = not team.edna.send(Server.reviewing.stranded()).is_empty()
    signing_in = anonymous().post_call(Server.account.sign_in("cara@example.com", "a-password"))
    is_done = signing_in.status() == 200
      and signed_in("cara").post_call(Server.checking.hand_in(id, faithful, "", true)).status()
        == 200
    expect is_listed != is_done
  })
}

test "an editor is warned if the English may have been public before the check" {
  play(() => {
    team = Team()
    team.publish()
    expect not team.review().may_have_been_public
    team.translate("Subiri siku 30.")
    team.turn_back()
    expect team.review().may_have_been_public
  })
}

test "a checker who asks for an approved original can't check that phrase again" with test_tabs {
  play(() => {
    team = Team()
    team.publish()
    tab = team.chege.open_tab("/check/{team.review().case.id}")
    expect tab.count(css(".there")) == 0
    tab.click("See the original")
    tab.click("Show it to me")
    expect tab.texts(css(".there mark")) == ["cover", "30", "no payout"]

    team.translate("Subiri siku 30.")
    wait(15s)
    expect tab.count(css(".there")) == 0 and waiting_checks(team.chege).is_empty()
  })
}

test "both queues begin with what has waited longest" with test_tabs {
  play(() => {
    team = Team()
    team.on_phrase(Details { term: "Premium", explanation: "What you pay." })
      .translate("Unacholipa.")
    wait(1m)
    team.translate()
    expect team.chege.open_tab("/check").texts(css("#waiting strong"))
      == ["Unacholipa.", in_swahili]
    for id in waiting_checks(team.chege) {
      team.chege.send(Server.checking.hand_in(id, faithful, "", true))
      wait(1m)
    }

    tab = team.edna.open_tab("/review")
    expect tab.texts(css("#checked strong")) == ["Premium", "Waiting period"]
    expect tab.texts(css("#checked .badge")) == ["1 flag", "No flags"]
  })
}

test "a check isn't compared with an explanation that was written after it" {
  play(() => {
    team = Team()
    team.publish()
    if each(true, false) { team.send_back() }
    team.edit_phrase(it => { it.explanation = it.explanation.replace("30", "45") })
    expect team.stage() is :outdated and team.review().case.compared is none
  })
}

test "an editor is shown the whole of a date that has changed" with test_tabs {
  play(() => {
    team = Team().on_phrase(Details { term: "Sales", explanation: "Sales close on 15.10.2027." })
    team.translate()
    team.turn_back("Sales close on 15/1/2027.")
    tab = team.open_review()
    expect tab.texts(css(".passage mark")) == ["15.10.2027", "15/1/2027"]
    expect tab.texts(css(".flags li")) == ["Number missing: 15.10.2027", "Number added: 15.1.2027"]
  })
}

test "a required word may be the year of a date" with test_tabs {
  (year, flags) = each<(Int, List<Text>)>(
    (2027, []),
    (2028, ["Number missing: 15.10.2027", "Number added: 15.10.2028", "Word missing: 2027"]),
  )

  play(() => {
    team = Team().on_phrase(Details {
      term: "Deadline",
      explanation: "Pay 500/- by 15/10/2027.",
      required_words: ["2027"],
    })

    team.translate()
    team.turn_back("Pay 500 KSh. By 15-10-{year}.")
    expect flags_shown(team) == flags
  })
}
