// The example in README.md, step by step. If you change one, change the other.
import test_tabs { BrowserTab, css, open_tab }
import server/scenarios { checkpoint }
import ./account { mailed_code, sign_in_by_form }
import ./main { play }

const in_swahili = "Bima yako inaanza siku 30 baada ya kulipa."

fn invite(tab: BrowserTab, name: Str, role: Str) -> Text {
  since = checkpoint()
  tab.click("Invite someone")
  tab.type("Their name", name)
  tab.type("Their email", "{name.lower_ascii()}@example.com")
  tab.type("Their role", role)
  tab.click("Swahili")
  tab.click("Send invitation")
  "/reset#{mailed_code(name, since)}"
}

fn accept(tab: BrowserTab, name: Str, link: Str) {
  tab.visit(link)
  tab.type("Password", "a-password")
  tab.click("Set password")
  tab.click("Sign in with it")
  sign_in_by_form(tab, name, "a-password")
}

fn switch_to(tab: BrowserTab, name: Str) {
  tab.click("Sign out")
  sign_in_by_form(tab, name, "a-password")
}

fn translate(tab: BrowserTab, text: Str) {
  tab.click("Waiting period in Swahili")
  tab.type("In Swahili", text)
  tab.click("Send for checking")
}

fn turn_back(tab: BrowserTab, english: Str) {
  tab.click(css("#waiting a"))
  tab.type("In English", english)
  tab.click("I haven't seen the English original")
  tab.click("Hand it in")
}

fn open_review(tab: BrowserTab) {
  switch_to(tab, "admin")
  tab.click("Review")
  tab.click(css("#checked a"))
}

test "one phrase goes from an empty server to the phrasebook" with scenarios, test_tabs {
  play(() => {
    tab = open_tab("/")
    tab.click("Team sign-in")
    sign_in_by_form(tab, "admin", "a-password")
    tab.click("Languages")
    tab.type("New language", "Swahili")
    tab.click("Add language")
    tab.click("People")
    (titos_link, cheges_link) = (invite(tab, "Tito", "translator"), invite(tab, "Chege", "checker"))

    tab.click("Phrases")
    tab.click("New phrase")
    tab.type("Term", "Waiting period")
    tab.type("Explanation", "Your cover starts 30 days after you pay.")
    tab.type("Required words", "cover")
    tab.press_in("Required words", "enter")
    tab.click("Send to translators")

    accept(tab, "tito", titos_link)
    translate(tab, in_swahili.replace("30", "13"))
    accept(tab, "chege", cheges_link)
    turn_back(tab, "Your cover begins thirteen days after you pay.")
    open_review(tab)
    expect tab.texts(css(".flags li")) == ["Number missing: 30", "Number added: 13"]
    tab.type("What should the translator change?", "It's 30 days, not 13.")
    tab.click("Return with this note")

    switch_to(tab, "tito")
    translate(tab, in_swahili)
    switch_to(tab, "chege")
    turn_back(tab, "Your cover begins thirty days after you pay.")
    open_review(tab)
    expect tab.has_text(css(".alert.success"), "Nothing is flagged")
    tab.click("Approve for the phrasebook")

    tab.click("Sign out")
    tab.click("There and Back")
    expect tab.texts(css(".entry :is(h3, .passage)")) == ["Waiting period", in_swahili]
  })
}
