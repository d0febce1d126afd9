import test_tabs { css }
import server/scenarios
import ./account { signed_in }
import ./main { play }
import ./people
import ./team { Team }

test "an editor adds and renames languages, but can't list one twice" with scenarios, test_tabs {
  play(() => {
    tab = signed_in("admin").open_tab("/languages")
    for name in ["Turkana", "Somaly", " turkana "] {
      tab.type("New language", name)
      tab.click("Add language")
    }

    expect tab.is_visible("Turkana is already on the list.")
    tab.click("Rename Somaly")
    tab.type("Name", "Somali")
    tab.click("Save")
    expect tab.texts(css("li strong")) == ["Somali", "Turkana"]
  })
}

test "a language can be removed until it has a rendering" with scenarios, test_tabs {
  play(() => {
    team = Team()
    somali = team.in_language("Somali")
    team.publish()
    if each(true, false) { team.translate("Subiri.") }
    tab = team.edna.open_tab("/languages")
    expect tab.texts(css("li small")) == ["0 of 1 phrase approved", "1 of 1 phrase approved"]
    tab.click("Remove Somali")
    tab.click("Remove it")
    expect tab.texts(css("li strong")) == ["Swahili"] and not tab.is_visible("Remove Swahili")
    expect team.edna.send(Server.people.list())
      .all(it => not it.job.language_ids.has(somali.language_id))

    swahili = Seen.of(Language { id: team.language_id, name: "Swahili" })
    expect team.edna.send(Server.languages.remove(swahili)) fails e
      and e.message == "Swahili has renderings, so it can't be removed."
  })
}
