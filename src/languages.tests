import test_tabs { css }
import server/scenarios
import ./account { signed_in }
import ./main { play }

test "an editor adds and renames languages, but can't list one twice" with scenarios, test_tabs {
  play(() => {
    tab = signed_in("admin").open_tab("/languages")
    for name in ["Turkana", "Somaly", " turkana "] {
      tab.type("New language", name)
      tab.click("Add language")
    }

    expect tab.is_visible("Turkana is already on the list.")
    tab.click("Rename Somaly")
    tab.type("Name", "Somali")
    tab.click("Save")
    expect tab.texts(css("li strong")) == ["Somali", "Turkana"]
  })
}
