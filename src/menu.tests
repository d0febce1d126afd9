// The links at the top of every screen.
import test_tabs { css }
import server/scenarios
import ./main { play }
import ./team { Team }

with scenarios

const phrasebook_heading = "Livestock insurance, in the herder's own words"

test "\"Phrasebook\" opens the phrasebook" with test_tabs {
  play(() => {
    tab = Team().edna.open_tab("/work")
    tab.click("Phrasebook")
    expect tab.address() == "/" and tab.texts(css("h1")) == [phrasebook_heading]
  })
}
