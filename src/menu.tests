// The links at the top of every screen.
import test_tabs { css }
import server/scenarios { TestClient }
import ../share/roles { Role }
import ./main { play }
import ./team { Team }

with scenarios

const phrasebook_heading = "Livestock insurance, in the herder's own words"
const editors_links: List<Text> = ["Phrases", "Review", "Languages", "People", "Phrasebook"]

fn heading_for(link: Str) -> Str {
  match link {
    "Check" => "To check"
    "Translate" => "To translate"
    "Review" => "To review"
    "Phrasebook" => phrasebook_heading
    else => link
  }
}

test "\"Phrasebook\" opens the phrasebook" with test_tabs {
  play(() => {
    tab = Team().edna.open_tab("/work")
    tab.click("Phrasebook")
    expect tab.address() == "/" and tab.texts(css("h1")) == [phrasebook_heading]
  })
}

test "every link in each role's menu opens its screen, and is then the current one" with test_tabs {
  (who, start) = (each(Role.all), each("/work", "/account"))
  play(() => {
    team = Team()
    (member, links): (TestClient, List<Text>) = match who {
      :checker => (team.chege, ["Check", "Phrasebook"])
      :translator => (team.tito, ["Translate", "Phrasebook"])
      :editor => (team.edna, editors_links)
      :admin => (team.admin, editors_links)
    }

    tab = member.open_tab(start)
    expect tab.texts(css("header nav a")) == links
    for link in links {
      tab.visit(start)
      tab.click(css("header nav a", text: link))
      expect tab.texts(css("h1")) == [heading_for(link)]
      expect tab.texts(css("header nav [aria-current=page]")) == [link]
    }
  })
}
