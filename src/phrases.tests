import tasks
import test_tabs { css }
import server/scenarios { wait }
import ./main { play }
import ./retyping { retyped }
import ./team { Team, waiting_period }

with scenarios

test "an editor writes a phrase, and sees what has to come back" with test_tabs {
  play(() => {
    tab = Team().edna.open_tab("/phrases/new")
    tab.type("Term", "Premium")
    tab.type("Explanation", "You pay 500 shillings for one cow. It is not returned.")
    for word in ["not", "refund"] {
      tab.type("Required words", word)
      tab.press_in("Required words", "enter")
    }

    tab.click("Send to translators")
    expect tab.is_visible("“refund” is required, but it isn't in the explanation.")
    tab.click(css(".chip + .chip .chip-remove"))
    tab.click("Send to translators")
    expect tab.texts(css("h1")) == ["Premium"]
    expect tab.texts(css("mark")) == ["500", "one", "not"]
  })
}

test "a term is only listed once" {
  play(() => {
    again = Details { ..waiting_period(), term: "waiting PERIOD " }
    expect Team().edna.send(Server.phrases.add(again)) fails e
      and e.message == "There's already a phrase for that term."
  })
}

const excess = "You bear the first KSh 500 of each loss."

fn twin_of(term: Str) -> Text { "The phrase “{term}” already has that explanation." }

test "an explanation is only listed once, even if its phrase is retired" with test_tabs {
  play(() => {
    team = Team().on_phrase(Details { term: "Excess", explanation: excess })
    team.set_retired(each(false, true))
    tab = team.edna.open_tab("/phrases/new")
    tab.type("Term", "Deductible")
    tab.type("Explanation", "you bear the first KSh 500 of each loss")
    tab.click("Send to translators")
    expect tab.is_visible(twin_of("Excess"))
    expect tab.value("Explanation") == "you bear the first KSh 500 of each loss"
  })
}

test "an explanation can't be changed into another phrase's" {
  play(() => {
    team = Team()
      .on_phrase(Details { term: "Excess", explanation: excess })
      .on_phrase(Details { term: "Deductible", explanation: excess.replace("500", "5,000") })
    team.publish()
    expect team.edit_phrase(it => { it.explanation = excess }) fails e
      and e.message == twin_of("Excess")
    expect team.stage() is :approved
  })
}

// Each says something else, though they differ by little more than punctuation.
const amounts: [Str] = ["2.5 %", "25 %", "2 5 %", ".25 %", "25"]

// What may stand between two words, or after the last.
const joints: [Str] = [" ", "  ", "\n", "\u{a0}", ", ", ". ", "-", " – ", "” “", " (", "!"]

data Typing { amount: u8, choices: [u8; 9] }

fn Typing.meaning(self) -> Int { @amount % amounts.size }

// The point of ".25" needs a space before it, or it could be a full stop.
fn Typing.text(self) -> Text {
  sentence = "You bear {amounts[@meaning()]} of each loss"
  words = sentence.words().list().map(word => if word == ".25" { " .25" } else { word })
  retyped(words, @choices, joints)
}

type Writing = add(Typing) | reword(u8, Typing) | retire(u8)
type Writings = List<Writing> where it.size <= 12

test "a phrase is refused just when another has its explanation" (steps: Writings) {
  set_time_limit(2m)
  play(() => {
    team = Team()
    var teams: List<Team> = [copy team], meanings: List<Int?> = [none]  // by the term's number
    for step in steps {
      (index, typing) = match step {
        :add(typing) => (teams.size, typing)
        :reword(choice, typing) => (choice % teams.size, typing)
        :retire(choice) => {
          teams[choice % teams.size].set_retired(true)
          continue
        }
      }

      written = Details { term: "Term {index}", explanation: typing.text() }
      twin = meanings.find(typing.meaning())
      if twin is some(other) and other != index {
        expect write(edit teams, index, written) fails e and e.message == twin_of("Term {other}")
      } else {
        write(edit teams, index, written)
        if index == meanings.size { meanings.push(none) }
        meanings[index] = typing.meaning()
      }
    }
  })
}

// Changes that team's phrase, or adds one if there's no such team yet.
fn write(edit teams: List<Team>, index: Int, written: Details) {
  if index < teams.size {
    teams[index].edit_phrase(it => { it = written })
  } else {
    teams.push(teams[0].on_phrase(written))
  }
}

test "of three who save one explanation at once, just one succeeds" (delays: [u8; 3]) {
  play(() => {
    team = Team()
    reworded = Edit.of(waiting_period(), Details { term: "Own share", explanation: excess })
    saves = [
      team.edna.new_call(Server.phrases.add(Details { term: "Excess", explanation: excess })),
      team.admin.new_call(Server.phrases.add(Details { term: "Deductible", explanation: excess })),
      team.admin.new_call(Server.phrases.update(team.phrase_id, reworded)),
    ]

    replies = tasks.map_index(3, i => {
      wait(1ms * Int(delays[i] % 3))
      saves[i].send()
    })

    expect replies.count(reply => reply.status() == 200) == 1
    expect replies.count(reply => reply.contains("already has that explanation")) == 2
  })
}

test "one editor's save doesn't overwrite another's" with test_tabs {
  play(() => {
    team = Team()
    tab = team.admin.open_tab("/phrases/{team.phrase_id}/edit")
    tab.type("Term", "The wait")
    team.edit_phrase(it => { it.term = "Waiting time" })
    tab.click("Save")
    expect tab.has_text(css("body"), "This changed to “Waiting time” while you were editing")
    tab.click("Keep mine")
    tab.click("Save")
    expect tab.texts(css("h1")) == ["The wait"]
    expect tab.texts(css("mark")) == ["cover", "30", "no payout"]
  })
}

test "an explanation may have 1,000 characters, and 20 required words" with test_tabs {
  (length, word_count, refusal) = each<(Int, Int, Text?)>(
    (1_000, 20, none),
    (1_001, 20, "Explain it in up to 1,000 characters."),
    (1_000, 21, "Required words: Choose up to 20, each of up to 80 characters."),
  )

  play(() => {
    tab = Team().edna.open_tab("/phrases/new")
    words = List.filled_by(word_count, i => "é".repeat(i + 1))
    start = words.join(" ") + " "
    tab.type("Term", "Long")
    tab.type("Explanation", start + "é".repeat(length - start.char_count()))
    for word in words {
      tab.type("Required words", word)
      tab.press_in("Required words", "enter")
    }

    tab.click("Send to translators")
    if refusal is some(message) {
      expect tab.is_visible(message)
    } else {
      expect tab.texts(css("h1")) == ["Long"] and tab.texts(css("mark")) == words
    }
  })
}
