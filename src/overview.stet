// Where every phrase stands in every language.
import fields
import server/backend { Staff }
import ../share/stages { Status }
import ./languages
import ./languages { Language }
import ./progress
import ./state { State }

// `statuses` has one for each of the overview's languages, in the same order.
pub data Line { key id: Text, term: Text, topic: Text, statuses: List<Status> }

pub Line is fields.Fields

pub data Overview { languages: List<Language>, active: List<Line> = [], retired: List<Line> = [] }

export query all(_: Staff, db: State) -> Overview {
  var found = Overview { languages: languages.all(db) }
  for (id, phrase) in db.phrases.all().to_list() {
    statuses = found.languages.map(language => progress.status(db, id, language.id))
    line = Line { id, term: phrase.term, topic: phrase.topic.label, statuses }
    if phrase.is_retired { found.retired.push(line) } else { found.active.push(line) }
  }

  found
}
