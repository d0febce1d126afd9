// The languages that phrases are translated into.
import calls { Edit }
import unicode
import server/backend { Staff, Tx }
import ./access
import ./state { LanguageName, State }

pub data Language { key id: Text, name: LanguageName }

// In the order of their names.
pub fn all(db: State) -> List<Language> {
  languages = db.languages.all().map(row => Language { id: row.key(), name: row.value() })
  languages.sorted_by(language => unicode.name_key(language.name))
}

pub fn spoken_by(db: State, user_id: Str) -> List<Language> {
  all(db).filter(language => access.speaks(db, user_id, language.id))
}

export query list(_: Staff, db: State) -> List<Language> { all(db) }

export mutation add(_: Staff, edit db: State, edit tx: Tx, name: LanguageName) -> Text {
  id = tx.new_id()
  check_name_is_free(db, id, name)
  db.languages.insert(id, name)
  id
}

export mutation rename(
  _: Staff,
  edit db: State,
  id: Text,
  name: Edit<LanguageName>,
) -> LanguageName {
  new_name = name.over(access.language_name(db, id))
  check_name_is_free(db, id, new_name)
  db.languages.put(id, new_name)
  new_name
}

fn check_name_is_free(db: State, id: Str, name: Str) {
  for other in all(db) {
    if other.id != id and unicode.name_key(other.name) == unicode.name_key(name) {
      fail calls.invalid("{other.name} is already on the list.", field: "name")
    }
  }
}
