// The languages that phrases are translated into.
import calls { Edit, Seen }
import unicode
import server/backend { Staff, Tx }
import ./access
import ./state { LanguageName, State }

pub data Language { key id: Text, name: LanguageName }

// In the order of their names.
pub fn all(db: State) -> List<Language> {
  languages = db.languages.all().map(row => Language { id: row.key(), name: row.value() })
  languages.sorted_by(language => unicode.name_key(language.name))
}

pub fn spoken_by(db: State, user_id: Str) -> List<Language> {
  all(db).filter(language => access.speaks(db, user_id, language.id))
}

export query list(_: Staff, db: State) -> List<Language> { all(db) }

export mutation add(_: Staff, edit db: State, edit tx: Tx, name: LanguageName) -> Text {
  id = tx.new_id()
  check_name_is_free(db, id, name)
  db.languages.insert(id, name)
  id
}

export mutation rename(
  _: Staff,
  edit db: State,
  id: Text,
  name: Edit<LanguageName>,
) -> LanguageName {
  new_name = name.over(access.language_name(db, id))
  check_name_is_free(db, id, new_name)
  db.languages.put(id, new_name)
  new_name
}

// For one that was added by mistake. Once a language has renderings, their history needs it.
export mutation remove(_: Staff, edit db: State, seen: Seen<Language>) {
  id = seen.value.id
  name = access.language_name(db, id)
  seen.check_unchanged(Language { id, name })
  if db.renderings.all().values().any(row => row.language_id == id) {
    fail calls.invalid("{name} has renderings, so it can't be removed.")
  }

  db.languages.remove(id)
  for user_id in db.spoken.all().keys() {
    _ = db.spoken.update(user_id, ids => ids.retain(other => other != id))
  }
}

fn check_name_is_free(db: State, id: Str, name: Str) {
  for other in all(db) {
    if other.id != id and unicode.name_key(other.name) == unicode.name_key(name) {
      fail calls.invalid("{other.name} is already on the list.", field: "name")
    }
  }
}
