// Who may see and do what. Queries and mutations get their rows from these functions, and don't
// test the user themselves.
import calls
import ./state { LanguageName, State }

// The languages' names are public.
pub fn language_name(db: State, id: Str) -> LanguageName {
  db.languages.get(id) else fail calls.not_found("That language isn't in the phrasebook.")
}
