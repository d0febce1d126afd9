// What the server saves, and the rules that it follows. Rows are held in memory, and each change is
// synced to a log on disk before the reply is sent.
import server/members
import server/private_rows { Private }
import server/saved_state
import server/store
import ../share/roles { Role }
import ./phrase { Original, Phrase }
import ./rules

// A form shows the message that follows each `where`.
pub type UserName = Text
  where not it.is_blank() and it.char_count() <= 100, "Enter a name of up to 100 characters."

pub type LanguageName = Text
  where not it.is_blank() and it.char_count() <= 40, "Name the language in up to 40 characters."

pub type State {
  // By user id. Show these to others, and not email addresses.
  pub names: store.Table<Text, UserName> = store.Table(),
  pub languages: store.Table<Text, LanguageName> = store.Table(),  // by id

  // By user id: the ids of the languages that they translate or check.
  pub spoken: store.Table<Text, List<Text>> = store.Table(),

  // Both are by the phrase's id, which is also its original's owner.
  pub phrases: store.Table<Text, Phrase> = store.Table(),
  pub originals: store.Table<Text, Private<Original>> = store.Table(),
}

pub State is store.Tables

pub const database = saved_state.Database<State>.new()

// Users sign in with an email address that they've shown is theirs. Their session is in a cookie.
pub const store_options: saved_state.Options = saved_state.Options {
  members: members.Options {
    token_transport: :cookie,
    names: :confirmed_emails,
    // So that an admin who leaves can be removed by another. Any admin can then demote or disable
    // the rest, so say that in your README.
    top_role: Role.admin.rank(),
  },
}

pub State is saved_state.Stored {
  keeps_members = true
  keeps_jobs = true
  staff_role = Role.editor.rank()  // The lowest rank for an export that takes `Staff`.

  // This runs after every change, whichever mutation, job or sign-up made it. If a rule is broken,
  // nothing is saved. To add a rule, copy one of these, and test it in state.tests.
  fn rules(before: State, after: State, edit tx: saved_state.Tx) {
    // A new table won't compile until it's listed here. Give it a rule in rules.stet.
    State { names: _, languages: _, spoken: _, phrases: _, originals: _ } = after

    own_names = tx.keeps_rule(
      "only an editor can set someone else's name",
      rules.names_are_own(before, after, tx),
    )
    proved require own_names

    languages = tx.keeps_rule(
      "only an editor changes the languages, or who works in them",
      rules.editors_keep_languages(before, after, tx),
    )
    proved require languages

    phrases = tx.keeps_rule(
      "only an editor writes a phrase",
      rules.editors_write_phrases(before, after, tx),
    )
    proved require phrases
  }
}
