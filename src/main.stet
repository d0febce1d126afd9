// Starts the server, which embeds the built page. Its settings are HOST, PORT, HOSTS, DATA,
// STET_BEHIND_PROXY, ADMIN_EMAIL, ADMIN_PASSWORD and those in mail_settings.stet.

import cores
import settings
import system
import server/backend
import server/built_page
import server/compression
import server/config
import server/earlier_pages
import server/http
import server/members
import server/private_rows
import server/saved_state
import ./access
import ./checking
import ./next_wordings
import ./people
import ./phrasebook
import ./phrases
import ./reviewing
import ./routes
import ./secrecy
import ./state { database }
import ./translating

// No other code can look inside a saved original or back-translation. `visible_note` looks at a
// next wording only to hold back a note that quotes it.
claim never uses private_rows.read_as except [
  access.visible_original,
  access.visible_next,
  access.visible_note,
  access.back_translation,
  state.State.rules,
]

// No other export can look at an original. Before you add one, read secrecy.stet.
claim never uses access.visible_original except [
  phrasebook.read,
  checking.sheet,
  phrases.one,
  phrases.add,
  phrases.update,
  next_wordings.start,
  next_wordings.change,
  next_wordings.put_into_use,
  reviewing.queue,
  reviewing.one,
  reviewing.in_use,
  reviewing.approve,
  reviewing.send_back,
  translating.worksheet,
  translating.send,
]

// Nor can any other get a next wording.
claim never uses access.visible_next except [
  checking.sheet,
  next_wordings.one,
  next_wordings.start,
  next_wordings.change,
  next_wordings.drop,
  next_wordings.put_into_use,
  phrases.add,
  phrases.update,
  reviewing.queue,
  reviewing.one,
  reviewing.in_use,
  reviewing.approve,
  reviewing.send_back,
  translating.worksheet,
  translating.send,
]

// Nothing else can learn whether a note quotes one.
claim never uses access.visible_note except [phrasebook.read]

// Nothing else can make someone a checker, and so skip the record of what they may have seen.
claim never uses members.set_role except [people.give_job]

fn main() {
  system.private_file_modes()  // so that this machine's other users can't read what it saves
  host = settings.host("HOST") else "127.0.0.1"
  port = settings.port("PORT") else 8080
  routes.config().validate(host)  // so that a bad setting stops it before it upgrades the data
  var page = built_page.load()
  with saved_state.Store = database.open(state.store_options) {
    // After a deploy, a returning visitor then downloads only what has changed in the scripts.
    earlier_pages.remember(edit page, database.upload_folder().path)
    people.add_first_admin()

    // Up to four cores serve requests. They share what's provided above, and each has its own
    // copy of anything that's created inside this call (stet doc SERVICE.cores).
    cores.each(config.core_count(port), _ => {
      http.serve(
        host,
        port,
        routes.config(),
        routes.identify,
        backend.error_response,
        store: database.upkeep(),
        router => {
          routes.add(edit router)

          router.public_page("GET /*", page)
          router.health("/healthz", () => true)
        },
        order: compression.Gzipped(),
      )
    })
  }
}
