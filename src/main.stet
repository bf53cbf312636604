// Starts the server, which embeds the built page. Its settings are HOST, PORT, HOSTS, DATA,
// STET_BEHIND_PROXY, ADMIN_EMAIL, ADMIN_PASSWORD and those in mail_settings.stet.

import cores
import settings
import system
import server/backend
import server/built_page
import server/compression
import server/config
import server/earlier_pages
import server/http
import server/members
import server/private_rows
import server/saved_state
import ./access
import ./custody
import ./drawing
import ./handover
import ./people
import ./privacy
import ./routes
import ./state { database }
import ./time_limit

// Only these functions can look inside a ranking, the sealed seed or a handover's notes. The rules
// send nobody anything.
claim never uses private_rows.read_as except [
  access.own_ranking,
  access.unseal,
  access.notes,
  state.State.rules,
]

// No query reads the sealed seed, or any ranking but its caller's.
claim never uses access.unseal except [
  drawing.make,
  custody.successor,
  custody.lapses_due,
  state.State.rules,
]

// Only these calls read a handover's notes, so the jobs that write mail can't.
claim never uses access.notes except [
  handover.mine,
  handover.write_note,
  handover.mark_sent,
  handover.take_back_mark,
]

// Anything else could use these to ask who has ranked what.
claim never uses custody.successor except [custody.decline]
claim never uses custody.lapses_due except [time_limit.watch_deadlines]
claim never uses drawing.make except [drawing.make_when_due]

// Only this puts it on the list of changes.
claim never uses members.disable except [people.disable]

// Only this gives a keeper their 21 days afresh.
claim never uses members.enable except [people.enable]

fn main() {
  system.private_file_modes()  // so that this machine's other users can't read what it saves
  host = settings.host("HOST") else "127.0.0.1"
  port = settings.port("PORT") else 8080
  routes.config().validate(host)  // so that a bad setting stops it before it upgrades the data
  var page = built_page.load()
  with saved_state.Store = database.open(state.store_options) {
    // After a deploy, a returning visitor then downloads only what has changed in the scripts.
    earlier_pages.remember(edit page, database.upload_folder().path)
    people.add_first_historian()
    time_limit.begin_at_first_start()

    // Up to four cores serve requests. They share what's provided above, and each has its own
    // copy of anything that's created inside this call (stet doc SERVICE.cores).
    cores.each(config.core_count(port), _ => {
      http.serve(
        host,
        port,
        routes.config(),
        routes.identify,
        backend.error_response,
        store: database.upkeep(),
        router => {
          routes.add(edit router)

          router.public_page("GET /*", page)
          router.health("/healthz", () => true)
        },
        order: compression.Gzipped(),
      )
    })
  }
}
