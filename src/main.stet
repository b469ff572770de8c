// Starts the server, which embeds the built page. Its settings are HOST, PORT, HOSTS, DATA,
// STET_BEHIND_PROXY, ADMIN_EMAIL, ADMIN_PASSWORD and those in mail_settings.stet.

import cores
import settings
import system
import server/backend
import server/built_page
import server/compression
import server/config
import server/earlier_pages
import server/http
import server/members
import server/password_reset
import server/private_rows
import server/saved_state
import ./access
import ./desk
import ./people
import ./privacy  // so that it's proved
import ./registrations
import ./routes
import ./state { database }
import ./voting

// Only these can look inside a saved registration or ballot.
claim never uses private_rows.read_as except [
  access.read_registration,
  access.own_vote,
  access.final_tally,
  state.State.rules,
]

// A tally is a score, so no query may ask for one.
claim never uses access.final_tally except [voting.vote]

// `==` can test a guess at a private row or a score, and a ballot has only two possible values. So
// only the mutations that save them can make one.
claim never uses private_rows.Private.new except [
  registrations.register,
  registrations.update,
  desk.send_back,
  voting.vote,
]

claim never uses state.Verdict.new except [voting.vote]

// Any query can search an index.
claim never uses private_rows.Private.read_for_index

// Any other invitation would have no sender on record, and would outlast the instructor who sent
// it.
claim never uses password_reset.invite except [people.Invitation.save]

// So its claim covers every role that's given.
claim never uses members.set_role except [people.appoint]

// Any other caller could let someone in under a name that no instructor has seen.
claim never uses people.appoint except [people.let_in, people.set_role, people.Invitation.save]

fn main() {
  system.private_file_modes()  // so that this machine's other users can't read what it saves
  host = settings.host("HOST") else "127.0.0.1"
  port = settings.port("PORT") else 8080
  routes.config().validate(host)  // so that a bad setting stops it before it upgrades the data
  var page = built_page.load()
  with saved_state.Store = database.open(state.store_options) {
    // After a deploy, a returning visitor then downloads only what has changed in the scripts.
    earlier_pages.remember(edit page, database.upload_folder().path)
    people.add_first_instructor()

    // Up to four cores serve requests. They share what's provided above, and each has its own
    // copy of anything that's created inside this call (stet doc SERVICE.cores).
    cores.each(config.core_count(port), _ => {
      http.serve(
        host,
        port,
        routes.config(),
        routes.identify,
        backend.error_response,
        store: database.upkeep(),
        router => {
          routes.add(edit router)

          router.public_page("GET /*", page)
          router.health("/healthz", () => true)
        },
        order: compression.Gzipped(),
      )
    })
  }
}
