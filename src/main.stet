// Starts the server, which embeds the built page. Its settings are HOST, PORT, HOSTS, DATA,
// STET_BEHIND_PROXY, ADMIN_EMAIL, ADMIN_PASSWORD and those in mail_settings.stet.

import cores
import settings
import system
import server/backend
import server/built_page
import server/compression
import server/config
import server/earlier_pages
import server/http
import server/members
import server/private_rows
import server/saved_state
import ./access
import ./people
import ./routes
import ./state { database }

// Only access.delivery_of can look inside a customer's saved details.
claim never uses private_rows.read_as except [access.delivery_of]

// Notes, fixes and decisions are in the saved jobs, which only these can read. Each claims for
// whom, apart from job_to_dispatch, which takes `Staff`.
claim never uses state.State.saved_jobs except [
  access.jobs_for_office,
  access.job_to_dispatch,
  access.carried_jobs,
  access.find_carried,
  access.own_trips_in,
]

// A job's earlier details and agreed times are in its interventions, which only this can read. It
// claims for whom.
claim never uses state.State.saved_interventions except [access.interventions_on]

// Only people.give_role can change someone's role.
claim never uses members.set_role except [people.give_role]

// Only people.disable can shut someone out. It claims that their invitations go too.
claim never uses members.disable except [people.disable]

// Only people.enable can let someone who was disabled back in.
claim never uses members.enable except [people.enable]

fn main() {
  system.private_file_modes()  // so that this machine's other users can't read what it saves
  host = settings.host("HOST") else "127.0.0.1"
  port = settings.port("PORT") else 8080
  routes.config().validate(host)  // so that a bad setting stops it before it upgrades the data
  var page = built_page.load()
  with saved_state.Store = database.open(state.store_options) {
    // After a deploy, a returning visitor then downloads only what has changed in the scripts.
    earlier_pages.remember(edit page, database.upload_folder().path)
    people.add_first_admin()

    // Up to four cores serve requests. They share what's provided above, and each has its own
    // copy of anything that's created inside this call (stet doc SERVICE.cores).
    cores.each(config.core_count(port), _ => {
      http.serve(
        host,
        port,
        routes.config(),
        routes.identify,
        backend.error_response,
        store: database.upkeep(),
        router => {
          routes.add(edit router)

          router.public_page("GET /*", page)
          router.health("/healthz", () => true)
        },
        order: compression.Gzipped(),
      )
    })
  }
}
