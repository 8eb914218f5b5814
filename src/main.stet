// Starts the server, which embeds the built page. Its settings are HOST, PORT, HOSTS, DATA,
// STET_BEHIND_PROXY, ADMIN_EMAIL, ADMIN_PASSWORD and those in mail_settings.stet.

import cores
import settings
import system
import server/backend
import server/built_page
import server/compression
import server/config
import server/earlier_pages
import server/http
import server/members
import server/private_rows
import server/saved_state
import ../share/forecast
import ./access
import ./board
import ./errands
import ./history
import ./line
import ./overview
import ./pace
import ./people
import ./privacy
import ./routes
import ./standing
import ./state { database }

// Only these two can look inside a saved request.
claim never uses private_rows.read_as except [access.request, access.request_by_code]
claim never uses private_rows.Private.read_for_index

// Only these queries ask them to. The first two take `Staff`, and privacy.stet covers the others.
claim never uses access.request except [overview.current, history.of_day, standing.mine]
claim never uses access.request_by_code except [standing.by_code]

// And no other file's route or job calls them, to save, mail or pass on what they return.
claim never uses overview.current except [overview.add_routes]
claim never uses history.of_day except [history.add_routes]
claim never uses standing.mine except [standing.add_routes]
claim never uses standing.by_code except [standing.add_routes]

// Their own files are only served by way of this function, whose claims let them change nothing.
claim never uses access.request except [routes.add_reason_readers]
claim never uses access.request_by_code except [routes.add_reason_readers]

// Nothing starts or ends an errand but these mutations, whose claims say what they save.
claim never uses line.Line.step_out except [errands.step_out, errands.step_out_by_code]
claim never uses line.Line.come_back except [errands.come_back, errands.come_back_by_code]

// Only these queries make an estimate, so none can move anyone or decide who is called.
claim never uses pace.time_per_call except [
  board.time_per_call,
  overview.current,
  standing.mine,
  standing.by_code,
]

claim never uses board.time_per_call except [board.add_routes]
claim never uses forecast.wait_behind except [overview.current]

// Nothing disables an account but this mutation, whose claim says when it may.
claim never uses members.disable except [people.set_disabled]

// Nothing gives an account a role but these two, whose claims leave out stands.
claim never uses members.set_role except [people.set_role, people.Invitation.save]

fn main() {
  system.private_file_modes()  // so that this machine's other users can't read what it saves
  host = settings.host("HOST") else "127.0.0.1"
  port = settings.port("PORT") else 8080
  routes.config().validate(host)  // so that a bad setting stops it before it upgrades the data
  var page = built_page.load()
  with saved_state.Store = database.open(state.store_options) {
    // After a deploy, a returning visitor then downloads only what has changed in the scripts.
    earlier_pages.remember(edit page, database.upload_folder().path)
    people.add_first_admin()

    // Up to four cores serve requests. They share what's provided above, and each has its own
    // copy of anything that's created inside this call (stet doc SERVICE.cores).
    cores.each(config.core_count(port), _ => {
      http.serve(
        host,
        port,
        routes.config(),
        routes.identify,
        backend.error_response,
        store: database.upkeep(),
        router => {
          routes.add(edit router)

          router.public_page("GET /*", page)
          router.health("/healthz", () => true)
        },
        order: compression.Gzipped(),
      )
    })
  }
}
