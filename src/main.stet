// Starts the server, which embeds the built page. Its settings are HOST, PORT, HOSTS, DATA,
// STET_BEHIND_PROXY, ADMIN_EMAIL, ADMIN_PASSWORD and those in mail_settings.stet.

import cores
import settings
import system
import server/built_page
import server/compression
import server/config
import server/earlier_pages
import server/http
import server/private_rows
import server/saved_state
import ./access
import ./closing
import ./copying
import ./groups
import ./notes
import ./people
import ./privacy  // so that a release proves it
import ./profile
import ./routes
import ./rules
import ./secrets
import ./state { database }
import ./wants

// No other export or job can read these tables, even to count their rows. Before you add one here,
// prove in privacy.stet that it keeps their secrets.
claim never uses secrets.Secrets.stored_want_lists except [
  wants.mine,
  wants.set,
  wants.set_group,
  copying.sources,
  copying.copy_ticks,
  groups.add,
  groups.put_in,
  closing.close,
  state.State.rules,
  state.State.invariants,
]

claim never uses secrets.Secrets.stored_groups except [
  groups.mine,
  groups.add,
  groups.rename,
  groups.delete,
  groups.put_in,
  groups.accept,
  groups.take_out,
  wants.mine,
  wants.set,
  wants.set_group,
  copying.sources,
  copying.copy_ticks,
  closing.close,
  state.State.rules,
  state.State.invariants,
]

claim never uses secrets.Secrets.stored_addresses except [
  profile.mine,
  profile.update,
  notes.mine,
  state.State.rules,
]

// Only these functions can look inside a private row.
claim never uses private_rows.read_as except [
  access.own,
  access.destination,
  closing.ticked_games,
  closing.ticked_groups,
  closing.grouped_games,
  closing.games_in_group,
  rules.groups_in,
  rules.is_wanted,
  rules.ticks_are_on_listed_games,
]

fn main() { serve(routes.closing_limits) }

fn serve(closing_limits: http.Options) {
  system.private_file_modes()  // so that this machine's other users can't read what it saves
  host = settings.host("HOST") else "127.0.0.1"
  port = settings.port("PORT") else 8080
  routes.config().validate(host)  // so that a bad setting stops it before it upgrades the data
  var page = built_page.load()
  with saved_state.Store = database.open(state.store_options) {
    // After a deploy, a returning visitor then downloads only what has changed in the scripts.
    earlier_pages.remember(edit page, database.upload_folder().path)
    people.add_first_admin()

    // Up to four cores serve requests. They share what's provided above, and each has its own
    // copy of anything that's created inside this call (stet doc SERVICE.cores).
    cores.each(config.core_count(port), _ => {
      http.serve(
        host,
        port,
        routes.config(),
        routes.identify,
        routes.error_response,
        store: database.upkeep(),
        router => {
          routes.add(edit router, closing_limits)

          router.public_page("GET /*", page)
          router.health("/healthz", () => true)
        },
        order: compression.Gzipped(),
      )
    })
  }
}
