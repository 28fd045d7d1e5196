// Starts the server, which embeds the built page. Its settings are HOST, PORT, HOSTS, DATA,
// STET_BEHIND_PROXY, ADMIN_EMAIL, ADMIN_PASSWORD and those in mail_settings.stet.

import cores
import settings
import system
import server/backend
import server/built_page
import server/compression
import server/config
import server/earlier_pages
import server/http
import server/private_rows
import server/saved_state
import ./access
import ./people
import ./privacy
import ./quotes
import ./referrals
import ./routes
import ./state { database, State }

// Only access.own can look inside a saved quote.
claim never uses private_rows.read_as except [access.own]

// Only these exports, and any that call them, can read the table of quotes. privacy.tests fails if
// quotes.stet has one that privacy.stet doesn't cover.
claim never uses State.quote_rows except [quotes.list, quotes.list_stamp]
claim never uses State.quote_count except [quotes.start]

claim never uses State.quote_row except [
  quotes.list,
  quotes.list_stamp,
  quotes.one,
  quotes.set_answer,
  quotes.set_read,
  quotes.set_customer,
  quotes.delete,
  quotes.copy_to_send,
  quotes.refer,
  quotes.withdraw,
  quotes.history,
  quotes.go_back,
]

// The same goes for a user's own referrals. The ways to other people's take `Staff`.
claim never uses State.own_waiting_count except [quotes.refer]

claim never uses State.own_referral except [
  quotes.list,
  quotes.list_stamp,
  quotes.one,
  quotes.delete,
  quotes.refer,
  quotes.withdraw,
  quotes.sent_copy,
  quotes.history,
  quotes.go_back,
]

claim never uses State.any_referral except [referrals.list, referrals.one, referrals.decide]
claim never uses State.waiting_count except [referrals.waiting_count]
claim never uses State.waiting_ids except [referrals.list]
claim never uses State.decided_ids except [referrals.list]

fn main() {
  system.private_file_modes()  // so that this machine's other users can't read what it saves
  host = settings.host("HOST") else "127.0.0.1"
  port = settings.port("PORT") else 8080
  routes.config().validate(host)  // so that a bad setting stops it before it upgrades the data
  var page = built_page.load()
  with saved_state.Store = database.open(state.store_options) {
    // After a deploy, a returning visitor then downloads only what has changed in the scripts.
    earlier_pages.remember(edit page, database.upload_folder().path)
    people.add_first_admin()

    // Up to four cores serve requests. They share what's provided above, and each has its own
    // copy of anything that's created inside this call (stet doc SERVICE.cores).
    cores.each(config.core_count(port), _ => {
      http.serve(
        host,
        port,
        routes.config(),
        routes.identify,
        backend.error_response,
        store: database.upkeep(),
        router => {
          routes.add(edit router)

          // This leaves out a quote's screen. Drawn before its script came, it would drop answers.
          router.public_page("GET /*", page, drawn_queries: [
            "/_calls/account", "/_calls/notes", "/_calls/quotes/list_stamp",
            "/_calls/quotes/copy_to_send",
          ])
          router.health("/healthz", () => true)
        },
        order: compression.Gzipped(),
      )
    })
  }
}
