// Starts the server, which embeds the built page. Its settings are HOST, PORT, HOSTS, DATA,
// STET_BEHIND_PROXY, ADMIN_EMAIL, ADMIN_PASSWORD and those in mail_settings.stet.

import cores
import settings
import system
import server/backend
import server/built_page
import server/compression
import server/config
import server/earlier_pages
import server/http
import server/private_rows
import server/rules
import server/saved_state
import ./account_mail
import ./closing
import ./people
import ./routes
import ./state { database }
import ./statement_mail
import ./trailers
import ./typos

// Only these can look inside a saved list. This doesn't cover a copy that they return.
claim never uses private_rows.read_as except [
  state.open_list,
  state.State.add_ruling,
  state.State.all_lists,
  state.State.carry_over_owners,
  state.State.ledger,
  state.State.ledger_as_written,
  state.State.mailed_stays,
  state.State.remove_rulings,
  state.State.rules,
]

// A ruling is only made by the manager's decision. These are the only ways to save a list, and of
// them only `add_ruling` can give it one. package.stet keeps other screens from calling `decide`.
claim never uses private_rows.Private.new except [
  state.State.add_ruling,
  state.State.put_list,
  state.State.remove_rulings,
]

claim never uses state.State.add_ruling except [typos.decide]
claim never uses state.State.remove_rulings except [typos.undo]

// Only assigning changes the records of whose a night is. package.stet keeps other screens from
// calling these mutations, and the last does nothing once a yard has been opened.
claim never uses state.State.assign except [
  trailers.assign,
  trailers.confirm,
  state.State.carry_over_owners,
]

// A month is only closed by the manager's press. package.stet keeps other screens from calling it.
claim never uses state.State.add_closing except [closing.close]

// Only that press queues a statement's mail, and there's no other mail but that about accounts.
claim never uses statement_mail.queue except [closing.close]

claim never uses Net.connect except [
  account_mail.send_codes,
  account_mail.send_links,
  statement_mail.send,
]

fn main() {
  system.private_file_modes()  // so that this machine's other users can't read what it saves
  host = settings.host("HOST") else "127.0.0.1"
  port = settings.port("PORT") else 8080
  routes.config().validate(host)  // so that a bad setting stops it before it upgrades the data
  var page = built_page.load()
  with saved_state.Store = database.open(state.store_options) {
    // After a deploy, a returning visitor then downloads only what has changed in the scripts.
    earlier_pages.remember(edit page, database.upload_folder().path)
    people.add_first_manager()
    database.change(rules.no_caller(), (db, _) => db.carry_over_owners())

    // Up to four cores serve requests. They share what's provided above, and each has its own
    // copy of anything that's created inside this call (stet doc SERVICE.cores).
    cores.each(config.core_count(port), _ => {
      http.serve(
        host,
        port,
        routes.config(),
        routes.identify,
        backend.error_response,
        store: database.upkeep(),
        router => {
          routes.add(edit router)

          router.public_page("GET /*", page)
          router.health("/healthz", () => true)
        },
        order: compression.Gzipped(),
      )
    })
  }
}
