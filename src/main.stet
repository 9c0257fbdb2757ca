// Serves the dispersal axis and the isopach ellipses of fall deposits, from the pits dug into them.
// Any number of copies can share the database. NOTES.md lists the rules that must always hold.

import cores
import keys
import settings
import system
import server/config
import server/db { Db, Tx }
import server/http
import ./access { Role }
import ./accounts
import ./database
import ./deposits
import ./fit_job { Fit }
import ./fits
import ./pits
import ./query_names
import ./refits { Refits }
import ./reuse { Kept, Store }
import ./survey
import ./trials { Trial }

// Only these write to the database, so a pit can't change except under its deposit's lock.
claim never uses Db.write except [
  survey.update,
  deposits.add_deposit,
  accounts.add_account,
  accounts.replace_token,
]

fn add_routes(edit router: http.Router<Text>) {
  accounts.add_routes(edit router)
  deposits.add_routes(edit router)
  pits.add_routes(edit router)
  fits.add_routes(edit router)
  router.health("/healthz", () => true)
}

// HOSTS lists the names that the server answers to, and DATABASE_URL names the database.
fn main() {
  system.private_file_modes()  // so that this machine's other users can't read what it saves
  host = settings.host("HOST") else "127.0.0.1"
  port = settings.port("PORT") else 8080
  admin_token = Keys.get("ADMIN_TOKEN") else fail config.invalid("ADMIN_TOKEN", "it isn't set")
  if not keys.has_min_size(admin_token, 16) {
    fail config.invalid("ADMIN_TOKEN", "it's under 16 bytes, so it could be guessed")
  }

  http_config = http.Config { max_body: 65_536, staff_role: Int(Role.staff) }

  // Check the settings first, since a migration can't be undone.
  http_config.validate(host)

  // A whole field party may write to one deposit at once. Its lock makes them take turns, where
  // serializable transactions would conflict and run again.
  var opened = db.open_from_settings(db.all_read_committed())
  opened.migrate<database.Migrations>()

  // Up to four cores serve requests. They share what's created above.
  with Kept = Store.new<Fit>(), Kept = Store.new<Refits>(), Kept = Store.new<Trial>() {
    cores.each(config.core_count(port), _ => {
      with Db = opened {
        http.serve(
          host,
          port,
          http_config,
          request => access.sign_in(request, admin_token),
          http.json_errors,
          add_routes,
          order: query_names.Strict {},
        )
      }
    })
  }
}
