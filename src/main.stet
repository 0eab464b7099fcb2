// A service for the logs of drill holes, on Postgres. Any number of copies can share the database.
// NOTES.md lists the rules that must always hold, and README.md says what is proved or tested.

import cores
import keys
import settings
import system
import server/config
import server/db { Db, Tx }
import server/http
import ./access { Bearer, Role }
import ./accounts
import ./additions
import ./batches
import ./changes
import ./database
import ./holes
import ./inputs
import ./logs
import ./photos
import ./recording
import ./report
import ./results
import ./samples
import ./stored_batches
import ./withdrawals

// Whatever routes are added, only an approval writes to a log, and that takes a senior geologist.
claim never uses access.writable_intervals except [logs.save]
claim never uses logs.save except [changes.approve]

// Only a withdrawal takes a value out of the report, and that takes a senior geologist too.
claim never uses access.writable_withdrawn_results except [results.withdraw]

claim never uses results.withdraw except [
  withdrawals.withdraw_result,
  withdrawals.withdraw_batch,
  results.withdraw_replaced,
]

claim never uses results.withdraw_replaced except [stored_batches.save]

// A removed sample is only ever read by its id, to show it or its withdrawn results.
claim never uses access.samples_even_if_removed except [
  samples.show_sample,
  withdrawals.list_withdrawn,
]

// A value is only saved as part of an Addition that began from what's stored for that sample.
claim never uses additions.Addition.new except [results.begin_additions]

// Each of these has a claim about who may bring back a withdrawn value. Another would need one too.
claim never uses results.begin_additions except [recording.record_result, batches.import_batch]

fn add_routes(edit router: http.Router<Bearer>) {
  accounts.add_routes(edit router)
  holes.add_routes(edit router)
  changes.add_routes(edit router)
  samples.add_routes(edit router)
  recording.add_routes(edit router)
  batches.add_routes(edit router)
  withdrawals.add_routes(edit router)
  photos.add_routes(edit router)
  report.add_routes(edit router)
  router.health("/healthz", () => true)
}

// HOSTS lists the names that the server answers to, and DATABASE_URL names the database.
fn main() {
  system.private_file_modes()  // so that this machine's other users can't read what it saves
  host = settings.host("HOST") else "127.0.0.1"
  port = settings.port("PORT") else 8080
  admin_token = Keys.get("ADMIN_TOKEN") else fail config.invalid("ADMIN_TOKEN", "it isn't set")
  if not keys.has_min_size(admin_token, 16) {
    fail config.invalid("ADMIN_TOKEN", "it's under 16 bytes, so it could be guessed")
  }

  // Raise `max_body` only for a route that takes a body. The library leaves such a route to read
  // its own, so src/inputs couldn't refuse one for it. bodies.tests tries every route.
  http_config = http.Config { max_body: 65_536, staff_role: Int(Role.admin) }

  // Check the settings first, since a migration can't be undone.
  http_config.validate(host)

  // Transactions behave as if they ran one at a time, across all copies of the server. So what a
  // handler has checked is still true when it commits.
  var opened = db.open_from_settings(db.all_serializable())

  // One that keeps conflicting gets to run alone, unless it takes longer than this. Approving a
  // correction of the largest hole takes about 5 s, and conflicts with writes to any hole.
  opened.max_write_pause = 15s
  opened.migrate<database.Migrations>()

  // Up to four cores serve requests. They share what's created above, and the database's
  // connections. Each has its own copy of anything that's created inside this call
  // (`stet doc SERVICE.cores`).
  cores.each(config.core_count(port), _ => {
    with Db = opened {
      http.serve(
        host,
        port,
        http_config,
        request => access.sign_in(request, admin_token),
        http.json_errors,
        add_routes,
        order: inputs.RefuseUnknown {},
      )
    }
  })
}
