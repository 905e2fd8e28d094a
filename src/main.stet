// An audit service that matches installed software to purchase lines, and turns what's left
// uncovered into an order. Any number of copies can share the database. NOTES.md lists the rules
// that must always hold, and README.md says what checks each.

import cores
import keys
import settings
import system
import server/config
import server/db { Db }
import server/http
import ./access { Bearer, Role }
import ./accounts
import ./assignments
import ./audits
import ./catalog
import ./database
import ./installations
import ./orders
import ./shortfall
import ./true_ups

// These hold for every route, including those that are added later. A request has to admit its
// caller in the right role before it can name these tables in a statement.

// Nothing is written for a caller whose token hasn't been looked up again and locked.
claim before db.Tx.execute(_, _) inside http.run_route { access.hold_token returned _ }
claim before db.Tx.execute_one(_, _) inside http.run_route { access.hold_token returned _ }
claim before db.Tx.execute_all(_, _) inside http.run_route { access.hold_token returned _ }
claim before db.Tx.must_change(_, _) inside http.run_route { access.hold_token returned _ }
claim before db.Tx.insert_all(_, _, _, _) inside http.run_route { access.hold_token returned _ }

// No route sends a write these ways. The first that does has to have a claim like those.
claim before db.Tx.insert(_, _, _) inside http.run_route { false }
claim before db.Tx.execute_and_count(_, _) inside http.run_route { false }

// Only purchasing enters or voids an order, and only an auditor takes or signs an audit.
claim before access.orders_to_edit(_) inside http.run_route { access.Purchaser.admit returned _ }
claim before access.lines_to_edit(_) inside http.run_route { access.Purchaser.admit returned _ }
claim before access.audits_to_edit(_) inside http.run_route { access.Auditor.admit returned _ }

// Only an admin moves an installation.
claim before access.installations_to_move(_) inside http.run_route { access.Mover.admit returned _ }

// Only the office reads what's installed across the company, or an audit of it.
claim before access.all_installations(_) inside http.run_route { is_for_office() }
claim before access.installations_to_count() inside http.run_route { is_for_office() }
claim before access.assignments_to_count() inside http.run_route { is_for_office() }
claim before access.audits() inside http.run_route { is_for_office() }
claim before access.audit_assignments() inside http.run_route { is_for_office() }
claim before access.tallies() inside http.run_route { is_for_office() }
claim before access.closings() inside http.run_route { is_for_office() }
claim before access.outdated() inside http.run_route { is_for_office() }

// The exception is the matching, which returns nothing.
claim never uses access.assignable except [
  assignments.rematch,
  assignments.add_missing,
  assignments.remove,
  assignments.resize,
  assignments.move,
]

// A purchaser's hold on the drafts is only for making them stale.
claim never uses access.drafts_to_mark except [audits.mark_drafts_stale]

// Each of these claims that it matches again after its change. A new one has to do so too.
claim never uses access.orders_to_edit except [orders.enter_order, orders.void_order]
claim never uses access.lines_to_edit except [orders.enter_order]
claim never uses assignments.add_missing except [installations.declare]
claim never uses assignments.remove except [installations.retire]
claim never uses assignments.resize except [installations.resize]
claim never uses assignments.move except [installations.move]
claim never uses access.installations_to_move except [installations.move]

claim never uses access.own_installations except [
  installations.declare,
  installations.resize,
  installations.retire,
]

spec fn is_for_office() -> Bool {
  access.Office.admit returned _
    or access.Purchaser.admit returned _
    or access.Auditor.admit returned _
}

fn add_routes(edit router: http.Router<Bearer>) {
  claim before http.Router.adds(_, route, _) {
    route.entry is :credential | :staff or route.text == "GET /healthz"
  }

  accounts.add_routes(edit router)
  catalog.add_routes(edit router)
  orders.add_routes(edit router)
  installations.add_routes(edit router)
  shortfall.add_routes(edit router)
  audits.add_routes(edit router)
  true_ups.add_routes(edit router)
  router.health("/healthz", () => true)
}

// HOSTS lists the names that the server answers to, and DATABASE_URL names the database.
fn main() {
  system.private_file_modes()  // so that this machine's other users can't read what it saves
  host = settings.host("HOST") else "127.0.0.1"
  port = settings.port("PORT") else 8080
  admin_token = Keys.get("ADMIN_TOKEN") else fail config.invalid("ADMIN_TOKEN", "it isn't set")
  if not keys.has_min_size(admin_token, 16) {
    fail config.invalid("ADMIN_TOKEN", "it's under 16 bytes, so it could be guessed")
  }

  http_config = http.Config { max_body: 2 << 20, staff_role: Int(Role.admin) }

  // Check the settings first, since a migration can't be undone.
  http_config.validate(host)

  // Changes take turns by a lock (access.Turn), and each has to see what the one before committed.
  var opened = db.open_from_settings(db.all_read_committed())
  opened.idle_transaction_timeout = access.longest_match + 3s  // It's idle while we're matching.
  opened.migrate<database.Migrations>()

  // Up to four cores serve requests. They share what's created above, and the database's
  // connections. Each has its own copy of anything that's created inside this call.
  cores.each(config.core_count(port), _ => {
    with Db = opened {
      http.serve(
        host,
        port,
        http_config,
        request => access.sign_in(request, admin_token),
        http.json_errors,
        add_routes,
      )
    }
  })
}
