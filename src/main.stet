// Explains a change in gross profit by price, cost, volume, mix, launches and drops. Any number of
// copies can share the database. NOTES.md lists the rules that must always hold.

import cores
import keys
import settings
import system
import server/config
import server/db { Db, Tx }
import server/http
import ./access { Login, Role }
import ./accounts
import ./catalog
import ./database
import ./ledger/agreements
import ./ledger/invoices
import ./ledger/rebates
import ./ledger/unit_costs
import ./parameters
import ./refusal
import ./reports
import ./shares
import ./shares/weights

// Only these functions write to the database.
claim never uses Db.write except [
  catalog.load_regions,
  catalog.load_categories,
  catalog.load_products,
  invoices.load_invoice_lines,
  rebates.load_rebates,
  agreements.load_agreements,
  unit_costs.load_unit_costs,
  catalog.delete_region,
  catalog.delete_category,
  catalog.delete_product,
  invoices.delete_invoice,
  rebates.delete_rebate,
  agreements.delete_agreement,
  unit_costs.delete_unit_cost,
  accounts.add_account,
  accounts.delete_account,
  accounts.replace_token,
  db.Database.migrate,
]

// A category's parent can only be set by the load that checks for loops.
claim never uses access.categories_to_load except [catalog.load_categories, catalog.delete_category]

// A manager's request only reads other regions' sales to split a company-wide agreement.
claim never uses access.invoice_lines_to_weigh except [weights.Weights.add]

fn add_routes(edit router: http.Router<Login>) {
  accounts.add_routes(edit router)
  catalog.add_routes(edit router)
  invoices.add_routes(edit router)
  rebates.add_routes(edit router)
  agreements.add_routes(edit router)
  unit_costs.add_routes(edit router)
  reports.add_routes(edit router)
  shares.add_routes(edit router)
  router.health("/healthz", () => true)
}

// HOSTS lists the names that the server answers to, and DATABASE_URL names the database.
fn main() {
  system.private_file_modes()  // so that this machine's other users can't read what it saves
  host = settings.host("HOST") else "127.0.0.1"
  port = settings.port("PORT") else 8080
  admin_token = Keys.get("ADMIN_TOKEN") else fail config.invalid("ADMIN_TOKEN", "it isn't set")
  if not keys.has_min_size(admin_token, 16) {
    fail config.invalid("ADMIN_TOKEN", "it's under 16 bytes, so it could be guessed")
  }

  http_config = http.Config { max_body: 65_536, staff_role: Int(Role.admin) }

  // Check the settings first, since a migration can't be undone.
  http_config.validate(host)

  // Transactions behave as if they ran one at a time, across all copies of the server. So what a
  // handler has checked is still true when it commits.
  var opened = db.open_from_settings(db.all_serializable())
  opened.migrate<database.Migrations>()

  // Up to four cores serve requests. They share what's created above, and the database's
  // connections.
  cores.each(config.core_count(port), _ => {
    with Db = opened {
      http.serve(
        host,
        port,
        http_config,
        request => access.sign_in(request, admin_token),
        refusal.respond,
        add_routes,
        order: parameters.KnownOnly {},
      )
    }
  })
}
