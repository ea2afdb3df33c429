// Settles a housing cooperative's move-outs. NOTES.md lists what must never happen, and
// `State.rules` in rules.stet holds every route to it.

import cores
import settings
import system
import server/auth
import server/config
import server/http
import server/members
import server/saved_state
import ./access
import ./accounts
import ./adoptions
import ./alterations
import ./apartments
import ./charges
import ./closing
import ./disputes
import ./fixtures
import ./handovers
import ./inspection
import ./move_outs
import ./notices
import ./people
import ./privacy
import ./repairs
import ./settlements
import ./state { database, office_rank }
import ./tenancies

// Charges only go into a reply through a read that privacy.stet covers, or through a write that
// tests the caller again when it's repeated.
claim before charges.to_json(_, _, _, _) inside charges.list_for, access.write_showing_charges {
  true
}

claim before settlements.lines_json(_, _) inside settlements.settlement_for,
    access.write_showing_charges {
  true
}

fn add_routes(edit router: http.Router<Text>) {
  accounts.add_routes(edit router)
  people.add_routes(edit router)
  apartments.add_routes(edit router)
  fixtures.add_routes(edit router)
  tenancies.add_routes(edit router)
  notices.add_routes(edit router)
  alterations.add_routes(edit router)
  move_outs.add_routes(edit router)
  inspection.add_routes(edit router)
  closing.add_routes(edit router)
  charges.add_routes(edit router)
  disputes.add_routes(edit router)
  adoptions.add_routes(edit router)
  handovers.add_routes(edit router)
  settlements.add_routes(edit router)
  repairs.add_routes(edit router)
  router.health("/healthz", () => true)
}

fn sign_in(request: http.SignInRequest) -> auth.SignIn<Text> {
  members.identify_caller(request, database.members())
}

pub fn main() {
  system.private_file_modes()  // so that this machine's other users can't read what it saves
  host = settings.host("HOST") else "127.0.0.1"
  port = settings.port("PORT") else 8080
  http_config = http.Config { max_body: 65_536 }

  // Check the settings first, since opening the data may upgrade it, and that can't be undone.
  http_config.validate(host)
  with saved_state.Store = database.open() {
    members.add_admin_from_env("OFFICE_NAME", "OFFICE_PASSWORD", database, role: office_rank)
    cores.each(config.core_count(port), _ => {
      http.serve(
        host,
        port,
        http_config,
        sign_in,
        http.coded_errors,
        add_routes,
        store: database.upkeep(),
      )
    })
  }
}
