// A service that airs empty houses, guards their pipes against frost, and tells caretakers which
// ones to visit. NOTES.md lists the rules that must always hold.

import cores
import settings
import system
import server/auth
import server/config
import server/http
import server/members
import server/private_rows
import server/saved_state
import ./access { Role }
import ./accounts
import ./budget_proof
import ./frost_proof
import ./health { Health }
import ./house
import ./house_routes
import ./monitor
import ./monitor_routes
import ./privacy_proof
import ./room
import ./state { database }
import ./visit_routes

// A stored house or visit can only be looked into for a member who may see it, for one of its own
// monitors, and by the store's rules.
claim never uses private_rows.read_as except [
  access.read_row,
  access.change_monitored_house,
  state.State.rules,
]

// Nothing but a monitor's report is taken as a reading, or opens a house without a member.
claim never uses house.House.report_room except [monitor_routes.report]
claim never uses house.House.report_outdoors except [monitor_routes.report]
claim never uses access.change_monitored_house except [monitor_routes.report]

// Nor can other code get around those, to make a monitor look heard from or an order look paid for.
claim never uses monitor.Monitor.record except [
  house.House.report_room,
  house.House.report_outdoors,
]

claim never uses room.Room.mark_paid except [house.House.report_room]

// No route makes a chief.
claim before members.set_role(_, _, role, _, _) { role <= Role.registrar.rank }

fn add_routes(edit router: http.Router<Text>) {
  accounts.add_routes(edit router)
  house_routes.add_routes(edit router)
  monitor_routes.add_routes(edit router)
  visit_routes.add_routes(edit router)
  router.health("/healthz", () => Health.is_well(Clock.monotonic()))
}

fn sign_in(request: http.SignInRequest) -> auth.SignIn<Text> {
  members.identify_caller(request, database.members())
}

fn main() {
  system.private_file_modes()  // so that this machine's other users can't read what it saves
  host = settings.host("HOST") else "127.0.0.1"
  port = settings.port("PORT") else 8080
  http_config = http.Config {
    max_body: 65_536,
    staff_role: Role.registrar.rank,  // A handler that takes `Staff` is for registrars.
    logged_params: ["id"],
  }

  // Check the settings first, since opening the data may upgrade it, and that can't be undone.
  http_config.validate(host)
  with saved_state.Store = database.open(), Health = health.Saving() {
    members.add_admin_from_env("REGISTRAR_NAME", "REGISTRAR_PASSWORD", database, access.chief_rank)
    cores.each(config.core_count(port), _ => {
      http.serve(
        host,
        port,
        http_config,
        sign_in,
        http.coded_errors,
        add_routes,
        store: database.upkeep(),
      )
    })
  }
}
