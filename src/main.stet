// A service that turns a pumping station's outage into notices for the stations that it affects.
// NOTES.md lists the rules that must always hold, and README.md says what checks each one.

import cores
import error
import json
import settings
import system
import server/auth
import server/config
import server/http
import server/members
import server/saved_state
import server/slots
import ./accounts
import ./inbox
import ./network_routes
import ./operators
import ./outages
import ./state { database, planner_role }

fn add_routes(edit router: http.Router<Text>) {
  accounts.add_routes(edit router)
  network_routes.add_routes(edit router)
  operators.add_routes(edit router)
  outages.add_routes(edit router)
  inbox.add_routes(edit router)
  router.health("/healthz", () => true)
}

fn sign_in(request: http.SignInRequest) -> auth.SignIn<Text> {
  members.identify_caller(request, database.members())
}

// A message that names a station comes as a sentence to fill in, which `coded_errors` ignores.
fn error_response(request: http.Request, failure: error.Error) -> http.Response {
  (sentence, values) = failure.sentence() else return http.coded_errors(request, failure)
  var message = sentence
  for (name, value) in values { message = message.replace("\{{name}}", value) }

  body = json.object().put("error", failure.client_code()).put("message", message)
  http.json(failure.status, body.finish())
}

// Adds the planner that the environment names, unless that name is taken or was used before. The
// same change removes all earlier planners, so a crash can't leave the service with none.
fn appoint_planner() {
  members.add_admin_from_env_with(
    "PLANNER_NAME",
    "PLANNER_PASSWORD",
    database,
    planner_role,
    (draft, new) => {
      for member in draft.tx.members.list().items {
        if member.role >= planner_role and member.id != new.id {
          members.remove_account(edit draft.tx, member.id, members.allowed_by_app(), database)
        }
      }
    },
  )
}

fn main() {
  system.private_file_modes()  // so that this machine's other users can't read what it saves
  host = settings.host("HOST") else "127.0.0.1"
  port = settings.port("PORT") else 8080
  http_config = http.Config { max_body: 65_536, staff_role: planner_role, logged_params: ["id"] }

  // Each change saves every forecast and warning, which can come to over 200 MB.
  store_options = saved_state.Options { max_change_bytes: 1 << 30 }

  // Check the settings first, since opening the data may upgrade it, and that can't be undone.
  http_config.validate(host)
  with saved_state.Store = database.open(store_options), slots.Slots = slots.SlotTable.new() {
    appoint_planner()
    cores.each(config.core_count(port), _ => {
      http.serve(
        host,
        port,
        http_config,
        sign_in,
        error_response,
        add_routes,
        store: database.upkeep(),
      )
    })
  }
}
