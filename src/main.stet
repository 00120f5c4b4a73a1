// A school's attendance service. README.md lists the routes, and NOTES.md the rules that must
// always hold.

import cores
import settings
import system
import zone
import server/config
import server/http
import server/saved_state
import ./access
import ./alerts
import ./attendance
import ./calendar
import ./classes
import ./excuses
import ./follow_ups
import ./marks
import ./people
import ./policies
import ./schedules
import ./state { database, office_role }
import ./students
import ./upgrade

fn add_routes(edit router: http.Router<Text>) {
  people.add_routes(edit router)
  students.add_routes(edit router)
  classes.add_routes(edit router)
  policies.add_routes(edit router)
  calendar.add_routes(edit router)
  schedules.add_routes(edit router)
  marks.add_routes(edit router)
  attendance.add_routes(edit router)
  excuses.add_routes(edit router)
  alerts.add_routes(edit router)
  follow_ups.add_routes(edit router)
  router.health("/healthz", () => true)
}

pub fn main() {
  system.private_file_modes()  // so that this machine's other users can't read what it saves
  host = settings.host("HOST") else "127.0.0.1"
  port = settings.port("PORT") else 8080
  office_tokens = config.tokens_from_env("OFFICE_TOKENS")
  school_zone = zone.local(system.time_zone())
  http_config = http.Config { max_body: 65_536, staff_role: office_role, logged_params: ["id"] }

  // Check the settings first, since opening the data may upgrade it, and that can't be undone.
  http_config.validate(host)
  with saved_state.Store = database.open(), settings.Given = settings.give(school_zone) {
    upgrade.run()
    cores.each(config.core_count(port), _ => {
      http.serve(
        host,
        port,
        http_config,
        request => access.sign_in(office_tokens, request),
        http.coded_errors,
        add_routes,
        store: database.upkeep(),
      )
    })
  }
}
