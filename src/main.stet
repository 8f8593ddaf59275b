// A backup vault that finds the newest backups that agree about the messages that their systems
// have exchanged. NOTES.md lists what must always hold, and README.md says what checks it.

import cores
import settings
import system
import server/attachments
import server/config
import server/http
import server/saved_state
import ./access
import ./backup_disk
import ./backups
import ./privacy
import ./promises
import ./pruning
import ./report
import ./restores
import ./state { database, staff_role }
import ./systems

const default_quota = 1 << 40  // bytes for each system

// Every route is for staff, apart from these two. privacy.stet says what an upload can reveal.
claim before http.Router.adds(_, route, _) {
  route.entry is :staff
    or route.text == "POST /systems/:name/backups"
    or route.text == "GET /healthz"
}

fn add_routes(edit router: http.Router<Text>) {
  systems.add_routes(edit router)
  backups.add_routes(edit router)
  report.add_routes(edit router)
  restores.add_routes(edit router)
  pruning.add_routes(edit router)
  router.health("/healthz", () => true)
}

fn main() {
  system.private_file_modes()  // so that this machine's other users can't read the backups
  host = settings.host("HOST") else "127.0.0.1"
  port = settings.port("PORT") else 8080
  staff = config.tokens_from_env("STAFF_TOKENS")
  quota = settings.size("SYSTEM_QUOTA", :decimal, min: 1, max: 1 << 50, unit: 1) else default_quota
  is_data_there = settings.bool("DATA_THERE") else false
  files = attachments.Options { max_bytes_per_owner: quota }
  http_config = http.Config {
    max_body: 65_536,
    staff_role,
    calls_per_tenant: access.max_open_requests,
    logged_params: ["name", "number"],
  }

  // Check the settings first, since opening the data may upgrade it, and that can't be undone.
  http_config.validate(host)
  with saved_state.Store = database.open(saved_state.Options { files }) {
    if is_data_there { backup_disk.check_is_there() }

    cores.each(config.core_count(port), _ => {
      http.serve(
        host,
        port,
        http_config,
        request => access.sign_in(staff, request),
        http.coded_errors,
        add_routes,
        store: database.upkeep(),
      )
    })
  }
}
