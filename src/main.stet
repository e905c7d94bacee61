// Serves a museum's specimen images in folders by species. NOTES.md lists the rules that it keeps.
import cores
import settings
import system
import server/attachments
import server/auth
import server/config
import server/http
import server/members
import server/saved_state
import ./past  // It has only proofs, which are checked because it's imported.
import ./roles
import ./state { database }
import ./routes/citations
import ./routes/clock
import ./routes/days
import ./routes/folders
import ./routes/images
import ./routes/names
import ./routes/review
import ./routes/specimens
import ./routes/staff
import ./routes/taxa

// Only staff upload, and one photographer may shoot a whole collection, so the disk is the limit.
const uploads = attachments.Options {
  max_bytes_per_owner: system.no_limit,
  max_files_per_owner: 10_000_000,
}

// A citation has up to seven names of 200 bytes, and a URL may write each byte as three.
const max_path_bytes = 8_192

fn add_routes(edit router: http.Router<Text>) {
  staff.add_routes(edit router)
  taxa.add_routes(edit router)
  names.add_routes(edit router)
  specimens.add_routes(edit router)
  images.add_routes(edit router)
  folders.add_routes(edit router)
  citations.add_routes(edit router)
  review.add_routes(edit router)
  days.add_routes(edit router)
  clock.add_routes(edit router)
  router.health("/healthz", () => true)
}

fn sign_in(request: http.SignInRequest) -> auth.SignIn<Text> {
  members.identify_caller(request, database.members())
}

pub fn main() {
  system.private_file_modes()
  host = settings.host("HOST") else "127.0.0.1"
  port = settings.port("PORT") else 8080
  http_config = http.Config {
    max_body: 65_536,
    max_path_bytes,
    staff_role: roles.admin,
    logged_params: ["id"],
  }

  // Check the settings first, since opening the data may upgrade it, and that can't be undone.
  http_config.validate(host)
  with saved_state.Store = database.open(saved_state.Options { files: uploads }),
      days.Closings = days.Requests() {
    // This can't wait for the background task. If a reader closed some distant day first, new data
    // would look like older data that ends there, and be on hold.
    clock.tick() catch e { Log.line("couldn't save the time: {e}") }

    role = roles.next_owner(database.members().list().items.map(member => member.role))
    members.add_admin_from_env("ADMIN_NAME", "ADMIN_PASSWORD", database, role)
    cores.each(config.core_count(port), _ => {
      http.serve(
        host,
        port,
        http_config,
        sign_in,
        http.coded_errors,
        add_routes,
        store: database.upkeep(),
      )
    })
  }
}
