// The accounts of the museum's staff.
import server/http { Anyone, NoLimit, Request, Response }
import server/members
import server/verbs { Verbs }
import /src/state { database }

pub fn add_routes(edit router: http.Router<Text>) {
  router.with(members.slow, group => group.write("POST /login", log_in))
}

// server/members limits the rate of logins itself.
fn log_in(_: Anyone<NoLimit>, request: Request) -> Response {
  members.log_in_by_name(request, database)
}
