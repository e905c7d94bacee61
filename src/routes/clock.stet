// The two ways in which the server comes to trust its clock: by running while it's off hold, and on
// an admin's word. `State.is_on_hold` says what follows if it does neither.
import error
import json { Json }
import tasks
import time { Date }
import server/http { Request, Response }
import server/rules
import server/verbs { Verbs }
import /src/roles { Admin }
import /src/state { database }

pub fn add_routes(edit router: http.Router<Text>) {
  router.write("POST /clock", confirm)
  router.background(keep_time)
}

data Confirmation is Json { today: Date }

fn confirm(admin: Admin, request: Request, confirmation: Confirmation) -> Response {
  database.write(request, admin, (state, tx) => {
    if confirmation.today != time.date(tx.now) {
      fail error.conflict("that isn't the clock's date in UTC", code: "wrong_date")
    }

    state.confirm(tx.now)
    http.json_of(200, confirmation)
  })
}

// Saves the time as trusted, unless the clock is on hold.
pub fn tick() {
  database.change(rules.no_caller(), (state, tx) => {
    tx.allow_when_full()
    if not state.is_on_hold(tx.now) { state.trust(tx.now) }
  })
}

// If a tick fails, the server starts this again within a minute.
fn keep_time() {
  tick()
  while tasks.sleep(1h) is :woke { tick() }
}
