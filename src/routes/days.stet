// Reads `as_of`, and closes a day that has ended before anyone is shown it. Otherwise a clock that
// was set back, or a change that was still being saved at midnight, could add to that day later.
//
// A route that reads can't save, so it asks a background task. That closes only the days that are
// asked for, so a clock that runs ahead for a while leaves no mark by itself.
import error
import tasks
import time { Date }
import server/http
import server/rules
import server/saved_state
import /src/dates
import /src/state { database, State }

pub data AsOf { as_of: Date? }
pub AsOf is http.Query { null_is_none = false }

// Returns the moment to read at. A date that hasn't begun is refused, since it's likely a slip.
pub fn AsOf.moment(self, now: Moment) -> Moment {
  // A day that has ended is read at its last moment, and only once it has been saved as closed.
  claim if succeeds and @as_of is some(day) {
    result.micros() == day.start_of_day().micros() + 86_400_000_000 - 1
      and (result >= now
        or any saved_state.Database<State>.state(_) returned saved { result <= saved.latest })
  }

  date = @as_of else return dates.present
  end = dates.end_of(date)
  if date.start_of_day() > max(now, database.state().latest) {
    fail error.bad_request("as_of is in the future", code: "future_date")
  }

  if end < now and not is_closed(end) {
    database.state().check_clock(now)
    Closings.ask(end)
    asked.wake_all()
    _ = answered.wait_until(10s, () => is_closed(end))
    if not is_closed(end) {
      fail error.new(503, "a day couldn't be closed", code: "day_not_closed")
    }
  }

  end
}

fn is_closed(end: Moment) -> Bool { end <= database.state().latest }

const asked = tasks.Notify.new()
const answered = tasks.Notify.new()

// `waiting` is the end of the last day that readers want closed.
pub port type Requests { waiting: Moment? = none }
pub locked port Closings = Requests

pub fn Requests.new() -> Requests { Requests {} }

internal fn Requests.ask(edit self, end: Moment) { @waiting = max(end, @waiting else end) }

internal fn Requests.next(edit self) -> Moment? { @waiting.take() }

pub fn add_routes(edit router: http.Router<Text>) { router.background(close_days) }

fn close_days() {
  while asked.wait_for_item(() => Closings.next()) is :ok(end) {
    close(end) catch e { Log.line("couldn't close a day: {e}") }
    answered.wake_all()
  }
}

fn close(end: Moment) {
  database.change(rules.no_caller(), (state, tx) => {
    tx.allow_when_full()
    state.check_clock(tx.now)
    state.close_through(min(end, tx.now))
  })
}
