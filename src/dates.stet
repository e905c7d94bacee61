// Reading the collection as of a date. Dates are in UTC.
import error
import time { Date }
import server/http

// Reading as of this moment sees all that has been saved, whatever the clock says.
pub const present = Moment.from_seconds(576_460_752_303)

// Returns the last moment of a day.
pub fn end_of(date: Date) -> Moment { date.start_of_day() + 24h - 1us }

pub data AsOf is http.Query { as_of: Date? }

// Returns the moment to read at. A date that hasn't begun is refused, since it's likely a slip.
pub fn AsOf.moment(self, now: Moment) -> Moment {
  date = @as_of else return present
  if date.is_after(time.date(now)) {
    fail error.bad_request("as_of is in the future", code: "future_date")
  }

  end_of(date)
}
