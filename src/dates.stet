// Reading the collection as of a date. Dates are in UTC.
import time { Date }

// Reading as of this moment sees all that has been saved, whatever the clock says.
pub const present = Moment.from_seconds(576_460_752_303)

// Returns the last moment of a day.
pub fn end_of(date: Date) -> Moment { date.start_of_day() + 24h - 1us }
