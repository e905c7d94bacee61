// The dates that the collection is read as of, and those on its labels. Dates are in UTC.
import error
import time { Date }

// Reading as of this moment sees all that has been saved, whatever the clock says.
pub const present = Moment.from_seconds(576_460_752_303)

// Returns the last moment of a day.
pub fn end_of(date: Date) -> Moment { date.start_of_day() + 24h - 1us }

// A year, a month or a day, such as "1957-06", and the day that it counts as.
pub data LabelDate { as_sent: Text, first_day: Date }

const earliest_label_year = 1700

pub fn read_label_date(text: Str, today: Date) -> LabelDate {
  whole_date = match text.size {
    4 => "{text}-01-01"
    7 => "{text}-01"
    else => copy text
  }

  first_day = Date.parse(whole_date)
    else fail error.bad_request("determined_on must be a date such as 1957, 1957-06 or 1957-06-14")
  if first_day.year < earliest_label_year or first_day > today {
    fail error.bad_request("determined_on must be from 1700 to today")
  }

  LabelDate { as_sent: text, first_day }
}
