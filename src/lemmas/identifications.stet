// Which of a specimen's identifications counts. `State.rules` proves that each change keeps the
// records ranked, and these say what follows from that.
part of identifications

spec fn day_of(identification: Identification, recorded: Moment) -> Int {
  if identification.determined_on is some(date) {
    date.first_day.day_number()
  } else {
    time.date(recorded).day_number()
  }
}

// The day of the identification that was recorded at `since`, if it hadn't been withdrawn by `at`.
pub spec fn Identifications.standing(self, number: Text, since: Moment, at: Moment) -> Int? {
  identification = try @entry(number, since)
  is_withdrawn = any later: Moment {
    since <= later <= at and @entry(number, later) is some(entry) and entry.taxon is none
  }

  if since <= at and not is_withdrawn { day_of(identification, since) } else { none }
}

// Whether it had the latest day of those that stood, and on a tie was recorded last.
pub spec fn Identifications.counts(self, number: Text, since: Moment, at: Moment) -> Bool {
  @standing(number, since, at) is some(day) and every other: Moment {
    if @standing(number, other, at) is some(other_day) {
      other_day < day or (other_day == day and other <= since)
    }
  }
}

pub spec fn Identifications.is_ranked(self) -> Bool { are_ranked(@counted, @outranked) }

// Whether the days in `counted` only go back across a withdrawal, and each of the `outranked` is
// older than the one that counted then.
spec fn are_ranked(
  counted: History<Text, Identification, IdentificationIndexes>,
  outranked: History<Text, Identification>,
) -> Bool {
  opaque
  (every number: Text {
    every earlier: Moment {
      every later: Moment {
        if earlier < later
            and counted.row((number, earlier)) is some(one)
            and counted.row((number, later)) is some(other)
            and day_of(other, later) < day_of(one, earlier) {
          any between: Moment {
            earlier <= between <= later
              and counted.row((number, between)) is some(entry)
              and entry.taxon is none
          }
        }
      }
    }
  })
    and every number: Text {
      every at: Moment {
        if outranked.row((number, at)) is some(older) {
          older.taxon is not none
            and history.last_recorded(counted, number, at) is some(since)
            and since < at
            and counted.row((number, since)) is some(newer)
            and newer.taxon is not none
            and day_of(older, at) < day_of(newer, since)
        }
      }
    }
}

spec fn Identifications.is_before(self, at: Moment) -> Bool {
  every key: (Text, Moment) {
    key.1 < at or (@counted.row(key) is none and @outranked.row(key) is none)
  }
}

proof fn stays_ranked(before: Identifications, after: Identifications, number: Text, at: Moment) {
  require after.counted.differs_only_at(before.counted, (number, at))
  require after.outranked.differs_only_at(before.outranked, (number, at))
  claim if before.is_ranked()
      and before.is_before(at)
      and is_in_right_table(before, after, number, at) {
    after.is_ranked()
  }

  if before.is_ranked() and before.is_before(at) and is_in_right_table(before, after, number, at) {
    prove every other: Text {
      every then: Moment {
        if then < at {
          history.last_recorded(after.counted, other, then)
            == history.last_recorded(before.counted, other, then)
        }
      }
    }

    if history.last_recorded(before.counted, number, at) is some(since)
        and before.counted.row((number, since)) is some(last) {
      prove every earlier: Moment {
        if before.counted.row((number, earlier)) is some(one)
            and day_of(last, since) < day_of(one, earlier) {
          any between: Moment {
            earlier <= between <= since
              and after.counted.row((number, between)) is some(entry)
              and entry.taxon is none
          }
        }
      }
    }
  }
}

// Whether the entry at `at` is in just one table, and is outranked exactly if it's older.
spec fn is_in_right_table(
  before: Identifications,
  after: Identifications,
  number: Text,
  at: Moment,
) -> Bool {
  new = after.entry(number, at) else return false
  is_older = new.taxon is not none
    and history.last_recorded(before.counted, number, at) is some(since)
    and before.counted.row((number, since)) is some(last)
    and last.taxon is not none
    and day_of(new, at) < day_of(last, since)
  (after.outranked.row((number, at)) is not none) == is_older
    and (after.counted.row((number, at)) is none) == is_older
}

// So new data starts out ranked, and so does any that an earlier release saved.
pub proof fn undated_are_ranked(records: Identifications) {
  require every key: (Text, Moment) {
    records.outranked.row(key) is none and records.counted.row(key)?.determined_on is none
  }

  claim records.is_ranked()
}

// The one that's current is the one that should count, and it gives the specimen its taxon.
pub proof fn latest_counts(records: Identifications, number: Text, since: Moment, at: Moment) {
  require records.is_ranked()
  claim if records.current(number, at) returns current {
    records.counts(number, since, at) == (current is some((recorded, _)) and recorded == since)
  }

  claim if records.counts(number, since, at) {
    records.held_taxon(number, at) == records.entry(number, since)?.taxon
  }

  // It's unidentified exactly if none stands.
  claim if records.standing(number, since, at) is not none {
    records.held_taxon(number, at) is not none
  }

  claim if records.held_taxon(number, at) is not none {
    any other: Moment { records.counts(number, other, at) }
  }
}

// With no withdrawal, the newest label counts, wherever it was in the order of typing.
pub proof fn newest_counts(records: Identifications, number: Text, since: Moment, at: Moment) {
  require records.is_ranked(), since <= at
  claim if records.entry(number, since) is some(newest) and every other: Moment {
    if other <= at and records.entry(number, other) is some(entry) {
      entry.taxon is not none and (other == since or day_of(entry, other) < day_of(newest, since))
    }
  } {
    records.held_taxon(number, at) == newest.taxon
  }
}

// With no dates, the last that was recorded counts, even if the clock has been set back.
pub proof fn last_undated_counts(
  records: Identifications,
  number: Text,
  since: Moment,
  at: Moment,
) {
  require records.is_ranked(), since <= at
  require every other: Moment {
    if other <= at and records.entry(number, other) is some(entry) {
      other <= since and entry.determined_on is none
    }
  }

  claim if records.entry(number, since) is some(last) {
    records.held_taxon(number, at) == last.taxon
  }
}
