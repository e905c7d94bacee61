// Tables that remember their past. A row's key is its subject and the moment when it was recorded,
// and it holds until that subject's next row. Rows are only ever added, so reading such a table as
// of a moment that has passed always gives the same answer.
import server/store

pub type History<K: store.SavedKey, V: Copy + Owned, By: store.Indexes<(
  K,
  Moment,
), V> = store.NoIndexes> = store.Table<(K, Moment), V, store.InMemory, By>

// The moment of `subject`'s last row up to `at`.
pub spec fn last_recorded<K: store.SavedKey, V: Copy + Owned, By: store.Indexes<(K, Moment), V>>(
  rows: History<K, V, By>,
  subject: K,
  at: Moment,
) -> Moment? {
  opaque

  decreases at.micros() + (1 << 59)
  claim if result is some(since) { since <= at and rows.row((subject, since)) is not none }
  claim every other: Moment {
    if other <= at and rows.row((subject, other)) is not none {
      result is some(since) and other <= since
    }
  }

  if rows.row((subject, at)) is not none { return at }
  if at - 1us < at { last_recorded(rows, subject, at - 1us) } else { none }
}

// What held for `subject` at a moment. Every claim about the records is in terms of this.
pub spec fn held<K: store.SavedKey, V: Copy + Owned, By: store.Indexes<(K, Moment), V>>(
  rows: History<K, V, By>,
  subject: K,
  at: Moment,
) -> V? {
  opaque
  rows.row((subject, try last_recorded(rows, subject, at)))
}

// Returns when the row that held for `subject` at a moment was recorded.
pub fn recorded_at<K: store.SavedKey, V: Copy + Owned, By: store.Indexes<(K, Moment), V>>(
  rows: History<K, V, By>,
  subject: K,
  at: Moment,
) -> Moment? {
  claim result == last_recorded(rows, subject, at)
  claim if result is some(since) { readable_row(rows, (subject, since)) is not none }

  for row in rows.all().under(subject).through((subject, at)).reversed() {
    prove row.key().0 == subject and row.key().1 <= at
    prove rows.row((subject, row.key().1)) is not none
    prove last_recorded(rows, subject, at) == row.key().1
    return row.key().1
  }

  none
}

// An index finds rows of every age. Given their keys, this returns the subjects of those that held
// at a moment.
pub fn subjects_at<K: store.SavedKey + Equal, V: Copy + Owned, By: store.Indexes<(K, Moment), V>>(
  rows: History<K, V, By>,
  keys: [(K, Moment)],
  at: Moment,
) -> List<K> {
  claim every subject: K {
    result.has(subject)
      == (last_recorded(rows, subject, at) is some(since) and keys.has((subject, since)))
  }

  keys.filter_map(((subject, since)) => {
    if recorded_at(rows, subject, at) == since { some(subject) } else { none }
  })
}

// The row with this key, if the store reads that key back as it was written. This is the one
// assumption in the claims about images' lists. It's true of every key, but the store's claims say
// so only of one that a walk has given, which isn't enough to show that a search of an index misses
// no row. Walking every row instead would slow a read with each correction, so it's only tested.
pub spec fn readable_row<K: store.SavedKey, V: Copy + Owned, By: store.Indexes<(K, Moment), V>>(
  rows: History<K, V, By>,
  key: (K, Moment),
) -> V? {
  if reads_back(key) { rows.row(key) } else { none }
}

pub spec fn reads_back<K: store.SavedKey>(key: (K, Moment)) -> Bool {
  as_bound<K, store.ByIndex<(K, Moment)>>(key) == key
}

spec fn as_bound<K: store.SavedKey, O: store.Order<(K, Moment), Bool, store.InMemory>>(
  key: (K, Moment),
) -> O.Key? {
  O.as_bound(key)
}

pub proof fn every_key_reads_back(key: (Text, Moment)) { tested claim reads_back(key) }

// Whether the row under `id` has this key in an index.
pub spec fn is_indexed<V: Copy + Owned, By: store.Indexes<(Text, Moment), V>>(
  rows: History<Text, V, By>,
  by: pure fn(By) -> store.Index<Text>,
  key: Text,
  id: (Text, Moment),
) -> Bool {
  readable_row(rows, id) is not none and rows.rows_with(by, key).get(id) is not none
}

// Like `recorded_at`, for just the rows that have this key in an index.
pub fn recorded_with<V: Copy + Owned, By: store.Indexes<(Text, Moment), V>>(
  rows: History<Text, V, By>,
  by: pure fn(By) -> store.Index<Text>,
  key: Str,
  subject: Text,
  at: Moment,
) -> Moment? {
  claim if result is some(since) { since <= at and is_indexed(rows, by, key, (subject, since)) }

  claim every other: Moment {
    if other <= at and is_indexed(rows, by, key, (subject, other)) {
      result is some(since) and other <= since
    }
  }

  for row in rows.all_with_key(by, key).under(subject).through((subject, at)).reversed() {
    prove row.key().0 == subject and row.key().1 <= at
    return row.key().1
  }

  none
}

// Nothing is past an `end` that's none.
pub spec fn is_before(subject: Text, end: Text?) -> Bool {
  if end is some(limit) { subject < limit } else { true }
}

// Returns the last subject that has ever had this key in an index, of those before `end`, or of all
// if that's none. It takes no longer for a subject that has had the key in many rows.
pub fn last_subject_with<V: Copy + Owned, By: store.Indexes<(Text, Moment), V>>(
  rows: History<Text, V, By>,
  by: pure fn(By) -> store.Index<Text>,
  key: Str,
  end: Text?,
) -> Text? {
  claim if result is some(last) { is_before(last, end) }
  claim every other: (Text, Moment) {
    if is_before(other.0, end) and is_indexed(rows, by, key, other) {
      result is some(last) and other.0 <= last
    }
  }

  for row in rows.all_with_key(by, key).before(end).reversed() { return row.key().0 }
  none
}

// Returns what held for `subject` at a moment, or none if nothing had been recorded yet.
pub fn value_at<K: store.SavedKey, V: Copy + Owned, By: store.Indexes<(K, Moment), V>>(
  rows: History<K, V, By>,
  subject: K,
  at: Moment,
) -> V? {
  claim identical(result, held(rows, subject, at))

  for row in rows.all().under(subject).through((subject, at)).reversed() {
    prove row.key().0 == subject and row.key().1 <= at
    prove rows.row((subject, row.key().1)) is not none
    prove last_recorded(rows, subject, at) == row.key().1
    return row.value()
  }

  prove last_recorded(rows, subject, at) is none
  none
}

// Returns when `subject`'s first row was recorded.
pub fn first_recorded<K: store.SavedKey, V: Copy + Owned, By: store.Indexes<(K, Moment), V>>(
  rows: History<K, V, By>,
  subject: K,
) -> Moment? {
  for row in rows.all().under(subject) { return row.key().1 }
  none
}

// Returns every row that `subject` had by a moment, oldest first.
pub fn rows_through<K: store.SavedKey, V: Copy + Owned, By: store.Indexes<(K, Moment), V>>(
  rows: History<K, V, By>,
  subject: K,
  at: Moment,
) -> List<(Moment, V)> {
  rows.all().under(subject).through((subject, at)).map(row => (row.key().1, row.value()))
}

pub data Span { after: Moment, through: Moment }

// Returns the span whose first moment is `since`.
pub fn span_from(since: Moment, through: Moment) -> Span { Span { after: since - 1us, through } }

pub fn Span.has(self, at: Moment) -> Bool { @after < at <= @through }

pub fn Span.is_empty(self) -> Bool { @through <= @after }

// Returns the moments that are in both spans.
pub fn Span.overlap(self, other: Span) -> Span {
  Span { after: max(@after, other.after), through: min(@through, other.through) }
}

// A span that's cut into stretches, in any order, each with what held throughout it.
pub type Timeline<T> = List<(Span, T)>

pub spec fn covers<T: Exact>(stretches: [(Span, T)], at: Moment) -> Bool {
  any (stretch, _) in stretches { stretch.has(at) }
}

pub spec fn is_during(spans: [Span], at: Moment) -> Bool {
  any span in spans { span.has(at) }
}

// Returns what held for `subject` at the end of `span`, and how much of the span it had held for.
pub fn last_stretch<K: store.SavedKey, V: Copy + Owned, By: store.Indexes<(K, Moment), V>>(
  rows: History<K, V, By>,
  subject: K,
  span: Span,
) -> (Span, V?) {
  claim result.0.through == span.through and result.0.after >= span.after
  claim result.0.is_empty() == span.is_empty()
  claim every at: Moment {
    if result.0.has(at) { identical(result.1, held(rows, subject, at)) }
  }

  since = recorded_at(rows, subject, span.through) else return (span, none)
  (Span { ..span, after: max(span.after, since - 1us) }, rows.get((subject, since)))
}

pub fn timeline<K: store.SavedKey, V: Copy + Owned, By: store.Indexes<(K, Moment), V>>(
  rows: History<K, V, By>,
  subject: K,
  span: Span,
) -> Timeline<V?> {
  claim every at: Moment { covers(result, at) == span.has(at) }
  claim every (stretch, _) in result { not stretch.is_empty() }
  claim every (stretch, value) in result {
    every at: Moment {
      if stretch.has(at) { identical(value, held(rows, subject, at)) }
    }
  }

  var stretches = Timeline<V?>(), rest = span
  while not rest.is_empty() {
    invariant rest.after == span.after and rest.through <= span.through
    invariant every at: Moment { covers(stretches, at) == (span.has(at) and not rest.has(at)) }

    (stretch, value) = last_stretch(rows, subject, rest)
    stretches.push((stretch, value))
    rest.through = stretch.after
  }

  stretches
}

// No row can be dated in this span, so a table that only grew in it hasn't changed at all.
pub const no_time = Span { after: Moment.epoch(), through: Moment.epoch() }

// Returns whether a change left every old row alone, and dated its new ones in `span`.
pub fn only_grew<K: store.SavedKey, V: Copy + Owned + Equal, By: store.Indexes<(K, Moment), V>>(
  before: History<K, V, By>,
  after: History<K, V, By>,
  span: Span,
) -> Bool {
  after.all_changes(before, ((_, at), old_row, _) => old_row is none and span.has(at))
}

// Whether two tables have the same rows up to `end`.
pub spec fn agree_through<K: store.SavedKey, V: Copy + Owned, By: store.Indexes<(K, Moment), V>>(
  one: History<K, V, By>,
  other: History<K, V, By>,
  end: Moment,
) -> Bool {
  claim if result {
    every subject: K {
      every at: Moment {
        if at <= end { identical(held(one, subject, at), held(other, subject, at)) }
      }
    }
  }

  every key: (K, Moment) {
    if key.1 <= end { identical(one.row(key), other.row(key)) }
  }
}

// Whether every row is dated in `span`. Then nothing held before it, and nothing changes after it.
pub spec fn is_within<K: store.SavedKey, V: Copy + Owned, By: store.Indexes<(K, Moment), V>>(
  rows: History<K, V, By>,
  span: Span,
) -> Bool {
  claim if result {
    every subject: K {
      every at: Moment {
        identical(held(rows, subject, at), held(rows, subject, min(at, span.through)))
          and (at > span.after or held(rows, subject, at) is none)
      }
    }
  }

  every key: (K, Moment) { rows.row(key) is none or span.has(key.1) }
}
