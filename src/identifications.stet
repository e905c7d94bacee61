// What each specimen has been identified as, and which of its identifications counts.
part lemmas/identifications

import error
import time { Date }
import server/store
import ./classification { Classification, TaxonId }
import ./dates { LabelDate }
import ./history { History, Span, Timeline }
import ./names

// With no taxon, this withdraws all those before it.
// `as_written` is the name that the curator gave, if they gave no id.
pub data Identification {
  taxon: TaxonId?,
  as_written: Text? = none,
  determined_on: LabelDate? = none,
}

pub Identification is store.Row { taxon as "species" }

fn Identification.made_on(self, recorded: Moment) -> Date {
  claim result.day_number() == day_of(self, recorded)

  @determined_on?.first_day else time.date(recorded)
}

// `taxon` finds every identification, current or not.
data IdentificationIndexes { taxon: store.Index<TaxonId> }

IdentificationIndexes is store.Indexes<(Text, Moment), Identification> {
  fn add_keys(edit self, _key: (Text, Moment), identification: Identification) {
    if identification.taxon is some(id) { @taxon.add(id) }
  }
}

pub type Identifications {
  // The withdrawals, and the identifications that counted when they were recorded.
  counted: History<Text, Identification, IdentificationIndexes> = store.Table(),
  // Those that were older than the one that counted. They never can count, since that one only
  // gives way to a newer one or a withdrawal, so filing a specimen needn't read them.
  outranked: History<Text, Identification> = store.Table(),
}

pub Identifications is store.Tables { counted as "identifications" }

pub fn Identifications.new() -> Identifications { Identifications {} }

// Returns whether all that differs from `before` is new rows that are dated in `span`.
pub fn Identifications.only_grew(self, before: Identifications, span: Span) -> Bool {
  // A new table won't compile until it's listed here.
  Identifications { counted, outranked } = self
  history.only_grew(before.counted, counted, span)
    and history.only_grew(before.outranked, outranked, span)
}

pub spec fn Identifications.keeps(self, before: Identifications, end: Moment) -> Bool {
  history.agree_through(before.counted, @counted, end)
    and history.agree_through(before.outranked, @outranked, end)
}

pub spec fn Identifications.is_within(self, span: Span) -> Bool {
  history.is_within(@counted, span) and history.is_within(@outranked, span)
}

pub spec fn Identifications.held_taxon(self, number: Text, at: Moment) -> TaxonId? {
  history.held(@counted, number, at)?.taxon
}

// Returns the taxon in the identification that counted, whatever has become of it since.
pub fn Identifications.taxon_of(self, number: Str, at: Moment) -> TaxonId? {
  claim result == @held_taxon(number, at)

  (try history.value_at(@counted, number, at)).taxon
}

// Returns the specimens whose current identification named this very taxon.
pub fn Identifications.specimens_of(self, taxon: TaxonId, at: Moment) -> List<Text> {
  claim every number: Text { result.has(number) == (@held_taxon(number, at) == taxon) }

  keys = @counted.all_with_key(it => it.taxon, taxon).keys()
  history.subjects_at(@counted, keys, at)
}

// Calls `visit` with each of those, without holding them all.
pub fn Identifications.each_specimen_of(self, taxon: TaxonId, at: Moment, visit: fn(Text)) {
  for row in @counted.all_with_key(it => it.taxon, taxon) {
    (number, since) = row.key()
    if history.recorded_at(@counted, number, at) == since { visit(number) }
  }
}

// Returns all of a specimen's identifications, in the order in which they were recorded.
pub fn Identifications.all_of(self, number: Str, at: Moment) -> List<(Moment, Identification)> {
  counted = history.rows_through(@counted, number, at)
  (counted + history.rows_through(@outranked, number, at)).sorted_by(((since, _)) => since)
}

// Returns the identification that counted, if any did, and when it was recorded.
pub fn Identifications.current(self, number: Str, at: Moment) -> (Moment, Identification)? {
  since = try history.recorded_at(@counted, number, at)
  last = try @counted.get((number, since))
  if last.taxon is none { none } else { (since, last) }
}

pub fn Identifications.during(self, number: Str, span: Span) -> Timeline<Identification?> {
  claim every at: Moment { history.covers(result, at) == span.has(at) }
  claim every (stretch, identification) in result {
    every at: Moment {
      if stretch.has(at) { identification?.taxon == @held_taxon(number, at) }
    }
  }

  history.timeline(@counted, number, span)
}

pub fn Identifications.identify(
  edit self,
  taxa: Classification,
  number: Str,
  taxon: TaxonId?,
  at: Moment,
  determined_on: LabelDate?,
) {
  if taxon is some(id) and taxa.taxon(id, at) is none {
    fail error.not_found("there's no such taxon")
  }

  @insert(number, Identification { taxon, determined_on }, at)
}

// The name is looked up once, so whatever takes it later doesn't take the specimen.
pub fn Identifications.identify_by_name(
  edit self,
  taxa: Classification,
  number: Str,
  name: Str,
  at: Moment,
  determined_on: LabelDate?,
) {
  // A name that fits several taxa never identifies a specimen.
  claim if succeeds {
    @entry(number, at)?.taxon is some(given) and every id: TaxonId {
      names.is_bearer(taxa, id, classification.match_key(name), at) == (id == given)
    }
  }

  claim if succeeds and @entry(number, at)?.taxon is some(given) {
    not names.is_shared_epithet(taxa, given, classification.match_key(name), at)
  }

  claim if fails { identical(self, old self) }

  taxon = names.sole_bearer(taxa, name, at)
  @insert(number, Identification { taxon, as_written: name, determined_on }, at)
}

// The identification or the withdrawal that was recorded at this very moment.
pub spec fn Identifications.entry(self, number: Text, at: Moment) -> Identification? {
  @counted.row((number, at)) else @outranked.row((number, at))
}

fn Identifications.insert(edit self, number: Str, take new: Identification, at: Moment) {
  claim identical(@entry(number, at), some(new))
  claim if (old self).is_ranked() and (old self).is_before(at) { @is_ranked() }

  if new.taxon is not none
      and @current(number, at) is some((since, current))
      and new.made_on(at) < current.made_on(since) {
    if since == at { panic("a change identifies a specimen only once") }
    @outranked.insert((number, at), new)
  } else {
    @counted.insert((number, at), new)
  }

  proof stays_ranked(old self, self, number, at)
}
