// What curators have recorded about specimens. A specimen needs no registering: it's known from
// the first record that has its number.
part lemmas/specimens

import error
import time { Date }
import server/store
import ./classification { Classification, TaxonId }
import ./dates { LabelDate }
import ./history { History, Span, Timeline }
import ./locality_rules { Rule, Rules }
import ./names
import ./places { Locality }

// A number is one segment of a URL, which can't be made of dots alone.
pub type Number = Text
  where classification.is_tidy(it) and it != "." and it != "..",
    "must be 1 to 200 bytes, with no space at either end"

// `species` may also be a genus or a wider taxon. With none, this withdraws all those before it.
// `as_written` is the name that the curator gave, if they gave no id.
pub data Identification {
  species: TaxonId?,
  as_written: Text? = none,
  determined_on: LabelDate? = none,
}

fn Identification.made_on(self, recorded: Moment) -> Date {
  claim result.day_number() == day_of(self, recorded)

  @determined_on?.first_day else time.date(recorded)
}

// `species` finds every identification, current or not.
data IdentificationIndexes { species: store.Index<TaxonId> }

IdentificationIndexes is store.Indexes<(Text, Moment), Identification> {
  fn add_keys(edit self, _key: (Text, Moment), identification: Identification) {
    if identification.species is some(id) { @species.add(id) }
  }
}

pub type Specimens {
  // The withdrawals, and the identifications that counted when they were recorded.
  identifications: History<Text, Identification, IdentificationIndexes> = store.Table(),
  // Those that were older than the one that counted. They never can count, since that one only
  // gives way to a newer one or a withdrawal, so filing a specimen needn't read them.
  outranked: History<Text, Identification> = store.Table(),
  localities: History<Text, Locality> = store.Table(),
  pub readonly rules: Rules = Rules(),
}

pub Specimens is store.Tables { rules as store.flat }

pub fn Specimens.new() -> Specimens { Specimens {} }

// Returns whether all that differs from `before` is new rows that are dated in `span`.
pub fn Specimens.only_grew(self, before: Specimens, span: Span) -> Bool {
  // A new table won't compile until it's listed here.
  Specimens { identifications, outranked, localities, rules } = self
  history.only_grew(before.identifications, identifications, span)
    and history.only_grew(before.outranked, outranked, span)
    and history.only_grew(before.localities, localities, span)
    and rules.only_grew(before.rules, span)
}

pub spec fn Specimens.keeps(self, before: Specimens, end: Moment) -> Bool {
  history.agree_through(before.identifications, @identifications, end)
    and history.agree_through(before.outranked, @outranked, end)
    and history.agree_through(before.localities, @localities, end)
    and @rules.keeps(before.rules, end)
}

pub spec fn Specimens.is_within(self, span: Span) -> Bool {
  history.is_within(@identifications, span)
    and history.is_within(@outranked, span)
    and history.is_within(@localities, span)
    and @rules.is_within(span)
}

pub spec fn Specimens.label(self, number: Text, at: Moment) -> TaxonId? {
  history.held(@identifications, number, at)?.species
}

// Returns the species in the identification that counted, whatever has become of it since.
pub fn Specimens.identified_as(self, number: Str, at: Moment) -> TaxonId? {
  claim result == @label(number, at)

  (try history.value_at(@identifications, number, at)).species
}

// Returns the specimens whose current identification named this very species.
pub fn Specimens.labeled(self, species: TaxonId, at: Moment) -> List<Text> {
  claim every number: Text { result.has(number) == (@label(number, at) == species) }

  keys = @identifications.all_with_key(it => it.species, species).keys()
  history.subjects_at(@identifications, keys, at)
}

// Calls `visit` with each of those, without holding them all.
pub fn Specimens.each_labeled(self, species: TaxonId, at: Moment, visit: fn(Text)) {
  for row in @identifications.all_with_key(it => it.species, species) {
    (number, since) = row.key()
    if history.recorded_at(@identifications, number, at) == since { visit(number) }
  }
}

// Returns all of a specimen's identifications, in the order in which they were recorded.
pub fn Specimens.identifications_of(
  self,
  number: Str,
  at: Moment,
) -> List<(Moment, Identification)> {
  counted = history.rows_through(@identifications, number, at)
  (counted + history.rows_through(@outranked, number, at)).sorted_by(((since, _)) => since)
}

// Returns the identification that counted, if any did, and when it was recorded.
pub fn Specimens.current(self, number: Str, at: Moment) -> (Moment, Identification)? {
  since = try history.recorded_at(@identifications, number, at)
  last = try @identifications.get((number, since))
  if last.species is none { none } else { (since, last) }
}

pub fn Specimens.identifications_in(self, number: Str, span: Span) -> Timeline<Identification?> {
  claim every at: Moment { history.covers(result, at) == span.has(at) }
  claim every (stretch, identification) in result {
    every at: Moment {
      if stretch.has(at) { identification?.species == @label(number, at) }
    }
  }

  history.timeline(@identifications, number, span)
}

pub fn Specimens.identify(
  edit self,
  taxa: Classification,
  number: Number,
  species: TaxonId?,
  at: Moment,
  determined_on: LabelDate? = none,
) {
  if species is some(id) and taxa.taxon(id, at) is none {
    fail error.not_found("there's no such taxon")
  }

  @record(number, Identification { species, determined_on }, at)
}

// The name is looked up once, so whatever takes it later doesn't take the specimen.
pub fn Specimens.identify_by_name(
  edit self,
  taxa: Classification,
  number: Number,
  name: Str,
  at: Moment,
  determined_on: LabelDate? = none,
) {
  // A name that fits several taxa never identifies a specimen.
  claim if succeeds {
    @entry(number, at)?.species is some(given) and every id: TaxonId {
      names.is_bearer(taxa, id, classification.match_key(name), at) == (id == given)
    }
  }

  claim if succeeds and @entry(number, at)?.species is some(given) {
    not names.is_shared_epithet(taxa, given, classification.match_key(name), at)
  }

  claim if fails { identical(self, old self) }

  species = names.sole_bearer(taxa, name, at)
  @record(number, Identification { species, as_written: name, determined_on }, at)
}

// The identification or the withdrawal that was recorded at this very moment.
pub spec fn Specimens.entry(self, number: Text, at: Moment) -> Identification? {
  @identifications.row((number, at)) else @outranked.row((number, at))
}

fn Specimens.record(edit self, number: Str, take new: Identification, at: Moment) {
  require not @identifications.has((number, at)) and not @outranked.has((number, at))
  claim identical(@entry(number, at), some(new))
  claim if (old self).is_ranked() and (old self).is_before(at) { @is_ranked() }

  @rules.upgrade(at)
  if new.species is not none
      and @current(number, at) is some((since, current))
      and new.made_on(at) < current.made_on(since) {
    @outranked.insert((number, at), new)
  } else {
    @identifications.insert((number, at), new)
  }

  proof stays_ranked(old self, self, number, at)
}

pub spec fn Specimens.origin(self, number: Text, at: Moment) -> Locality? {
  history.held(@localities, number, at)
}

// Returns none if no locality has been recorded.
pub fn Specimens.locality_of(self, number: Str, at: Moment) -> Locality? {
  claim result == @origin(number, at)

  history.value_at(@localities, number, at)
}

pub fn Specimens.localities_in(self, number: Str, span: Span) -> Timeline<Locality?> {
  claim every at: Moment { history.covers(result, at) == span.has(at) }
  claim every (stretch, locality) in result {
    every at: Moment {
      if stretch.has(at) { locality == @origin(number, at) }
    }
  }

  history.timeline(@localities, number, span)
}

pub fn Specimens.set_locality(edit self, number: Number, take locality: Locality, at: Moment) {
  @localities.insert((number, at), locality)
  @rules.upgrade(at)
}

// Returns whether a specimen had a locality that wasn't empty.
pub fn Specimens.is_located(self, number: Str, at: Moment) -> Bool {
  @locality_of(number, at) is some(locality) and not locality.is_empty()
}

// Calls `visit` once with each number that has ever had a locality recorded.
pub fn Specimens.each_ever_located(self, visit: fn(Text)) {
  var last = ""
  for row in @localities.all() {
    (number, _) = row.key()
    if number != last { visit(number) }
    last = number
  }
}

pub fn Specimens.set_rule(edit self, taxa: Classification, split: TaxonId, rule: Rule, at: Moment) {
  @rules.set(taxa, split, rule, at)
  @rules.upgrade(at)
}
