// What curators have recorded about specimens. A specimen needs no registering: it's known from
// the first record that has its number.
part lemmas/specimens

import error
import time { Date }
import unicode
import server/store
import ./classification { Classification, TaxonId }
import ./dates { LabelDate }
import ./history { History, Span, Timeline }
import ./names

// A number is one segment of a URL, which can't be made of dots alone.
pub type Number = Text
  where classification.is_tidy(it) and it != "." and it != "..",
    "must be 1 to 200 bytes, with no space at either end"

// `species` may also be a genus or a wider taxon. With none, this withdraws all those before it.
// `as_written` is the name that the curator gave, if they gave no id.
pub data Identification {
  species: TaxonId?,
  as_written: Text? = none,
  determined_on: LabelDate? = none,
}

fn Identification.made_on(self, recorded: Moment) -> Date {
  claim result.day_number() == day_of(self, recorded)

  @determined_on?.first_day else time.date(recorded)
}

pub type PlaceName = Text
  where classification.is_tidy(it), "must be 1 to 200 bytes, with no space at either end"

// Places from the widest to the narrowest, such as ["Kenya", "Coast", "Kilifi"]. It's empty if
// nobody knows where the specimen was collected.
pub type Locality = List<PlaceName> where it.size <= 12, "can have at most 12 places"

// Says that the specimens of a split species from this locality, or from anywhere inside it, belong
// to one of the split's parts. A rule with no species withdraws the one before it.
// `carried_from` is when it was first recorded, if this is a copy that `carry_rules` made.
pub data Rule { locality: Locality, species: TaxonId?, carried_from: Moment? = none }

// `species` finds every identification, current or not.
data IdentificationIndexes { species: store.Index<TaxonId> }

IdentificationIndexes is store.Indexes<(Text, Moment), Identification> {
  fn add_keys(edit self, _key: (Text, Moment), identification: Identification) {
    if identification.species is some(id) { @species.add(id) }
  }
}

pub type Specimens {
  // The withdrawals, and the identifications that counted when they were recorded.
  identifications: History<Text, Identification, IdentificationIndexes> = store.Table(),
  // Those that were older than the one that counted. They never can count, since that one only
  // gives way to a newer one or a withdrawal, so filing a specimen needn't read them.
  outranked: History<Text, Identification> = store.Table(),
  localities: History<Text, Locality> = store.Table(),
  rules: History<Text, Rule> = store.Table(),  // by `rule_key`
  // Since when I, i, İ and ı have been one letter in places. An earlier release told them apart,
  // and what it showed has to stay, so this is dated like a record.
  one_i_since: Moment? = none,
}

pub Specimens is store.Tables

pub fn Specimens.new() -> Specimens { Specimens {} }

// Returns whether all that differs from `before` is new rows that are dated in `span`.
pub fn Specimens.only_grew(self, before: Specimens, span: Span) -> Bool {
  // A new table won't compile until it's listed here.
  Specimens { identifications, outranked, localities, rules, one_i_since } = self
  history.only_grew(before.identifications, identifications, span)
    and history.only_grew(before.outranked, outranked, span)
    and history.only_grew(before.localities, localities, span)
    and history.only_grew(before.rules, rules, span)
    and (one_i_since == before.one_i_since
      or (before.one_i_since is none and one_i_since is some(since) and span.has(since)))
}

pub spec fn Specimens.keeps(self, before: Specimens, end: Moment) -> Bool {
  history.agree_through(before.identifications, @identifications, end)
    and history.agree_through(before.outranked, @outranked, end)
    and history.agree_through(before.localities, @localities, end)
    and history.agree_through(before.rules, @rules, end)
    and every at: Moment {
      if at <= end { @has_one_i(at) == before.has_one_i(at) }
    }
}

pub spec fn Specimens.is_within(self, span: Span) -> Bool {
  history.is_within(@identifications, span)
    and history.is_within(@outranked, span)
    and history.is_within(@localities, span)
    and history.is_within(@rules, span)
    and if @one_i_since is some(since) { span.has(since) } else { true }
}

pub spec fn Specimens.label(self, number: Text, at: Moment) -> TaxonId? {
  history.held(@identifications, number, at)?.species
}

// Returns the species in the identification that counted, whatever has become of it since.
pub fn Specimens.identified_as(self, number: Str, at: Moment) -> TaxonId? {
  claim result == @label(number, at)

  (try history.value_at(@identifications, number, at)).species
}

// Returns the specimens whose current identification named this very species.
pub fn Specimens.labeled(self, species: TaxonId, at: Moment) -> List<Text> {
  claim every number: Text { result.has(number) == (@label(number, at) == species) }

  keys = @identifications.all_with_key(it => it.species, species).keys()
  history.subjects_at(@identifications, keys, at)
}

// Calls `visit` with each of those, without holding them all.
pub fn Specimens.each_labeled(self, species: TaxonId, at: Moment, visit: fn(Text)) {
  for row in @identifications.all_with_key(it => it.species, species) {
    (number, since) = row.key()
    if history.recorded_at(@identifications, number, at) == since { visit(number) }
  }
}

// Returns all of a specimen's identifications, in the order in which they were recorded.
pub fn Specimens.identifications_of(
  self,
  number: Str,
  at: Moment,
) -> List<(Moment, Identification)> {
  counted = history.rows_through(@identifications, number, at)
  (counted + history.rows_through(@outranked, number, at)).sorted_by(((since, _)) => since)
}

// Returns the identification that counted, if any did, and when it was recorded.
pub fn Specimens.current(self, number: Str, at: Moment) -> (Moment, Identification)? {
  since = try history.recorded_at(@identifications, number, at)
  last = try @identifications.get((number, since))
  if last.species is none { none } else { (since, last) }
}

pub fn Specimens.identifications_in(self, number: Str, span: Span) -> Timeline<Identification?> {
  claim every at: Moment { history.covers(result, at) == span.has(at) }
  claim every (stretch, identification) in result {
    every at: Moment {
      if stretch.has(at) { identification?.species == @label(number, at) }
    }
  }

  history.timeline(@identifications, number, span)
}

pub fn Specimens.identify(
  edit self,
  taxa: Classification,
  number: Number,
  species: TaxonId?,
  at: Moment,
  determined_on: LabelDate? = none,
) {
  if species is some(id) and taxa.taxon(id, at) is none {
    fail error.not_found("there's no such taxon")
  }

  @record(number, Identification { species, determined_on }, at)
}

// The name is looked up once, so whatever takes it later doesn't take the specimen.
pub fn Specimens.identify_by_name(
  edit self,
  taxa: Classification,
  number: Number,
  name: Str,
  at: Moment,
  determined_on: LabelDate? = none,
) {
  // A name that fits several taxa never identifies a specimen.
  claim if succeeds {
    @entry(number, at)?.species is some(given) and every id: TaxonId {
      names.is_bearer(taxa, id, classification.match_key(name), at) == (id == given)
    }
  }

  claim if succeeds and @entry(number, at)?.species is some(given) {
    not names.is_shared_epithet(taxa, given, classification.match_key(name), at)
  }

  claim if fails { identical(self, old self) }

  species = names.sole_bearer(taxa, name, at)
  @record(number, Identification { species, as_written: name, determined_on }, at)
}

// The identification or the withdrawal that was recorded at this very moment.
pub spec fn Specimens.entry(self, number: Text, at: Moment) -> Identification? {
  @identifications.row((number, at)) else @outranked.row((number, at))
}

fn Specimens.record(edit self, number: Str, take new: Identification, at: Moment) {
  require not @identifications.has((number, at)) and not @outranked.has((number, at))
  claim identical(@entry(number, at), some(new))
  claim if (old self).is_ranked() and (old self).is_before(at) { @is_ranked() }

  @begin_one_i(at)
  if new.species is not none
      and @current(number, at) is some((since, current))
      and new.made_on(at) < current.made_on(since) {
    @outranked.insert((number, at), new)
  } else {
    @identifications.insert((number, at), new)
  }

  proof stays_ranked(old self, self, number, at)
}

pub spec fn Specimens.origin(self, number: Text, at: Moment) -> Locality? {
  history.held(@localities, number, at)
}

// Returns none if no locality has been recorded.
pub fn Specimens.locality_of(self, number: Str, at: Moment) -> Locality? {
  claim result == @origin(number, at)

  history.value_at(@localities, number, at)
}

pub fn Specimens.localities_in(self, number: Str, span: Span) -> Timeline<Locality?> {
  claim every at: Moment { history.covers(result, at) == span.has(at) }
  claim every (stretch, locality) in result {
    every at: Moment {
      if stretch.has(at) { locality == @origin(number, at) }
    }
  }

  history.timeline(@localities, number, span)
}

pub fn Specimens.set_locality(edit self, number: Number, take locality: Locality, at: Moment) {
  @localities.insert((number, at), locality)
  @begin_one_i(at)
}

// Returns whether a specimen had a locality that wasn't empty.
pub fn Specimens.is_located(self, number: Str, at: Moment) -> Bool {
  @locality_of(number, at) is some(locality) and not locality.is_empty()
}

// Calls `visit` once with each number that has ever had a locality recorded.
pub fn Specimens.each_ever_located(self, visit: fn(Text)) {
  var last = ""
  for row in @localities.all() {
    (number, _) = row.key()
    if number != last { visit(number) }
    last = number
  }
}

// A History's subject is a single text. Neither an id nor a place's name has a line break, so these
// can't run together. Places match whatever the case of their letters.
fn rule_key(split: TaxonId, area: [PlaceName], has_one_i: Bool) -> Text {
  key = "{split}\n{area.map(place => unicode.name_key(place)).join("\n")}"
  if has_one_i { with_one_i(key) } else { key }
}

// `unicode.name_key` leaves ı as it is, and makes İ an i with a dot above. This makes both an i.
fn with_one_i(key: Str) -> Text {
  if key.is_ascii() { return key }

  var plain = "", is_on_i = false
  for char in unicode.nfd(key.replace("ı", "i")).chars {
    if unicode.category(char) is not :nonspacing_mark { is_on_i = char == 'i' }
    if not (is_on_i and char == '\u{307}') { plain.push_char(char) }
  }

  unicode.nfc(plain)
}

pub fn Specimens.has_one_i(self, at: Moment) -> Bool { @one_i_since is some(since) and since <= at }

// Each record that could bring a specimen under a rule calls this, and only the first has an
// effect.
fn Specimens.begin_one_i(edit self, at: Moment) {
  if @one_i_since is not none { return }
  @one_i_since = at
  for key, rule in carry_rules(@rules_in_force("", at)) {
    // A rule that's being set at this very moment is the latest of all.
    if not @rules.has((key, at)) { @rules.insert((key, at), rule) }
  }
}

// Returns the rows that move rules to their keys with one i. Where several then have the same key,
// the last that was recorded counts.
fn carry_rules(in_force: [(Text, Moment, Rule)]) -> Map<Text, Rule> {
  var rows = Map<Text, Rule>()
  for (key, since, rule) in in_force.sorted_by(((_, recorded, _)) => recorded) {
    new_key = with_one_i(key)
    if new_key == key {
      _ = rows.swap_remove(key)
    } else {
      rows[key] = Rule { ..rule, species: none }
      rows[new_key] = Rule { ..rule, carried_from: since }
    }
  }

  rows
}

pub spec fn Specimens.rule_under(self, key: Text, at: Moment) -> Rule? {
  history.held(@rules, key, at)
}

spec fn Specimens.own_rule(self, split: TaxonId, area: [PlaceName], at: Moment) -> TaxonId? {
  opaque
  if area.size > 1 << 48 { return none }  // A proof's lists have no limit, but `rule_key`'s do.
  @rule_under(rule_key(split, area, @has_one_i(at)), at)?.species
}

// The part that's named by the rule for a locality, or else by the rules for the places around it.
pub spec fn Specimens.ruled(self, split: TaxonId, locality: [PlaceName], at: Moment) -> TaxonId? {
  if locality.is_empty() { return none }
  @own_rule(split, locality, at) else @ruled(split, locality[..locality.size - 1], at)
}

// Returns the species that a split's rule for exactly this area names.
pub fn Specimens.rule_for(self, split: TaxonId, area: [PlaceName], at: Moment) -> TaxonId? {
  claim result == @own_rule(split, area, at)

  (try history.value_at(@rules, rule_key(split, area, @has_one_i(at)), at)).species
}

// Returns the species that the narrowest rule around a locality names.
pub fn Specimens.ruling(self, split: TaxonId, locality: [PlaceName], at: Moment) -> TaxonId? {
  claim result == @ruled(split, locality, at)
  claim if result is none {
    every last in 0..locality.size { @rule_for(split, locality[..last + 1], at) is none }
  } else {
    any last in 0..locality.size {
      @rule_for(split, locality[..last + 1], at) == result
        and every narrower in last + 1..locality.size {
          @rule_for(split, locality[..narrower + 1], at) is none
        }
    }
  }

  for last in reverse 0..locality.size {
    if @rule_for(split, locality[..last + 1], at) is some(species) { return species }
  }

  none
}

// Returns the rule for exactly this area throughout `span`.
fn Specimens.rules_for(self, split: TaxonId, area: [PlaceName], span: Span) -> Timeline<Rule?> {
  claim every at: Moment { history.covers(result, at) == span.has(at) }
  claim every (stretch, rule) in result {
    every at: Moment {
      if stretch.has(at) { rule?.species == @own_rule(split, area, at) }
    }
  }

  key = rule_key(split, area, false)
  since = @one_i_since else return history.timeline(@rules, key, span)
  earlier = Span { ..span, through: min(span.through, since - 1us) }
  later = Span { ..span, after: max(span.after, since - 1us) }
  history.timeline(@rules, key, earlier) + history.timeline(@rules, with_one_i(key), later)
}

// Returns what `ruling` gives throughout `span`.
// allow(deep-input): a locality has at most 12 places.
pub fn Specimens.rulings(
  self,
  split: TaxonId,
  locality: [PlaceName],
  span: Span,
) -> Timeline<TaxonId?> {
  decreases locality.size
  claim every at: Moment { history.covers(result, at) == span.has(at) }
  claim every (stretch, part) in result {
    every at: Moment {
      if stretch.has(at) { part == @ruled(split, locality, at) }
    }
  }

  if locality.is_empty() { return [(span, none)] }

  rules = @rules_for(split, locality, span)
  var rulings = Timeline<TaxonId?>()
  for done, (stretch, rule) in rules {
    invariant every at: Moment {
      history.covers(rulings, at) == history.covers(rules[..done], at)
    }

    if rule?.species is some(species) {
      rulings.push((stretch, species))
    } else {
      rulings.append(@rulings(split, locality[..locality.size - 1], stretch))
    }
  }

  rulings
}

// Returns the rules of a split that were in force, and when each was recorded.
pub fn Specimens.rules_of(self, split: TaxonId, at: Moment) -> List<(Moment, Rule)> {
  @rules_in_force(rule_key(split, [], @has_one_i(at)), at).map(((_, since, rule)) => (since, rule))
}

// The same, with their keys, for all those that begin with `prefix`.
fn Specimens.rules_in_force(self, prefix: Str, at: Moment) -> List<(Text, Moment, Rule)> {
  var newest = Map<Text, (Moment, Rule)>()
  for row in @rules.all().with_prefix(prefix) {
    (key, since) = row.key()
    if since <= at { newest[key] = (since, row.value()) }
  }

  newest.filter_map((key, (since, rule)) => {
    if rule.species is none { none } else { some((key, rule.carried_from else since, rule)) }
  })
}

pub fn Specimens.set_rule(edit self, taxa: Classification, split: TaxonId, rule: Rule, at: Moment) {
  :split(parts) = error.found(taxa.taxon(split, at)).fate
    else fail error.conflict("that species hasn't been split", code: "not_split")
  if rule.locality.is_empty() {
    fail error.bad_request("a rule needs a locality", code: "no_locality")
  }

  if rule.species is some(species) and not parts.has(species) {
    fail error.conflict("that species isn't one of the split's parts", code: "not_a_part")
  }

  @rules.insert((rule_key(split, rule.locality, true), at), rule)
  @begin_one_i(at)
}
