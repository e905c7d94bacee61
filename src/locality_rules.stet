// The rules that give a split species' specimens to its parts, by where they were collected.
part older_rules

import error
import server/store
import ./classification { Classification, TaxonId }
import ./history { History, Span, Timeline }
import ./places { Locality, PlaceName }

// Says that the specimens of a split species from this locality, or from anywhere inside it, belong
// to one of the split's parts. A rule with no species withdraws the one before it.
// `carried_from` is when it was first recorded, if this is a copy that `carry_rules` made.
pub data Rule { locality: Locality, species: TaxonId?, carried_from: Moment? = none }

pub type Rules {
  rows: History<Text, Rule> = store.Table(),  // by `rule_key`
  one_i_since: Moment? = none,                // See older_rules.stet.
}

pub Rules is store.Tables { rows as "rules" }

pub fn Rules.new() -> Rules { Rules {} }

// Returns whether all that differs from `before` is new, and dated in `span`.
pub fn Rules.only_grew(self, before: Rules, span: Span) -> Bool {
  Rules { rows, one_i_since } = self  // A new table won't compile until it's listed here.
  history.only_grew(before.rows, rows, span)
    and (one_i_since == before.one_i_since
      or (before.one_i_since is none and one_i_since is some(since) and span.has(since)))
}

pub spec fn Rules.keeps(self, before: Rules, end: Moment) -> Bool {
  history.agree_through(before.rows, @rows, end) and every at: Moment {
    if at <= end { @is_upgraded(at) == before.is_upgraded(at) }
  }
}

pub spec fn Rules.is_within(self, span: Span) -> Bool {
  history.is_within(@rows, span)
    and if @one_i_since is some(since) { span.has(since) } else { true }
}

// Whether the rules that held here at `at` are those that held in `other` at `then`.
pub spec fn Rules.are_like(self, at: Moment, other: Rules, then: Moment) -> Bool {
  @is_upgraded(at) == other.is_upgraded(then) and every key: Text {
    history.held(@rows, key, at) == history.held(other.rows, key, then)
  }
}

// A History's subject is a single text, which is the same for each spelling of an area.
fn rule_key(split: TaxonId, area: [PlaceName]) -> Text {
  places.with_one_i(caseless_key(split, area))
}

// Neither an id nor a place's name has a line break, so these can't run together.
fn caseless_key(split: TaxonId, area: [PlaceName]) -> Text {
  "{split}\n{area.map(place => places.caseless(place)).join("\n")}"
}

pub fn Rules.set(edit self, taxa: Classification, split: TaxonId, rule: Rule, at: Moment) {
  :split(parts) = error.found(taxa.taxon(split, at)).fate
    else fail error.conflict("that species hasn't been split", code: "not_split")
  if rule.locality.is_empty() {
    fail error.bad_request("a rule needs a locality", code: "no_locality")
  }

  if rule.species is some(species) and not parts.has(species) {
    fail error.conflict("that species isn't one of the split's parts", code: "not_a_part")
  }

  @rows.insert((rule_key(split, rule.locality), at), rule)
}

spec fn Rules.exact_match_spec(self, split: TaxonId, area: [PlaceName], at: Moment) -> TaxonId? {
  opaque
  if area.size > 1 << 48 { return none }  // A proof's lists have no limit, but `rule_key`'s do.
  history.held(@rows, @key_at(split, area, at), at)?.species
}

// Returns the species that a split's rule for exactly this area names.
pub fn Rules.exact_match(self, split: TaxonId, area: [PlaceName], at: Moment) -> TaxonId? {
  claim result == @exact_match_spec(split, area, at)

  (try history.value_at(@rows, @key_at(split, area, at), at)).species
}

// The part that's named by the rule for a locality, or else by the rules for the places around it.
pub spec fn Rules.narrowest_match_spec(
  self,
  split: TaxonId,
  locality: [PlaceName],
  at: Moment,
) -> TaxonId? {
  if locality.is_empty() { return none }
  @exact_match_spec(split, locality, at)
    else @narrowest_match_spec(split, locality[..locality.size - 1], at)
}

// Returns the species that the narrowest rule around a locality names.
pub fn Rules.narrowest_match(self, split: TaxonId, locality: [PlaceName], at: Moment) -> TaxonId? {
  claim result == @narrowest_match_spec(split, locality, at)
  claim if result is none {
    every last in 0..locality.size { @exact_match(split, locality[..last + 1], at) is none }
  } else {
    any last in 0..locality.size {
      @exact_match(split, locality[..last + 1], at) == result
        and every narrower in last + 1..locality.size {
          @exact_match(split, locality[..narrower + 1], at) is none
        }
    }
  }

  for last in reverse 0..locality.size {
    if @exact_match(split, locality[..last + 1], at) is some(species) { return species }
  }

  none
}

// Returns what `narrowest_match` gives throughout `span`.
// allow(deep-input): a locality has at most 12 places.
pub fn Rules.narrowest_match_during(
  self,
  split: TaxonId,
  locality: [PlaceName],
  span: Span,
) -> Timeline<TaxonId?> {
  decreases locality.size
  claim every at: Moment { history.covers(result, at) == span.has(at) }
  claim every (stretch, part) in result {
    every at: Moment {
      if stretch.has(at) { part == @narrowest_match_spec(split, locality, at) }
    }
  }

  if locality.is_empty() { return [(span, none)] }

  rules = @rows_during(split, locality, span)
  var parts = Timeline<TaxonId?>()
  for done, (stretch, rule) in rules {
    invariant every at: Moment {
      history.covers(parts, at) == history.covers(rules[..done], at)
    }

    if rule?.species is some(species) {
      parts.push((stretch, species))
    } else {
      parts.append(@narrowest_match_during(split, locality[..locality.size - 1], stretch))
    }
  }

  parts
}

// Returns the rules of a split that were in force, and when each was recorded.
pub fn Rules.in_force(self, split: TaxonId, at: Moment) -> List<(Moment, Rule)> {
  @rows_in_force(rule_key(split, []), at).map(((_, since, rule)) => (since, rule))
}

// The same, with their keys, for all those that begin with `prefix`.
fn Rules.rows_in_force(self, prefix: Str, at: Moment) -> List<(Text, Moment, Rule)> {
  var newest = Map<Text, (Moment, Rule)>()
  for row in @rows.all().with_prefix(prefix) {
    (key, since) = row.key()
    if since <= at { newest[key] = (since, row.value()) }
  }

  newest.filter_map((key, (since, rule)) => {
    if rule.species is none { none } else { some((key, rule.carried_from else since, rule)) }
  })
}
