// Earlier releases told I, i, İ and ı apart in places, and so stored each rule under its
// `caseless_key`. What they showed has to stay. So the upgrade is dated like a record: it copies
// the rules to their new keys, and any earlier moment is still read by the older ones.
part of locality_rules

fn Rules.is_upgraded(self, at: Moment) -> Bool { @one_i_since is some(since) and since <= at }

// Returns the key that an area's rule was under at a moment.
fn Rules.key_at(self, split: TaxonId, area: [PlaceName], at: Moment) -> Text {
  if @is_upgraded(at) { rule_key(split, area) } else { caseless_key(split, area) }
}

// Returns the rule for exactly this area throughout `span`.
fn Rules.rows_during(self, split: TaxonId, area: [PlaceName], span: Span) -> Timeline<Rule?> {
  claim every at: Moment { history.covers(result, at) == span.has(at) }
  claim every (stretch, rule) in result {
    every at: Moment {
      if stretch.has(at) { rule?.species == @exact_match_spec(split, area, at) }
    }
  }

  key = caseless_key(split, area)
  since = @one_i_since else return history.timeline(@rows, key, span)
  earlier = Span { ..span, through: min(span.through, since - 1us) }
  later = Span { ..span, after: max(span.after, since - 1us) }
  history.timeline(@rows, key, earlier) + history.timeline(@rows, places.with_one_i(key), later)
}

// Only the first call has an effect.
pub fn Rules.upgrade(edit self, at: Moment) {
  claim every key: (Text, Moment) {
    if key.1 != at { identical(@rows.row(key), (old @rows).row(key)) }
  }

  if @one_i_since is not none { return }
  @one_i_since = at
  for key, rule in carry_rules(@rows_in_force("", at)) {
    // A rule that's being set at this very moment is the latest of all.
    if not @rows.has((key, at)) { @rows.insert((key, at), rule) }
  }
}

// Returns the rows that move rules to their keys with one i. Where several then have the same key,
// the last that was recorded counts.
fn carry_rules(in_force: [(Text, Moment, Rule)]) -> Map<Text, Rule> {
  var rows = Map<Text, Rule>()
  for (key, since, rule) in in_force.sorted_by(((_, recorded, _)) => recorded) {
    new_key = places.with_one_i(key)
    if new_key == key {
      _ = rows.swap_remove(key)
    } else {
      rows[key] = Rule { ..rule, species: none }
      rows[new_key] = Rule { ..rule, carried_from: since }
    }
  }

  rows
}
