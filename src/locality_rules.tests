import unicode

// Stores a rule just as the release did that told the Turkish i's apart.
pub fn insert_older_rule(edit rules: Rules, split: TaxonId, take rule: Rule, at: Moment) {
  key = "{split}\n{rule.locality.map(place => unicode.name_key(place)).join("\n")}"
  rules.rows.insert((key, at), rule)
}
