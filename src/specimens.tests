// These write a record just as the release did that told the Turkish i's apart.
pub fn add_older_specimen(
  edit records: Specimens,
  number: Str,
  species: TaxonId,
  take locality: Locality,
  at: Moment,
) {
  records.identifications.insert((number, at), Identification { species })
  records.localities.insert((number, at), locality)
}

pub fn add_older_rule(edit records: Specimens, split: TaxonId, take rule: Rule, at: Moment) {
  key = "{split}\n{rule.locality.map(place => unicode.name_key(place)).join("\n")}"
  records.rules.insert((key, at), rule)
}
