// Stores an identification as the releases did that had no dates, and so ranked none.
pub fn insert_undated(edit records: Identifications, number: Str, taxon: TaxonId, at: Moment) {
  records.counted.insert((number, at), Identification { taxon })
}
