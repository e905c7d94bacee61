// Finding taxa by the names that labels and papers give them, however old those are.
import ./classification { Classification, Taxon, TaxonId, match_key }
import ./history { Span }

// Returns each taxon that had had this full name by a moment, and each species that had had this
// epithet, in order of id.
pub fn find(taxa: Classification, name: Str, through: Moment) -> List<TaxonId> {
  (key, past) = (match_key(name), Span { after: Moment.epoch(), through })
  taxa.ever_ending_like(key)
    .filter(id => had_own_name(taxa, id, key, past) or had_full_name(taxa, id, key, past))
    .sorted()
}

fn had_own_name(taxa: Classification, id: TaxonId, key: Str, span: Span) -> Bool {
  taxa.timeline(id, span)
    .any(((_, version)) => { version is some(taxon) and match_key(taxon.name) == key })
}

// Each of a species' versions is paired only with those that its parent had at the same time.
fn had_full_name(taxa: Classification, id: TaxonId, key: Str, span: Span) -> Bool {
  taxa.timeline(id, span).any(((stretch, version)) => {
    taxon = version else return false
    parent = taxon.parent else return full_key(taxon, none) == key
    taxa.timeline(parent, stretch).any(((_, above)) => full_key(taxon, above) == key)
  })
}

fn full_key(taxon: Taxon, parent: Taxon?) -> Text {
  own = match_key(taxon.name)
  if taxon.rank is :species and parent is some(above) and above.rank is :genus {
    "{match_key(above.name)} {own}"
  } else {
    own
  }
}
