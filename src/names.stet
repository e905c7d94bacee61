// Finding taxa by the names that labels and papers give them, however old those are.
import error
import ./classification { Classification, Taxon, TaxonId, match_key }
import ./history { Span }

// Returns each taxon that had had this full name by a moment, and each species that had had this
// epithet, in order of id.
pub fn find(taxa: Classification, name: Str, through: Moment) -> List<TaxonId> {
  (key, past) = (match_key(name), Span { after: Moment.epoch(), through })
  taxa.ever_ending_like(key)
    .filter(id => had_own_name(taxa, id, key, past) or had_full_name(taxa, id, key, past))
    .sorted()
}

// Returns the only taxon that had had this full name by a moment, or fails. A current name doesn't
// outrank an old one, since a label may be of any age.
pub fn sole_bearer(taxa: Classification, name: Str, through: Moment) -> TaxonId {
  (key, past) = (match_key(name), Span { after: Moment.epoch(), through })
  match taxa.ever_ending_like(key).filter(id => had_full_name(taxa, id, key, past)) {
    [] => fail error.conflict("no taxon has had that full name", code: "unknown_name")
    [id] => id
    else =>
      fail error.conflict("several taxa have had that name: give an id", code: "ambiguous_name")
  }
}

fn had_own_name(taxa: Classification, id: TaxonId, key: Str, span: Span) -> Bool {
  taxa.timeline(id, span)
    .any(((_, version)) => { version is some(taxon) and match_key(taxon.name) == key })
}

// Each of a species' versions is paired only with those that its parent had at the same time.
fn had_full_name(taxa: Classification, id: TaxonId, key: Str, span: Span) -> Bool {
  taxa.timeline(id, span).any(((stretch, version)) => {
    taxon = version else return false
    parent = taxon.parent else return full_key(taxon, none) == key
    taxa.timeline(parent, stretch).any(((_, above)) => full_key(taxon, above) == key)
  })
}

fn full_key(taxon: Taxon, parent: Taxon?) -> Text {
  own = match_key(taxon.name)
  if taxon.rank is :species and parent is some(above) and above.rank is :genus {
    "{match_key(above.name)} {own}"
  } else {
    own
  }
}
