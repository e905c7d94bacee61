// Finding taxa by the names that labels and papers give them, however old those are.
import error
import ./classification { Classification, Taxon, TaxonId, last_word, match_key }
import ./history { Span, Timeline }

// Whether this was the key of a taxon's full name at a moment.
pub spec fn has_full_name(taxa: Classification, id: TaxonId, key: [u8], at: Moment) -> Bool {
  opaque
  taxon = taxa.version(id, at) else return false
  if taxon.rank is :species
      and taxon.parent is some(parent)
      and taxa.version(parent, at) is some(genus)
      and genus.rank is :genus {
    key == match_key(genus.name).bytes + " ".bytes + match_key(taxon.name).bytes
  } else {
    key == match_key(taxon.name)
  }
}

pub spec fn has_epithet(taxa: Classification, id: TaxonId, key: [u8], at: Moment) -> Bool {
  opaque
  taxa.version(id, at) is some(taxon) and taxon.rank is :species and key == match_key(taxon.name)
}

pub spec fn is_bearer(taxa: Classification, id: TaxonId, key: [u8], through: Moment) -> Bool {
  any at: Moment {
    Moment.epoch() < at <= through and has_full_name(taxa, id, key, at)
  }
}

pub spec fn is_match(taxa: Classification, id: TaxonId, key: [u8], through: Moment) -> Bool {
  is_bearer(taxa, id, key, through) or any at: Moment {
    Moment.epoch() < at <= through and has_epithet(taxa, id, key, at)
  }
}

// Whether this had been a species' epithet and all of its full name, and another's epithet too.
pub spec fn is_shared_epithet(
  taxa: Classification,
  id: TaxonId,
  key: [u8],
  through: Moment,
) -> Bool {
  (any at: Moment {
    Moment.epoch() < at <= through
      and has_epithet(taxa, id, key, at)
      and has_full_name(taxa, id, key, at)
  })
    and any other: TaxonId {
      other != id and any at: Moment {
        Moment.epoch() < at <= through and has_epithet(taxa, other, key, at)
      }
    }
}

// Returns each taxon that had had this full name by a moment, and each species that had had this
// epithet, in order of id.
pub fn find(taxa: Classification, name: Str, through: Moment) -> List<TaxonId> {
  claim every id: TaxonId {
    result.has(id) == is_match(taxa, id, match_key(name), through)
  }

  claim result.strictly_sorted((one, other) => one < other)

  (key, past) = (match_key(name), Span { after: Moment.epoch(), through })
  var found = Set<TaxonId>()
  ids = candidates(taxa, key)
  for done, candidate in ids {
    invariant every id: TaxonId {
      found.has(id) == (ids[..done].has(id) and is_match(taxa, id, key, through))
    }

    if had_epithet(taxa, candidate, key, past) or had_full_name(taxa, candidate, key, past) {
      found.add(candidate)
    }
  }

  found.keys().sorted()
}

// Returns the only taxon that had had this full name by a moment, or fails. A current name doesn't
// outrank an old one, since a label may be of any age. And a bare epithet may be short for the name
// of any species that has had it.
pub fn sole_bearer(taxa: Classification, name: Str, through: Moment) -> TaxonId {
  claim if succeeds {
    every id: TaxonId {
      is_bearer(taxa, id, match_key(name), through) == (id == result)
    }
  }

  claim if succeeds {
    not is_shared_epithet(taxa, result, match_key(name), through)
  }

  // It fails only if there's no such taxon, or a second one, or for a shared epithet.
  claim if fails {
    every id: TaxonId {
      if is_bearer(taxa, id, match_key(name), through) {
        is_shared_epithet(taxa, id, match_key(name), through) or any other: TaxonId {
          other != id and is_bearer(taxa, other, match_key(name), through)
        }
      }
    }
  }

  (key, past) = (match_key(name), Span { after: Moment.epoch(), through })
  match candidates(taxa, key).filter(id => had_full_name(taxa, id, key, past)) {
    [] => fail error.conflict("no taxon has had that full name", code: "unknown_name")
    [id] if not shares_epithet(taxa, id, key, through) => id
    else =>
      fail error.conflict("several taxa have had that name: give an id", code: "ambiguous_name")
  }
}

fn shares_epithet(taxa: Classification, id: TaxonId, key: Str, through: Moment) -> Bool {
  claim result == is_shared_epithet(taxa, id, key, through)

  past = Span { after: Moment.epoch(), through }
  had_bare_epithet(taxa, id, key, past)
    and candidates(taxa, key).any(other => other != id and had_epithet(taxa, other, key, past))
}

// Returns whether a species had this epithet while it stood in no genus.
fn had_bare_epithet(taxa: Classification, id: TaxonId, key: Str, span: Span) -> Bool {
  claim result == any at: Moment {
    span.has(at) and has_epithet(taxa, id, key, at) and has_full_name(taxa, id, key, at)
  }

  taxa.timeline(id, span).any(((stretch, _)) => {
    had_epithet(taxa, id, key, stretch) and had_full_name(taxa, id, key, stretch)
  })
}

fn candidates(taxa: Classification, key: Str) -> List<TaxonId> {
  claim result.all_distinct(id => id)
  claim every id: TaxonId {
    every at: Moment {
      if has_full_name(taxa, id, key, at) or has_epithet(taxa, id, key, at) { result.has(id) }
    }
  }

  prove every id: TaxonId {
    every at: Moment {
      if taxa.version(id, at) is some(taxon)
          and (has_full_name(taxa, id, key, at) or has_epithet(taxa, id, key, at)) {
        last_word(match_key(taxon.name)) == last_word(key)
      }
    }
  }

  taxa.ever_ending_like(key)
}

fn had_epithet(taxa: Classification, id: TaxonId, key: Str, span: Span) -> Bool {
  claim result == any at: Moment { span.has(at) and has_epithet(taxa, id, key, at) }

  versions = taxa.timeline(id, span)
  for (stretch, version) in versions {
    if version is some(taxon) and taxon.rank is :species and match_key(taxon.name) == key {
      prove span.has(stretch.through) and has_epithet(taxa, id, key, stretch.through)
      return true
    }
  }

  false
}

fn had_full_name(taxa: Classification, id: TaxonId, key: Str, span: Span) -> Bool {
  claim result == any at: Moment { span.has(at) and has_full_name(taxa, id, key, at) }

  versions = taxa.timeline(id, span)
  for done, (stretch, version) in versions {
    invariant every at: Moment {
      if history.covers(versions[..done], at) { not has_full_name(taxa, id, key, at) }
    }

    taxon = version else continue
    parents: Timeline<Taxon?> = if taxon.parent is some(parent) {
      taxa.timeline(parent, stretch)
    } else {
      [(stretch, none)]
    }

    for tried, (together, above) in parents {
      invariant every at: Moment {
        if history.covers(parents[..tried], at) { not has_full_name(taxa, id, key, at) }
      }

      if full_key(taxon, above) == key {
        prove span.has(together.through) and has_full_name(taxa, id, key, together.through)
        return true
      }
    }
  }

  false
}

fn full_key(taxon: Taxon, parent: Taxon?) -> Text {
  own = match_key(taxon.name)
  if taxon.rank is :species and parent is some(above) and above.rank is :genus {
    "{match_key(above.name)} {own}"
  } else {
    own
  }
}
