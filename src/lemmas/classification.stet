// Lemmas about going up and down the tree of taxa.
part of classification

proof fn climbs_within(taxa: Classification, id: TaxonId, top: TaxonId, at: Moment, steps: Steps) {
  claim if taxa.climbs_to(id, top, at, steps.count) { taxa.is_under(id, top, at) }
}

proof fn child_is_under(
  taxa: Classification,
  id: TaxonId,
  parent: TaxonId,
  top: TaxonId,
  at: Moment,
) {
  require taxa.is_child(id, parent, at), taxa.is_under(parent, top, at)
  claim taxa.is_under(id, top, at)

  prove every steps: Steps {
    if taxa.climbs_to(parent, top, at, steps.count) { taxa.is_under(id, top, at) }
  } by {
    climbs_within(taxa, id, top, at, Steps { count: max(steps.count, 0) + 1 })
  }
}

proof fn has_climbers(
  taxa: Classification,
  found: [TaxonId],
  id: TaxonId,
  top: TaxonId,
  at: Moment,
  steps: Int,
) {
  require found.has(top)
  require every parent in found {
    every child: TaxonId {
      if taxa.is_child(child, parent, at) { found.has(child) }
    }
  }

  decreases steps
  claim if taxa.climbs_to(id, top, at, steps) { found.has(id) }

  if taxa.version(id, at) is some(taxon) and steps > 0 {
    has_climbers(taxa, found, taxon.parent else "", top, at, steps - 1)
  }
}

pub proof fn one_path(taxa: Classification, id: TaxonId, one: [u8], other: [u8], at: Moment) {
  require taxa.has_path(id, one, at), taxa.has_path(id, other, at)
  decreases one.size
  claim one == other
}
