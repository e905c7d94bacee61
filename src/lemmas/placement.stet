// Lemmas about following a specimen through merges and splits.
part of placement

// A specimen is in only one place at a time.
pub proof fn one_place(state: State, number: Text, one: TaxonId?, other: TaxonId?, at: Moment) {
  about is_placed(state, number, one, at), is_placed(state, number, other, at)
  claim if is_placed(state, number, one, at) and is_placed(state, number, other, at) {
    one == other
  }

  if state.specimens.identifications.held_taxon(number, at) is some(first) {
    prove every few: Steps {
      every many: Steps {
        if followed(state, first, number, at, few.count) is some(a)
            and followed(state, first, number, at, many.count) is some(b) {
          a == b
        }
      }
    } by {
      one_end(state, first, number, at, few.count, many.count)
    }
  }
}

// So a folder's specimens can be found from their identifications.
pub proof fn comes_from(
  state: State,
  taxa: Set<TaxonId>,
  number: Text,
  taxon: TaxonId,
  at: Moment,
) {
  require every id in taxa { state.taxa.has_predecessors(taxa, id) }
  require taxa.has(taxon), is_placed(state, number, taxon, at)
  claim state.specimens.identifications.held_taxon(number, at) is some(first) and taxa.has(first)

  if state.specimens.identifications.held_taxon(number, at) is some(first) {
    prove every steps: Steps {
      if followed(state, first, number, at, steps.count) == taxon { taxa.has(first) }
    } by {
      follows_from(state, taxa, first, number, at, steps.count)
    }
  }
}

proof fn follows_from(
  state: State,
  taxa: Set<TaxonId>,
  first: TaxonId,
  number: Text,
  at: Moment,
  steps: Int,
) {
  require every id in taxa { state.taxa.has_predecessors(taxa, id) }
  decreases steps
  claim if followed(state, first, number, at, steps) is some(last) and taxa.has(last) {
    taxa.has(first)
  }

  if successor(state, first, number, at) is some(next) and steps > 0 {
    follows_from(state, taxa, next, number, at, steps - 1)
  }
}

// So a taxon's successors have all of its specimens.
pub proof fn stays_among(
  state: State,
  taxa: Set<TaxonId>,
  number: Text,
  taxon: TaxonId,
  at: Moment,
) {
  require every id in taxa { state.taxa.has_successors(taxa, id, at) }
  require state.specimens.identifications.held_taxon(number, at) is some(first) and taxa.has(first)
  require is_placed(state, number, taxon, at)
  claim taxa.has(taxon) and state.taxa.fate_of(taxon, at) is not :merged(_)

  if state.specimens.identifications.held_taxon(number, at) is some(first) {
    prove every steps: Steps {
      if followed(state, first, number, at, steps.count) == taxon {
        taxa.has(taxon) and state.taxa.fate_of(taxon, at) is not :merged(_)
      }
    } by {
      follows_among(state, taxa, first, number, at, steps.count)
    }
  }
}

proof fn follows_among(
  state: State,
  taxa: Set<TaxonId>,
  first: TaxonId,
  number: Text,
  at: Moment,
  steps: Int,
) {
  require taxa.has(first), every id in taxa { state.taxa.has_successors(taxa, id, at) }
  decreases steps
  claim if followed(state, first, number, at, steps) is some(last) {
    taxa.has(last) and state.taxa.fate_of(last, at) is not :merged(_)
  }

  if successor(state, first, number, at) is some(next) and steps > 0 {
    follows_among(state, taxa, next, number, at, steps - 1)
  }
}

proof fn one_end(state: State, first: TaxonId, number: Text, at: Moment, few: Int, many: Int) {
  decreases few
  claim if followed(state, first, number, at, few) is some(a)
      and followed(state, first, number, at, many) is some(b) {
    a == b
  }

  if successor(state, first, number, at) is some(next) and few > 0 {
    one_end(state, next, number, at, few - 1, many - 1)
  }
}

proof fn leads_on(state: State, first: TaxonId, last: TaxonId, number: Text, at: Moment) {
  about leads_to(state, first, last, number, at)
  claim if successor(state, first, number, at) is some(next) {
    if leads_to(state, next, last, number, at) { leads_to(state, first, last, number, at) }
  } else {
    if first == last { leads_to(state, first, last, number, at) }
  }

  leads_within(state, first, last, number, at, Steps { count: 0 })
  if successor(state, first, number, at) is some(next) {
    prove every steps: Steps {
      if followed(state, next, number, at, steps.count) == last {
        leads_to(state, first, last, number, at)
      }
    } by {
      leads_within(state, first, last, number, at, Steps { count: max(steps.count, 0) + 1 })
    }
  }
}

proof fn leads_within(
  state: State,
  first: TaxonId,
  last: TaxonId,
  number: Text,
  at: Moment,
  steps: Steps,
) {
  claim if followed(state, first, number, at, steps.count) == last {
    leads_to(state, first, last, number, at)
  }
}

proof fn lineage_leads_on(state: State, passed: [TaxonId], number: Text, at: Moment) {
  require passed.size >= 1
  require every i in 0..passed.size { passed.get(i + 1) == successor(state, passed[i], number, at) }
  claim leads_to(state, passed[0], passed[passed.size - 1], number, at)

  if passed.size > 1 { lineage_leads_on(state, passed[1..], number, at) }
}
