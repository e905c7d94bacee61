// Where a specimen belongs. That's never stored. It's worked out from the specimen's identification
// and the revisions since, so a revision writes a few rows however many specimens it moves.
part lemmas/placement

import ./classification { Steps, Taxon, TaxonId }
import ./history { Span, Timeline }
import ./images { ImageName }
import ./state { State }

// A specimen is `placed_by_rule` if it got past a split by its locality, with nobody looking at it.
// It's `undetermined` if it's known only to a genus or a wider taxon.
pub type Status = unidentified | undetermined | identified | placed_by_rule | unresolved

// `taxon` is none for an unidentified specimen, the species that was split for an unresolved
// one, and the wider taxon for an undetermined one.
pub data Placement { status: Status, taxon: TaxonId? }

// The species that a merge or a rule sends a specimen on to, or none if it stays.
pub spec fn successor(state: State, taxon: TaxonId, number: Text, at: Moment) -> TaxonId? {
  opaque
  match state.taxa.fate_of(taxon, at) {
    :accepted => none
    :merged(into) => into
    :split(parts) => {
      locality = state.specimens.localities.held(number, at) else []
      named = try state.specimens.rules.narrowest_match_spec(taxon, locality, at)
      if parts.has(named) { named } else { none }
    }
  }
}

// Where following successors comes to an end, if it does within so many steps.
pub spec fn followed(
  state: State,
  taxon: TaxonId,
  number: Text,
  at: Moment,
  steps: Int,
) -> TaxonId? {
  decreases steps

  next = successor(state, taxon, number, at) else return taxon
  if steps > 0 { followed(state, next, number, at, steps - 1) } else { none }
}

pub spec fn leads_to(
  state: State,
  first: TaxonId,
  last: TaxonId,
  number: Text,
  at: Moment,
) -> Bool {
  opaque
  any steps: Steps { followed(state, first, number, at, steps.count) == last }
}

// Whether a specimen was filed under this taxon, where none is for the unidentified.
pub spec fn is_placed(state: State, number: Text, taxon: TaxonId?, at: Moment) -> Bool {
  first = state.specimens.identifications.held_taxon(number, at) else return taxon is none
  taxon is some(last) and leads_to(state, first, last, number, at)
}

pub fn place(state: State, number: Str, at: Moment) -> Placement {
  claim is_placed(state, number, result.taxon, at)
  claim (result.status is :unidentified)
    == (state.specimens.identifications.taxon_of(number, at) is none)
  claim (result.status is :unidentified) == (result.taxon is none)

  // A specimen is never filed under a name that has ended, except as unresolved. And it's
  // unresolved only at a split that has no rule for it.
  claim if result.taxon is some(id) {
    match state.taxa.known(id, at).fate {
      :accepted => if state.taxa.known(id, at).rank is :species {
        result.status is :identified | :placed_by_rule
      } else {
        result.status is :undetermined
      }
      :merged(_) => false
      :split(parts) =>
        result.status is :unresolved and part_by_locality(state, id, parts, number, at) is none
    }
  }

  // Nothing else gets a specimen past the split of the species that it was identified as.
  claim if state.specimens.identifications.taxon_of(number, at) is some(id) {
    match state.taxa.known(id, at).fate {
      :accepted => result.taxon == id and result.status is :identified | :undetermined
      :merged(_) => true
      :split(parts) => if part_by_locality(state, id, parts, number, at) is none {
        result == Placement { status: :unresolved, taxon: id }
      } else {
        result.status is not :identified
      }
    }
  }

  // However many revisions there have been, it got there by merges and rules alone.
  claim if state.specimens.identifications.taxon_of(number, at) is some(id) {
    result.taxon == lineage(state, id, number, at).last()
  }

  first = state.specimens.identifications.taxon_of(number, at)
    else return Placement { status: :unidentified, taxon: none }
  passed = lineage(state, first, number, at)
  taxon = passed[passed.size - 1]
  proof lineage_leads_on(state, passed, number, at)
  Taxon { rank, fate, .. } = state.taxa.known(taxon, at)
  status: Status = if fate is :split(_) {
    :unresolved
  } else if rank is not :species {
    :undetermined
  } else if passed[..passed.size - 1].any(id => was_split(state, id, at)) {
    :placed_by_rule
  } else {
    :identified
  }

  Placement { status, taxon }
}

fn was_split(state: State, taxon: TaxonId, at: Moment) -> Bool {
  state.taxa.known(taxon, at).fate is :split(_)
}

// Returns each taxon that a specimen has passed through, from the one that it was identified as.
pub fn lineage(state: State, first: TaxonId, number: Str, at: Moment) -> List<TaxonId> {
  claim result.size >= 1 and result[0] == first
  claim every i in 0..result.size { result.get(i + 1) == successor(state, result[i], number, at) }
  claim every i in 0..result.size {
    match state.taxa.known(result[i], at).fate {
      :accepted => i == result.size - 1
      :merged(into) => result.get(i + 1) == into
      :split(parts) => result.get(i + 1) == part_by_locality(state, result[i], parts, number, at)
    }
  }

  var passed: List<TaxonId> = [first]
  while next_taxon(state, passed[passed.size - 1], number, at) is some(next) { passed.push(next) }

  passed
}

fn next_taxon(state: State, taxon: TaxonId, number: Str, at: Moment) -> TaxonId? {
  claim result == successor(state, taxon, number, at)

  match state.taxa.known(taxon, at).fate {
    :accepted => none
    :merged(into) => into
    :split(parts) => part_by_locality(state, taxon, parts, number, at)
  }
}

// Returns the part of a split that its rules give a specimen. One with no locality has none.
fn part_by_locality(
  state: State,
  split: TaxonId,
  parts: [TaxonId],
  number: Str,
  at: Moment,
) -> TaxonId? {
  among(
    parts,
    state.specimens.rules.narrowest_match(
      split,
      try state.specimens.localities.get(number, at),
      at,
    ),
  )
}

// A rule counts only if it names one of the split's parts. `Rules.set` refuses any other, and with
// this the proofs needn't trust that of the stored rules.
fn among(parts: [TaxonId], named: TaxonId?) -> TaxonId? {
  if parts.has(try named) { named } else { none }
}

// Returns the taxon that `place` gives a specimen throughout `span`.
pub fn taxa_during(state: State, number: Str, span: Span) -> Timeline<TaxonId?> {
  claim every at: Moment { history.covers(result, at) == span.has(at) }
  claim every (stretch, taxon) in result {
    every at: Moment {
      if stretch.has(at) { is_placed(state, number, taxon, at) }
    }
  }

  identifications = state.specimens.identifications.during(number, span)
  var found = Timeline<TaxonId?>()
  for done, (stretch, identification) in identifications {
    invariant every at: Moment {
      history.covers(found, at) == history.covers(identifications[..done], at)
    }

    if identification?.taxon is some(first) {
      found.append(destinations_during(state, first, number, stretch))
    } else {
      found.push((stretch, none))
    }
  }

  found
}

// Returns where `lineage` ends throughout `span`.
// allow(may-not-terminate): a species ends before its successors do, so they never lead back to it.
fn destinations_during(
  state: State,
  taxon: TaxonId,
  number: Str,
  span: Span,
) -> Timeline<TaxonId?> {
  claim every at: Moment { history.covers(result, at) == span.has(at) }
  claim every (stretch, destination) in result {
    every at: Moment {
      if stretch.has(at) {
        destination is some(last) and leads_to(state, taxon, last, number, at)
      }
    }
  }

  steps = next_taxon_during(state, taxon, number, span)
  var found = Timeline<TaxonId?>()
  for done, (stretch, onward) in steps {
    invariant every at: Moment {
      history.covers(found, at) == history.covers(steps[..done], at)
    }

    if onward is some(next) {
      found.append(destinations_during(state, next, number, stretch))
    } else {
      found.push((stretch, taxon))
    }
  }

  found
}

// Returns what `next_taxon` gives throughout `span`.
fn next_taxon_during(state: State, taxon: TaxonId, number: Str, span: Span) -> Timeline<TaxonId?> {
  claim every at: Moment { history.covers(result, at) == span.has(at) }
  claim every (stretch, next) in result {
    every at: Moment {
      if stretch.has(at) { next == successor(state, taxon, number, at) }
    }
  }

  fates = state.taxa.fates(taxon, span)
  var found = Timeline<TaxonId?>()
  for done, (stretch, fate) in fates {
    invariant every at: Moment {
      history.covers(found, at) == history.covers(fates[..done], at)
    }

    match fate {
      :accepted => found.push((stretch, none))
      :merged(into) => found.push((stretch, into))
      :split(parts) => found.append(part_by_locality_during(state, taxon, parts, number, stretch))
    }
  }

  found
}

// Returns what `part_by_locality` gives throughout `span`.
fn part_by_locality_during(
  state: State,
  split: TaxonId,
  parts: [TaxonId],
  number: Str,
  span: Span,
) -> Timeline<TaxonId?> {
  claim every at: Moment { history.covers(result, at) == span.has(at) }
  claim every (stretch, part) in result {
    every at: Moment {
      if stretch.has(at) {
        locality = state.specimens.localities.held(number, at) else []
        part == among(parts, state.specimens.rules.narrowest_match_spec(split, locality, at))
      }
    }
  }

  localities = state.specimens.localities.during(number, span)
  var found = Timeline<TaxonId?>()
  for done, (stretch, locality) in localities {
    invariant every at: Moment {
      history.covers(found, at) == history.covers(localities[..done], at)
    }

    matches = state.specimens.rules.narrowest_match_during(split, locality else [], stretch)
    found.append(matches.map(((time, named)) => (time, among(parts, named))))
  }

  found
}

pub const unidentified_folder = "~unidentified"

// Whether `path` was where this taxon's own specimens were filed, where none is for the
// unidentified.
pub spec fn has_folder(state: State, taxon: TaxonId?, path: [u8], at: Moment) -> Bool {
  if taxon is some(id) { state.taxa.files_at(id, path, at) } else { path == unidentified_folder }
}

// Returns the path of the folder that a specimen with this placement is filed in.
pub fn Placement.path(self, state: State, at: Moment) -> Text {
  claim has_folder(state, @taxon, result, at)

  if @taxon is some(id) { state.taxa.filing_path(id, at) } else { unidentified_folder }
}

pub spec fn shows_unidentified(state: State, image: ImageName, at: Moment) -> Bool {
  any number: Text {
    state.images.shows(image, number, at) and is_placed(state, number, none, at)
  }
}

pub spec fn lists_unidentified(
  state: State,
  image: ImageName,
  numbers: [Text],
  at: Moment,
) -> Bool {
  every number: Text {
    numbers.has(number)
      == (state.images.shows(image, number, at) and is_placed(state, number, none, at))
  }
}

// Returns each image that showed specimens with no identification, and their numbers.
pub fn unidentified(state: State, at: Moment) -> Map<ImageName, List<Text>> {
  claim every image: ImageName { result.has(image) == shows_unidentified(state, image, at) }
  claim every image, numbers in result { lists_unidentified(state, image, numbers, at) }

  var found = Map<ImageName, List<Text>>()
  for (image, numbers) in state.images.all_lists(at) {
    invariant identical(_rest.images, state.images) and _rest.at == at
    invariant every other, listed in found {
      shows_unidentified(state, other, at) and lists_unidentified(state, other, listed, at)
    }

    invariant every other: ImageName {
      if shows_unidentified(state, other, at) { found.has(other) or _rest.has_left(other) }
    }

    waiting = numbers.filter(number => state.specimens.identifications.taxon_of(number, at) is none)
    if not waiting.is_empty() { found[image] = waiting }
  }

  found
}

// Returns the number and the taxon of every specimen that was placed in one of `taxa`. Such a
// specimen was identified as one of them, or as something that led to one.
pub fn placed_in(state: State, taxa: Set<TaxonId>, at: Moment) -> List<(Text, TaxonId)> {
  claim every (number, taxon) in result { taxa.has(taxon) and is_placed(state, number, taxon, at) }

  claim every number: Text {
    every taxon in taxa {
      if is_placed(state, number, taxon, at) { result.has((number, taxon)) }
    }
  }

  sources = state.taxa.with_predecessors(taxa)
  numbers =
    sources.keys().flat_map(source => state.specimens.identifications.specimens_of(source, at))
  prove every number: Text {
    every taxon in taxa {
      if is_placed(state, number, taxon, at) { numbers.has(number) }
    }
  } by {
    comes_from(state, sources, number, taxon, at)
  }

  var found = List<(Text, TaxonId)>()
  for done, number in numbers {
    invariant every i in 0..done {
      every taxon in taxa {
        if is_placed(state, numbers[i], taxon, at) { found.has((numbers[i], taxon)) }
      }
    }

    if place(state, number, at).taxon is some(taxon) and taxa.has(taxon) {
      found.push((number, taxon))
    }
  }

  found
}
