// Where a specimen belongs. That's never stored. It's worked out from the specimen's identification
// and the revisions since, so a revision writes a few rows however many specimens it moves.
import ./classification { TaxonId }
import ./history { Span, Timeline }
import ./images { ImageName }
import ./state { State }

// A specimen is `placed_by_rule` if it got past a split by its locality, with nobody looking at it.
pub type Status = unidentified | identified | placed_by_rule | unresolved

// `species` is none for an unidentified specimen, and the species that was split for an unresolved
// one.
pub data Placement { status: Status, species: TaxonId? }

pub fn place(state: State, number: Str, at: Moment) -> Placement {
  claim (result.status is :unidentified) == (state.specimens.identified_as(number, at) is none)
  claim (result.status is :unidentified) == (result.species is none)

  // A specimen is never filed under a name that has ended, except as unresolved. And it's
  // unresolved only at a split that has no rule for it.
  claim if result.species is some(id) {
    match state.taxa.known(id, at).fate {
      :accepted => result.status is :identified | :placed_by_rule
      :merged(_) => false
      :split(_) => result.status is :unresolved and ruling(state, id, number, at) is none
    }
  }

  // Nothing else gets a specimen past the split of the species that it was identified as.
  claim if state.specimens.identified_as(number, at) is some(id) {
    match state.taxa.known(id, at).fate {
      :accepted => result == Placement { status: :identified, species: id }
      :merged(_) => true
      :split(_) => if ruling(state, id, number, at) is none {
        result == Placement { status: :unresolved, species: id }
      } else {
        result.status is not :identified
      }
    }
  }

  // However many revisions there have been, it got there by merges and rules alone.
  claim if state.specimens.identified_as(number, at) is some(id) {
    result.species == lineage(state, id, number, at).last()
  }

  first = state.specimens.identified_as(number, at)
    else return Placement { status: :unidentified, species: none }
  passed = lineage(state, first, number, at)
  species = passed[passed.size - 1]
  status: Status = if was_split(state, species, at) {
    :unresolved
  } else if passed[..passed.size - 1].any(id => was_split(state, id, at)) {
    :placed_by_rule
  } else {
    :identified
  }

  Placement { status, species }
}

fn was_split(state: State, species: TaxonId, at: Moment) -> Bool {
  state.taxa.known(species, at).fate is :split(_)
}

// Returns each species that a specimen has passed through, from the one that it was identified as.
fn lineage(state: State, first: TaxonId, number: Str, at: Moment) -> List<TaxonId> {
  claim result.size >= 1 and result[0] == first
  claim every i in 0..result.size {
    match state.taxa.known(result[i], at).fate {
      :accepted => i == result.size - 1
      :merged(into) => result.get(i + 1) == into
      :split(_) => result.get(i + 1) == ruling(state, result[i], number, at)
    }
  }

  var passed: List<TaxonId> = [first]
  while next_species(state, passed[passed.size - 1], number, at) is some(next) { passed.push(next) }

  passed
}

fn next_species(state: State, species: TaxonId, number: Str, at: Moment) -> TaxonId? {
  match state.taxa.known(species, at).fate {
    :accepted => none
    :merged(into) => into
    :split(_) => ruling(state, species, number, at)
  }
}

// Returns the part of a split that its rules give a specimen. One with no locality has none.
fn ruling(state: State, split: TaxonId, number: Str, at: Moment) -> TaxonId? {
  state.specimens.ruling(split, try state.specimens.locality_of(number, at), at)
}

// Returns the species that `place` gives a specimen throughout `span`.
pub fn stays(state: State, number: Str, span: Span) -> Timeline<TaxonId?> {
  var found = Timeline<TaxonId?>()
  for (stretch, identification) in state.specimens.identifications_in(number, span) {
    if identification?.species is some(first) {
      found.append(stays_from(state, first, number, stretch))
    } else {
      found.push((stretch, none))
    }
  }

  found
}

fn stays_from(state: State, species: TaxonId, number: Str, span: Span) -> Timeline<TaxonId?> {
  var found = Timeline<TaxonId?>()
  for (stretch, successor) in successors(state, species, number, span) {
    if successor is some(next) {
      found.append(stays_from(state, next, number, stretch))
    } else {
      found.push((stretch, species))
    }
  }

  found
}

// Returns what `next_species` gives throughout `span`.
fn successors(state: State, species: TaxonId, number: Str, span: Span) -> Timeline<TaxonId?> {
  var found = Timeline<TaxonId?>()
  for (stretch, fate) in state.taxa.fates(species, span) {
    match fate {
      :accepted => found.push((stretch, none))
      :merged(into) => found.push((stretch, into))
      :split(_) => found.append(rulings(state, species, number, stretch))
    }
  }

  found
}

fn rulings(state: State, split: TaxonId, number: Str, span: Span) -> Timeline<TaxonId?> {
  var found = Timeline<TaxonId?>()
  for (stretch, locality) in state.specimens.localities_in(number, span) {
    found.append(state.specimens.rulings(split, locality else [], stretch))
  }

  found
}

pub const unidentified_folder = "~unidentified"

// Returns the path of the folder that a specimen with this placement is filed in.
pub fn Placement.path(self, state: State, at: Moment) -> Text {
  if @species is some(id) { state.taxa.path(id, at) } else { unidentified_folder }
}

// Calls `visit` with the number and each image of every specimen that had no identification.
pub fn each_unidentified(state: State, at: Moment, visit: fn(Text, ImageName)) {
  state.images.each_number(number => {
    if state.specimens.identified_as(number, at) is none {
      for image in state.images.showing(number, at) { visit(number, image) }
    }
  })
}
