// The lists of specimens that need another look.
import json { Json }
import ./classification { TaxonId }
import ./placement { Status }
import ./state { State }

pub table Reason | status: Status {
  unidentified   | :unidentified
  undetermined   | :undetermined
  unresolved     | :unresolved
  placed_by_rule | :placed_by_rule
}

pub Reason is Json

// Returns the specimens on one list, in order of number. With `within`, it has only those that are
// filed under that taxon.
pub fn list(state: State, reason: Reason, within: TaxonId?, at: Moment) -> List<Text> {
  wanted = within.map(id => Set.of(state.taxa.subtree(id, at)))
  numbers = candidates(state, reason, at).filter(number => {
    placed = placement.place(state, number, at)
    taxa = wanted else return placed.status == reason.status
    placed.status == reason.status and placed.species is some(id) and taxa.has(id)
  })

  numbers.sorted()
}

fn candidates(state: State, reason: Reason, at: Moment) -> List<Text> {
  if reason is :undetermined {
    return state.taxa.groups().flat_map(id => state.specimens.labeled(id, at))
  }

  // Only a specimen whose species has been merged or split can have come to a split.
  if reason is not :unidentified {
    return state.taxa.ever_ended().flat_map(id => state.specimens.labeled(id, at))
  }

  // A number with no locality and no image is no specimen. It was mistyped, and has been taken
  // back.
  var numbers = Set<Text>()
  state.specimens.each_ever_located(number => {
    if state.specimens.identified_as(number, at) is none
        and state.specimens.is_located(number, at) {
      numbers.add(number)
    }
  })

  for _, waiting in placement.unidentified(state, at) { numbers.extend(waiting) }

  numbers.keys()
}
