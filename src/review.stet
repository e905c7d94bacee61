// The lists of specimens that need another look.
import json { Json }
import ./classification { TaxonId }
import ./placement { Status }
import ./state { State }

pub table Reason | status: Status {
  unidentified   | :unidentified
  undetermined   | :undetermined
  unresolved     | :unresolved
  placed_by_rule | :placed_by_rule
}

pub Reason is Json

// `total` is the size of the whole list, and `next` is the last of `numbers` if more follow it.
pub data Page { total: Int, numbers: List<Text>, next: Text? }

// Returns the first specimens on one list whose numbers come after `after`, in order of number.
// With `within`, the list has only those that are filed under that taxon. A list may have millions,
// so nothing here holds them all.
pub fn page(
  state: State,
  reason: Reason,
  within: TaxonId?,
  after: Str,
  limit: Size,
  at: Moment,
) -> Page {
  wanted = within.map(id => Set.of(state.taxa.subtree(id, at)))
  var total = 0, later = 0, first = List<Text>()
  each_candidate(state, reason, at, number => {
    placed = placement.place(state, number, at)
    if placed.status != reason.status { return }
    if wanted is some(taxa) and not (placed.taxon is some(id) and taxa.has(id)) { return }
    total += 1
    if number <= after { return }
    later += 1
    first.push(number)
    if first.size > 2 * limit { keep_first(edit first, limit) }
  })

  keep_first(edit first, limit)
  Page { total, next: if later > limit { first.last() } else { none }, numbers: first }
}

fn keep_first(edit numbers: List<Text>, limit: Size) {
  numbers.sort()
  numbers.truncate(limit)
}

// Calls `visit` once with each specimen that may be on a list, in no order.
fn each_candidate(state: State, reason: Reason, at: Moment, visit: fn(Text)) {
  if reason is :unidentified { return each_unidentified(state, at, visit) }

  // Only a specimen whose species has been merged or split can have come to a split.
  taxa = if reason is :undetermined { state.taxa.groups() } else { state.taxa.ever_ended() }
  for id in taxa {
    state.specimens.identifications.each_specimen_of(id, at, visit)
  }
}

// A number with no locality and no image is no specimen. It was mistyped, and has been taken back.
fn each_unidentified(state: State, at: Moment, visit: fn(Text)) {
  state.specimens.localities.each_number(number => {
    if state.specimens.identifications.taxon_of(number, at) is none
        and state.specimens.localities.has(number, at)
        and state.images.last_showing(number, none, at) is none {
      visit(number)
    }
  })

  // One that has images is visited at the first of them.
  for (image, numbers) in state.images.all_lists(at) {
    for number in numbers {
      if state.specimens.identifications.taxon_of(number, at) is none
          and state.images.last_showing(number, image, at) is none {
        visit(number)
      }
    }
  }
}
