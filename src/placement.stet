// Where a specimen belongs. That's never stored. It's worked out from the specimen's identification
// and the revisions since, so a revision writes a few rows however many specimens it moves.
import ./classification { TaxonId }
import ./images { ImageName }
import ./state { State }

// A specimen is `placed_by_rule` if it got past a split by its locality, with nobody looking at it.
pub type Status = unidentified | identified | placed_by_rule | unresolved

// `species` is none for an unidentified specimen, and the species that was split for an unresolved
// one.
pub data Placement { status: Status, species: TaxonId? }

pub fn place(state: State, number: Str, at: Moment) -> Placement {
  var species = state.specimens.identified_as(number, at)
    else return Placement { status: :unidentified, species: none }
  var status = Status.identified
  loop {
    match state.taxa.known(species, at).fate {
      :accepted => return Placement { status, species }
      :merged(into) => species = into
      :split(_) => {
        locality = state.specimens.locality_of(number, at) else []
        species = state.specimens.ruling(species, locality, at)
          else return Placement { status: :unresolved, species }
        status = :placed_by_rule
      }
    }
  }
}

pub const unidentified_folder = "~unidentified"

// Returns the path of the folder that a specimen with this placement is filed in.
pub fn Placement.path(self, state: State, at: Moment) -> Text {
  if @species is some(id) { state.taxa.path(id, at) } else { unidentified_folder }
}

// Calls `visit` with the number and each image of every specimen that had no identification.
pub fn each_unidentified(state: State, at: Moment, visit: fn(Text, ImageName)) {
  state.images.each_number(number => {
    if state.specimens.identified_as(number, at) is none {
      for image in state.images.showing(number, at) { visit(number, image) }
    }
  })
}
