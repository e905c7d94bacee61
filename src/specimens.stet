// What curators have recorded about specimens. A specimen needs no registering: it's known from
// the first record that has its number.
import server/store
import ./classification { Classification, TaxonId }
import ./history { History }

// A number is one segment of a URL, which can't be made of dots alone.
pub type Number = Text
  where classification.is_tidy(it) and it != "." and it != "..",
    "must be 1 to 200 bytes, with no space at either end"

// An identification with no species withdraws the one before it.
pub data Identification { species: TaxonId? }

pub type Specimens { identifications: History<Text, Identification> = store.Table() }
pub Specimens is store.Tables

pub fn Specimens.new() -> Specimens { Specimens {} }

// Returns whether all that differs from `before` is new rows that are dated in `span`.
pub fn Specimens.only_grew(self, before: Specimens, span: history.Span) -> Bool {
  Specimens { identifications } = self  // A new table won't compile until it's listed here.
  history.only_grew(before.identifications, identifications, span)
}

// Returns the species in the specimen's latest identification, whatever has become of it since.
pub fn Specimens.identified_as(self, number: Str, at: Moment) -> TaxonId? {
  (try history.value_at(@identifications, number, at)).species
}

pub fn Specimens.identifications_of(
  self,
  number: Str,
  at: Moment,
) -> List<(Moment, Identification)> {
  history.rows_through(@identifications, number, at)
}

pub fn Specimens.identify(
  edit self,
  taxa: Classification,
  number: Number,
  species: TaxonId?,
  at: Moment,
) {
  if species is some(id) { _ = taxa.accepted_species(id, at) }
  @identifications.insert((number, at), Identification { species })
}
