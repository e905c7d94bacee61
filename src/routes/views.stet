// The parts that several routes' responses share.
import json { Json }
import /src/classification { Fate, Name, TaxonId }
import /src/state { State }

// When a record was made, by whom and why.
pub data Signed is Json { at: Moment, by: Text, note: Text }

pub fn signed(state: State, at: Moment) -> Signed {
  signature = state.signature(at)
  Signed { at, by: signature.by, note: signature.note }
}

// A taxon as it was at one moment.
pub data TaxonLink is Json { id: TaxonId, name: Name, path: Text }

pub fn taxon_link(state: State, id: TaxonId, at: Moment) -> TaxonLink {
  TaxonLink { id, name: state.taxa.known(id, at).name, path: state.taxa.path(id, at) }
}

pub type TaxonStatus = accepted | merged | split

pub table status_of(fate: Fate) -> TaxonStatus {
  :accepted  => :accepted
  :merged(_) => :merged
  :split(_)  => :split
}
