// Proofs that later changes make no difference to what's read about the past. `State.rules` proves
// that each change `continues` the state before it, and these hold for any state that does.
import ./classification { TaxonId }
import ./images { ImageName }
import ./placement { lineage, place, successor }
import ./specimens { PlaceName }
import ./state { State }

// So they hold after any number of changes.
pub proof fn changes_add_up(first: State, second: State, third: State) {
  require second.continues(first), third.continues(second)
  claim third.continues(first)
}

pub proof fn taxon_stays(before: State, after: State, id: TaxonId, at: Moment) {
  require after.continues(before), at <= before.latest
  claim after.taxa.taxon(id, at) == before.taxa.taxon(id, at)
  claim if before.taxa.path(id, at) returns was and after.taxa.path(id, at) returns now {
    now == was
  }

  records_stay(before, after, at)
  if before.taxa.path(id, at) returns was {
    same_path(before, at, after, at, id, was)
    if after.taxa.path(id, at) returns now { one_path(after, id, was, now, at) }
  }
}

pub proof fn specimen_stays(before: State, after: State, number: Text, at: Moment) {
  require after.continues(before), at <= before.latest
  claim if place(before, number, at) returns was and place(after, number, at) returns now {
    now == was
  }

  claim after.specimens.locality_of(number, at) == before.specimens.locality_of(number, at)

  records_stay(before, after, at)
  prove every id: TaxonId {
    successor(after, id, number, at) == successor(before, id, number, at)
  } by {
    same_successor(before, at, after, at, id, number)
  }

  prove every id: TaxonId { after.taxa.fate_of(id, at) == before.taxa.fate_of(id, at) }
  prove after.specimens.label(number, at) == before.specimens.label(number, at)

  if before.specimens.label(number, at) is some(first) {
    if lineage(before, first, number, at) returns was {
      if lineage(after, first, number, at) returns now {
        prove every i in 0..was.size + 1 { was.get(i) == now.get(i) }
        prove was == now
      }
    }
  }
}

pub proof fn image_stays(before: State, after: State, name: ImageName, at: Moment) {
  require after.continues(before), at <= before.latest
  claim after.images.list_at(name, at) == before.images.list_at(name, at)
}

// Whether the records that held in `one` at `at` are those that held in `other` at `then`.
spec fn alike(one: State, at: Moment, other: State, then: Moment) -> Bool {
  every key: Text {
    one.taxa.version(key, at) == other.taxa.version(key, then)
      and one.specimens.label(key, at) == other.specimens.label(key, then)
      and one.specimens.origin(key, at) == other.specimens.origin(key, then)
      and one.specimens.rule_under(key, at) == other.specimens.rule_under(key, then)
      and one.images.list(key, at) == other.images.list(key, then)
  }
}

proof fn records_stay(before: State, after: State, at: Moment) {
  require after.continues(before), at <= before.latest
  claim alike(before, at, after, at)
}

proof fn same_path(one: State, at: Moment, other: State, then: Moment, id: TaxonId, path: [u8]) {
  require alike(one, at, other, then)
  decreases path.size
  claim one.taxa.has_path(id, path, at) == other.taxa.has_path(id, path, then)
}

proof fn one_path(state: State, id: TaxonId, one: [u8], other: [u8], at: Moment) {
  require state.taxa.has_path(id, one, at), state.taxa.has_path(id, other, at)
  decreases one.size
  claim one == other
}

proof fn same_ruling(
  one: State,
  at: Moment,
  other: State,
  then: Moment,
  split: TaxonId,
  area: [PlaceName],
) {
  require alike(one, at, other, then)
  claim one.specimens.ruled(split, area, at) == other.specimens.ruled(split, area, then)
}

proof fn same_successor(
  one: State,
  at: Moment,
  other: State,
  then: Moment,
  id: TaxonId,
  number: Text,
) {
  require alike(one, at, other, then)
  claim successor(one, id, number, at) == successor(other, id, number, then)

  same_ruling(one, at, other, then, id, one.specimens.origin(number, at) else [])
}
