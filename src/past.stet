// Proofs that later changes make no difference to what's read about the past. `State.rules` proves
// that each change `continues` the state before it, and these hold for any state that does.
import ./citations { had_been_filed, is_filed, is_in_folder, resolve }
import ./classification { Steps, TaxonId, match_key }
import ./folders {
  Folder, contents, has_file, has_image, is_in_branch, is_in_subfolder, is_listed, lists_subfolders,
  subfolder_has_image, Subfolder,
}
import ./images { ImageName }
import ./names { has_epithet, has_full_name, is_match }
import ./placement { followed, is_placed, leads_to, lineage, place, successor }
import ./places { PlaceName }
import ./state { State }
import ./tally { same_count }

// So they hold after any number of changes.
pub proof fn changes_add_up(first: State, second: State, third: State) {
  require second.continues(first), third.continues(second)
  claim third.continues(first)
}

// A path that's made from where one of an image's specimens was leads to that image, with any date
// from then on.
pub proof fn citation_works(
  state: State,
  name: ImageName,
  number: Text,
  at: Moment,
  path: Text,
  through: Moment,
) {
  require state.is_dated(), state.images.shows(name, number, at), at <= through
  require not name.bytes.has('/')
  claim if place(state, number, at) returns placed
      and placed.path(state, at) returns folder
      and path == "{folder}/{name}"
      and resolve(state, path, through) returns found {
    identical(found, state.images.stored(name))
  }

  if place(state, number, at) returns placed {
    if placed.path(state, at) returns folder { prove is_in_folder(state, number, folder, at) }
  }
}

// A citation that has given an image gives the same one for ever, even if its date hadn't ended.
// So does its path with any later date, or with none.
pub proof fn citation_lasts(
  before: State,
  after: State,
  path: Text,
  through: Moment,
  later: Moment,
) {
  require before.is_dated(), after.continues(before), through <= later
  claim if resolve(before, path, through) returns some(image)
      and resolve(after, path, later) returns found {
    identical(found, some(image))
  }

  if path.cut_last('/') is (folder, some(name)) {
    prove every at: Moment {
      if at <= through and is_filed(before, name, folder, at) {
        had_been_filed(after, name, folder, later)
      }
    } by {
      filing_lasts(before, after, name, folder, at)
    }
  }
}

// A name that has found a taxon finds it for ever, as of that moment or any later one.
pub proof fn name_lasts(before: State, after: State, name: Text, through: Moment, later: Moment) {
  require before.is_dated(), after.continues(before), through <= later
  claim if names.find(before.taxa, name, through) returns was
      and names.find(after.taxa, name, later) returns now {
    every id in was { now.has(id) }
  }

  if match_key(name) returns key {
    prove every id: TaxonId {
      every at: Moment {
        if at <= through
            and (has_full_name(before.taxa, id, key, at) or has_epithet(before.taxa, id, key, at)) {
          is_match(after.taxa, id, key, later)
        }
      }
    } by {
      naming_lasts(before, after, id, key, at)
    }
  }
}

// A name goes on finding the same taxa.
pub proof fn matches_stay(before: State, after: State, name: Text, through: Moment) {
  require after.continues(before), through <= before.latest
  claim if names.find(before.taxa, name, through) returns was
      and names.find(after.taxa, name, through) returns now {
    every id: TaxonId { now.has(id) == was.has(id) }
  }
}

// A path goes on naming the same folder, or none.
pub proof fn path_stays(before: State, after: State, path: Text, at: Moment) {
  require after.continues(before), at <= before.latest
  claim if folders.find(before, path, at) returns was
      and folders.find(after, path, at) returns now {
    now == was
  }

  same_way_down(before, after, path.parts('/'), path.parts('/').size, at)
}

// A folder keeps its total, its files, and its subfolders with their totals.
pub proof fn folder_stays(before: State, after: State, folder: Folder, at: Moment) {
  require after.continues(before), at <= before.latest
  claim if contents(before, folder, at) returns was and contents(after, folder, at) returns now {
    now.total == was.total
      and (every image: ImageName { has_file(now.files, image) == has_file(was.files, image) })
      and has_all(now.subfolders, was.subfolders)
      and has_all(was.subfolders, now.subfolders)
  }

  same_images(before, after, folder, at)
  if contents(before, folder, at) returns was {
    if contents(after, folder, at) returns now {
      same_count(
        was.total,
        image => has_image(before, folder, image, at),
        now.total,
        image => has_image(after, folder, image, at),
      )
      if folder is :top | :group(_) {
        parent: TaxonId? = if folder is :group(id) { id } else { none }
        same_subfolders(before, after, parent, at, was.subfolders, now.subfolders)
        same_subfolders(after, before, parent, at, now.subfolders, was.subfolders)
      }
    }
  }
}

pub spec fn has_all(listed: [Subfolder], wanted: [Subfolder]) -> Bool {
  every one in wanted {
    any other in listed { other.name == one.name and other.total == one.total }
  }
}

pub proof fn taxon_stays(before: State, after: State, id: TaxonId, at: Moment) {
  require after.continues(before), at <= before.latest
  claim after.taxa.taxon(id, at) == before.taxa.taxon(id, at)
  claim if before.taxa.path(id, at) returns was and after.taxa.path(id, at) returns now {
    now == was
  }

  if before.taxa.path(id, at) returns was {
    same_path(before, at, after, at, id, was)
    if after.taxa.path(id, at) returns now { classification.one_path(after.taxa, id, was, now, at) }
  }
}

pub proof fn specimen_stays(before: State, after: State, number: Text, at: Moment) {
  require after.continues(before), at <= before.latest
  claim if place(before, number, at) returns was and place(after, number, at) returns now {
    now == was
  }

  claim after.specimens.localities.get(number, at) == before.specimens.localities.get(number, at)

  records_stay(before, after, at)
  prove every id: TaxonId {
    successor(after, id, number, at) == successor(before, id, number, at)
  } by {
    same_successor(before, at, after, at, id, number)
  }

  prove after.specimens.identifications.held_taxon(number, at)
    == before.specimens.identifications.held_taxon(number, at)

  if before.specimens.identifications.held_taxon(number, at) is some(first) {
    if lineage(before, first, number, at) returns was {
      if lineage(after, first, number, at) returns now {
        prove every i in 0..was.size + 1 { was.get(i) == now.get(i) }
        prove was.size == now.size
        prove was == now
      }
    }
  }
}

pub proof fn image_stays(before: State, after: State, name: ImageName, at: Moment) {
  require after.continues(before), at <= before.latest
  claim if before.images.list_at(name, at) returns was
      and after.images.list_at(name, at) returns now {
    now == was
  }

  records_stay(before, after, at)
  if before.images.list_at(name, at) returns some(was) {
    if after.images.list_at(name, at) returns some(now) {
      same_members_sorted(was, now, (one, other) => one < other)
    }
  }
}

// Whether the records that held in `one` at `at` are those that held in `other` at `then`.
spec fn alike(one: State, at: Moment, other: State, then: Moment) -> Bool {
  one.specimens.rules.are_like(at, other.specimens.rules, then) and every key: Text {
    one.taxa.version(key, at) == other.taxa.version(key, then)
      and one.specimens.identifications.held_taxon(key, at)
        == other.specimens.identifications.held_taxon(key, then)
      and one.specimens.localities.held(key, at) == other.specimens.localities.held(key, then)
      and every number: Text {
        one.images.shows(key, number, at) == other.images.shows(key, number, then)
      }
  }
}

proof fn records_stay(before: State, after: State, at: Moment) {
  require after.continues(before), at <= before.latest
  claim alike(before, at, after, at)
}

proof fn same_path(one: State, at: Moment, other: State, then: Moment, id: TaxonId, path: [u8]) {
  require alike(one, at, other, then)
  decreases path.size
  claim one.taxa.has_path(id, path, at) == other.taxa.has_path(id, path, then)
}

proof fn same_narrowest_match(
  one: State,
  at: Moment,
  other: State,
  then: Moment,
  split: TaxonId,
  area: [PlaceName],
) {
  require alike(one, at, other, then)
  claim one.specimens.rules.narrowest_match_spec(split, area, at)
    == other.specimens.rules.narrowest_match_spec(split, area, then)
}

proof fn same_successor(
  one: State,
  at: Moment,
  other: State,
  then: Moment,
  id: TaxonId,
  number: Text,
) {
  require alike(one, at, other, then)
  claim successor(one, id, number, at) == successor(other, id, number, then)

  same_narrowest_match(one, at, other, then, id, one.specimens.localities.held(number, at) else [])
}

proof fn same_following(
  one: State,
  at: Moment,
  other: State,
  then: Moment,
  first: TaxonId,
  number: Text,
  steps: Int,
) {
  require alike(one, at, other, then)
  decreases steps
  claim followed(one, first, number, at, steps) == followed(other, first, number, then, steps)

  same_successor(one, at, other, then, first, number)
  if successor(one, first, number, at) is some(next) and steps > 0 {
    same_following(one, at, other, then, next, number, steps - 1)
  }
}

proof fn same_place(one: State, at: Moment, other: State, then: Moment, number: Text) {
  require alike(one, at, other, then)
  claim every taxon: TaxonId? {
    is_placed(one, number, taxon, at) == is_placed(other, number, taxon, then)
  }

  if one.specimens.identifications.held_taxon(number, at) is some(first) {
    prove every steps: Steps {
      followed(one, first, number, at, steps.count)
        == followed(other, first, number, then, steps.count)
    } by {
      same_following(one, at, other, then, first, number, steps.count)
    }
  }
}

proof fn same_folder(
  one: State,
  at: Moment,
  other: State,
  then: Moment,
  number: Text,
  folder: [u8],
) {
  require alike(one, at, other, then)
  claim if is_in_folder(one, number, folder, at) { is_in_folder(other, number, folder, then) }

  same_place(one, at, other, then, number)
  prove every id: TaxonId {
    one.taxa.files_at(id, folder, at) == other.taxa.files_at(id, folder, then)
  } by {
    if one.taxa.version(id, at) is some(taxon) {
      if folder.ends_with(taxon.filing_suffix()) {
        same_path(one, at, other, then, id, folder[..folder.size - taxon.filing_suffix().size])
      }
    }
  }
}

// A moment after the last change reads just as that change's does, and that one is final.
proof fn filing_lasts(before: State, after: State, name: ImageName, folder: [u8], at: Moment) {
  require before.is_dated(), after.continues(before), is_filed(before, name, folder, at)
  claim min(at, before.latest) > Moment.epoch()
    and is_filed(after, name, folder, min(at, before.latest))

  then = min(at, before.latest)
  prove every number: Text {
    if is_in_folder(before, number, folder, at) { is_in_folder(after, number, folder, then) }
  } by {
    same_folder(before, at, after, then, number, folder)
  }
}

proof fn naming_lasts(before: State, after: State, id: TaxonId, key: [u8], at: Moment) {
  require before.is_dated(), after.continues(before)
  require has_full_name(before.taxa, id, key, at) or has_epithet(before.taxa, id, key, at)
  claim min(at, before.latest) > Moment.epoch()
  claim has_full_name(after.taxa, id, key, min(at, before.latest))
    or has_epithet(after.taxa, id, key, min(at, before.latest))
}

proof fn same_climb(one: State, other: State, id: TaxonId, top: TaxonId, at: Moment, steps: Int) {
  require alike(one, at, other, at)
  claim one.taxa.climbs_to(id, top, at, steps) == other.taxa.climbs_to(id, top, at, steps)
}

proof fn same_branch(
  one: State,
  other: State,
  parent: TaxonId?,
  name: Text,
  id: TaxonId,
  at: Moment,
) {
  require alike(one, at, other, at)
  claim is_in_branch(one, parent, name, id, at) == is_in_branch(other, parent, name, id, at)

  prove every top: TaxonId {
    one.taxa.is_under(id, top, at) == other.taxa.is_under(id, top, at)
  } by {
    prove every steps: Steps {
      one.taxa.climbs_to(id, top, at, steps.count) == other.taxa.climbs_to(id, top, at, steps.count)
    } by {
      same_climb(one, other, id, top, at, steps.count)
    }
  }
}

proof fn same_specimens(one: State, other: State, parent: TaxonId?, at: Moment) {
  require alike(one, at, other, at)
  claim every name: Text {
    every number: Text {
      is_in_subfolder(one, parent, name, number, at)
        == is_in_subfolder(other, parent, name, number, at)
    }
  } by {
    same_place(one, at, other, at, number)
    prove every id: TaxonId {
      is_in_branch(one, parent, name, id, at) == is_in_branch(other, parent, name, id, at)
    } by {
      same_branch(one, other, parent, name, id, at)
    }
  }
}

proof fn same_images(one: State, other: State, folder: Folder, at: Moment) {
  require alike(one, at, other, at)
  claim every image: ImageName {
    has_image(one, folder, image, at) == has_image(other, folder, image, at)
  }

  prove every number: Text {
    folders.has_specimen(one, folder, number, at) == folders.has_specimen(other, folder, number, at)
  } by {
    same_place(one, at, other, at, number)
    same_specimens(one, other, if folder is :group(id) { id } else { none }, at)
  }
}

proof fn same_subfolders(
  one: State,
  other: State,
  parent: TaxonId?,
  at: Moment,
  these: [Subfolder],
  those: [Subfolder],
) {
  require alike(one, at, other, at)
  require lists_subfolders(one, parent, at, these), lists_subfolders(other, parent, at, those)
  claim has_all(those, these)

  prove every name: Text {
    every image: ImageName {
      subfolder_has_image(one, parent, name, image, at)
        == subfolder_has_image(other, parent, name, image, at)
    }
  } by {
    same_specimens(one, other, parent, at)
  }

  prove every name: Text {
    is_listed(one, parent, name, at) == is_listed(other, parent, name, at)
  }

  prove every this in these {
    every that in those {
      if this.name == that.name { this.total == that.total }
    }
  } by {
    same_count(
      this.total,
      image => subfolder_has_image(one, parent, this.name, image, at),
      that.total,
      image => subfolder_has_image(other, parent, that.name, image, at),
    )
  }
}

proof fn same_way_down(one: State, other: State, names: [[u8]], count: Int, at: Moment) {
  require alike(one, at, other, at)
  decreases count
  claim folders.reached(one, names, count, at) == folders.reached(other, names, count, at)

  if count > 0 { same_way_down(one, other, names, count - 1, at) }
  if names.get(count - 1) is some(name) {
    prove every parent: TaxonId? {
      one.taxa.owners(parent, name, at) == other.taxa.owners(parent, name, at)
    } by {
      same_members_sorted(
        one.taxa.owners(parent, name, at),
        other.taxa.owners(parent, name, at),
        (first, second) => first < second,
      )
    }
  }
}
