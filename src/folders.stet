// The folder tree, which is derived from the records for whichever moment is asked for.
import ./classification { Rank, Taxon, TaxonId, undetermined_folder }
import ./images { ImageName }
import ./placement { is_placed, unidentified_folder }
import ./state { State }
import ./tally { Tally, counts, is_count }

// A folder holds either other folders or images.
pub type Folder =
  | top
  | group(TaxonId)
  | species(TaxonId)
  | unresolved(List<TaxonId>)  // A name that was reused and split again has one folder for all.
  | undetermined(TaxonId)
  | unidentified

// Returns the folder that had this path, where "" is the top.
pub fn find(state: State, path: Str, at: Moment) -> Folder? {
  claim result == folder_at(state, path, at)

  if path == "" { return :top }
  if path == unidentified_folder { return :unidentified }

  names = path.split('/').list()
  var folder = Folder.top
  for done, name in names {
    invariant reached(state, path.parts('/'), done, at) == folder

    proof stays_lost(state, path.parts('/'), done + 1, names.size, at)
    parent: TaxonId? = match folder {
      :top => none
      :group(id) => id
      else => return none
    }

    if parent is some(id) and name == undetermined_folder {
      folder = :undetermined(id)
      continue
    }

    ids = state.taxa.find_owners(parent, name, at)
    folder = try folder_of(state.taxa.known(try ids.first(), at), ids)
  }

  folder
}

// Returns the folder that these taxa share, given the first of them.
fn folder_of(first: Taxon, ids: [TaxonId]) -> Folder? {
  id = try ids.first()
  match first.fate {
    :accepted => if first.rank is :species { Folder.species(id) } else { :group(id) }
    :split(_) => :unresolved(ids)
    :merged(_) => none
  }
}

pub spec fn folder_at(state: State, path: [u8], at: Moment) -> Folder? {
  if path == "" { return :top }
  if path == unidentified_folder { return :unidentified }
  reached(state, path.parts('/'), path.parts('/').size, at)
}

// The folder that the first `count` names lead to.
pub spec fn reached(state: State, names: [[u8]], count: Int, at: Moment) -> Folder? {
  decreases count

  if count <= 0 { return :top }
  parent: TaxonId? = match try reached(state, names, count - 1, at) {
    :top => none
    :group(id) => id
    else => return none
  }

  name = try names.get(count - 1)
  if parent is some(id) and name == undetermined_folder { return :undetermined(id) }
  ids = state.taxa.owners(parent, name, at)
  if ids.size > 1 << 48 { return none }  // A proof's lists have no limit, but a Folder's do.
  folder_of(try state.taxa.version(try ids.first(), at), ids)
}

proof fn stays_lost(state: State, names: [[u8]], few: Int, many: Int, at: Moment) {
  require 0 <= few <= many
  decreases many
  claim if reached(state, names, few, at) is none { reached(state, names, many, at) is none }

  if few < many { stays_lost(state, names, few, many - 1, at) }
}

// Returns the paths, as of `at`, of what has become of the folders that once had this path.
pub fn heirs(state: State, path: Str, at: Moment) -> List<Text> {
  var taxa = List<TaxonId>(), paths = Set<Text>()
  for folder in former_folders(state, path, at) {
    match folder {
      :group(id) | :species(id) => taxa.push(id)
      :unresolved(ids) => taxa.append(ids)
      :undetermined(id) => paths.add(state.taxa.filing_path(id, at))
      :top | :unidentified => {}
    }
  }

  paths.extend(legacy(state, taxa, at))
  paths.keys().sorted()
}

// Returns where else a folder's path would lead, if it were only an old one.
pub fn see_also(state: State, path: Str, at: Moment) -> List<Text> {
  heirs(state, path, at).filter(heir => heir != path)
}

// Returns the paths of these taxa's folders, and of all that they've led to by merges and splits.
pub fn legacy(state: State, taxa: [TaxonId], at: Moment) -> List<Text> {
  // Wherever a specimen that's identified as one of them has been placed, that's in the list.
  claim every number: Text {
    every id: TaxonId {
      if state.specimens.identifications.held_taxon(number, at) is some(first)
          and taxa.has(first)
          and is_placed(state, number, id, at) {
        any path in result { state.taxa.has_path(id, path, at) }
      }
    }
  }

  reach = state.taxa.with_successors(taxa, at)
  prove every number: Text {
    every id: TaxonId {
      if state.specimens.identifications.held_taxon(number, at) is some(first)
          and reach.has(first)
          and is_placed(state, number, id, at) {
        reach.has(id) and state.taxa.fate_of(id, at) is not :merged(_)
      }
    }
  } by {
    placement.stays_among(state, reach, number, id, at)
  }

  ids = reach.keys()
  var paths = Set<Text>()
  for done, id in ids {
    invariant every i in 0..done {
      state.taxa.fate_of(ids[i], at) is :merged(_)
        or any path in paths { state.taxa.has_path(ids[i], path, at) }
    }

    if state.taxa.known(id, at).fate is not :merged(_) { paths.add(state.taxa.path(id, at)) }
  }

  paths.keys().sorted()
}

// Each specimen that's identified as a taxon is filed in or below one of that taxon's folders.
pub proof fn legacy_has_specimens(state: State, id: TaxonId, number: Text, at: Moment) {
  require state.specimens.identifications.held_taxon(number, at) == id
  claim if placement.place(state, number, at) returns placed
      and placed.path(state, at) returns filed
      and legacy(state, [id], at) returns paths {
    any path in paths { filed == path or filed == "{path}/{undetermined_folder}" }
  }

  if placement.place(state, number, at) returns placed {
    if placed.taxon is some(last) {
      prove every one: Text {
        every other: List<u8> {
          if state.taxa.has_path(last, one, at) and state.taxa.has_path(last, other, at) {
            one == other
          }
        }
      } by {
        classification.one_path(state.taxa, last, one, other, at)
      }
    }
  }
}

fn former_folders(state: State, path: Str, at: Moment) -> List<Folder> {
  // A path can only begin to exist when one of its parts is given its name or its parent.
  var moments = Set<Moment>(), parents: List<TaxonId?> = [none]
  for name in path.split('/') {
    versions = parents.flat_map(parent => state.taxa.ever_named(parent, name))
    for (_, since) in versions {
      if since <= at { moments.add(since) }
    }

    parents = Set.of(versions.map(((id, _)) => id)).keys().map(id => some(id))
  }

  moments.keys().filter_map(moment => find(state, path, moment))
}

// `taxon` is none for a folder of unresolved, undetermined or unidentified specimens.
pub data Subfolder { name: Text, taxon: (TaxonId, Rank)?, total: Size }

// An image, and those of its specimens that put it in this folder.
pub data Filed { image: ImageName, specimens: List<Text> }

// The subfolders are in order of name, and the files in order of upload.
pub data Contents { total: Size, subfolders: List<Subfolder> = [], files: List<Filed> = [] }

// Whether a specimen was in a folder, or anywhere below it.
pub spec fn has_specimen(state: State, folder: Folder, number: Text, at: Moment) -> Bool {
  match folder {
    :top => any name: Text { is_in_subfolder(state, none, name, number, at) }
    :group(id) => any name: Text { is_in_subfolder(state, id, name, number, at) }
    :species(id) | :undetermined(id) => is_placed(state, number, id, at)
    :unresolved(ids) => any id in ids { is_placed(state, number, id, at) }
    :unidentified => is_placed(state, number, none, at)
  }
}

// Whether a specimen was in or below the subfolder of `parent` that had this name.
pub spec fn is_in_subfolder(
  state: State,
  parent: TaxonId?,
  name: Text,
  number: Text,
  at: Moment,
) -> Bool {
  opaque
  (parent is none and name == unidentified_folder and is_placed(state, number, none, at))
    or (parent is not none and name == undetermined_folder and is_placed(state, number, parent, at))
    or any id: TaxonId {
      is_placed(state, number, id, at) and is_in_branch(state, parent, name, id, at)
    }
}

// The same, for a taxon.
pub spec fn is_in_branch(
  state: State,
  parent: TaxonId?,
  name: Text,
  id: TaxonId,
  at: Moment,
) -> Bool {
  opaque
  any child: TaxonId {
    state.taxa.is_child(child, parent, at)
      and state.taxa.is_named(child, name, at)
      and state.taxa.is_under(id, child, at)
  }
}

pub spec fn has_image(state: State, folder: Folder, image: ImageName, at: Moment) -> Bool {
  any number: Text {
    state.images.shows(image, number, at) and has_specimen(state, folder, number, at)
  }
}

pub spec fn subfolder_has_image(
  state: State,
  parent: TaxonId?,
  name: Text,
  image: ImageName,
  at: Moment,
) -> Bool {
  any number: Text {
    state.images.shows(image, number, at) and is_in_subfolder(state, parent, name, number, at)
  }
}

// Whether `subfolders` has each subfolder that was an accepted taxon's or had an image, with its
// total, and no other.
pub spec fn lists_subfolders(
  state: State,
  parent: TaxonId?,
  at: Moment,
  subfolders: [Subfolder],
) -> Bool {
  (every name: Text {
    (any subfolder in subfolders { subfolder.name == name }) == is_listed(state, parent, name, at)
  })
    and every subfolder in subfolders {
      is_count(
        subfolder.total,
        image => subfolder_has_image(state, parent, subfolder.name, image, at),
      )
    }
}

pub spec fn is_listed(state: State, parent: TaxonId?, name: Text, at: Moment) -> Bool {
  has_accepted(state, parent, name, at)
    or any image: ImageName { subfolder_has_image(state, parent, name, image, at) }
}

pub spec fn has_accepted(state: State, parent: TaxonId?, name: Text, at: Moment) -> Bool {
  any id: TaxonId {
    state.taxa.is_child(id, parent, at)
      and state.taxa.is_named(id, name, at)
      and state.taxa.fate_of(id, at) is :accepted
  }
}

pub spec fn is_in_order(files: [Filed]) -> Bool {
  every later in 0..files.size {
    every earlier in 0..later { files[earlier].image < files[later].image }
  }
}

pub spec fn has_file(files: [Filed], image: ImageName) -> Bool {
  any file in files { file.image == image }
}

pub fn contents(state: State, folder: Folder, at: Moment) -> Contents {
  // The total counts each image once, however many of its specimens appear, and leaves none out.
  claim is_count(result.total, image => has_image(state, folder, image, at))
  claim match folder {
    :top => lists_subfolders(state, none, at, result.subfolders) and result.files.is_empty()
    :group(id) => lists_subfolders(state, id, at, result.subfolders) and result.files.is_empty()
    else => result.subfolders.is_empty() and every image: ImageName {
      has_file(result.files, image) == has_image(state, folder, image, at)
    }
  }

  claim is_in_order(result.files)

  match folder {
    :top => subfolders_of(state, none, at)
    :group(id) => subfolders_of(state, id, at)
    :species(id) | :undetermined(id) => files_of(state, specimens_of(state, [id], at), at)
    :unresolved(ids) => files_of(state, specimens_of(state, ids, at), at)
    :unidentified => listed(placement.unidentified(state, at))
  }
}

fn specimens_of(state: State, taxa: [TaxonId], at: Moment) -> List<Text> {
  claim every number: Text {
    result.has(number) == any id in taxa { is_placed(state, number, id, at) }
  }

  placement.placed_in(state, Set.of(taxa), at).map(((number, _)) => number)
}

fn files_of(state: State, numbers: [Text], at: Moment) -> Contents {
  claim is_count(result.total, image => any number in numbers {
    state.images.shows(image, number, at)
  })

  claim every image: ImageName {
    has_file(result.files, image) == any number in numbers { state.images.shows(image, number, at) }
  }

  claim is_in_order(result.files) and result.subfolders.is_empty()

  var files = Map<ImageName, List<Text>>()
  for done, number in numbers {
    invariant every image: ImageName {
      files.has(image) == any i in 0..done { state.images.shows(image, numbers[i], at) }
    }

    file_under(edit files, state.images.showing(number, at), number)
  }

  listed(files)
}

fn file_under(edit files: Map<ImageName, List<Text>>, images: [ImageName], number: Text) {
  claim every image: ImageName {
    files.has(image) == ((old files).has(image) or images.has(image))
  }

  for image in images { files.get_or_insert(image, []).push(number) }
}

fn listed(files: Map<ImageName, List<Text>>) -> Contents {
  claim is_count(result.total, image => files.has(image))
  claim every image: ImageName { has_file(result.files, image) == files.has(image) }
  claim is_in_order(result.files) and result.subfolders.is_empty()

  var list = files.map((image, numbers) => Filed { image, specimens: numbers.sorted() })
  list.sort_by(file => file.image[..])
  proof counts(files.keys(), image => files.has(image))
  Contents { total: files.size, files: list }
}

fn subfolders_of(state: State, parent: TaxonId?, at: Moment) -> Contents {
  claim is_count(result.total, image => any name: Text {
    subfolder_has_image(state, parent, name, image, at)
  })

  claim lists_subfolders(state, parent, at, result.subfolders) and result.files.is_empty()

  tally = tally_below(state, parent, at)

  // An accepted taxon is listed even if it's empty, so that curators can find it.
  accepted = accepted_children(state, parent, at)
  names = Set.of(accepted.keys() + tally.subfolder_names()).keys().sorted()
  prove every name: Text { names.has(name) == is_listed(state, parent, name, at) }
  subfolders =
    names.map(name => Subfolder { name, taxon: accepted.get(name), total: tally.total_of(name) })
  Contents { total: tally.total(), subfolders }
}

// Returns them by the names of their folders.
fn accepted_children(state: State, parent: TaxonId?, at: Moment) -> Map<Text, (TaxonId, Rank)> {
  claim every name: Text { result.has(name) == has_accepted(state, parent, name, at) }

  children = state.taxa.children(parent, at)
  var accepted = Map<Text, (TaxonId, Rank)>()
  for done, child in children {
    invariant every name: Text {
      accepted.has(name) == any i in 0..done {
        state.taxa.is_named(children[i], name, at)
          and state.taxa.fate_of(children[i], at) is :accepted
      }
    }

    taxon = state.taxa.known(child, at)
    if taxon.fate is :accepted { accepted[taxon.folder_name()] = (child, taxon.rank) }
  }

  accepted
}

fn tally_below(state: State, parent: TaxonId?, at: Moment) -> Tally {
  claim every name: Text {
    every image: ImageName {
      result.has_in(name, image) == subfolder_has_image(state, parent, name, image, at)
    }
  }

  specimens = specimens_in_branches(state, parent, at)
  var tally = Tally()
  for done, (number, subfolder) in specimens {
    invariant every name: Text {
      every image: ImageName {
        tally.has_in(name, image) == any i in 0..done {
          specimens[i].1 == name and state.images.shows(image, specimens[i].0, at)
        }
      }
    }

    tally.add_all(subfolder, state.images.showing(number, at))
  }

  tally.add_all(loose_folder(parent), loose_images(state, parent, at))
  tally
}

// A loose specimen is in none of a folder's branches, since it's placed no further than the folder
// itself. Those have a subfolder of their own.
fn loose_folder(parent: TaxonId?) -> Text {
  if parent is none { unidentified_folder } else { undetermined_folder }
}

// Returns the images that showed a loose specimen.
fn loose_images(state: State, parent: TaxonId?, at: Moment) -> List<ImageName> {
  claim every image: ImageName {
    result.has(image) == any number: Text {
      state.images.shows(image, number, at) and is_placed(state, number, parent, at)
    }
  }

  id = parent else return placement.unidentified(state, at).keys()
  numbers = specimens_of(state, [id], at)
  var found = Set<ImageName>()
  for done, number in numbers {
    invariant every image: ImageName {
      found.has(image) == any i in 0..done { state.images.shows(image, numbers[i], at) }
    }

    found.extend(state.images.showing(number, at))
  }

  found.keys()
}

// Returns the number of each specimen that was in a branch of `parent`, and that branch's name.
fn specimens_in_branches(state: State, parent: TaxonId?, at: Moment) -> List<(Text, Text)> {
  claim every number: Text {
    every name: Text {
      result.has((number, name)) == any id: TaxonId {
        is_placed(state, number, id, at) and is_in_branch(state, parent, name, id, at)
      }
    }
  }

  subfolder_of = branches(state, parent, at)
  placement.placed_in(state, Set.of(subfolder_of.keys()), at)
    .map(((number, taxon)) => (number, subfolder_of[taxon]))
}

// Returns each taxon that was below `parent`, with the name of its subfolder.
fn branches(state: State, parent: TaxonId?, at: Moment) -> Map<TaxonId, Text> {
  claim every id: TaxonId {
    every name: Text {
      (result.get(id) == name) == is_in_branch(state, parent, name, id, at)
    }
  }

  children = state.taxa.children(parent, at)
  var subfolder_of = Map<TaxonId, Text>()
  for done, child in children {
    invariant every id: TaxonId {
      every name: Text {
        (subfolder_of.get(id) == name) == any i in 0..done {
          state.taxa.is_named(children[i], name, at) and state.taxa.is_under(id, children[i], at)
        }
      }
    }

    assign(
      edit subfolder_of,
      state.taxa.subtree(child, at),
      state.taxa.known(child, at).folder_name(),
    )
  }

  subfolder_of
}

fn assign(edit subfolder_of: Map<TaxonId, Text>, taxa: [TaxonId], subfolder: Text) {
  claim every id: TaxonId {
    every name: Text {
      (subfolder_of.get(id) == name)
        == ((old subfolder_of).get(id) == name or (name == subfolder and taxa.has(id)))
    }
  }

  for id in taxa {
    if subfolder_of.get_or_insert(id, subfolder) != subfolder {
      panic("a taxon has only one parent")
    }
  }
}
