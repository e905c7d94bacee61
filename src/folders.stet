// The folder tree, which is derived from the records for whichever moment is asked for.
import ./classification { Rank, TaxonId }
import ./images { ImageName }
import ./placement { is_placed, unidentified_folder }
import ./state { State }
import ./tally { Tally }

// A folder holds either other folders or images.
pub type Folder =
  | top
  | group(TaxonId)
  | species(TaxonId)
  | unresolved(List<TaxonId>)  // A name that was reused and split again has one folder for all.
  | unidentified

// Returns the folder that had this path, where "" is the top.
pub fn find(state: State, path: Str, at: Moment) -> Folder? {
  if path == "" { return :top }
  if path == unidentified_folder { return :unidentified }

  var folder = Folder.top
  for name in path.split('/') {
    parent: TaxonId? = match folder {
      :top => none
      :group(id) => id
      else => return none
    }

    ids = state.taxa.taxa_named(parent, name, at)
      .filter(id => state.taxa.known(id, at).folder_name() == name)
    taxon = state.taxa.known(try ids.first(), at)
    folder = match taxon.fate {
      :accepted => if taxon.rank is :species { :species(ids[0]) } else { :group(ids[0]) }
      :split(_) => :unresolved(ids)
      :merged(_) => return none
    }
  }

  folder
}

// Returns the paths, as of `at`, of what has become of the folders that once had this path.
pub fn heirs(state: State, path: Str, at: Moment) -> List<Text> {
  var waiting = former_taxa(state, path, at), seen = Set<TaxonId>(), paths = Set<Text>()
  while waiting.pop() is some(id) {
    if not seen.add(id) { continue }
    taxon = state.taxa.known(id, at)
    if taxon.fate is not :merged(_) { paths.add(state.taxa.path(id, at)) }
    waiting.append(taxon.successors())
  }

  paths.keys().sorted()
}

fn former_taxa(state: State, path: Str, at: Moment) -> List<TaxonId> {
  // A path can only begin to exist when one of its parts is given its name or its parent.
  var moments = Set<Moment>(), parents: List<TaxonId?> = [none]
  for name in path.split('/') {
    versions = parents.flat_map(parent => state.taxa.ever_named(parent, name))
    for (_, since) in versions {
      if since <= at { moments.add(since) }
    }

    parents = Set.of(versions.map(((id, _)) => id)).keys().map(id => some(id))
  }

  var found = List<TaxonId>()
  for moment in moments {
    match find(state, path, moment) else continue {
      :group(id) | :species(id) => found.push(id)
      :unresolved(ids) => found.append(ids)
      :top | :unidentified => {}
    }
  }

  found
}

// `taxon` is none for a folder of unresolved or unidentified specimens.
pub data Subfolder { name: Text, taxon: (TaxonId, Rank)?, total: Size }

// An image, and those of its specimens that put it in this folder.
pub data Filed { image: ImageName, specimens: List<Text> }

// The subfolders are in order of name, and the files in order of upload.
pub data Contents { total: Size, subfolders: List<Subfolder> = [], files: List<Filed> = [] }

pub fn contents(state: State, folder: Folder, at: Moment) -> Contents {
  match folder {
    :top => subfolders_of(state, none, at)
    :group(id) => subfolders_of(state, id, at)
    :species(id) => files_of(state, specimens_of(state, [id], at), at)
    :unresolved(ids) => files_of(state, specimens_of(state, ids, at), at)
    :unidentified => files_of(state, placement.unidentified(state, at), at)
  }
}

fn specimens_of(state: State, species: [TaxonId], at: Moment) -> List<Text> {
  claim every number: Text {
    result.has(number) == any id in species { is_placed(state, number, id, at) }
  }

  placement.placed_in(state, Set.of(species), at).map(((number, _)) => number)
}

fn files_of(state: State, numbers: [Text], at: Moment) -> Contents {
  var files = Map<ImageName, List<Text>>()
  for number in numbers {
    for image in state.images.showing(number, at) { files.get_or_insert(image, []).push(number) }
  }

  listed(files)
}

fn listed(files: Map<ImageName, List<Text>>) -> Contents {
  var list = files.map((image, numbers) => Filed { image, specimens: numbers.sorted() })
  list.sort_by(file => file.image[..])
  Contents { total: files.size, files: list }
}

fn subfolders_of(state: State, parent: TaxonId?, at: Moment) -> Contents {
  var taxa = Map<Text, (TaxonId, Rank)?>(), subfolder_of = Map<TaxonId, Text>()
  for child in state.taxa.children(parent, at) {
    taxon = state.taxa.known(child, at)
    name = taxon.folder_name()
    taxa[name] = if taxon.fate is :accepted { some((child, taxon.rank)) } else { none }
    for id in state.taxa.subtree(child, at) { subfolder_of[id] = name }
  }

  var tally = Tally()
  for (number, species) in placement.placed_in(state, Set.of(subfolder_of.keys()), at) {
    for image in state.images.showing(number, at) { tally.add(subfolder_of[species], image) }
  }

  if parent is none {
    taxa[unidentified_folder] = none
    for number in placement.unidentified(state, at) {
      for image in state.images.showing(number, at) { tally.add(unidentified_folder, image) }
    }
  }

  // An accepted taxon is listed even if it's empty, so that curators can find it.
  subfolders = taxa
    .map((name, taxon) => Subfolder { name, taxon, total: tally.total_of(name) })
    .filter(subfolder => subfolder.taxon is not none or subfolder.total > 0)
  Contents {
    total: tally.total(),
    subfolders: subfolders.sorted_by(subfolder => subfolder.name[..]),
  }
}
