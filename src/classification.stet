// The tree of taxa, and the revisions that curators make to it.
part lemmas/classification

import error
import unicode
import server/store
import ./history { History, Span, Timeline }

// A taxon keeps its id when it's renamed or moved.
pub type TaxonId = Text

// From the widest to the narrowest. A parent's rank is wider than its child's, and a taxon's rank
// never changes, so the tree can't have a cycle.
pub type Rank = kingdom | phylum | class | order | family | genus | species

// One folder's name. For a species it's the epithet alone, so that it follows its genus.
pub type Name = Text
  where is_name(it),
    "must be 1 to 200 bytes with no /, _, ~ or backslash, no dot first and no space at either end"

// Paths write a space as _, and mark the folders that aren't taxa with ~.
fn is_name(text: Str) -> Bool {
  is_tidy(text)
    and not text.starts_with(".")
    and not text.bytes.any(byte => byte is '/' | '\\' | '_' | '~')
}

// Returns whether this is a short line with no control character in it, and no space around it.
pub fn is_tidy(text: Str) -> Bool {
  1 <= text.size <= 200
    and unicode.trim(text) == text
    and not text.char_list().any(char => char.is_unsafe_to_print())
}

// A merge or a split ends a species for good, and names species that are accepted at that moment.
// So following successors always leads forward in time, and comes to an end.
pub type Fate = accepted | merged(TaxonId) | split(List<TaxonId>)

pub spec fn Fate.leads_to(self, id: TaxonId) -> Bool {
  match self {
    :accepted => false
    :merged(into) => into == id
    :split(into) => into.has(id)
  }
}

// A taxon with no parent is at the top of the tree.
pub data Taxon { rank: Rank, name: Name, parent: TaxonId?, fate: Fate = :accepted }

pub fn Taxon.successors(self) -> List<TaxonId> {
  match @fate {
    :accepted => []
    :merged(into) => [into]
    :split(into) => into
  }
}

// These find every version of a taxon, current or not. `place` is its parent and its folder name.
// `ended` is its own id, if it's merged or split. `last_word` is that of its name, which is also
// the last of its full name, whatever its genus is called.
data TaxonIndexes {
  place: store.Index<(Text, Text)>,
  parent: store.Index<Text>,
  successor: store.Index<TaxonId>,
  ended: store.Index<TaxonId>,
  last_word: store.Index<Text>,
}

TaxonIndexes is store.Indexes<(TaxonId, Moment), Taxon> {
  fn add_keys(edit self, key: (TaxonId, Moment), taxon: Taxon) {
    claim every place: (Text, Text) {
      @place.has(place)
        == ((old @place).has(place) or place == place_key(taxon.parent, taxon.folder_name()))
    }

    claim every id: Text {
      @parent.has(id) == ((old @parent).has(id) or id == (taxon.parent else ""))
    }

    claim every id: TaxonId {
      if taxon.fate.leads_to(id) { @successor.has(id) }
    }

    claim if taxon.fate is not :accepted { @ended.has(key.0) }
    claim @last_word.has(last_word(match_key(taxon.name)))

    @place.add(place_key(taxon.parent, taxon.folder_name()))
    successors = taxon.successors()
    for done, successor in successors {
      invariant every i in 0..done { @successor.has(successors[i]) }

      @successor.add(successor)
    }

    @parent.add(taxon.parent else "")
    if taxon.fate is not :accepted { @ended.add(key.0) }
    @last_word.add(last_word(match_key(taxon.name)))
  }
}

fn place_key(parent: TaxonId?, name: Str) -> (Text, Text) {
  (parent else "", unicode.name_key(name))
}

// Two names match if they have the same key, which ignores case and how the words are spaced.
pub fn match_key(name: Str) -> Text {
  unicode.words(name).map(word => unicode.name_key(word)).join(" ")
}

pub fn last_word(key: Str) -> Str { key.cut_last(' ').1 else key }

pub type Classification { taxa: History<TaxonId, Taxon, TaxonIndexes> = store.Table() }
pub Classification is store.Tables

pub fn Classification.new() -> Classification { Classification {} }

// Returns whether all that differs from `before` is new rows that are dated in `span`.
pub fn Classification.only_grew(self, before: Classification, span: Span) -> Bool {
  Classification { taxa } = self  // A new table won't compile until it's listed here.
  history.only_grew(before.taxa, taxa, span)
}

pub spec fn Classification.keeps(self, before: Classification, end: Moment) -> Bool {
  history.agree_through(before.taxa, @taxa, end)
}

pub spec fn Classification.is_within(self, span: Span) -> Bool { history.is_within(@taxa, span) }

pub spec fn Classification.version(self, id: TaxonId, at: Moment) -> Taxon? {
  history.held(@taxa, id, at)
}

pub spec fn Classification.fate_of(self, id: TaxonId, at: Moment) -> Fate {
  @version(id, at)?.fate else :accepted
}

pub fn Classification.taxon(self, id: TaxonId, at: Moment) -> Taxon? {
  claim result == @version(id, at)

  history.value_at(@taxa, id, at)
}

// Like `taxon`, for an id that a stored row of that time refers to.
pub fn Classification.known(self, id: TaxonId, at: Moment) -> Taxon {
  claim @version(id, at) == result

  @taxon(id, at) else panic("a row refers only to taxa that were added before it")
}

pub fn Classification.versions(self, id: TaxonId, at: Moment) -> List<(Moment, Taxon)> {
  history.rows_through(@taxa, id, at)
}

pub fn Classification.timeline(self, id: TaxonId, span: Span) -> Timeline<Taxon?> {
  claim every at: Moment { history.covers(result, at) == span.has(at) }
  claim every (stretch, taxon) in result {
    not stretch.is_empty() and every at: Moment {
      if stretch.has(at) { taxon == @version(id, at) }
    }
  }

  history.timeline(@taxa, id, span)
}

// Returns each taxon whose name has ever ended with the same word as this key.
pub fn Classification.ever_ending_like(self, key: Str) -> List<TaxonId> {
  claim result.all_distinct(id => id)
  claim every id: TaxonId {
    every at: Moment {
      if @version(id, at) is some(taxon) and last_word(match_key(taxon.name)) == last_word(key) {
        result.has(id)
      }
    }
  }

  versions = @taxa.all_with_key(it => it.last_word, last_word(key)).keys()
  Set.of(versions.map(((id, _)) => id)).keys()
}

// The taxon's own part of a path. A species that was split keeps a folder for its unresolved
// specimens, and its name is free for one of the parts. One that was merged has no folder.
pub fn Taxon.folder_name(self) -> Text {
  name = @name.replace(" ", "_")
  match @fate {
    :accepted => name
    :merged(_) => "{name}~merged"
    :split(_) => "{name}~unresolved"
  }
}

// Whether `path` is a taxon's folder name, after its parent's path and a slash if it has a parent.
pub spec fn Classification.has_path(self, id: TaxonId, path: [u8], at: Moment) -> Bool {
  decreases path.size

  taxon = @version(id, at) else return false
  name = taxon.folder_name()
  if not path.ends_with(name) { return false }
  size = path.size - name.size
  parent = taxon.parent else return size == 0
  size > 0 and path[size - 1] == '/' and @has_path(parent, path[..size - 1], at)
}

// Returns the path of a taxon's folder, such as "Nymphalidae/Bicyclus/safitza".
// allow(may-not-terminate): a parent has a wider rank, so this goes at most seven deep.
pub fn Classification.path(self, id: TaxonId, at: Moment) -> Text {
  claim @has_path(id, result, at)

  taxon = @known(id, at)
  name = taxon.folder_name()
  if taxon.parent is some(parent) { "{@path(parent, at)}/{name}" } else { name }
}

// Returns the parts of `span` in which a taxon's folder had this path.
// allow(deep-input): a parent has a wider rank, so this goes at most seven deep.
fn Classification.when_at(self, id: TaxonId, path: Str, span: Span) -> List<Span> {
  decreases path.size
  claim every at: Moment {
    history.is_during(result, at) == (span.has(at) and @has_path(id, path, at))
  }

  versions = history.timeline(@taxa, id, span)
  var times = List<Span>()
  for done, (stretch, version) in versions {
    invariant every at: Moment {
      history.is_during(times, at)
        == (history.covers(versions[..done], at) and @has_path(id, path, at))
    }

    taxon = version else continue
    rest = path.strip_suffix(taxon.folder_name()) else continue
    if taxon.parent is some(parent) {
      if rest.strip_suffix("/") is some(above) { times.append(@when_at(parent, above, stretch)) }
    } else if rest.is_empty() {
      times.push(stretch)
    }
  }

  times
}

pub const undetermined_folder = "~undetermined"

// What follows a taxon's path in that of its own specimens. Only a species has them in its folder.
pub fn Taxon.filing_suffix(self) -> Text {
  if @rank is :species { "" } else { "/{undetermined_folder}" }
}

// Whether `path` is where the specimens that are placed in this very taxon are filed.
pub spec fn Classification.files_at(self, id: TaxonId, path: [u8], at: Moment) -> Bool {
  taxon = @version(id, at) else return false
  suffix = taxon.filing_suffix()
  path.ends_with(suffix) and @has_path(id, path[..path.size - suffix.size], at)
}

pub fn Classification.filing_path(self, id: TaxonId, at: Moment) -> Text {
  claim @files_at(id, result, at)

  @path(id, at) + @known(id, at).filing_suffix()
}

// Returns the parts of `span` in which a taxon's own specimens were filed at this path.
pub fn Classification.when_filing_at(self, id: TaxonId, path: Str, span: Span) -> List<Span> {
  claim every at: Moment {
    history.is_during(result, at) == (span.has(at) and @files_at(id, path, at))
  }

  versions = history.timeline(@taxa, id, span)
  var times = List<Span>()
  for done, (stretch, version) in versions {
    invariant every at: Moment {
      history.is_during(times, at)
        == (history.covers(versions[..done], at) and @files_at(id, path, at))
    }

    taxon = version else continue
    own = path.strip_suffix(taxon.filing_suffix()) else continue
    times.append(@when_at(id, own, stretch))
  }

  times
}

// Returns a species' fate throughout `span`, without reading its renames and moves.
pub fn Classification.fates(self, id: TaxonId, span: Span) -> Timeline<Fate> {
  claim every at: Moment { history.covers(result, at) == span.has(at) }
  claim every (stretch, fate) in result {
    every at: Moment {
      if stretch.has(at) { fate == @fate_of(id, at) }
    }
  }

  endings = @taxa.all_with_key(it => it.ended, id).keys()
  prove every at: Moment {
    if @fate_of(id, at) is not :accepted {
      any (_, since) in endings { since <= at }
    }
  }

  var fates = Timeline<Fate>(), rest = span
  while not rest.is_empty() and endings.any(((_, since)) => since <= rest.through) {
    invariant rest.after == span.after and rest.through <= span.through
    invariant every at: Moment {
      history.covers(fates, at) == (span.has(at) and not rest.has(at))
    }

    (stretch, taxon) = history.last_stretch(@taxa, id, rest)
    fates.push((stretch, taxon?.fate else :accepted))
    rest.through = stretch.after
  }

  if not rest.is_empty() { fates.push((rest, :accepted)) }
  fates
}

pub spec fn Classification.is_named(self, id: TaxonId, name: [u8], at: Moment) -> Bool {
  opaque
  @version(id, at) is some(taxon) and taxon.folder_name() == name
}

// The taxa whose folder had exactly this parent and this name, in order of id.
pub spec fn Classification.owners(self, parent: TaxonId?, name: [u8], at: Moment) -> List<TaxonId> {
  opaque

  claim every id: TaxonId {
    result.has(id) == (@is_child(id, parent, at) and @is_named(id, name, at))
  }

  claim result.strictly_sorted((one, other) => one < other)

  keys = @taxa.entries().map(entry => entry.0)
  current = keys.filter(key => history.last_recorded(@taxa, key.0, at) == key.1)
  prove every id: TaxonId {
    if history.last_recorded(@taxa, id, at) is some(since) {
      keys.has((id, since)) and current.has((id, since))
    }
  }

  prove keys.strictly_sorted((one, other) => one < other)
  prove current.strictly_sorted((one, other) => one < other)
  ids = current.map(key => key.0)
  prove ids.strictly_sorted((one, other) => one < other)
  prove every id: TaxonId {
    if @version(id, at) is not none { ids.has(id) }
  }

  ids.filter(id => @is_child(id, parent, at) and @is_named(id, name, at))
}

pub fn Classification.find_owners(self, parent: TaxonId?, name: Str, at: Moment) -> List<TaxonId> {
  claim result == @owners(parent, name, at)

  candidates = @taxa_named(parent, name, at)
  var found = Set<TaxonId>()
  for done, candidate in candidates {
    invariant every id: TaxonId {
      found.has(id)
        == (candidates[..done].has(id) and @is_child(id, parent, at) and @is_named(id, name, at))
    }

    taxon = @known(candidate, at)
    if (taxon.parent else "") == (parent else "") and taxon.folder_name() == name {
      found.add(candidate)
    }
  }

  ids = found.keys().sorted()
  prove every later in 0..ids.size {
    every earlier in 0..later { ids[earlier] < ids[later] }
  }

  prove every id: TaxonId {
    ids.has(id) == (@is_child(id, parent, at) and @is_named(id, name, at))
  }

  prove every id: TaxonId { ids.has(id) == @owners(parent, name, at).has(id) }
  proof same_members_sorted(ids, @owners(parent, name, at), (one, other) => one < other)
  ids
}

// Returns the taxa that had this parent and this folder name, in any case of letters.
fn Classification.taxa_named(self, parent: TaxonId?, name: Str, at: Moment) -> List<TaxonId> {
  claim every id: TaxonId {
    if @is_child(id, parent, at) and @is_named(id, name, at) { result.has(id) }
  }

  history.subjects_at(@taxa, @ever_named(parent, name), at)
}

// Returns each version of any age that had this parent and this folder name.
pub fn Classification.ever_named(self, parent: TaxonId?, name: Str) -> List<(TaxonId, Moment)> {
  @taxa.all_with_key(it => it.place, place_key(parent, name)).keys()
}

// Whether a taxon was directly below `parent`, or at the top if that's none. No taxon's id is "".
pub spec fn Classification.is_child(self, id: TaxonId, parent: TaxonId?, at: Moment) -> Bool {
  @version(id, at) is some(taxon) and (taxon.parent else "") == (parent else "")
}

pub fn Classification.children(self, parent: TaxonId?, at: Moment) -> List<TaxonId> {
  claim every id: TaxonId { result.has(id) == @is_child(id, parent, at) }

  history.subjects_at(@taxa, @taxa.all_with_key(it => it.parent, parent else "").keys(), at)
}

pub spec data Steps { count: Int }

// Whether going up from a taxon comes to `top` within so many steps.
pub spec fn Classification.climbs_to(
  self,
  id: TaxonId,
  top: TaxonId,
  at: Moment,
  steps: Int,
) -> Bool {
  decreases steps

  id == top
    or (steps > 0
      and @version(id, at) is some(taxon)
      and @climbs_to(taxon.parent else "", top, at, steps - 1))
}

// Whether a taxon was `top`, or anywhere below it.
pub spec fn Classification.is_under(self, id: TaxonId, top: TaxonId, at: Moment) -> Bool {
  opaque
  any steps: Steps { @climbs_to(id, top, at, steps.count) }
}

// Returns a taxon and all that were below it.
pub fn Classification.subtree(self, top: TaxonId, at: Moment) -> List<TaxonId> {
  claim every id: TaxonId { result.has(id) == @is_under(id, top, at) }

  var found: List<TaxonId> = [top], done = 0
  while done < found.size {
    invariant every id in found { @is_under(id, top, at) }

    // None is left out, since the children of each that's done have been found.
    invariant every i in 0..done {
      every id: TaxonId {
        if @is_child(id, found[i], at) { found.has(id) }
      }
    }

    children = @children(found[done], at)
    prove every id in children { @is_under(id, top, at) } by {
      child_is_under(self, id, found[done], top, at)
    }

    found.append(children)
    done += 1
  }

  prove every id: TaxonId {
    every steps: Steps {
      if @climbs_to(id, top, at, steps.count) { found.has(id) }
    }
  } by {
    has_climbers(self, found, id, top, at, steps.count)
  }

  found
}

// Returns these taxa, and every species that has ever led to one of them by merges and splits.
pub fn Classification.with_predecessors(self, taxa: Set<TaxonId>) -> Set<TaxonId> {
  claim every id in taxa { result.has(id) }
  claim every id in result { @has_predecessors(result, id) }

  var found = taxa, waiting = taxa.keys()
  while waiting.pop() is some(id) {
    invariant every other in found { waiting.has(other) or @has_predecessors(found, other) }

    predecessors = @predecessors(id)
    for done, predecessor in predecessors {
      invariant every other in found {
        other == id or waiting.has(other) or @has_predecessors(found, other)
      }

      invariant every i in 0..done { found.has(predecessors[i]) }

      if found.add(predecessor) { waiting.push(predecessor) }
    }
  }

  found
}

// Whether `taxa` has each species that was ever merged or split into this one.
pub spec fn Classification.has_predecessors(self, taxa: Set<TaxonId>, id: TaxonId) -> Bool {
  every other: TaxonId {
    every at: Moment {
      if @fate_of(other, at).leads_to(id) { taxa.has(other) }
    }
  }
}

fn Classification.predecessors(self, id: TaxonId) -> List<TaxonId> {
  claim every other: TaxonId {
    every at: Moment {
      if @fate_of(other, at).leads_to(id) { result.has(other) }
    }
  }

  @taxa.all_with_key(it => it.successor, id).keys().map(((predecessor, _)) => predecessor)
}

// Returns these taxa, and every species that they had led to by merges and splits.
pub fn Classification.with_successors(self, taxa: [TaxonId], at: Moment) -> Set<TaxonId> {
  claim every id in taxa { result.has(id) }
  claim every id in result { @has_successors(result, id, at) }

  var found = Set.of(taxa), waiting = copy taxa
  while waiting.pop() is some(id) {
    invariant every other in found { waiting.has(other) or @has_successors(found, other, at) }

    successors = @known(id, at).successors()
    for done, successor in successors {
      invariant every other in found {
        other == id or waiting.has(other) or @has_successors(found, other, at)
      }

      invariant every i in 0..done { found.has(successors[i]) }

      if found.add(successor) { waiting.push(successor) }
    }
  }

  found
}

// Whether `taxa` has each species that this one had been merged or split into.
pub spec fn Classification.has_successors(
  self,
  taxa: Set<TaxonId>,
  id: TaxonId,
  at: Moment,
) -> Bool {
  every other: TaxonId {
    if @fate_of(id, at).leads_to(other) { taxa.has(other) }
  }
}

// Returns every species that has ever been merged or split.
pub fn Classification.ever_ended(self) -> List<TaxonId> {
  Set.of(@taxa.all_by(it => it.successor).map(row => row.key().0)).keys()
}

// Returns every genus and wider taxon.
pub fn Classification.groups(self) -> List<TaxonId> {
  var ids = Set<TaxonId>()
  for row in @taxa.all() {
    if row.value().rank is not :species { ids.add(row.key().0) }
  }

  ids.keys()
}

// Fails unless the taxon may stand where it says, with a name that no sibling has.
fn Classification.check_place(self, id: TaxonId, taxon: Taxon, at: Moment) {
  if taxon.parent is some(parent_id) {
    parent = error.check_field("parent", @taxon(parent_id, at), "isn't a known taxon")
    if Int(parent.rank) >= Int(taxon.rank) {
      fail error.conflict("a parent must have a wider rank", code: "wrong_rank")
    }
  }

  if @taxa_named(taxon.parent, taxon.folder_name(), at).any(other => other != id) {
    fail error.conflict("another taxon there has that name", code: "name_taken")
  }
}

// Returns a taxon that hasn't been merged or split, or fails.
fn Classification.accepted(self, id: TaxonId, at: Moment) -> Taxon {
  taxon = @taxon(id, at) else fail error.not_found("there's no such taxon")
  if taxon.fate is not :accepted {
    fail error.conflict("that species has been merged or split", code: "not_accepted")
  }

  taxon
}

fn Classification.accepted_species(self, id: TaxonId, at: Moment) -> Taxon {
  taxon = @accepted(id, at)
  if taxon.rank is not :species {
    fail error.conflict("that isn't a species", code: "wrong_rank")
  }

  taxon
}

pub fn Classification.add(edit self, id: TaxonId, take taxon: Taxon, at: Moment) {
  @check_place(id, taxon, at)
  @taxa.insert((id, at), taxon)
}

// Renames a taxon, moves it, or both. All that's below it goes along.
pub fn Classification.revise(edit self, id: TaxonId, name: Name?, parent: TaxonId??, at: Moment) {
  was = @accepted(id, at)
  taxon = Taxon { ..was, name: name else was.name, parent: parent else was.parent }
  @check_place(id, taxon, at)
  @taxa.insert((id, at), taxon)
}

pub fn Classification.merge(edit self, id: TaxonId, into: TaxonId, at: Moment) {
  was = @accepted_species(id, at)
  _ = @accepted_species(into, at)
  if into == id {
    fail error.bad_request("a species can't succeed itself", code: "bad_successors")
  }

  @taxa.insert((id, at), Taxon { ..was, fate: :merged(into) })
}

// A species that a split leads to. With a `new_name` it's added beside the one that's split, and
// otherwise it has to exist.
pub data Part { id: TaxonId, new_name: Name? = none }

// A part that keeps the old name is still a new species, since an identification that was made
// before the split doesn't tell it from the others.
pub fn Classification.split(edit self, id: TaxonId, parts: [Part], at: Moment) {
  was = @accepted_species(id, at)
  into = parts.map(part => part.id)
  if into.size < 2 or into.has(id) or Set.of(into).size < into.size {
    fail error.bad_request("a split needs two or more other species", code: "bad_successors")
  }

  @taxa.insert((id, at), Taxon { ..was, fate: :split(into) })
  for part in parts {
    if part.new_name is some(name) {
      @add(part.id, Taxon { rank: :species, name, parent: was.parent }, at)
    } else {
      _ = @accepted_species(part.id, at)
    }
  }
}
