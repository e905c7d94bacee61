// A slow and plain museum, written from the spec's words, which shares no code with the real one.
// It knows only the present, so a test keeps a copy of it for each moment of the past.
import unicode

pub data Kind {
  rank: Int,  // from 0 for a kingdom to `species_rank`
  name: Text,
  parent: Int?,
  has_ended: Bool = false,
  was_split: Bool = false,
  successors: List<Int> = [],
}

const genus_rank = 5
pub const species_rank = 6

// What happened, in order. Taxa are numbered by their position in `kinds`.
pub type Event = identified(Text, Identification) | merged(Int, Int) | split(Int)

// `kind` is none for a withdrawal. `day` is the one that it counts as made on, as in "1957-06-01".
pub data Identification { kind: Int?, date: Text?, day: Text }

pub data Model {
  kinds: List<Kind> = [],
  events: List<Event> = [],
  localities: Map<Text, Text> = Map(),  // such as "Kenya/Coast/"
  rules: Map<(Int, Text), Int> = Map(),
  images: Map<Text, List<Text>> = Map(),
  full_names: Set<(Int, Text)> = Set(),  // each that a taxon has had, in lower case
  epithets: Set<(Int, Text)> = Set(),
  bare_epithets: Set<Text> = Set(),  // those that have been a species' full name
}

// What staff can ask for. A split has one new part, and one that exists. An identification ends
// with its label's date, if it has one.
pub type Action =
  | add(Kind)
  | rename(Int, Text)
  | move(Int, Int?)
  | merge(Int, Int)
  | split(Int, Text, Int)
  | identify(Text, Int?, Text?)
  | identify_by_name(Text, Text, Text?)
  | locate(Text, List<Text>)
  | rule(Int, List<Text>, Int?)
  | upload(List<Text>)
  | correct(Text, List<Text>)

fn identification(kind: Int?, date: Text?, today: Str) -> Identification {
  Identification { kind, date, day: "{date else today}-01-01".first_bytes(10) }
}

// Does what's asked, even if it should be refused. An upload gets the name `new_image`.
pub fn Model.after(self, action: Action, new_image: Str, today: Str) -> Model {
  var next = copy self
  match action {
    :add(kind) => next.kinds.push(kind)
    :rename(kind, name) => next.kinds[kind].name = name
    :move(kind, parent) => next.kinds[kind].parent = parent
    :merge(kind, into) => {
      next.kinds[kind] = Kind { ..@kinds[kind], has_ended: true, successors: [into] }
      next.events.push(:merged(kind, into))
    }
    :split(kind, name, other) => {
      successors: List<Int> = [@kinds.size, other]
      next.kinds.push(Kind { ..@kinds[kind], name })
      next.kinds[kind] = Kind { ..@kinds[kind], has_ended: true, was_split: true, successors }
      next.events.push(:split(kind))
    }
    :identify(number, kind, date) =>
      next.events.push(:identified(number, identification(kind, date, today)))
    :identify_by_name(number, name, date) =>
      next.events.push(:identified(number, identification(@bearers(name).first(), date, today)))
    :locate(number, area) => next.localities[number] = written(area)
    :rule(split, area, some(part)) => next.rules[(split, written(area))] = part
    :rule(split, area, none) => _ = next.rules.swap_remove((split, written(area)))
    :upload(numbers) => next.images[new_image] = numbers
    :correct(image, numbers) => next.images[image] = numbers
  }

  for kind in 0..next.kinds.size {
    Kind { rank, name, .. } = next.kinds[kind]
    next.full_names.add((kind, unicode.lower(next.full_name(kind))))
    if rank != species_rank { continue }
    next.epithets.add((kind, unicode.lower(name)))
    if next.full_name(kind) == name { next.bare_epithets.add(unicode.lower(name)) }
  }

  next
}

fn Model.full_name(self, kind: Int) -> Text {
  Kind { rank, name, parent, .. } = @kinds[kind]
  above = @kinds[parent else return name]
  if rank == species_rank and above.rank == genus_rank { "{above.name} {name}" } else { name }
}

fn Model.bearers(self, name: Str) -> List<Int> {
  range_of(@kinds.size).filter(kind => @full_names.has((kind, unicode.lower(name))))
}

// Returns the taxa that a search for a name should find.
pub fn Model.matches(self, name: Str) -> List<Int> {
  range_of(@kinds.size).filter(kind => {
    @full_names.has((kind, unicode.lower(name))) or @epithets.has((kind, unicode.lower(name)))
  })
}

// Returns the folders that a match should have.
pub fn Model.folders_of(self, kind: Int) -> List<Text> { Set.of(@legacy(kind)).keys().sorted() }

fn written(area: [Text]) -> Text {
  area.map(place => "{unicode.lower(place.replace("İ", "i").replace("ı", "i"))}/").join("")
}

// Returns the error that an action should get, if any.
pub fn Model.refusal(self, action: Action) -> Text? {
  :identify_by_name(_, name, _) = action else return @after(action, "", "").fault()
  if @bare_epithets.has(unicode.lower(name))
      and @epithets.count(((_, epithet)) => epithet == unicode.lower(name)) > 1 {
    return "ambiguous_name"
  }

  match @bearers(name).size {
    0 => "unknown_name"
    1 => none
    else => "ambiguous_name"
  }
}

// Returns the error that the change which led here should have got, if any.
fn Model.fault(self) -> Text? {
  if @kinds.any(kind => kind.parent is some(parent) and @kinds[parent].rank >= kind.rank) {
    return "wrong_rank"
  }

  living = range_of(@kinds.size).filter(kind => not @kinds[kind].has_ended)
  paths = Set.of(living.map(kind => unicode.lower(@path(kind))))
  if paths.size < living.size { "name_taken" } else { none }
}

pub fn Model.path(self, kind: Int) -> Text {
  Kind { name, parent, has_ended, was_split, .. } = @kinds[kind]
  mark = if was_split { "~unresolved" } else if has_ended { "~merged" } else { "" }
  own = name.replace(" ", "_") + mark
  if parent is some(above) { "{@path(above)}/{own}" } else { own }
}

fn Model.has_folder(self, kind: Int) -> Bool {
  @kinds[kind].was_split or not @kinds[kind].has_ended
}

pub fn range_of(size: Size) -> List<Int> { List.filled_by(size, i => i) }

// Returns a specimen's status and its folder.
pub fn Model.whereabouts(self, number: Str) -> (Text, Text) {
  (status, taxon) = @standing(number)
  if status == "undetermined" and taxon is some(kind) {
    return (status, "{@path(kind)}/~undetermined")
  }

  (status, if taxon is some(kind) { @path(kind) } else { "~unidentified" })
}

fn Model.identifications(self, number: Str) -> List<Identification> {
  @events.filter_map(event => {
    if event is :identified(specimen, made) and specimen == number { some(made) } else { none }
  })
}

// Returns the position of the one that counts.
fn counting(made: [Identification]) -> Int? {
  since_withdrawal =
    range_of(made.size).filter(i => made[i..].all(each_one => each_one.kind is not none))
  since_withdrawal.max_by(i => (made[i].day[..], i))
}

// Returns the date of each of a specimen's identifications, and whether it's the one that counts.
pub fn Model.dates_shown(self, number: Str) -> List<(Text?, Bool)> {
  made = @identifications(number)
  range_of(made.size).map(i => (made[i].date, i == counting(made)))
}

fn Model.identified_as(self, number: Str) -> Int? {
  made = @identifications(number)
  made[try counting(made)].kind
}

// Takes a specimen through every revision, as if the identification that counts had come before
// them all, and returns its status and its taxon.
fn Model.standing(self, number: Str) -> (Text, Int?) {
  var taxon = @identified_as(number) else return ("unidentified", none)
  if @kinds[taxon].rank != species_rank { return ("undetermined", taxon) }
  var status = "identified"
  for event in @events {
    match event {
      :identified(_, _) => {}
      :merged(kind, into) => if taxon == kind { taxon = into }
      :split(kind) => if taxon == kind {
        locality = @localities.get(number) else ""
        covering =
          @rules.keys().filter(((split, area)) => split == kind and locality.starts_with(area))
        if covering.max_by(((_, area)) => area.size) is some(rule) {
          taxon = @rules[rule]
          status = "placed_by_rule"
        } else {
          status = "unresolved"
        }
      }
    }
  }

  (status, taxon)
}

// Returns the path of every file.
pub fn Model.files(self) -> Set<Text> {
  var paths = Set<Text>()
  for image, numbers in @images {
    for number in numbers { paths.add("{@whereabouts(number).1}/{image}") }
  }

  paths
}

// Returns the path of every folder, even an empty one.
pub fn Model.folders(self) -> Set<Text> {
  var paths = Set<Text>()
  paths.add("")
  paths.add("~unidentified")
  for kind in 0..@kinds.size {
    if @has_folder(kind) { paths.add(@path(kind)) }
    if @kinds[kind].rank != species_rank { paths.add("{@path(kind)}/~undetermined") }
  }

  paths
}

fn Model.images_below(self, folder: Str) -> List<Text> {
  @images.keys()
    .filter(image => @images[image].any(number => is_in(@whereabouts(number).1, folder)))
}

fn is_in(path: Str, folder: Str) -> Bool { folder == "" or "{path}/".starts_with("{folder}/") }

// A folder's total, each subfolder's name and total, and each file's name and specimens.
pub data Listing { total: Int, folders: List<(Text, Int)>, files: List<(Text, List<Text>)> }

pub fn Model.listing(self, folder: Str) -> Listing {
  below = @images_below(folder)
  var listing = Listing { total: below.size, folders: [], files: [] }
  for path in @folders().keys().sorted() {
    name = path.strip_prefix(if folder == "" { "" } else { "{folder}/" }) else continue
    if name == "" or name.contains("/") { continue }
    total = @images_below(path).size
    if total > 0 or not name.contains("~") { listing.folders.push((name, total)) }
  }

  for image in below {
    here = @images[image].filter(number => @whereabouts(number).1 == folder)
    if not here.is_empty() { listing.files.push((image, here)) }
  }

  listing
}

pub fn Model.see_also(self, path: Str, past: [Model]) -> List<Text> {
  @heirs(path, past).filter(other => other != path)
}

// Returns the folders that a path leads to, given the museum at each moment so far.
pub fn Model.heirs(self, path: Str, past: [Model]) -> List<Text> {
  owners = past.flat_map(then => {
    range_of(then.kinds.size).filter(kind => then.has_folder(kind) and then.path(kind) == path)
  })

  groups = past.flat_map(then => {
    range_of(then.kinds.size).filter(kind => {
      then.kinds[kind].rank != species_rank and "{then.path(kind)}/~undetermined" == path
    })
  })

  moved = groups.map(kind => "{@path(kind)}/~undetermined")
  Set.of(Set.of(owners).keys().flat_map(kind => @legacy(kind)) + moved).keys().sorted()
}

fn Model.legacy(self, kind: Int) -> List<Text> {
  later = @kinds[kind].successors.flat_map(next => @legacy(next))
  if @has_folder(kind) { later + [@path(kind)] } else { later }
}

// Returns those of `numbers` that belong on a review list.
pub fn Model.due(self, numbers: [Text], status: Str, within: Int?) -> List<Text> {
  numbers.filter(number => {
    (own_status, taxon) = @standing(number)
    is_blank =
      not @is_pictured(number) and taxon is none and (@localities.get(number) else "") == ""
    not is_blank and own_status == status and @is_under(taxon, within)
  })
}

// This goes by the taxa and not their paths, since a species that has ended may have a namesake.
fn Model.is_under(self, kind: Int?, top: Int?) -> Bool {
  kind == top or (kind is some(own) and @is_under(@kinds[own].parent, top))
}

fn Model.is_pictured(self, number: Str) -> Bool { @images.any((_, numbers) => numbers.has(number)) }

// Whether a number has a page of its own.
pub fn Model.is_known(self, number: Str) -> Bool {
  @localities.has(number)
    or @is_pictured(number)
    or @events.any(event => event is :identified(specimen, _) and specimen == number)
}
