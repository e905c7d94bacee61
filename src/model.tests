// A slow and plain museum, written from the spec's words, which shares no code with the real one.
// It knows only the present, so a test keeps a copy of it for each moment of the past.

pub data Kind {
  name: Text,
  genus: Int?,
  has_ended: Bool = false,
  was_split: Bool = false,
  parts: List<Int> = [],
}

// What happened, in order. Taxa are numbered by their position in `kinds`.
pub type Event = identified(Text, Int?) | merged(Int, Int) | split(Int)

pub data Model {
  kinds: List<Kind> = [],
  events: List<Event> = [],
  localities: Map<Text, Text> = Map(),  // such as "Kenya/Coast/"
  rules: Map<(Int, Text), Int> = Map(),
  images: Map<Text, List<Text>> = Map(),
}

pub fn Model.path(self, kind: Int) -> Text {
  Kind { name, genus, was_split, .. } = @kinds[kind]
  own = if was_split { "{name}~unresolved" } else { name }
  if genus is some(parent) { "{@kinds[parent].name}/{own}" } else { own }
}

pub fn Model.has_namesakes(self) -> Bool {
  paths = range_of(@kinds.size).filter(kind => not @kinds[kind].has_ended).map(kind => @path(kind))
  Set.of(paths).size < paths.size
}

pub fn range_of(size: Size) -> List<Int> { List.filled_by(size, i => i) }

// Replays all that has happened to a specimen, and returns its status and its folder.
pub fn Model.whereabouts(self, number: Str) -> (Text, Text) {
  var species: Int? = none, status = "unidentified"
  for event in @events {
    match event {
      :identified(specimen, kind) => if specimen == number {
        species = kind
        status = if kind is none { "unidentified" } else { "identified" }
      }
      :merged(kind, into) => if species == kind { species = into }
      :split(kind) => if species == kind {
        locality = @localities.get(number) else ""
        covering =
          @rules.keys().filter(((split, area)) => split == kind and locality.starts_with(area))
        if covering.max_by(((_, area)) => area.size) is some(rule) {
          species = @rules[rule]
          status = "placed_by_rule"
        } else {
          status = "unresolved"
        }
      }
    }
  }

  (status, if species is some(kind) { @path(kind) } else { "~unidentified" })
}

// Returns the path of every file.
pub fn Model.files(self) -> Set<Text> {
  var paths = Set<Text>()
  for image, numbers in @images {
    for number in numbers { paths.add("{@whereabouts(number).1}/{image}") }
  }

  paths
}

// Returns the path of every folder, even an empty one.
pub fn Model.folders(self) -> Set<Text> {
  var paths = Set<Text>()
  paths.add("")
  paths.add("~unidentified")
  for index, kind in @kinds {
    if kind.was_split or not kind.has_ended { paths.add(@path(index)) }
  }

  paths
}

pub fn Model.is_known(self, number: Str) -> Bool {
  @localities.has(number)
    or @images.any((_, numbers) => numbers.has(number))
    or @events.any(event => event is :identified(specimen, _) and specimen == number)
}
