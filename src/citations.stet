// Following a file's path, whether it's today's or an old one.
//
// A citation is a path and a date. It holds if the image had been filed at that path at any moment
// up to the end of that date, and not only at the end. History only grows, so one that holds goes
// on holding, even if it was made this morning and its species is renamed this afternoon.
import time { Date }
import ./classification { TaxonId }
import ./history { Span }
import ./images { Image, ImageName }
import ./placement
import ./state { State }

// Returns the date to cite for what's seen as of `at`. `latest` is the moment of the last change,
// which is later than `now` if the clock has been set back.
pub fn date_to_cite(at: Moment, now: Moment, latest: Moment) -> Date {
  time.date(min(at, max(now, latest)))
}

pub fn url(date: Date, folder: Str, image: ImageName) -> Text {
  "/citations/{date}/{encode_path(folder)}/{image}"
}

pub fn encode_path(path: Str) -> Text {
  path.split('/').map(name => name.percent_encode()).join("/")
}

// Returns the image that had been filed at `path` by a moment.
pub fn resolve(state: State, path: Str, through: Moment) -> Image? {
  // Neither the folders nor the date have any say in which bytes are sent.
  claim if result is some(image) {
    path.cut_last('/').1 is some(file_name) and identical(state.images.get(file_name), some(image))
  }

  (folder, last) = path.cut_last('/')
  name = try last
  if was_filed(state, name, folder, through) { state.images.get(name) } else { none }
}

fn was_filed(state: State, image: Str, folder: Str, through: Moment) -> Bool {
  past = Span { after: Moment.epoch(), through }
  var search = Search { state, folder, past }, rest = copy past
  while not rest.is_empty() {
    (stretch, numbers) = state.images.last_list(image, rest)
    for number in numbers else [] {
      if search.finds(number, stretch) { return true }
    }

    rest.through = stretch.after
  }

  false
}

// Remembers when each species and each specimen was in one folder. A drawer's lists repeat its
// specimens, and those share their species, so without this the three histories would multiply.
type Search {
  state: read State,
  folder: Str,
  past: Span,
  species: Map<TaxonId, List<Span>> = Map(),
  specimens: Map<Text, List<Span>> = Map(),
}

// Returns whether a specimen was in the folder at some moment of `span`.
fn Search.finds(edit self, number: Str, span: Span) -> Bool {
  if not @specimens.has(number) { @specimens[number] = @when_filed(number) }
  @specimens[number].any(time => not time.overlap(span).is_empty())
}

fn Search.when_filed(edit self, number: Str) -> List<Span> {
  var times = List<Span>()
  for (stay, species) in placement.stays(@state, number, @past) {
    times.append(@when_at_folder(species, stay))
  }

  times
}

// Returns the parts of `span` in which the folder was this species', or that of the unidentified.
fn Search.when_at_folder(edit self, species: TaxonId?, span: Span) -> List<Span> {
  id = species else return if @folder == placement.unidentified_folder { [span] } else { [] }
  if not @species.has(id) { @species[id] = @state.taxa.when_at(id, @folder, @past) }
  @species[id].map(time => time.overlap(span)).filter(time => not time.is_empty())
}
