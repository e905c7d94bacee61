// Following a file's path, whether it's today's or an old one.
//
// A citation is a path and a date. It holds if the image had been filed at that path at any moment
// up to the end of that date, and not only at the end. History only grows, so one that holds goes
// on holding, even if it was made this morning and its species is renamed this afternoon.
import time { Date }
import ./classification { TaxonId }
import ./dates
import ./history { Span, covers, is_during }
import ./images { Image, ImageName }
import ./placement { has_folder, is_placed }
import ./state { State }

// Returns the date to cite for what's seen as of `at`. `latest` is the moment of the last change,
// which is later than `now` if the clock has been set back.
pub fn date_to_cite(at: Moment, now: Moment, latest: Moment) -> Date {
  // The date never ends before the records that were seen, unless they're from after the year 9999.
  claim min(at, latest) <= dates.end_of(result) or result.year == 9999

  time.date(min(at, max(now, latest)))
}

pub fn url(date: Date, folder: Str, image: ImageName) -> Text {
  "/citations/{date}/{encode_path(folder)}/{image}"
}

pub fn encode_path(path: Str) -> Text {
  path.split('/').map(name => name.percent_encode()).join("/")
}

pub spec fn is_in_folder(state: State, number: Text, folder: [u8], at: Moment) -> Bool {
  opaque
  any taxon: TaxonId? {
    is_placed(state, number, taxon, at) and has_folder(state, taxon, folder, at)
  }
}

// Whether an image showed a specimen that was in this folder.
pub spec fn is_filed(state: State, image: ImageName, folder: [u8], at: Moment) -> Bool {
  any number: Text {
    state.images.shows(image, number, at) and is_in_folder(state, number, folder, at)
  }
}

pub spec fn had_been_filed(state: State, image: ImageName, folder: [u8], through: Moment) -> Bool {
  any at: Moment {
    Moment.epoch() < at <= through and is_filed(state, image, folder, at)
  }
}

// Returns the image that had been filed at `path` by a moment.
pub fn resolve(state: State, path: Str, through: Moment) -> Image? {
  // Neither the folders nor the date have any say in which bytes are sent.
  claim if result is some(image) {
    path.cut_last('/').1 is some(file_name) and identical(state.images.get(file_name), some(image))
  }

  // They're sent exactly if the image had been filed there.
  claim if path.cut_last('/') is (start, some(file_name))
      and state.images.stored(file_name) is not none {
    (result is not none) == had_been_filed(state, file_name, start, through)
  }

  (folder, last) = path.cut_last('/')
  name = try last
  if was_filed(state, name, folder, through) { state.images.get(name) } else { none }
}

fn was_filed(state: State, image: Str, folder: Str, through: Moment) -> Bool {
  claim result == had_been_filed(state, image, folder, through)

  past = Span { after: Moment.epoch(), through }
  var search = Search { state, folder, past }, rest = copy past
  while not rest.is_empty() {
    invariant every at: Moment {
      if past.has(at) and not rest.has(at) { not is_filed(state, image, folder, at) }
    }

    (stretch, appearances) = state.images.last_appearances(image, rest.through) else return false
    for done, (span, number) in appearances {
      invariant every i in 0..done {
        every at: Moment {
          if past.has(at) and appearances[i].0.has(at) {
            not is_in_folder(state, appearances[i].1, folder, at)
          }
        }
      }

      if search.finds(number, span) { return true }
    }

    rest.through = stretch.after
  }

  false
}

// Remembers when each taxon and each specimen was in one folder. A drawer's lists repeat its
// specimens, and those share their taxa, so without this the three histories would multiply.
type Search {
  state: read State,
  folder: Str,
  past: Span,
  taxa: Map<TaxonId, List<Span>> = Map(),
  specimens: Map<Text, List<Span>> = Map(),
}
  claim every id, times in @taxa {
    every at: Moment {
      is_during(times, at) == (@past.has(at) and @state.taxa.files_at(id, @folder, at))
    }
  }
  claim every number, times in @specimens {
    every at: Moment {
      is_during(times, at) == (@past.has(at) and is_in_folder(@state, number, @folder, at))
    }
  }

// Returns whether a specimen was in the folder at some moment of `span`.
fn Search.finds(edit self, number: Str, span: Span) -> Bool {
  claim result == any at: Moment {
    span.has(at) and @past.has(at) and is_in_folder(@state, number, @folder, at)
  }

  if not @specimens.has(number) { @specimens[number] = @when_filed(number) }
  prove every time in @specimens[number] {
    if not time.overlap(span).is_empty() {
      is_during(@specimens[number], time.overlap(span).through)
    }
  }

  @specimens[number].any(time => not time.overlap(span).is_empty())
}

fn Search.when_filed(edit self, number: Str) -> List<Span> {
  claim every at: Moment {
    is_during(result, at) == (@past.has(at) and is_in_folder(@state, number, @folder, at))
  }

  placements = placement.taxa_during(@state, number, @past)
  var times = List<Span>()
  for done, (stretch, taxon) in placements {
    invariant every at: Moment {
      is_during(times, at)
        == (covers(placements[..done], at) and is_in_folder(@state, number, @folder, at))
    }

    times.append(@when_at_folder(taxon, stretch))
  }

  times
}

// Returns the parts of `span` in which the folder was this taxon's, or that of the unidentified.
fn Search.when_at_folder(edit self, taxon: TaxonId?, span: Span) -> List<Span> {
  claim every at: Moment {
    if @past.has(at) or not span.has(at) {
      is_during(result, at) == (span.has(at) and has_folder(@state, taxon, @folder, at))
    }
  }

  id = taxon else return if @folder == placement.unidentified_folder { [span] } else { [] }
  if not @taxa.has(id) { @taxa[id] = @state.taxa.when_filing_at(id, @folder, @past) }

  @taxa[id].map(time => time.overlap(span)).filter(time => not time.is_empty())
}
