// Following a file's path, whether it's today's or an old one.
//
// A citation is a path and a date. It holds if the image had been filed at that path at any moment
// up to the end of that date, and not only at the end. History only grows, so one that holds goes
// on holding, even if it was made this morning and its species is renamed this afternoon.
import time { Date }
import ./classification { TaxonId }
import ./images { Image, ImageName }
import ./placement
import ./state { State }

// Returns the date to cite for what's seen as of `at`. `latest` is the moment of the last change,
// which is later than `now` if the clock has been set back.
pub fn date_to_cite(at: Moment, now: Moment, latest: Moment) -> Date {
  time.date(min(at, max(now, latest)))
}

pub fn url(date: Date, folder: Str, image: ImageName) -> Text {
  "/citations/{date}/{encode_path(folder)}/{image}"
}

pub fn encode_path(path: Str) -> Text {
  path.split('/').map(name => name.percent_encode()).join("/")
}

// Returns the image that had been filed at `path` by a moment.
pub fn resolve(state: State, path: Str, through: Moment) -> Image? {
  // Neither the folders nor the date have any say in which bytes are sent.
  claim if result is some(image) {
    path.cut_last('/').1 is some(file_name) and identical(state.images.get(file_name), some(image))
  }

  (folder, last) = path.cut_last('/')
  name = try last
  if was_filed(state, name, folder, through) { state.images.get(name) } else { none }
}

fn was_filed(state: State, image: Str, folder: Str, through: Moment) -> Bool {
  var end = through
  for _, (since, numbers) in reverse state.images.lists_of(image, through) {
    if numbers.any(number => was_placed(state, number, folder, since, end)) { return true }
    end = since - 1us
  }

  false
}

// Returns whether a specimen was in a folder at some moment from `start` through `end`.
fn was_placed(state: State, number: Str, folder: Str, start: Moment, end: Moment) -> Bool {
  moments = turning_points(state, number, end).keys().filter(at => at > start) + [start]
  moments.any(at => placement.place(state, number, at).path(state, at) == folder)
}

// Returns the moment of each record that could have changed a specimen's path. It may have others.
fn turning_points(state: State, number: Str, end: Moment) -> Set<Moment> {
  var moments = Set<Moment>(), waiting = List<TaxonId>(), seen = Set<TaxonId>()
  for (since, identification) in state.specimens.identifications_of(number, end) {
    moments.add(since)
    if identification.species is some(id) { waiting.push(id) }
  }

  localities = state.specimens.localities_of(number, end)
  for (since, _) in localities { moments.add(since) }

  while waiting.pop() is some(id) {
    if not seen.add(id) { continue }
    for (since, taxon) in state.taxa.versions(id, end) {
      moments.add(since)
      if taxon.parent is some(parent) { waiting.push(parent) }
      match taxon.fate {
        :accepted => {}
        :merged(into) => waiting.push(into)
        :split(_) => for (_, locality) in localities {
          for (ruled, rule) in state.specimens.rules_around(id, locality, end) {
            moments.add(ruled)
            if rule.species is some(part) { waiting.push(part) }
          }
        }
      }
    }
  }

  moments
}
