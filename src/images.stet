// The photographs, and the specimens that each one shows.
import error
import server/attachments
import server/store
import ./history { History, Span }
import ./specimens { Number }

// An image's file name, which is its id and an extension. It's the last part of each of its paths,
// and no other image ever has it, so a path can't come to mean other bytes.
pub type ImageName = Text

pub table Format | extension: Str | media_type: Str {
  jpeg           | "jpg"          | "image/jpeg"
  png            | "png"          | "image/png"
  gif            | "gif"          | "image/gif"
  webp           | "webp"         | "image/webp"
  tiff           | "tif"          | "image/tiff"
}

pub data Image { file: attachments.File, format: Format }

pub type Numbers = List<Number> where it.size <= 5_000, "can have at most 5,000 specimens"

// `specimen` has the numbers in every version of an image's list, current or not.
data ListIndexes { specimen: store.Index<Text> }

ListIndexes is store.Indexes<(ImageName, Moment), Numbers> {
  fn add_keys(edit self, _key: (ImageName, Moment), numbers: Numbers) {
    claim every key: Text {
      @specimen.has(key) == ((old @specimen).has(key) or any number in numbers { number == key })
    }

    for number in numbers { @specimen.add(number) }
  }
}

pub type Images {
  files: store.Table<ImageName, Image> = store.Table(),
  shown: History<ImageName, Numbers, ListIndexes> = store.Table(),
}

pub Images is store.Tables

pub fn Images.new() -> Images { Images {} }

// Returns whether all that differs from `before` is new images, and new lists dated in `span`.
pub fn Images.only_grew(self, before: Images, span: Span) -> Bool {
  Images { files, shown } = self  // A new table won't compile until it's listed here.
  files.all_changes(before.files, (_, old_image, _) => old_image is none)
    and history.only_grew(before.shown, shown, span)
}

pub spec fn Images.keeps(self, before: Images, end: Moment) -> Bool {
  history.agree_through(before.shown, @shown, end) and every name: ImageName {
    before.stored(name) is none or identical(@stored(name), before.stored(name))
  }
}

pub spec fn Images.is_within(self, span: Span) -> Bool { history.is_within(@shown, span) }

pub spec fn Images.stored(self, name: ImageName) -> Image? { @files.row(name) }

pub fn Images.get(self, name: Str) -> Image? {
  claim identical(result, @stored(name))

  @files.get(name)
}

pub spec fn Images.list(self, name: ImageName, at: Moment) -> Numbers? {
  history.held(@shown, name, at)
}

pub spec fn Images.shows(self, name: ImageName, number: Text, at: Moment) -> Bool {
  @list(name, at) is some(numbers) and any shown in numbers { shown == number }
}

pub fn Images.add(
  edit self,
  id: Str,
  take image: Image,
  numbers: Numbers,
  at: Moment,
) -> ImageName {
  name = "{id}.{image.format.extension}"
  @files.insert(name, image)
  @set_specimens(name, numbers, at)
  name
}

// Replaces an image's list of specimens. With none, it's in no folder from then on.
pub fn Images.set_specimens(edit self, name: ImageName, numbers: Numbers, at: Moment) {
  if not @files.has(name) { fail error.not_found() }
  @shown.insert((name, at), Set.of(numbers).keys().sorted())
}

pub fn Images.uploaded_at(self, name: ImageName) -> Moment? { history.first_recorded(@shown, name) }

// Returns an image's list of specimens, or none if it hadn't been uploaded.
pub fn Images.list_at(self, name: ImageName, at: Moment) -> Numbers? {
  claim result == @list(name, at)

  history.value_at(@shown, name, at)
}

// Returns the list that an image had at the end of `span`, and how much of the span it had had it
// for. Lists are read one at a time, since all of a drawer's may not fit in a request's memory.
pub fn Images.last_list(self, name: ImageName, span: Span) -> (Span, Numbers?) {
  claim result.0.through == span.through and result.0.after >= span.after
  claim every at: Moment {
    if result.0.has(at) { result.1 == @list(name, at) }
  }

  history.last_stretch(@shown, name, span)
}

// Returns the images that showed a specimen, oldest first.
pub fn Images.showing(self, number: Str, at: Moment) -> List<ImageName> {
  claim every name: ImageName { result.has(name) == @shows(name, number, at) }

  history.subjects_at(@shown, @shown.all_with_key(it => it.specimen, number).keys(), at)
}

// Returns each number that an image has ever shown.
pub fn Images.ever_shown(self) -> Set<Text> {
  claim every name: ImageName {
    every at: Moment {
      every number in @list(name, at) else [] { result.has(number) }
    }
  }

  var found = Set<Text>()
  for row in @shown.all() {
    invariant every key: (ImageName, Moment) {
      if @shown.row(key) is some(numbers) and _rest.rows_left().get(key) is none {
        every number in numbers { found.has(number) }
      }
    }

    for number in row.value() { found.add(number) }
  }

  found
}
