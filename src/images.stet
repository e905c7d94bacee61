// The photographs, and the specimens that each one shows.
import error
import server/attachments
import server/store
import ./history { History, Span }
import ./specimens { Number }

// An image's file name, which is its id and an extension. It's the last part of each of its paths,
// and no other image ever has it, so a path can't come to mean other bytes.
pub type ImageName = Text

pub table Format | extension: Str | media_type: Str {
  jpeg           | "jpg"          | "image/jpeg"
  png            | "png"          | "image/png"
  gif            | "gif"          | "image/gif"
  webp           | "webp"         | "image/webp"
  tiff           | "tif"          | "image/tiff"
}

pub data Image { file: attachments.File, format: Format }

pub type Numbers = List<Number> where it.size <= 5_000, "can have at most 5,000 specimens"

// `specimen` has the numbers in every whole list, current or not.
data ListIndexes { specimen: store.Index<Text> }

ListIndexes is store.Indexes<(ImageName, Moment), Numbers> {
  fn add_keys(edit self, _key: (ImageName, Moment), numbers: Numbers) {
    claim every key: Text {
      @specimen.has(key) == ((old @specimen).has(key) or any number in numbers { number == key })
    }

    for number in numbers { @specimen.add(number) }
  }
}

// The numbers that a correction put on an image's list, and those that it took off.
data Amendment { added: List<Text>, removed: List<Text> }

fn Amendment.size(self) -> Int { @added.size + @removed.size }

data AmendmentIndexes { added: store.Index<Text>, removed: store.Index<Text> }

AmendmentIndexes is store.Indexes<(ImageName, Moment), Amendment> {
  fn add_keys(edit self, _key: (ImageName, Moment), amendment: Amendment) {
    claim every key: Text {
      @added.has(key) == ((old @added).has(key) or amendment.added.has(key))
    }

    claim every key: Text {
      @removed.has(key) == ((old @removed).has(key) or amendment.removed.has(key))
    }

    for number in amendment.added { @added.add(number) }
    for number in amendment.removed { @removed.add(number) }
  }
}

// An image shows the numbers in its last whole list, as that has been amended since. An earlier
// release stored every correction as a whole list, so a read of one moment has to skip the others.
pub type Images {
  files: store.Table<ImageName, Image> = store.Table(),
  shown: History<ImageName, Numbers, ListIndexes> = store.Table(),
  amended: History<ImageName, Amendment, AmendmentIndexes> = store.Table(),
}

pub Images is store.Tables

pub fn Images.new() -> Images { Images {} }

// Returns whether all that differs from `before` is new images, and new lists dated in `span`.
pub fn Images.only_grew(self, before: Images, span: Span) -> Bool {
  Images { files, shown, amended } = self  // A new table won't compile until it's listed here.
  files.all_changes(before.files, (_, old_image, _) => old_image is none)
    and history.only_grew(before.shown, shown, span)
    and history.only_grew(before.amended, amended, span)
}

pub spec fn Images.keeps(self, before: Images, end: Moment) -> Bool {
  history.agree_through(before.shown, @shown, end)
    and history.agree_through(before.amended, @amended, end)
    and every name: ImageName {
      before.stored(name) is none or identical(@stored(name), before.stored(name))
    }
}

pub spec fn Images.is_within(self, span: Span) -> Bool {
  history.is_within(@shown, span) and history.is_within(@amended, span)
}

pub spec fn Images.stored(self, name: ImageName) -> Image? { @files.row(name) }

pub fn Images.get(self, name: Str) -> Image? {
  claim identical(result, @stored(name))

  @files.get(name)
}

pub spec fn Images.was_uploaded(self, name: ImageName, at: Moment) -> Bool {
  history.last_recorded(@shown, name, at) is not none
}

// Whether a number was in an image's last whole list or had been added since, and had stayed on it.
pub spec fn Images.shows(self, name: ImageName, number: Text, at: Moment) -> Bool {
  opaque
  since = history.last_recorded(@shown, name, at) else return false
  (@lists(name, number, since) and @leaves_on(name, number, since, at)) or any added: Moment {
    since < added <= at and @adds(name, number, added) and @leaves_on(name, number, added, at)
  }
}

spec fn Images.lists(self, name: ImageName, number: Text, at: Moment) -> Bool {
  history.readable_row(@shown, (name, at)) is some(numbers)
    and any shown in numbers { shown == number }
}

spec fn Images.adds(self, name: ImageName, number: Text, at: Moment) -> Bool {
  history.readable_row(@amended, (name, at)) is some(amendment) and amendment.added.has(number)
}

spec fn Images.removes(self, name: ImageName, number: Text, at: Moment) -> Bool {
  history.readable_row(@amended, (name, at)) is some(amendment) and amendment.removed.has(number)
}

spec fn Images.leaves_on(
  self,
  name: ImageName,
  number: Text,
  after: Moment,
  through: Moment,
) -> Bool {
  every at: Moment {
    if after < at <= through { not @removes(name, number, at) }
  }
}

pub fn Images.add(
  edit self,
  id: Str,
  take image: Image,
  numbers: Numbers,
  at: Moment,
) -> ImageName {
  name = "{id}.{image.format.extension}"
  @files.insert(name, image)
  @shown.insert((name, at), Set.of(numbers).keys().sorted())
  name
}

// Replaces an image's list of specimens. With none, it's in no folder from then on.
pub fn Images.set_specimens(edit self, name: ImageName, numbers: Numbers, at: Moment) {
  claim if succeeds
      and history.reads_back((name, at))
      and (every later: Moment { later < at or (old @amended).row((name, later)) is none })
      and (old @shown).row((name, at)) is none {
    every number: Text {
      @shows(name, number, at) == any sent in numbers { sent == number }
    }
  }

  since = error.found(history.recorded_at(@shown, name, at))
  (had, has) = (Set.of(@numbers_at(name, at)), Set.of(numbers.map(number => copy number[..])))
  amendment = Amendment { added: has.difference(had).keys(), removed: had.difference(has).keys() }
  if amendment.size() == 0 { return }

  // Once amendments would outnumber the list, a whole one takes no more room than they do, and
  // reading can start from there.
  earlier = @amended.all().under(name).after((name, since)).values()
  if earlier.sum(each => each.size()) + amendment.size() > has.size {
    @shown.insert((name, at), Set.of(numbers).keys().sorted())
  } else {
    spec before = self
    @amended.insert((name, at), amendment)
    spec is_stored = history.readable_row(@amended, (name, at)) is not none
    prove every number: Text {
      @adds(name, number, at) == (is_stored and has.has(number) and not had.has(number))
    }

    prove every number: Text {
      @removes(name, number, at) == (is_stored and had.has(number) and not has.has(number))
    }

    prove every number: Text {
      every other: Moment {
        if other != at {
          @adds(name, number, other) == before.adds(name, number, other)
            and @removes(name, number, other) == before.removes(name, number, other)
        }
      }
    }
  }
}

pub fn Images.uploaded_at(self, name: ImageName) -> Moment? { history.first_recorded(@shown, name) }

// Returns an image's list of specimens, or none if it hadn't been uploaded.
pub fn Images.list_at(self, name: ImageName, at: Moment) -> List<Text>? {
  claim (result is not none) == @was_uploaded(name, at)
  claim if result is some(numbers) {
    numbers.strictly_sorted((one, other) => one < other)
      and every number: Text { numbers.has(number) == @shows(name, number, at) }
  }

  _ = try history.recorded_at(@shown, name, at)
  Set.of(@numbers_at(name, at)).keys().sorted()
}

// Returns the numbers that an image showed, in no order.
fn Images.numbers_at(self, name: ImageName, at: Moment) -> List<Text> {
  claim every number: Text { result.has(number) == @shows(name, number, at) }

  (_, appearances) = @last_appearances(name, at) else return []
  appearances.filter_map(((span, number)) => if span.through == at { some(number) } else { none })
}

// Goes through every image once, newest first, with the numbers that it showed at a moment.
pub fn Images.all_lists(self, at: Moment) -> ListWalk {
  claim identical(result.images, self) and result.at == at
  claim every name: ImageName { result.has_left(name) }

  ListWalk {
    images: self,
    at,
    reader: ListReader { images: self, at, rows: @shown.all().reversed() },
  }
}

// Callers look up each number in other tables, and going back and forth for every image is about a
// tenth slower than reading a few lists together. This many of the longest still take little
// memory.
const lists_to_read_ahead = 32

pub type ListWalk {
  pub readonly images: read Images,
  pub readonly at: Moment,
  reader: ListReader,
  ahead: List<(ImageName, List<Text>)> = [],  // The next one is last.
}
  claim identical(@reader.images, @images) and @reader.at == @at
  claim every (name, numbers) in @ahead {
    every number: Text { numbers.has(number) == @images.shows(name, number, @at) }
  }

pub spec fn ListWalk.has_left(self, name: ImageName) -> Bool {
  history.is_before(name, @reader.reached) or any (other, _) in @ahead { other == name }
}

pub ListWalk is Iterator {
  fn next(edit self) -> (ImageName, List<Text>)? {
    claim identical(@images, old @images) and @at == old @at
    claim if result is some((name, numbers)) {
      every number: Text { numbers.has(number) == @images.shows(name, number, @at) }
    }

    claim every other: ImageName {
      if @images.was_uploaded(other, @at) and (old self).has_left(other) {
        result is some((name, _)) and (other == name or @has_left(other))
      }
    }

    if @ahead.is_empty() { @ahead = @reader.next_few() }
    @ahead.pop()
  }
}

// Reads the lists for a ListWalk, one at a time.
type ListReader {
  images: read Images,
  at: Moment,
  reached: ImageName? = none,  // The images before this one are still to come.
  rows: store.Iter<(ImageName, Moment), Numbers>,
}
  // `rows` goes back through the whole lists.
  claim @rows.plan.is_exact and @rows.plan.is_reversed and not @rows.plan.is_limited
  claim every key: (ImageName, Moment) {
    if @rows.plan.rows.get(key) is some(numbers) { @images.shown.row(key) == numbers }
  }
  // It has all those of the images to come, and at most some older ones of the image it has
  // reached.
  claim every key: (ImageName, Moment) {
    if @images.shown.row(key) is not none and history.is_before(key.0, @reached) {
      @rows.rows_left().get(key) is not none
    }
  }
  claim every key: (ImageName, Moment) {
    if @rows.rows_left().get(key) is not none {
      history.is_before(key.0, @reached) or key.0 == @reached
    }
  }

// Returns the next few lists, last first.
fn ListReader.next_few(edit self) -> List<(ImageName, List<Text>)> {
  claim identical(@images, old @images) and @at == old @at
  claim every (name, numbers) in result {
    every number: Text { numbers.has(number) == @images.shows(name, number, @at) }
  }

  claim every other: ImageName {
    if @images.was_uploaded(other, @at) and history.is_before(other, old @reached) {
      (any (name, _) in result { name == other })
        or (not result.is_empty() and history.is_before(other, @reached))
    }
  }

  var lists = List<(ImageName, List<Text>)>()
  while lists.size < lists_to_read_ahead {
    invariant identical(@images, old @images) and @at == old @at
    invariant every other: ImageName {
      if @images.was_uploaded(other, @at) and history.is_before(other, old @reached) {
        (any (name, _) in lists { name == other }) or history.is_before(other, @reached)
      }
    }

    lists.push(@next() else break)
  }

  lists.reverse()
  lists
}

fn ListReader.next(edit self) -> (ImageName, List<Text>)? {
  claim identical(@images, old @images) and @at == old @at
  claim if result is some((name, numbers)) {
    @reached == name
      and every number: Text { numbers.has(number) == @images.shows(name, number, @at) }
  }

  claim every other: ImageName {
    if @images.was_uploaded(other, @at) and history.is_before(other, old @reached) {
      result is some((name, _)) and other <= name
    }
  }

  loop {
    row = try @rows.next()
    (name, since) = row.key()
    if name == @reached {
      // One search skips this image's older lists, however many there are.
      @rows = @images.shown.all().before(name).reversed()
      continue
    }

    // Most images have never been amended, so their newest whole list is the answer from when it
    // was recorded. That's this row, and using it saves searching for it again.
    is_answer = since <= @at and @images.amended.count_under(name) == 0
    prove every other: Moment {
      if @images.shown.row((name, other)) is not none { other <= since }
    }

    prove if is_answer { history.last_recorded(@images.shown, name, @at) == since }
    prove if is_answer {
      every other: Moment { @images.amended.row((name, other)) is none }
    }

    numbers: List<Text> = if is_answer { row.value() } else { @images.numbers_at(name, @at) }
    @reached = name
    return (name, numbers)
  }
}

// A time for which a number was on an image's list, and that number.
pub type Appearance = (Span, Text)

pub spec fn appears(appearances: [Appearance], number: Text, at: Moment) -> Bool {
  any (span, shown) in appearances { shown == number and span.has(at) }
}

pub spec fn appears_until(appearances: [Appearance], number: Text, end: Moment) -> Bool {
  any (span, shown) in appearances { shown == number and span.through == end }
}

// Returns the stretch from an image's last whole list up to `end`, and its numbers' appearances
// in that time. Lists are read one at a time, since all of a drawer's may not fit in a request's
// memory.
pub fn Images.last_appearances(self, name: ImageName, end: Moment) -> (Span, List<Appearance>)? {
  claim if result is some((stretch, appearances)) {
    stretch.after <= end
      and stretch.through == end
      and (every (span, _) in appearances { stretch.after <= span.after <= span.through <= end })
      and every number: Text {
        appears_until(appearances, number, end) == @shows(name, number, end) and every at: Moment {
          if stretch.has(at) { appears(appearances, number, at) == @shows(name, number, at) }
        }
      }
  } else {
    every number: Text {
      every at: Moment {
        if at <= end { not @shows(name, number, at) }
      }
    }
  }

  since = try history.recorded_at(@shown, name, end)
  prove every at: Moment {
    if since <= at <= end { history.last_recorded(@shown, name, at) == since }
  }

  // This goes back in time. `removals` has when each number was next taken off.
  var appearances = List<Appearance>(), removals = Map<Text, Moment>()
  spec var reached = end
  for row in @amended.all().under(name).after((name, since)).through((name, end)).reversed() {
    invariant since <= reached <= end
    invariant every at: Moment {
      if @amended.row((name, at)) is not none and since < at <= end {
        (_rest.rows_left().get((name, at)) is not none) == (at <= reached)
      }
    }

    invariant @has_next_removals(removals, name, reached, end)
    invariant every (span, _) in appearances { since <= span.after < span.through <= end }
    invariant every number: Text {
      every at: Moment {
        appears(appearances, number, at) == any added: Moment {
          reached < added <= at <= end
            and @adds(name, number, added)
            and @leaves_on(name, number, added, at)
        }
      }
    }

    (at, amendment) = (row.key().1, row.value())
    prove row.key().0 == name and since < at <= reached
    prove every other: Moment {
      if at < other <= reached { @amended.row((name, other)) is none }
    }

    prove @has_next_removals(removals, name, at, end)
    @add_appearances(edit appearances, name, amendment.added, at, removals, end)
    note_removals(edit removals, amendment.removed, at)
    spec reached = at - 1us
  }

  prove every other: Moment {
    if since < other <= reached { @amended.row((name, other)) is none }
  }

  @add_appearances(edit appearances, name, @shown.get((name, since)) else [], since, removals, end)
  (history.span_from(since, end), appearances)
}

spec fn Images.has_next_removals(
  self,
  removals: Map<Text, Moment>,
  name: ImageName,
  after: Moment,
  end: Moment,
) -> Bool {
  every number: Text {
    if removals.get(number) is some(next) {
      after < next <= end
        and @removes(name, number, next)
        and @leaves_on(name, number, after, next - 1us)
    } else {
      @leaves_on(name, number, after, end)
    }
  }
}

fn note_removals(edit removals: Map<Text, Moment>, numbers: [Text], at: Moment) {
  claim every number: Text {
    removals.get(number) == if numbers.has(number) { some(at) } else { (old removals).get(number) }
  }

  for number in numbers { removals[number] = at }
}

fn Images.add_appearances(
  self,
  edit appearances: List<Appearance>,
  name: ImageName,
  numbers: [Text],
  since: Moment,
  removals: Map<Text, Moment>,
  end: Moment,
) {
  proved require since <= end and @has_next_removals(removals, name, since, end)
  claim every (span, number) in appearances {
    (old appearances).has((span, number))
      or (span.after == since - 1us and since <= span.through <= end)
  }

  claim every number: Text {
    appears_until(appearances, number, end)
      == (appears_until(old appearances, number, end)
        or (numbers.has(number) and @leaves_on(name, number, since, end)))
  }

  claim every number: Text {
    every at: Moment {
      appears(appearances, number, at)
        == (appears(old appearances, number, at)
          or (numbers.has(number)
            and since - 1us < at <= end
            and @leaves_on(name, number, since, at)))
    }
  }

  for number in numbers {
    through = if removals.get(number) is some(next) { next - 1us } else { end }
    appearances.push((history.span_from(since, through), number))
  }
}

// Returns the images that showed a specimen, oldest first.
pub fn Images.showing(self, number: Str, at: Moment) -> List<ImageName> {
  claim every name: ImageName { result.has(name) == @shows(name, number, at) }

  if @sole_lists(number) is some(keys) { return history.subjects_at(@shown, keys, at) }

  var found = List<ImageName>()
  while @last_showing(number, found.last(), at) is some(name) {
    invariant every other: ImageName {
      found.has(other) == (@shows(other, number, at) and not history.is_before(other, found.last()))
    }

    found.push(name)
  }

  found.reversed()
}

// Most numbers are in just one list of each of their images, and in no amendment. For those, this
// returns the lists' keys, which is much quicker than searching each image's history.
fn Images.sole_lists(self, number: Str) -> List<(ImageName, Moment)>? {
  claim if result is some(keys) {
    every name: ImageName {
      every at: Moment {
        keys.has((name, at)) == @lists(name, number, at)
          and not @adds(name, number, at)
          and not @removes(name, number, at)
      }
    }
  }

  if @amended.count_by(it => it.added, number) > 0
      or @amended.count_by(it => it.removed, number) > 0 {
    return none
  }

  var keys = List<(ImageName, Moment)>()
  for row in @shown.all_with_key(it => it.specimen, number) {
    invariant every other in keys { @lists(other.0, number, other.1) }
    invariant every other: (ImageName, Moment) {
      if @lists(other.0, number, other.1) {
        keys.has(other) or _rest.rows_left().get(other) is not none
      }
    }

    key = row.key()
    if keys.last() is some((name, _)) and name == key.0 { return none }
    keys.push(key)
  }

  keys
}

// Returns the last image that showed a specimen, of those before `end`, or of all if that's none.
pub fn Images.last_showing(self, number: Str, end: ImageName?, at: Moment) -> ImageName? {
  claim if result is some(last) { history.is_before(last, end) and @shows(last, number, at) }
  claim every name: ImageName {
    if history.is_before(name, end) and @shows(name, number, at) {
      result is some(last) and name <= last
    }
  }

  var before = copy end
  loop {
    invariant every other: ImageName {
      if history.is_before(other, before) {
        history.is_before(other, end)
      } else if history.is_before(other, end) {
        not @shows(other, number, at)
      } else {
        true
      }
    }

    name = try later_of(
      history.last_subject_with(@shown, it => it.specimen, number, before),
      history.last_subject_with(@amended, it => it.added, number, before),
    )

    if @is_showing(name, number, at) { return name }
    before = name
  }
}

fn Images.is_showing(self, name: ImageName, number: Str, at: Moment) -> Bool {
  claim result == @shows(name, number, at)

  since = history.recorded_at(@shown, name, at) else return false
  added = history.recorded_with(@amended, it => it.added, number, name, at)
  removed = history.recorded_with(@amended, it => it.removed, number, name, at)
  prove if added is some(last) { @adds(name, number, last) }
  prove if removed is some(last) { @removes(name, number, last) }
  prove every other: Moment {
    if other <= at and @adds(name, number, other) { added is some(last) and other <= last }
  }

  prove every other: Moment {
    if other <= at and @removes(name, number, other) { removed is some(last) and other <= last }
  }

  if later_of(added, removed) is some(changed) and changed > since { return added == changed }
  listed = history.recorded_with(@shown, it => it.specimen, number, name, at)
  prove every other: Moment {
    if other <= at and @lists(name, number, other) { listed is some(last) and other <= last }
  }

  prove if listed is some(last) { @lists(name, number, last) }
  listed == since
}

fn later_of<T: Ordered + Copy + Owned>(take one: T?, take other: T?) -> T? {
  if one is some(a) and other is some(b) and a < b { other } else { one else other }
}
