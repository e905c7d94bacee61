// Where each specimen was collected.
import server/store
import ./history { History, Span, Timeline }
import ./places { Locality }

pub type Localities { localities: History<Text, Locality> = store.Table() }
pub Localities is store.Tables

pub fn Localities.new() -> Localities { Localities {} }

// Returns whether all that differs from `before` is new rows that are dated in `span`.
pub fn Localities.only_grew(self, before: Localities, span: Span) -> Bool {
  Localities { localities } = self  // A new table won't compile until it's listed here.
  history.only_grew(before.localities, localities, span)
}

pub spec fn Localities.keeps(self, before: Localities, end: Moment) -> Bool {
  history.agree_through(before.localities, @localities, end)
}

pub spec fn Localities.is_within(self, span: Span) -> Bool { history.is_within(@localities, span) }

pub spec fn Localities.held(self, number: Text, at: Moment) -> Locality? {
  history.held(@localities, number, at)
}

// Returns none if no locality has been recorded.
pub fn Localities.get(self, number: Str, at: Moment) -> Locality? {
  claim result == @held(number, at)

  history.value_at(@localities, number, at)
}

pub fn Localities.during(self, number: Str, span: Span) -> Timeline<Locality?> {
  claim every at: Moment { history.covers(result, at) == span.has(at) }
  claim every (stretch, locality) in result {
    every at: Moment {
      if stretch.has(at) { locality == @held(number, at) }
    }
  }

  history.timeline(@localities, number, span)
}

pub fn Localities.set(edit self, number: Str, take locality: Locality, at: Moment) {
  @localities.insert((number, at), locality)
}

// Returns whether a specimen had a locality that wasn't empty.
pub fn Localities.has(self, number: Str, at: Moment) -> Bool {
  @get(number, at) is some(locality) and not locality.is_empty()
}

// Calls `visit` once with each number that has ever had a locality recorded.
pub fn Localities.each_number(self, visit: fn(Text)) {
  var last = ""
  for row in @localities.all() {
    (number, _) = row.key()
    if number != last { visit(number) }
    last = number
  }
}
