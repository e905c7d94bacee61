// The routes that read specimens, and record what curators find out about them. In their JSON,
// `species` is a taxon of any rank.
import error
import json { Json }
import time
import server/http { Anyone, Request, Response, WithSlashes }
import server/verbs { Verbs }
import /src/classification { TaxonId }
import /src/dates
import /src/placement { Status }
import /src/places { Locality }
import /src/roles { Curator }
import /src/specimens { Number, Record }
import /src/state { database, Note, State }
import ./days { AsOf }
import ./inputs { NewLocality, WrittenName }
import ./new_text
import ./queries
import ./views { Signed, TaxonLink }

pub fn add_routes(edit router: http.Router<Text>) {
  router.read("GET /specimens/:number*", get)
  router.write("POST /specimens/:number*/identifications", identify)
  router.write("PUT /specimens/:number*/locality", set_locality)
}

data SpecimenView is Json {
  number: Text,
  status: Status,
  folder: Text,
  species: TaxonLink?,
  locality: Locality,
  images: List<Text>,
  identifications: List<IdentificationView>,
}

// `species` has the name and the path that it had when the identification was recorded.
data IdentificationView is Json {
  species: TaxonLink?,
  as_written: Text?,
  determined_on: Text?,
  current: Bool,
  recorded: Signed,
}

fn show(state: State, number: Str, at: Moment) -> SpecimenView {
  current_since = state.specimens.identifications.current(number, at).map(((since, _)) => since)
  identifications = state.specimens.identifications.all_of(number, at)
    .map(((since, identification)) => {
      IdentificationView {
        species: identification.taxon.map(id => views.taxon_link(state, id, since)),
        as_written: identification.as_written,
        determined_on: identification.determined_on?.as_sent,
        current: since == current_since,
        recorded: views.signed(state, since),
      }
    })

  locality = state.specimens.localities.get(number, at)
  images = state.images.showing(number, at)
  if identifications.is_empty() and images.is_empty() and locality is none {
    fail error.not_found()
  }

  placed = placement.place(state, number, at)
  SpecimenView {
    number,
    status: placed.status,
    folder: placed.path(state, at),
    species: placed.taxon.map(id => views.taxon_link(state, id, at)),
    locality: locality else [],
    images,
    identifications,
  }
}

fn not_a_number() -> error.Error { error.not_found("that can't be a specimen's number") }

fn get(_: Anyone, request: Request, number: WithSlashes, as_of: AsOf) -> SpecimenView {
  queries.refuse_unknown<AsOf>(request)
  specimen = Number.of(number.text) else fail not_a_number()
  at = as_of.moment(Clock.now())
  database.read(request, state => show(state, specimen, at))
}

// A write to a number that no specimen could have gets 404, unless an odd space is to blame, which
// gets 400 as it does anywhere else.
fn number_to_record(segment: WithSlashes) -> Number {
  if Number.of(segment.text) is some(number) { return number }
  new_text.check_spaces(segment.text)
  fail not_a_number()
}

// The rules for new text don't hold back an older specimen: while it's identified, anything can be
// recorded about it, and its locality can always be emptied.
fn save(edit state: State, number: Number, record: Record, at: Moment) -> SpecimenView {
  is_identified = state.specimens.identifications.taxon_of(number, at) is not none
  empties_locality = record is :locality(_, []) and state.specimens.localities.has(number, at)
  if not is_identified and not empties_locality { new_text.check(number) }
  state.specimens.record(state.taxa, record, at)
  show(state, number, at)
}

// One of `species` and `name` has to be sent. A null species withdraws all the earlier ones.
data NewIdentification {
  species: TaxonId??,
  name: WrittenName?,
  determined_on: Text?,
  note: Note = "",
}

NewIdentification is Json { null_is_none = false }

type Given = id(TaxonId?) | name(Text)

fn NewIdentification.given(self) -> Given {
  if @species is some(none) and @determined_on is not none {
    fail error.bad_request("a withdrawal can't have a date")
  }

  name = @name else return :id(error.check_field("species", @species, "is needed, or else a name"))
  if @species is not none {
    fail error.bad_request("give a species or a name, and not both")
  }

  :name(name)
}

fn identify(
  curator: Curator,
  request: Request,
  number: WithSlashes,
  new: NewIdentification,
) -> Response {
  specimen = number_to_record(number)
  given = new.given()
  database.write(request, curator.caller, (state, tx) => {
    at = state.sign(tx, new.note)  // This comes first, since a clock on hold can't judge a date.
    date = new.determined_on.map(text => dates.read_label_date(text, time.date(tx.now)))
    record: Record = match given {
      :id(taxon) => :identification(specimen, taxon, date)
      :name(name) => :identification_by_name(specimen, name, date)
    }

    http.json_of(201, save(edit state, specimen, record, at))
  })
}

data Origin is Json { locality: NewLocality, note: Note = "" }

fn set_locality(curator: Curator, request: Request, number: WithSlashes, new: Origin) -> Response {
  specimen = number_to_record(number)
  database.write(request, curator.caller, (state, tx) => {
    at = state.sign(tx, new.note)
    http.json_of(200, save(edit state, specimen, :locality(specimen, new.locality.value), at))
  })
}
