// The routes that take photographs, and say what's in them.
import error
import json { Json }
import server/attachments
import server/http { Anyone, Request, Response }
import server/rules
import server/saved_state { Tx }
import server/verbs { Verbs }
import /src/citations
import /src/images { Format, Image, ImageName }
import /src/placement { Status }
import /src/roles { Photographer }
import /src/state { database, Note, State }
import ./days { AsOf }
import ./inputs { NewNumbers }
import ./queries
import ./views { Signed }

const max_image_bytes = 1 << 30

pub fn add_routes(edit router: http.Router<Text>) {
  router.read("GET /images/:id", get)
  router.stream("GET /images/:id/file", download)
  router.with(http.Options { max_body: max_image_bytes, stream_body: true }, group => {
    group.write_stream("POST /images", upload)
  })

  // This has room for the longest list of the longest numbers.
  router.with(http.Options { max_body: 2 << 20 }, group => {
    group.write("PUT /images/:id/specimens", set_specimens)
  })
}

data ImageView is Json {
  name: ImageName,
  media_type: Text,
  size: Int,
  sha256: Text,
  uploaded: Signed,
  specimens: List<Pictured>,
}

data Pictured is Json { number: Text, status: Status, folder: Text, citation: Text }

fn show(state: State, name: ImageName, at: Moment, now: Moment) -> ImageView {
  image = error.found(state.images.get(name))
  numbers = error.found(state.images.list_at(name, at))
  uploaded = error.found(state.images.uploaded_at(name))
  date = citations.date_to_cite(at, now, state.latest)
  specimens = numbers.map(number => {
    placed = placement.place(state, number, at)
    folder = placed.path(state, at)
    Pictured { number, status: placed.status, folder, citation: citations.url(date, folder, name) }
  })

  ImageView {
    name,
    media_type: image.format.media_type,
    size: image.file.blob.size,
    sha256: image.file.sha256,
    uploaded: views.signed(state, uploaded),
    specimens,
  }
}

fn get(_: Anyone, request: Request, id: Str, as_of: AsOf) -> ImageView {
  queries.refuse_unknown<AsOf>(request)
  now = Clock.now()
  at = as_of.moment(now)
  database.read(request, state => show(state, id, at, now))
}

pub fn send(request: Request, image: Image, edit out: http.Stream) {
  attachments.show(request, database.upload_folder(), image.file, image.format.media_type, edit out)
}

fn download(_: Anyone, edit out: http.Stream, request: Request, id: Str) {
  send(request, error.found(database.state().images.get(id)), edit out)
}

data UploadQuery is http.Query { specimen: NewNumbers = NewNumbers { value: [] }, note: Note = "" }

fn save(edit state: State, edit tx: Tx, take image: Image, query: UploadQuery) -> Response {
  (id, at) = (tx.new_id(), state.sign(tx, query.note))
  name = state.images.add(id, image, query.specimen.value, at)
  http.json_of(201, show(state, name, at, tx.now))
}

// The body is the image. Its first bytes decide its format, except that the library can't
// recognize a TIFF, so that's taken on the word of the Content-Type.
fn upload(photographer: Photographer, edit out: http.Stream, request: Request, query: UploadQuery) {
  queries.refuse_unknown<UploadQuery>(request)
  if query.specimen.value.is_empty() {
    fail error.bad_request("an image needs a specimen number", code: "no_specimen")
  }

  (by, folder) = (rules.caller(photographer.caller), database.upload_folder())
  if request.media_type() == Format.tiff.media_type {
    return attachments.receive(
      request,
      by,
      folder,
      max_image_bytes,
      edit out,
      database,
      (_, tx) => tx.user_id,
      (state, tx, file) => {
        if file.blob.size == 0 { fail error.new(415, "the image is empty", code: "bad_type") }
        save(edit state, edit tx, Image { file, format: :tiff }, query)
      },
    )
  }

  attachments.receive_only(
    [:jpeg, :png, :gif, :webp],
    request,
    by,
    folder,
    max_image_bytes,
    edit out,
    database,
    (_, tx) => tx.user_id,
    (state, tx, file, kind) => {
      format = Format.all.first_where(format => format.media_type == kind.media_type)
        else panic("each type that's allowed has a Format")
      save(edit state, edit tx, Image { file, format }, query)
    },
  )
}

data NewList is Json { specimens: NewNumbers, note: Note = "" }

fn set_specimens(photographer: Photographer, request: Request, id: Str, new: NewList) -> Response {
  database.write(request, photographer.caller, (state, tx) => {
    at = state.sign(tx, new.note)
    state.images.set_specimens(id, new.specimens.value, at)
    http.json_of(200, show(state, id, at, tx.now))
  })
}
