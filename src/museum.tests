// Steps that the scenes share.
import json { Json }
import time { Date }
import server/scenarios { Reply, TestClient, anonymous, as_user, move_clock, start }
import ./main

pub const first_owner = ["ADMIN_NAME=root", "ADMIN_PASSWORD=root password"]

pub fn noon(date: Str) -> Moment {
  (Date.parse(date) else panic("that's no date")).start_of_day() + 12h
}

pub fn set_clock(to: Moment) { move_clock(to - Clock.now()) }

// Runs a scene on new data, on 2027-01-08.
pub fn in_january(scene: fn()) { from_date("2027-01-08", scene) }

// Runs a scene on new data, on 2027-03-01 just after 09:00, which is when the library starts one.
pub fn in_march(scene: fn()) { scenarios.run(main.main, settings: first_owner, scene) }

pub fn from_date(date: Str, scene: fn()) {
  scenarios.run(main.main, autostart: false, settings: first_owner, () => {
    set_clock(noon(date))
    start([])
    scene()
  })
}

pub fn decoded<T: Json + Owned>(reply: Reply) -> T {
  json.decode<T>(reply.body) catch e { panic("{e}") }
}

pub fn signed_in(name: Str) -> TestClient {
  as_user(name)
    .with_login(anonymous().post("/login", "name={name}&password={name}+password", :form))
}

pub fn post_account(admin: TestClient, name: Str, role: Str) -> Reply {
  account = json.object().put("name", name).put("password", "{name} password").put("role", role)
  admin.post("/staff", account.finish())
}

// Returns a new member of staff, who is logged in.
pub fn hire(name: Str, role: Str) -> TestClient {
  expect post_account(signed_in("root"), name, role).status() == 201
  signed_in(name)
}

pub fn post_taxon(curator: TestClient, rank: Str, name: Str, parent: Str? = none) -> Reply {
  taxon = json.object().put("rank", rank).put("name", name)
  curator.post("/taxa", (if parent is some(id) { taxon.put("parent", id) } else { taxon }).finish())
}

// Returns the new taxon's id.
pub fn add_taxon(curator: TestClient, rank: Str, name: Str, parent: Str? = none) -> Text {
  post_taxon(curator, rank, name, parent).text_at("id")
}

pub fn rename(curator: TestClient, id: Str, name: Str) {
  expect curator.patch("/taxa/{id}", json.object().put("name", name).finish()).status() == 200
}

pub fn post_merge(curator: TestClient, id: Str, into: Str) -> Reply {
  curator.post("/taxa/{id}/merge", json.object().put("into", into).finish())
}

pub fn post_split(curator: TestClient, id: Str, first: Str, second: Str) -> Reply {
  curator.post("/taxa/{id}/split", "\{\"into\":[\{\"name\":\"{first}\"},\{\"name\":\"{second}\"}]}")
}

// Returns the ids of the two new species.
pub fn split_in_two(curator: TestClient, id: Str, first: Str, second: Str) -> (Text, Text) {
  reply = post_split(curator, id, first, second)
  (reply.text_at("successors.0.id"), reply.text_at("successors.1.id"))
}

pub fn send_identification(curator: TestClient, number: Str, body: Str) -> Reply {
  curator.post("/specimens/{number.percent_encode()}/identifications", body)
}

pub fn post_identification(curator: TestClient, number: Str, taxon: Str) -> Reply {
  send_identification(curator, number, json.object().put("species", taxon).finish())
}

pub fn identify_as(curator: TestClient, number: Str, taxon: Str) {
  expect post_identification(curator, number, taxon).status() == 201
}

pub fn post_identification_by_name(curator: TestClient, number: Str, name: Str) -> Reply {
  send_identification(curator, number, json.object().put("name", name).finish())
}

pub fn withdraw_identifications(curator: TestClient, number: Str) -> Reply {
  send_identification(curator, number, `{"species":null}`)
}

// Returns a specimen's status and its folder, such as "identified Aus/alba".
pub fn whereabouts(number: Str, query: Str = "") -> Text {
  reply = anonymous().get("/specimens/{number.percent_encode()}{query}")
  "{reply.text_at("status")} {reply.text_at("folder")}"
}

// Here and below, a locality is written as "Kenya/Coast".
fn with_locality(places: Str) -> json.Writer {
  json.object().put("locality", places.split('/').map(place => copy place))
}

pub fn collected_at(curator: TestClient, number: Str, places: Str) {
  path = "/specimens/{number.percent_encode()}/locality"
  expect curator.put(path, with_locality(places).finish()).status() == 200
}

pub fn post_rule(curator: TestClient, split: Str, places: Str, species: Str) -> Reply {
  curator.post("/taxa/{split}/rules", with_locality(places).put("species", species).finish())
}

pub fn withdraw_rule(curator: TestClient, split: Str, places: Str) -> Reply {
  curator.post("/taxa/{split}/rules", with_locality(places).raw("species", "null").finish())
}

// Returns bytes that begin as a PNG does.
pub fn png(contents: Str) -> List<u8> {
  signature: List<u8> = [0x89, 'P', 'N', 'G', 13, 10, 26, 10]
  concat([signature, contents.bytes])
}

// `numbers` is written as "S1,S2".
pub fn post_image(photographer: TestClient, numbers: Str, bytes: [u8]) -> Reply {
  photographer.call_with_bytes(
    "POST",
    "/images?specimen={numbers.replace(",", "&specimen=")}",
    bytes,
  )
}

// Uploads `png(numbers)`, and returns its name.
pub fn photograph(photographer: TestClient, numbers: Str) -> Text {
  post_image(photographer, numbers, png(numbers)).text_at("name")
}

pub fn put_correction(photographer: TestClient, image: Str, numbers: List<Text>) -> Reply {
  photographer.put("/images/{image}/specimens", json.object().put("specimens", numbers).finish())
}

// Returns today's citation for an image's first specimen.
pub fn cite(image: Str) -> Text {
  anonymous().get("/images/{image}").text_at("specimens.0.citation")
}
