// Tests of the whole server: under faults, with callers who race, and with generated requests.
import json
import tasks
import server/access_test { Customer }
import server/request_search
import server/scenarios { Reply, TestClient, anonymous, kill, move_clock, start }
import ./museum {
  add_taxon, cite, collected_at, hire, identify_as, in_march, photograph, png, post_image,
  post_identification_by_name, post_merge, post_rule, post_split, rename, signed_in, split_in_two,
  whereabouts,
}

with scenarios

fn upload_once(photographer: TestClient, i: Int) -> Reply {
  post_image(photographer.with_header("idempotency-key", "key-{i}"), "S1", png("{i}"))
}

test "whatever fails, a citation that was given out works, and a retry doesn't upload twice" {
  set_time_limit(5m)
  in_march(() => {
    root = signed_in("root")
    replies = simulate(() => tasks.map_index(2, i => upload_once(root, i)))
    for i, reply in replies {
      if reply.end is :status(201) {
        expect anonymous().get(reply.text_at("specimens.0.citation")).bytes() == png("{i}")
      }
    }

    for i in 0..2 { expect upload_once(root, i).status() == 201 }
    expect anonymous().get("/folders").int_at("total") == 2
  })
}

test "whatever fails, a split is saved whole or not at all" {
  set_time_limit(5m)
  in_march(() => {
    curator = signed_in("root")
    alba = add_taxon(curator, "species", "alba")
    identify_as(curator, "S1", alba)
    reply = simulate(() => post_split(curator, alba, "alba", "rubra"))
    was_saved = anonymous().get("/folders/rubra").status() == 200
    expect was_saved or reply.end is not :status(200)
    expect whereabouts("S1")
      == if was_saved { "unresolved alba~unresolved" } else { "identified alba" }
  })
}

test "a citation that's read while its species is renamed still works" {
  in_march(() => {
    curator = signed_in("root")
    alba = add_taxon(curator, "species", "alba")
    image = photograph(curator, "S1")
    identify_as(curator, "S1", alba)
    cited = simulate(only: [], () => tasks.map_index(3, i => {
      if i > 0 { rename(curator, alba, "name {i}") }
      cite(image)
    }))

    for url in cited { expect anonymous().get(url).bytes() == png("S1") }
  })
}

test "changes keep their order across a restart while the clock is behind" {
  in_march(() => {
    curator = signed_in("root")
    alba = add_taxon(curator, "species", "alba")
    move_clock(-1h)
    for name in ["nigra", "rubra", "rosea"] {
      rename(curator, alba, name)
      kill()
      start([])
      expect curator.get("/taxa/{alba}").text_at("name") == name
    }
  })
}

// The museum is one collection, so this adds a team to it, which uses each route once.
fn set_up_team(name: Str) -> Customer {
  (curator, photographer) = (hire("{name}-cat", "curator"), hire("{name}-pat", "photographer"))
  genus = add_taxon(curator, "genus", name)
  alba = add_taxon(curator, "species", "alba", genus)
  nigra = add_taxon(curator, "species", "nigra", genus)
  number = "{name}-1"
  image = photograph(photographer, number)
  expect post_identification_by_name(curator, number, name).status() == 201
  identify_as(curator, number, nigra)
  collected_at(curator, number, "Kenya/Coast")
  rename(curator, nigra, "atra")
  expect post_merge(curator, nigra, alba).status() == 200
  (_, rubra) = split_in_two(curator, alba, "alba", "rubra")
  expect post_rule(curator, alba, "Kenya", rubra).status() == 200
  listed = curator.get("/folders/{name}/rubra")
  for url in [
    listed.text_at("files.0.url"),
    listed.text_at("files.0.citation"),
    "/images/{image}/file",
    "/names?name={name}%20nigra",
    "/review/placed_by_rule",
  ] {
    expect curator.get(url).status() == 200
  }

  expect signed_in("root").post("/clock", `{"today":"2027-03-01"}`).status() == 200

  passwords =
    json.object().put("old_password", "{name}-new password").put("password", "a better secret")
  expect hire("{name}-new", "photographer").put("/me/password", passwords.finish()).status() == 200

  Customer {
    people: [curator, photographer],
    staff: [signed_in("root")],
    staff_only: ["/staff/*", "/clock"],
    refused: [
      (photographer, "POST PUT PATCH DELETE /taxa/* /specimens/*"),
      (photographer, "GET /review/*"),
    ],
  }
}

test "each route refuses the roles that may not use it" {
  set_time_limit(5m)

  // Researchers have no accounts, so the collection is open to all.
  access_test.run(in_march, set_up_team, [
    :shared("/*"),
    :shared_reply("GET /folders/*"),
    :shared_reply("GET /files/*"),
    :shared_reply("GET /citations/*"),
    :shared_reply("GET /images/*"),
    :shared_reply("GET /names"),
    :shared_reply("GET /specimens/*"),
    :shared_reply("GET /taxa/*"),
  ])
}

test "no sequence of requests breaks a rule or causes a panic" (seed: request_search.Seed) {
  set_time_limit(5m)
  request_search.run(in_march, seed, set_up_team)
}
