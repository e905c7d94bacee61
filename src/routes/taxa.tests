import tasks
import server/scenarios { anonymous, day, kill, start, wait }
import /src/museum { add_taxon, in_march, post_merge, post_split, post_taxon, signed_in }

with scenarios

test "a name is unique among its siblings, even after a crash" {
  in_march(() => {
    curator = signed_in("root")
    (aus, bus) = (add_taxon(curator, "genus", "Aus"), add_taxon(curator, "genus", "Bus"))
    expect post_taxon(curator, "species", "alba", aus).status() == 201

    kill()
    start([])
    expect post_taxon(curator, "species", "Alba", aus).text_at("error") == "name_taken"
    expect post_taxon(curator, "species", "alba", bus).status() == 201
  })
}

test "a parent has to exist and have a wider rank" {
  in_march(() => {
    curator = signed_in("root")
    aus = add_taxon(curator, "genus", "Aus")
    expect post_taxon(curator, "species", "alba", "nothing").status() == 400
    expect post_taxon(curator, "species", "alba", "").status() == 400
    expect post_taxon(curator, "genus", "Bus", aus).text_at("error") == "wrong_rank"
    expect post_taxon(curator, "family", "Aidae", aus).text_at("error") == "wrong_rank"
    expect post_taxon(anonymous(), "genus", "Bus").status() == 401
  })
}

test "a name that would confuse a path is refused" {
  in_march(() => {
    curator = signed_in("root")
    for name in ["", "..", "a/b", "a\\b", "a_b", "a~unresolved", " a", "a\nb", "a".repeat(201)] {
      expect post_taxon(curator, "genus", name).status() == 400
    }

    for name in ["sp. nov. 2", "× Isoëtes", "a".repeat(200)] {
      expect post_taxon(curator, "genus", name).status() == 201
    }
  })
}

test "a species follows its genus, and each date keeps the path that it had" {
  in_march(() => {
    curator = signed_in("root")
    family = add_taxon(curator, "family", "Aidae")
    aus = add_taxon(curator, "genus", "Aus", family)
    alba = add_taxon(curator, "species", "sp. 1", aus)
    wait(day)
    renamed = curator.patch("/taxa/{alba}", `{"name":"alba","note":"Smith 2027"}`)
    expect renamed.text_at("history.1.recorded.note") == "Smith 2027"
    expect renamed.text_at("history.1.recorded.by") == "root"
    wait(day)
    expect curator.patch("/taxa/{aus}", `{"name":"Bus","parent":null}`).status() == 200

    kill()
    start([])
    guest = anonymous()
    expect guest.get("/taxa/{alba}?as_of=2027-02-28").status() == 404
    expect guest.get("/taxa/{alba}?as_of=2027-03-01").text_at("path") == "Aidae/Aus/sp._1"
    expect guest.get("/taxa/{alba}?as_of=2027-03-02").text_at("path") == "Aidae/Aus/alba"
    expect guest.get("/taxa/{alba}?as_of=2027-03-03").text_at("path") == "Bus/alba"
    expect guest.get("/taxa/{alba}?as_of=2027-03-04").text_at("error") == "future_date"
    expect guest.get("/taxa/{alba}?as_of=yesterday").status() == 400
  })
}

test "a rename frees the old name, and can't take a sibling's or make a cycle" {
  in_march(() => {
    curator = signed_in("root")
    aus = add_taxon(curator, "genus", "Aus")
    alba = add_taxon(curator, "species", "alba", aus)
    _ = add_taxon(curator, "species", "nigra", aus)
    expect curator.patch("/taxa/{alba}", `{"name":"nigra"}`).text_at("error") == "name_taken"
    expect curator.patch("/taxa/{alba}", `{"name":"Alba"}`).status() == 200
    expect curator.patch("/taxa/{alba}", `{"name":"rubra"}`).status() == 200
    expect post_taxon(curator, "species", "alba", aus).status() == 201
    for parent in [aus, alba] {
      expect curator.patch("/taxa/{aus}", "\{\"parent\":\"{parent}\"}").status() == 409
    }
  })
}

test "a merge ends a species, so it can't be revised or merged into" {
  in_march(() => {
    curator = signed_in("root")
    aus = add_taxon(curator, "genus", "Aus")
    alba = add_taxon(curator, "species", "alba", aus)
    nigra = add_taxon(curator, "species", "nigra", aus)
    expect post_merge(curator, alba, alba).text_at("error") == "bad_successors"
    expect post_merge(curator, alba, aus).text_at("error") == "wrong_rank"
    expect post_merge(curator, aus, alba).text_at("error") == "wrong_rank"
    expect post_merge(curator, alba, nigra).text_at("successors.0.path") == "Aus/nigra"
    expect post_merge(curator, nigra, alba).text_at("error") == "not_accepted"
    expect curator.patch("/taxa/{alba}", `{"name":"rubra"}`).text_at("error") == "not_accepted"
    expect post_taxon(curator, "species", "alba", aus).status() == 201
  })
}

test "a split may reuse the old name, and saves all of its parts or none" {
  in_march(() => {
    curator = signed_in("root")
    aus = add_taxon(curator, "genus", "Aus")
    alba = add_taxon(curator, "species", "alba", aus)
    nigra = add_taxon(curator, "species", "nigra", aus)
    (own, other) = (json.object().put("id", alba).finish(), json.object().put("id", nigra).finish())
    for parts in ["", other, "{other},{other}", "{own},{other}"] {
      expect curator.post("/taxa/{alba}/split", "\{\"into\":[{parts}]}").text_at("error")
        == "bad_successors"
    }

    expect post_split(curator, alba, "rubra", "nigra").text_at("error") == "name_taken"
    expect post_split(curator, alba, "rubra", "Rubra").text_at("error") == "name_taken"
    expect curator.get("/taxa/{alba}").text_at("status") == "accepted"

    parts = "\{\"name\":\"alba\"},\{\"name\":\"rubra\"},{other}"
    done = curator.post("/taxa/{alba}/split", "\{\"into\":[{parts}]}")
    expect done.text_at("path") == "Aus/alba~unresolved"
    expect done.text_at("successors.0.path") == "Aus/alba"
      and done.text_at("successors.0.id") != alba
    expect done.text_at("successors.2.id") == nigra
  })
}

test "when two curators merge a pair in opposite directions, only one succeeds" {
  in_march(() => {
    curator = signed_in("root")
    pair = ["alba", "nigra"].map(name => add_taxon(curator, "species", name))
    statuses = simulate(only: [], () => {
      tasks.map_index(2, i => post_merge(curator, pair[i], pair[1 - i]).status())
    })

    expect statuses.sorted() == [200, 409]
  })
}
