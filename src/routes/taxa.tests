import server/scenarios { anonymous, kill, start }
import /src/museum { add_taxon, signed_in, post_taxon, with_server }

with scenarios

test "a name is unique among its siblings, even after a crash" {
  with_server(() => {
    curator = signed_in("root")
    (aus, bus) = (add_taxon(curator, "genus", "Aus"), add_taxon(curator, "genus", "Bus"))
    expect post_taxon(curator, "species", "alba", aus).status() == 201

    kill()
    start([])
    expect post_taxon(curator, "species", "Alba", aus).text_at("error") == "name_taken"
    expect post_taxon(curator, "species", "alba", bus).status() == 201
  })
}

test "a parent has to exist and have a wider rank" {
  with_server(() => {
    curator = signed_in("root")
    aus = add_taxon(curator, "genus", "Aus")
    expect post_taxon(curator, "species", "alba", "nothing").status() == 400
    expect post_taxon(curator, "species", "alba", "").status() == 400
    expect post_taxon(curator, "genus", "Bus", aus).text_at("error") == "wrong_rank"
    expect post_taxon(curator, "family", "Aidae", aus).text_at("error") == "wrong_rank"
    expect post_taxon(anonymous(), "genus", "Bus").status() == 401
  })
}

test "a name that would confuse a path is refused" {
  with_server(() => {
    curator = signed_in("root")
    for name in ["", "..", "a/b", "a\\b", "a_b", "a~unresolved", " a", "a\nb", "a".repeat(201)] {
      expect post_taxon(curator, "genus", name).status() == 400
    }

    for name in ["sp. nov. 2", "× Isoëtes", "a".repeat(200)] {
      expect post_taxon(curator, "genus", name).status() == 201
    }
  })
}
