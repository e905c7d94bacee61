import tasks
import server/scenarios { anonymous, day, wait }
import /src/museum {
  add_taxon, collected_at, identify_as, in_january, in_march, photograph, post_identification,
  post_identification_by_name, post_merge, post_rule, post_split, rename, signed_in, split_in_two,
  whereabouts, withdraw_identifications, withdraw_rule,
}

with scenarios

test "a specimen follows a rename and a merge, and its identification keeps the old name" {
  in_march(() => {
    curator = signed_in("root")
    (alba, nigra) = (add_taxon(curator, "species", "alba"), add_taxon(curator, "species", "nigra"))
    identify_as(curator, "NHM 1901/3", alba)
    rename(curator, alba, "albida")
    expect whereabouts("NHM 1901/3") == "identified albida"
    wait(day)
    expect post_merge(curator, alba, nigra).status() == 200
    expect whereabouts("NHM 1901/3") == "identified nigra"
    expect whereabouts("NHM 1901/3", "?as_of=2027-03-01") == "identified albida"

    specimen = "/specimens/NHM%201901%2F3"
    expect anonymous().get(specimen).text_at("identifications.0.species.name") == "alba"
    expect anonymous().get("{specimen}?as_of=2027-02-28").status() == 404
    expect curator.post("{specimen}/identifications", `{}`).status() == 400
    expect withdraw_identifications(curator, "NHM 1901/3").status() == 201
    expect whereabouts("NHM 1901/3") == "unidentified ~unidentified"
  })
}

test "after a split a specimen is unresolved until it's identified again" {
  in_march(() => {
    curator = signed_in("root")
    (alba, nigra) = (add_taxon(curator, "species", "alba"), add_taxon(curator, "species", "nigra"))
    identify_as(curator, "S1", alba)
    identify_as(curator, "S2", nigra)
    expect post_merge(curator, nigra, alba).status() == 200
    (narrow_alba, rubra) = split_in_two(curator, alba, "alba", "rubra")
    for number in ["S1", "S2"] { expect whereabouts(number) == "unresolved alba~unresolved" }

    expect post_identification(curator, "S1", alba).text_at("status") == "unresolved"
    identify_as(curator, "S1", narrow_alba)
    expect whereabouts("S1") == "identified alba"

    // Even when only one part is left, nobody has said that S2 belongs to it.
    expect post_merge(curator, rubra, narrow_alba).status() == 200
    expect whereabouts("S2") == "unresolved alba~unresolved"
  })
}

test "an identification that races a split ends up unresolved, whichever is first" {
  in_march(() => {
    curator = signed_in("root")
    alba = add_taxon(curator, "species", "alba")
    statuses = simulate(only: [], () => tasks.map_index(2, i => {
      if i == 0 { return post_split(curator, alba, "alba", "rubra").status() }
      post_identification(curator, "S1", alba).status()
    }))

    expect statuses == [200, 201] and whereabouts("S1") == "unresolved alba~unresolved"
  })
}

test "a specimen that's identified as a superseded species is filed like an earlier one" {
  in_march(() => {
    curator = signed_in("root")
    (alba, nigra) = (add_taxon(curator, "species", "alba"), add_taxon(curator, "species", "nigra"))
    identify_as(curator, "early", nigra)
    expect post_merge(curator, nigra, alba).status() == 200
    (_, rubra) = split_in_two(curator, alba, "alba", "rubra")
    expect post_rule(curator, alba, "Kenya", rubra).status() == 200
    image = photograph(curator, "late")
    identify_as(curator, "late", nigra)
    for number in ["early", "late"] {
      expect whereabouts(number) == "unresolved alba~unresolved"
      collected_at(curator, number, "Kenya")
      expect whereabouts(number) == "placed_by_rule rubra"
    }

    // It was never in the folders that had gone by then.
    for folder in ["nigra", "nigra~merged", "alba"] {
      expect anonymous().get("/files/{folder}/{image}").status() == 404
    }

    expect post_identification(curator, "late", "nothing").status() == 404
  })
}

test "the narrowest rule around a locality places a specimen, until it's withdrawn" {
  in_march(() => {
    curator = signed_in("root")
    alba = add_taxon(curator, "species", "alba")
    for number in ["S1", "S2", "S3", "S4", "S5"] { identify_as(curator, number, alba) }
    collected_at(curator, "S1", "Kenya/Nairobi")
    collected_at(curator, "S2", "KENYA/coast/Kilifi")
    collected_at(curator, "S3", "Kenyatta/Coast")
    collected_at(curator, "S4", "Kenya/Coast")
    (inland, coastal) = split_in_two(curator, alba, "alba", "rubra")
    identify_as(curator, "S4", inland)

    wait(day)
    expect post_rule(curator, alba, "Kenya/Coast", coastal).status() == 200
    expect post_rule(curator, alba, "Kenya", inland).int_at("rules.size") == 2
    expect whereabouts("S1") == "placed_by_rule alba"
    expect whereabouts("S2") == "placed_by_rule rubra"
    expect whereabouts("S3") == "unresolved alba~unresolved"
    expect whereabouts("S4") == "identified alba"  // An identification outranks any rule.
    expect whereabouts("S5") == "unresolved alba~unresolved"
    expect whereabouts("S2", "?as_of=2027-03-01") == "unresolved alba~unresolved"
    expect curator.get("/taxa/{alba}?as_of=2027-03-01").int_at("rules.size") == 0

    withdrawn = withdraw_rule(curator, alba, "kenya")
    expect withdrawn.int_at("rules.size") == 1
    expect whereabouts("S1") == "unresolved alba~unresolved"
    collected_at(curator, "S1", "Kenya/Coast")
    expect whereabouts("S1") == "placed_by_rule rubra"

    // A rule belongs to one split, and says nothing about the next.
    _ = split_in_two(curator, coastal, "rubra", "rosea")
    expect whereabouts("S1") == "unresolved rubra~unresolved"
    expect curator.get("/taxa/{coastal}").int_at("rules.size") == 0
  })
}

test "a rule needs a split, a locality and one of the split's parts" {
  in_march(() => {
    curator = signed_in("root")
    (alba, nigra) = (add_taxon(curator, "species", "alba"), add_taxon(curator, "species", "nigra"))
    expect post_rule(curator, alba, "Kenya", nigra).text_at("error") == "not_split"
    (_, rubra) = split_in_two(curator, alba, "alba", "rubra")
    for other in [alba, nigra] {
      expect post_rule(curator, alba, "Kenya", other).text_at("error") == "not_a_part"
    }

    everywhere = "\{\"locality\":[],\"species\":\"{rubra}\"}"
    expect curator.post("/taxa/{alba}/rules", everywhere).text_at("error") == "no_locality"
    expect post_rule(curator, alba, "Kenya/", rubra).status() == 400
    expect post_rule(curator, "nothing", "Kenya", rubra).status() == 404
  })
}

test "a character that nobody can see doesn't hide a specimen from its rule" {
  in_march(() => {
    curator = signed_in("root")
    alba = add_taxon(curator, "species", "alba")
    identify_as(curator, "S1", alba)
    (inland, coastal) = split_in_two(curator, alba, "alba", "rubra")
    expect post_rule(curator, alba, "Kenya", inland).status() == 200
    expect post_rule(curator, alba, "Kenya/Coast", coastal).status() == 200

    pasted = curator.put("/specimens/S1/locality", `{"locality":["Kenya","Coast\u200b"]}`)
    expect whereabouts("S1") == "unresolved alba~unresolved" and pasted.status() == 400
  })
}

test "in a place, I, i, İ and ı are one letter, and other accents count" {
  in_march(() => {
    curator = signed_in("root")
    genus = add_taxon(curator, "genus", "Polyommatus")
    alba = add_taxon(curator, "species", "alba", genus)
    (west, east) = split_in_two(curator, alba, "west", "east")
    expect post_rule(curator, alba, "Turkey", west).status() == 200
    for place in ["Ağrı", "İzmir", "Mersin", "Iğdır"] {
      expect post_rule(curator, alba, "Turkey/{place}", east).status() == 200
    }

    for place in ["AĞRI", "İZMİR", "izmir", "IZMIR", "MERSİN", "IĞDIR", "Agri", "Ízmir"] {
      identify_as(curator, place, alba)
      collected_at(curator, place, "Turkey/{place}")
      part = if place is "Agri" | "Ízmir" { "west" } else { "east" }
      expect whereabouts(place) == "placed_by_rule Polyommatus/{part}"
    }

    expect withdraw_rule(curator, alba, "TURKEY/AĞRI").int_at("rules.size") == 4
    expect whereabouts("AĞRI") == "placed_by_rule Polyommatus/west"

    // Taxa's names still tell them apart.
    for name in ["agri", "agrı"] { _ = add_taxon(curator, "species", name, genus) }
    expect anonymous().get("/names?name=AGRI").int_at("total") == 1
  })
}

fn locality_of_size(places: Size, note_bytes: Size) -> Text {
  locality = List.filled_by(places, i => "P{i}")
  json.object().put("locality", locality).put("note", "n".repeat(note_bytes)).finish()
}

test "a locality may have 12 places and a note of 4,000 bytes, which isn't shown" {
  in_january(() => {
    curator = signed_in("root")
    for body in [locality_of_size(13, 0), locality_of_size(1, 4_001)] {
      expect curator.put("/specimens/A/locality", body).status() == 400
    }

    expect anonymous().get("/specimens/A").status() == 404
    expect curator.put("/specimens/A/locality", locality_of_size(12, 4_000)).status() == 200
    page = anonymous().get("/specimens/A")
    expect page.int_at("locality.size") == 12 and not page.body.contains("nnn")
  })
}

test "a number and a path have to match in how an accent is encoded, and a name doesn't" {
  in_january(() => {
    curator = signed_in("root")
    _ = add_taxon(curator, "species", "m\u{fc}lleri")
    _ = photograph(curator, "Go\u{308}teborg-1".percent_encode())
    expect post_identification_by_name(curator, "G\u{f6}teborg-1", "mu\u{308}lleri").status() == 201
    expect anonymous().get("/folders/m%C3%BClleri").int_at("total") == 0
    expect anonymous().get("/folders/~unidentified").int_at("total") == 1
    expect anonymous().get("/folders/mu%CC%88lleri").status() == 404
  })
}

test "a number that can't exist gets 404, unless a write gives it with an odd space" {
  in_january(() => {
    curator = signed_in("root")
    for (number, status) in [
      ("A\u{a0}", 400),
      ("  A", 400),
      (" A", 404),
      (" A\u{200b}", 404),
      ("A".repeat(201)[..], 404),
    ] {
      path = "/specimens/{number.percent_encode()}"
      expect anonymous().get(path).status() == 404
      expect withdraw_identifications(curator, number).status() == status
      expect curator.put("{path}/locality", locality_of_size(1, 0)).status() == status
    }
  })
}
