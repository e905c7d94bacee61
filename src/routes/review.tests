import server/scenarios { TestClient, anonymous }
import /src/museum {
  add_taxon, collected_at, decoded, hire, identify_as, in_january, in_march, photograph, post_rule,
  put_correction, signed_in, split_in_two, whereabouts, withdraw_identifications, withdraw_rule,
}

with scenarios

fn listed(curator: TestClient, list: Str) -> Text {
  reply = decoded<ReviewList>(curator.get("/review/{list}"))
  reply.specimens.map(entry => entry.number).join(" ")
}

test "a specimen stays on a list until a curator has identified it" {
  in_march(() => {
    curator = signed_in("root")
    (aus, bus) = (add_taxon(curator, "genus", "Aus"), add_taxon(curator, "genus", "Bus"))
    alba = add_taxon(curator, "species", "alba", aus)
    image = photograph(curator, "S1,S2,S33")
    expect put_correction(curator, image, ["S1", "S2", "S3"]).status() == 200
    collected_at(curator, "S4", "Kenya")
    expect listed(curator, "unidentified") == "S1 S2 S3 S4"

    for number in ["S4", "S2", "S1"] { identify_as(curator, number, alba) }
    (_, rubra) = split_in_two(curator, alba, "alba", "rubra")
    expect listed(curator, "unidentified") == "S3"
    expect listed(curator, "unresolved?taxon={aus}") == "S1 S2 S4"
    expect listed(curator, "unresolved?taxon={bus}") == ""
    expect curator.get("/review/unresolved?limit=2").text_at("next") == "S2"
    expect listed(curator, "unresolved?limit=2&after=S2") == "S4"

    expect post_rule(curator, alba, "Kenya", rubra).status() == 200
    identify_as(curator, "S1", rubra)
    expect listed(curator, "unresolved") == "S2" and listed(curator, "placed_by_rule") == "S4"
    identify_as(curator, "S4", rubra)
    expect listed(curator, "placed_by_rule") == ""
  })
}

test "a mistyped number is listed only while it has an image or a locality" {
  in_march(() => {
    curator = signed_in("root")
    identify_as(curator, "NHM-l", add_taxon(curator, "species", "alba"))
    expect withdraw_identifications(curator, "NHM-l").status() == 201
    expect listed(curator, "unidentified") == ""
    expect anonymous().get("/specimens/NHM-l").int_at("identifications.size") == 2

    collected_at(curator, "NHM-l", "Kenya")
    expect listed(curator, "unidentified") == "NHM-l"
    expect curator.put("/specimens/NHM-l/locality", `{"locality":[]}`).status() == 200
    expect listed(curator, "unidentified") == ""

    _ = photograph(curator, "NHM-l")
    expect listed(curator, "unidentified") == "NHM-l"
  })
}

test "the lists are for curators" {
  in_march(() => {
    expect anonymous().get("/review/unresolved").status() == 401
    expect hire("pat", "photographer").get("/review/unresolved").status() == 403
    expect signed_in("root").get("/review/identified").status() == 404
    expect signed_in("root").get("/review/unresolved?taxon=nothing").status() == 400
  })
}

test "a locality that nearly matches a rule follows the wider one, and is listed under its part" {
  in_january(() => {
    curator = signed_in("root")
    alba = add_taxon(curator, "species", "alba")
    (west, east) = split_in_two(curator, alba, "west", "east")
    expect post_rule(curator, alba, "Kenya", west).status() == 200
    rules = post_rule(curator, alba, "Kenya/Coast/Kilifi", east).json_at("rules")
    for (number, places) in [("A", "Kenya/Kilifi"), ("B", "Kenya/Coast/Kilifi")] {
      identify_as(curator, number, alba)
      collected_at(curator, number, places)
    }

    missed = withdraw_rule(curator, alba, "Kilifi")
    expect missed.status() == 200 and missed.int_at("rules.size") == 2
    expect missed.json_at("rules") == rules
    expect whereabouts("A") == "placed_by_rule west" and whereabouts("B") == "placed_by_rule east"
    for (taxon, total) in [(west, 1), (east, 1), (alba, 0)] {
      expect curator.get("/review/placed_by_rule?taxon={taxon}").int_at("total") == total
    }
  })
}
