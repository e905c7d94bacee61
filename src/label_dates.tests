// Specimens that carry several dated labels, and which of those counts.
import json { Json }
import tasks
import server/scenarios { Reply, TestClient, anonymous, day, power_loss, start, wait }
import ./museum {
  add_taxon, decoded, identify_as, in_january, noon, photograph, png, send_identification,
  set_clock, signed_in, split_in_two, whereabouts, withdraw_identifications,
}

with scenarios

data Bicyclus { safitza: Text, evenus: Text }

// The scene begins on 2027-01-08.
fn with_bicyclus(scene: fn(TestClient, Bicyclus)) {
  in_january(() => {
    curator = signed_in("root")
    genus = add_taxon(curator, "genus", "Bicyclus")
    safitza = add_taxon(curator, "species", "safitza", genus)
    scene(curator, Bicyclus { safitza, evenus: add_taxon(curator, "species", "evenus", genus) })
  })
}

// `field` is "species" or "name".
fn post_dated(curator: TestClient, number: Str, field: Str, value: Str, date: Str) -> Reply {
  send_identification(
    curator,
    number,
    json.object().put(field, value).put("determined_on", date).finish(),
  )
}

// Returns the folder that the specimen is then in.
fn type_label(curator: TestClient, number: Str, species: Str, date: Str) -> Text {
  reply = post_dated(curator, number, "species", species, date)
  expect reply.status() == 201
  reply.text_at("folder")
}

data Specimen is Json { identifications: List<Entry> }
data Entry { species: Link?, determined_on: Text?, current: Bool }
data Link { name: Text }

// Returns a specimen's identifications, each as "safitza 1957 current" or "withdrawn".
fn entries(number: Str, query: Str = "") -> List<Text> {
  reply = anonymous().get("/specimens/{number}{query}")
  decoded<Specimen>(reply).identifications.map(entry => {
    mark = if entry.current { " current" } else { "" }
    date = entry.determined_on.map(text => " {text}") else ""
    "{entry.species?.name else "withdrawn"}{date}{mark}"
  })
}

test "only the identification that counted at the time is current, and never a withdrawal" {
  with_bicyclus((curator, ids) => {
    identify_as(curator, "A", ids.safitza)
    identify_as(curator, "A", ids.safitza)
    wait(day)
    identify_as(curator, "A", ids.evenus)
    expect entries("A") == ["safitza", "safitza", "evenus current"]
    expect withdraw_identifications(curator, "A").status() == 201
    expect entries("A") == ["safitza", "safitza", "evenus", "withdrawn"]
    expect entries("A", "?as_of=2027-01-08") == ["safitza", "safitza current"]
  })
}

fn total(path: Str) -> Int { anonymous().get("/folders/Bicyclus/{path}").int_at("total") }

test "the newest label counts, in whichever order they're typed" {
  with_bicyclus((curator, ids) => {
    _ = photograph(curator, "A,B")
    _ = type_label(curator, "A", ids.safitza, "1998-03-14")
    for number in ["A", "B"] { _ = type_label(curator, number, ids.evenus, "1957") }
    _ = type_label(curator, "B", ids.safitza, "1998-03-14")

    for _ in 0..2 {
      for number in ["A", "B"] { expect whereabouts(number) == "identified Bicyclus/safitza" }
      expect total("safitza") == 1 and total("evenus") == 0
      expect entries("A") == ["safitza 1998-03-14 current", "evenus 1957"]
      expect entries("B") == ["evenus 1957", "safitza 1998-03-14 current"]
      power_loss()
      start([])
    }
  })
}

test "a year or a month counts as its first day, and a tie goes to the one recorded last" {
  with_bicyclus((curator, ids) => {
    _ = type_label(curator, "C", ids.safitza, "1957-01-01")
    expect type_label(curator, "C", ids.evenus, "1957") == "Bicyclus/evenus"
    expect type_label(curator, "C", ids.safitza, "1957-02") == "Bicyclus/safitza"
    expect type_label(curator, "C", ids.evenus, "1957-01-31") == "Bicyclus/safitza"
    expect type_label(curator, "C", ids.evenus, "1957-02-01") == "Bicyclus/evenus"
    expect entries("C") == [
      "safitza 1957-01-01",
      "evenus 1957",
      "safitza 1957-02",
      "evenus 1957-01-31",
      "evenus 1957-02-01 current",
    ]
  })
}

test "an identification with no date counts as made on the day when it was recorded" {
  with_bicyclus((curator, ids) => {
    identify_as(curator, "D", ids.safitza)
    expect type_label(curator, "D", ids.evenus, "2027-01-07") == "Bicyclus/safitza"
    expect entries("D") == ["safitza current", "evenus 2027-01-07"]
    expect type_label(curator, "D", ids.evenus, "2027-01-08") == "Bicyclus/evenus"
    identify_as(curator, "D", ids.safitza)
    expect whereabouts("D") == "identified Bicyclus/safitza"

    wait(2 * day)
    expect type_label(curator, "D", ids.evenus, "2027-01-08") == "Bicyclus/evenus"
  })
}

test "after a withdrawal, only the identifications that follow it can count" {
  with_bicyclus((curator, ids) => {
    _ = type_label(curator, "E", ids.safitza, "1985")
    expect withdraw_identifications(curator, "E").status() == 201
    expect whereabouts("E") == "unidentified ~unidentified"
    expect entries("E") == ["safitza 1985", "withdrawn"]
    expect type_label(curator, "E", ids.evenus, "1958") == "Bicyclus/evenus"
    expect type_label(curator, "E", ids.safitza, "1950") == "Bicyclus/evenus"
    expect entries("E") == ["safitza 1985", "withdrawn", "evenus 1958 current", "safitza 1950"]
  })
}

test "a date has to be a real year, month or day from 1700 to today" {
  with_bicyclus((curator, ids) => {
    for date in [
      "2027-01-09", "2027-02", "2028", "1699", "1699-12-31", "1957-02-29", "1900-02-29", "1957-6",
      "14.iii.1998", "", "1957-00", "1957-13", "1957-06-00", "1957-", "1957/06", "195706",
      "19570614", "+957", " 1957", "1957\n", "١٩", "1957-06-14T00:00:00Z",
    ] {
      expect post_dated(curator, "F", "species", ids.safitza, date).status() == 400
      expect post_dated(curator, "F", "name", "Bicyclus safitza", date).status() == 400
    }

    for value in ["1957", "null"] {
      body = json.object().put("species", ids.safitza).raw("determined_on", value).finish()
      expect send_identification(curator, "F", body).status() == 400
    }

    expect send_identification(curator, "F", `{"species":null,"determined_on":"1957"}`).status()
      == 400
    expect anonymous().get("/specimens/F").status() == 404
    for date in ["1700", "1956-02-29", "2027"] { _ = type_label(curator, "F", ids.safitza, date) }
  })
}

// Returns the names of the review lists that have a specimen.
fn review_lists(curator: TestClient) -> List<Text> {
  lists: List<Text> = ["unidentified", "undetermined", "unresolved", "placed_by_rule"]
  lists.filter(list => curator.get("/review/{list}").int_at("total") > 0)
}

test "the status and the review lists follow the newest label, and a name ignores its date" {
  with_bicyclus((curator, ids) => {
    expect post_dated(curator, "G", "name", "Bicyclus safitza", "1998").status() == 201
    (_, aethiops) = split_in_two(curator, ids.safitza, "safitza", "aethiops")
    _ = type_label(curator, "G", aethiops, "1990")
    expect whereabouts("G") == "unresolved Bicyclus/safitza~unresolved"
    expect review_lists(curator) == ["unresolved"]

    refused = post_dated(curator, "G", "name", "Bicyclus safitza", "1999")
    expect refused.status() == 409 and refused.text_at("error") == "ambiguous_name"
    expect post_dated(curator, "G", "name", "Bicyclus", "2005").text_at("status") == "undetermined"
    expect review_lists(curator) == ["undetermined"]

    _ = type_label(curator, "G", aethiops, "2026-11")
    older = post_dated(curator, "G", "name", "bicyclus", "2006")
    expect older.status() == 201 and older.text_at("identifications.4.as_written") == "bicyclus"
    expect whereabouts("G") == "identified Bicyclus/aethiops" and review_lists(curator).is_empty()
  })
}

test "a label's date changes no earlier day, and one that never counted gives no path" {
  with_bicyclus((curator, ids) => {
    image = photograph(curator, "A")
    _ = type_label(curator, "A", ids.evenus, "1957")
    citation = anonymous().get("/folders/Bicyclus/evenus").text_at("files.0.citation")
    wait(day)
    seen = anonymous().get("/specimens/A?as_of=2027-01-08").body

    expect type_label(curator, "A", ids.safitza, "1998") == "Bicyclus/safitza"
    expect post_dated(curator, "A", "name", "Bicyclus", "1950").status() == 201
    expect anonymous().get("/specimens/A?as_of=2027-01-08").body == seen
    expect anonymous().get("/specimens/A?as_of=1999-01-01").status() == 404
    expect anonymous().get(citation).bytes() == png("A")
    expect anonymous().get("/files/Bicyclus/~undetermined/{image}").status() == 404
  })
}

test "when the clock is set back, today is the clock's, and the last undated one still counts" {
  with_bicyclus((curator, ids) => {
    wait(2 * day)
    identify_as(curator, "A", ids.safitza)
    set_clock(noon("2027-01-08"))
    expect post_dated(curator, "A", "species", ids.evenus, "2027-01-09").status() == 400
    expect type_label(curator, "A", ids.evenus, "2027-01-08") == "Bicyclus/safitza"
    identify_as(curator, "A", ids.evenus)
    expect whereabouts("A") == "identified Bicyclus/evenus"
  })
}

test "of two labels that are typed at the same time, the newer counts" {
  with_bicyclus((curator, ids) => {
    labels = [(ids.safitza, "1998"), (ids.evenus, "1957")]
    _ = simulate(
      only: [],
      () => tasks.map(labels, ((id, date)) => type_label(curator, "A", id, date)),
    )
    expect entries("A").sorted() == ["evenus 1957", "safitza 1998 current"]
  })
}

test "a later label of just the same year or month doesn't displace one with no date" {
  in_january(() => {
    curator = signed_in("root")
    (alba, nigra) = (add_taxon(curator, "species", "alba"), add_taxon(curator, "species", "nigra"))
    identify_as(curator, "A", alba)
    wait(day)
    for date in ["2027", "2027-01"] { expect type_label(curator, "A", nigra, date) == "alba" }
    expect type_label(curator, "A", nigra, "2027-01-09") == "nigra"
  })
}
