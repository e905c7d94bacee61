// One small classification, asked for by the names that its taxa have or once had.
import json { Json }
import tasks
import server/scenarios { Reply, TestClient, anonymous, day, start, wait }
import ./museum {
  add_taxon, collected_at, decoded, hire, identify_as, in_january, in_march, photograph, png,
  post_identification_by_name, post_merge, post_rule, post_taxon, rename, send_identification,
  signed_in, split_in_two, whereabouts,
}

with scenarios

data Butterflies { family: Text, mycalesis: Text, bicyclus: Text, safitza: Text, evenus: Text }

// The scene begins on 2027-01-09, when safitza has just moved and evenus been merged into it.
fn with_butterflies(scene: fn(TestClient, Butterflies)) {
  in_january(() => {
    curator = signed_in("root")
    family = add_taxon(curator, "family", "Nymphalidae")
    mycalesis = add_taxon(curator, "genus", "Mycalesis", family)
    bicyclus = add_taxon(curator, "genus", "Bicyclus", family)
    safitza = add_taxon(curator, "species", "safitza", mycalesis)
    evenus = add_taxon(curator, "species", "evenus", mycalesis)

    wait(day)
    move = json.object().put("parent", bicyclus).finish()
    expect curator.patch("/taxa/{safitza}", move).status() == 200
    expect post_merge(curator, evenus, safitza).status() == 200
    scene(curator, Butterflies { family, mycalesis, bicyclus, safitza, evenus })
  })
}

fn in_family(paths: [Str]) -> List<Text> { paths.map(path => "Nymphalidae/{path}") }

fn search(name: Str, query: Str = "") -> Reply {
  anonymous().get("/names?name={name.percent_encode()}{query}")
}

data Found is Json { matches: List<Match> }
data Match { id: Text, status: Text, folders: List<Text> }

fn matches(name: Str, query: Str = "") -> List<Match> {
  decoded<Found>(search(name, query)).matches
}

fn found(id: Text, status: Text, folders: [Str]) -> Match {
  Match { id, status, folders: in_family(folders) }
}

test "a species is found by its old and new names, and as of a date by those that it had had" {
  with_butterflies((_, ids) => {
    for name in ["Mycalesis safitza", "safitza", "bicyclus\u{a0}SAFITZA "] {
      expect matches(name) == [found(ids.safitza, "accepted", ["Bicyclus/safitza"])]
    }

    expect matches("Mycalesis evenus") == [found(ids.evenus, "merged", ["Bicyclus/safitza"])]
    expect search("evenus").text_at("matches.0.path") == "Nymphalidae/Mycalesis/evenus~merged"
    expect search("evenus").text_at("matches.0.rank") == "species"
    for name in ["Bicyclus evenus", "Bicyclus saf", "B. safitza", "Nymphalidae Bicyclus"] {
      expect search(name).status() == 200 and matches(name).is_empty()
    }

    expect matches("Bicyclus safitza", "&as_of=2027-01-08").is_empty()
    expect matches("Mycalesis safitza", "&as_of=2027-01-08")
      == [found(ids.safitza, "accepted", ["Mycalesis/safitza"])]
    expect search("safitza", "&as_of=2027-01-10").status() == 400

    for blank in ["", " ", "\u{a0}\t"] { expect search(blank).status() == 400 }
    expect anonymous().get("/names").status() == 400
  })
}

test "a genus's name goes only with the epithets that stood in it at the time" {
  with_butterflies((curator, ids) => {
    rename(curator, ids.mycalesis, "Culapa")
    for name in ["Mycalesis", "Culapa"] {
      expect matches(name) == [found(ids.mycalesis, "accepted", ["Culapa"])]
      expect matches("{name} evenus") == [found(ids.evenus, "merged", ["Bicyclus/safitza"])]
    }

    expect search("Mycalesis safitza").text_at("matches.0.id") == ids.safitza
    expect matches("Culapa safitza").is_empty()
  })
}

fn folder(path: Str) -> Reply { anonymous().get("/folders/Nymphalidae/{path}") }

fn has_see_also(path: Str, others: [Str]) -> Bool {
  folder(path).json_at("see_also") == json.encode(in_family(others))
}

data Names is Json { folders: List<Subfolder> = [], specimens: List<Listed> = [] }
data Subfolder { name: Text }
data Listed { number: Text }

// Returns the subfolders in a folder's page, or the specimens in a review list's.
fn listed(page: Reply) -> List<Text> {
  expect page.status() == 200
  names = decoded<Names>(page)
  names.folders.map(subfolder => subfolder.name) + names.specimens.map(entry => entry.number)
}

// Uploads a drawer whose specimens are known to their genus, their family and their species.
fn add_mixed_drawer(curator: TestClient, ids: Butterflies) {
  _ = photograph(curator, "D,E,F")
  expect post_identification_by_name(curator, "D", "Bicyclus").status() == 201
  identify_as(curator, "E", ids.family)
  expect post_identification_by_name(curator, "F", "Bicyclus safitza").status() == 201
}

test "a specimen that's known only to a wider taxon is filed there, and its image counts once" {
  with_butterflies((curator, ids) => {
    add_mixed_drawer(curator, ids)
    expect whereabouts("D") == "undetermined Nymphalidae/Bicyclus/~undetermined"
    expect whereabouts("E") == "undetermined Nymphalidae/~undetermined"
    expect anonymous().get("/specimens/D").text_at("species.path") == "Nymphalidae/Bicyclus"
    for path in ["Bicyclus/~undetermined", "Bicyclus/safitza", "Bicyclus", "~undetermined", ""] {
      expect folder(path).int_at("total") == 1
    }

    top = anonymous().get("/folders")
    expect top.int_at("total") == 1 and listed(top) == ["Nymphalidae"]
    expect listed(folder("Bicyclus")) == ["safitza", "~undetermined"]
    expect listed(folder("Mycalesis")).is_empty()
    expect folder("Mycalesis/~undetermined").int_at("total") == 0
    expect folder("Mycalesis/~undetermined").text_at("kind") == "undetermined"
    for path in ["Bicyclus/safitza/~undetermined", "~undetermined/~undetermined"] {
      expect folder(path).status() == 404
    }

    expect anonymous().get("/folders/~undetermined").status() == 404

    expect listed(curator.get("/review/undetermined")) == ["D", "E"]
    expect listed(curator.get("/review/undetermined?taxon={ids.family}")) == ["D", "E"]
    expect listed(curator.get("/review/undetermined?taxon={ids.bicyclus}")) == ["D"]

    identify_as(curator, "F", ids.mycalesis)
    expect whereabouts("F") == "undetermined Nymphalidae/Mycalesis/~undetermined"
  })
}

test "the folder of the undetermined follows its taxon, and its old paths and citations last" {
  with_butterflies((curator, ids) => {
    add_mixed_drawer(curator, ids)
    kept = folder("Bicyclus/~undetermined")

    wait(day)
    rename(curator, ids.bicyclus, "Dichothyris")
    moved = folder("Bicyclus/~undetermined")
    expect moved.status() == 307
    expect moved.header("location") == "/folders/Nymphalidae/Dichothyris/~undetermined"
    expect post_identification_by_name(curator, "D", "Bicyclus safitza").status() == 201
    expect listed(folder("Dichothyris")) == ["safitza"]

    start([])
    for link in ["files.0.url", "files.0.citation"] {
      expect anonymous().get(kept.text_at(link)).bytes() == png("D,E,F")
    }

    expect whereabouts("D", "?as_of=2027-01-09")
      == "undetermined Nymphalidae/Bicyclus/~undetermined"
    expect folder("Bicyclus/~undetermined?as_of=2027-01-09").int_at("total") == 1
  })
}

fn is_conflict(reply: Reply, code: Str) -> Bool {
  reply.status() == 409 and reply.text_at("error") == code
}

test "a merged species' name identifies a specimen, and is kept as it was written" {
  written = each("mycalesis evenus", " Mycalesis\t\u{a0}EVENUS\n")
  with_butterflies((curator, ids) => {
    reply = post_identification_by_name(curator, "A", written)
    expect reply.status() == 201 and reply.text_at("identifications.0.species.id") == ids.evenus
    identify_as(curator, "B", ids.evenus)

    start([])
    for number in ["A", "B"] {
      expect whereabouts(number) == "identified Nymphalidae/Bicyclus/safitza"
    }

    expect anonymous().get("/specimens/A").text_at("identifications.0.as_written") == written
    expect not anonymous().get("/specimens/B").contains("as_written")
  })
}

test "an identification needs a curator, and either a full name or an id" {
  with_butterflies((curator, ids) => {
    for name in ["safitza", "Bicyclus anynana", "Bicyclus evenus"] {
      expect is_conflict(post_identification_by_name(curator, "A", name), "unknown_name")
    }

    for body in [
      `{"name":"Bicyclus","species":null}`,
      json.object().put("name", "Bicyclus").put("species", ids.bicyclus).finish(),
      json.object().raw("name", "null").put("species", ids.bicyclus).finish(),
      `{"name":null}`,
      `{"name":" "}`,
      `{"note":"neither"}`,
    ] {
      expect send_identification(curator, "A", body).status() == 400
    }

    expect post_identification_by_name(hire("pat", "photographer"), "A", "Bicyclus safitza")
        .status()
      == 403
    expect anonymous().get("/specimens/A").status() == 404
  })
}

test "after a split that keeps a name, the name finds both species and identifies nothing" {
  with_butterflies((curator, ids) => {
    (narrow, aethiops) = split_in_two(curator, ids.safitza, "safitza", "aethiops")
    expect post_rule(curator, ids.safitza, "Ethiopia", aethiops).status() == 200
    expect matches("Bicyclus safitza") == [
      found(ids.safitza, "split", [
        "Bicyclus/aethiops", "Bicyclus/safitza", "Bicyclus/safitza~unresolved",
      ]),
      found(narrow, "accepted", ["Bicyclus/safitza"]),
    ]

    expect is_conflict(
      post_identification_by_name(curator, "C", "Bicyclus safitza"),
      "ambiguous_name",
    )
    expect anonymous().get("/specimens/C").status() == 404
    expect post_identification_by_name(curator, "C", "Mycalesis evenus").status() == 201
    expect whereabouts("C") == "unresolved Nymphalidae/Bicyclus/safitza~unresolved"
    expect listed(curator.get("/review/unresolved")) == ["C"]
    collected_at(curator, "C", "Ethiopia")
    expect whereabouts("C") == "placed_by_rule Nymphalidae/Bicyclus/aethiops"

    expect has_see_also("Bicyclus/safitza", ["Bicyclus/aethiops", "Bicyclus/safitza~unresolved"])
    expect has_see_also("Bicyclus/aethiops", [])
    expect has_see_also("Bicyclus/safitza~unresolved", ["Bicyclus/aethiops", "Bicyclus/safitza"])
  })
}

test "an identification stays with its taxon when another takes the name" {
  with_butterflies((curator, ids) => {
    expect post_identification_by_name(curator, "G", "Bicyclus safitza").status() == 201
    rename(curator, ids.safitza, "injusta")
    namesake = add_taxon(curator, "species", "safitza", ids.bicyclus)
    expect whereabouts("G") == "identified Nymphalidae/Bicyclus/injusta"
    expect has_see_also("Bicyclus/safitza", ["Bicyclus/injusta"])
    expect matches("Bicyclus safitza").map(each_match => each_match.id) == [ids.safitza, namesake]

    first = search("Bicyclus safitza", "&limit=1")
    expect first.int_at("matches.size") == 1 and first.text_at("matches.0.id") == ids.safitza
    second = search("Bicyclus safitza", "&limit=1&after={first.text_at("next")}")
    expect second.text_at("matches.0.id") == namesake and not second.contains("next")
  })
}

test "a bare epithet identifies a species in no genus only until another has that epithet" {
  in_january(() => {
    curator = signed_in("root")
    bicyclus = add_taxon(curator, "genus", "Bicyclus")
    for name in ["safitza", "evenus"] { _ = add_taxon(curator, "species", name, bicyclus) }
    _ = add_taxon(curator, "species", "alba")
    expect post_identification_by_name(curator, "H", "alba").status() == 201
    namesake = add_taxon(curator, "species", "alba", bicyclus)
    expect is_conflict(post_identification_by_name(curator, "J", "alba"), "ambiguous_name")
    expect anonymous().get("/specimens/J").status() == 404
    expect post_identification_by_name(curator, "J", "Bicyclus alba").status() == 201
    expect whereabouts("H") == "identified alba" and whereabouts("J") == "identified Bicyclus/alba"

    _ = add_taxon(curator, "species", "bicyclus", bicyclus)
    expect post_identification_by_name(curator, "K", "Bicyclus").status() == 201
    expect whereabouts("K") == "undetermined Bicyclus/~undetermined"

    rename(curator, namesake, "albida")
    expect is_conflict(post_identification_by_name(curator, "L", " ALBA"), "ambiguous_name")
  })
}

test "a name with its genus isn't made ambiguous by having been mistyped as an epithet" {
  with_butterflies((curator, ids) => {
    for id in [ids.safitza, add_taxon(curator, "species", "anynana", ids.bicyclus)] {
      rename(curator, id, "Bicyclus safitza")
      rename(curator, id, if id == ids.safitza { "safitza" } else { "anynana" })
    }

    expect post_identification_by_name(curator, "A", "Bicyclus safitza").text_at("species.id")
      == ids.safitza
  })
}

test "a name that races its namesake is of the first taxon, or is refused" {
  in_march(() => {
    curator = signed_in("root")
    rename(curator, add_taxon(curator, "genus", "Mycalesis"), "Culapa")
    statuses = simulate(only: [], () => tasks.map_index(2, i => {
      if i == 0 { return post_taxon(curator, "genus", "Mycalesis").status() }
      post_identification_by_name(curator, "A", "Mycalesis").status()
    }))

    if statuses == [201, 201] {
      expect whereabouts("A") == "undetermined Culapa/~undetermined"
    } else {
      expect statuses == [201, 409] and anonymous().get("/specimens/A").status() == 404
    }
  })
}

test "a genus's path that's used again points to the old folders, from that day on" {
  with_butterflies((curator, ids) => {
    expect has_see_also("Mycalesis", [])
    wait(day)
    rename(curator, ids.mycalesis, "Culapa")
    rename(curator, ids.bicyclus, "Mycalesis")
    expect has_see_also("Mycalesis", ["Culapa"])
    expect has_see_also("Mycalesis/~undetermined", ["Culapa/~undetermined"])
    expect has_see_also("Mycalesis/safitza", [])  // It was this same species' path.
    expect has_see_also("Mycalesis?as_of=2027-01-09", [])
    for path in ["/folders", "/folders/~unidentified"] {
      expect anonymous().get(path).json_at("see_also") == "[]"
    }
  })
}
