// One small classification, asked for by the names that labels and papers give.
import json { Json }
import server/scenarios { Reply, TestClient, anonymous, day, start, wait }
import ./museum {
  add_taxon, identify_as, in_january, photograph, png, post_merge, rename, signed_in, whereabouts,
}

with scenarios

data Butterflies { family: Text, mycalesis: Text, bicyclus: Text, safitza: Text, evenus: Text }

// The scene begins on 2027-01-09, when safitza has just moved and evenus been merged into it.
fn with_butterflies(scene: fn(TestClient, Butterflies)) {
  in_january(() => {
    curator = signed_in("root")
    family = add_taxon(curator, "family", "Nymphalidae")
    mycalesis = add_taxon(curator, "genus", "Mycalesis", family)
    bicyclus = add_taxon(curator, "genus", "Bicyclus", family)
    safitza = add_taxon(curator, "species", "safitza", mycalesis)
    evenus = add_taxon(curator, "species", "evenus", mycalesis)

    wait(day)
    move = json.object().put("parent", bicyclus).finish()
    expect curator.patch("/taxa/{safitza}", move).status() == 200
    expect post_merge(curator, evenus, safitza).status() == 200
    scene(curator, Butterflies { family, mycalesis, bicyclus, safitza, evenus })
  })
}

fn in_family(paths: [Str]) -> List<Text> { paths.map(path => "Nymphalidae/{path}") }

fn search(name: Str, query: Str = "") -> Reply {
  anonymous().get("/names?name={name.percent_encode()}{query}")
}

data Found is Json { matches: List<Match> }
data Match { id: Text, status: Text, folders: List<Text> }

fn matches(name: Str, query: Str = "") -> List<Match> {
  (json.decode<Found>(search(name, query).body) catch e { panic("{e}") }).matches
}

fn found(id: Text, status: Text, folders: [Str]) -> Match {
  Match { id, status, folders: in_family(folders) }
}

test "a species is found by its old and new names, and as of a date by those that it had had" {
  with_butterflies((_, ids) => {
    for name in ["Mycalesis safitza", "safitza", "bicyclus\u{a0}SAFITZA "] {
      expect matches(name) == [found(ids.safitza, "accepted", ["Bicyclus/safitza"])]
    }

    expect matches("Mycalesis evenus") == [found(ids.evenus, "merged", ["Bicyclus/safitza"])]
    expect search("evenus").text_at("matches.0.path") == "Nymphalidae/Mycalesis/evenus~merged"
    expect search("evenus").text_at("matches.0.rank") == "species"
    for name in ["Bicyclus evenus", "Bicyclus saf", "B. safitza", "Nymphalidae Bicyclus"] {
      expect search(name).status() == 200 and matches(name).is_empty()
    }

    expect matches("Bicyclus safitza", "&as_of=2027-01-08").is_empty()
    expect matches("Mycalesis safitza", "&as_of=2027-01-08")
      == [found(ids.safitza, "accepted", ["Mycalesis/safitza"])]
    expect search("safitza", "&as_of=2027-01-10").status() == 400

    for blank in ["", " ", "\u{a0}\t"] { expect search(blank).status() == 400 }
    expect anonymous().get("/names").status() == 400
  })
}

test "a genus's name goes only with the epithets that stood in it at the time" {
  with_butterflies((curator, ids) => {
    rename(curator, ids.mycalesis, "Culapa")
    for name in ["Mycalesis", "Culapa"] {
      expect matches(name) == [found(ids.mycalesis, "accepted", ["Culapa"])]
      expect matches("{name} evenus") == [found(ids.evenus, "merged", ["Bicyclus/safitza"])]
    }

    expect search("Mycalesis safitza").text_at("matches.0.id") == ids.safitza
    expect matches("Culapa safitza").is_empty()
  })
}

fn folder(path: Str) -> Reply { anonymous().get("/folders/Nymphalidae/{path}") }

data Names is Json { folders: List<Subfolder> = [], specimens: List<Listed> = [] }
data Subfolder { name: Text }
data Listed { number: Text }

// Returns the subfolders in a folder's page, or the specimens in a review list's.
fn listed(page: Reply) -> List<Text> {
  expect page.status() == 200
  names = json.decode<Names>(page.body) catch e { panic("{e}") }
  names.folders.map(subfolder => subfolder.name) + names.specimens.map(entry => entry.number)
}

// Uploads a drawer whose specimens are known to their genus, their family and their species.
fn add_mixed_drawer(curator: TestClient, ids: Butterflies) {
  _ = photograph(curator, "D,E,F")
  identify_as(curator, "D", ids.bicyclus)
  identify_as(curator, "E", ids.family)
  identify_as(curator, "F", ids.safitza)
}

test "a specimen that's known only to a wider taxon is filed there, and its image counts once" {
  with_butterflies((curator, ids) => {
    add_mixed_drawer(curator, ids)
    expect whereabouts("D") == "undetermined Nymphalidae/Bicyclus/~undetermined"
    expect whereabouts("E") == "undetermined Nymphalidae/~undetermined"
    expect anonymous().get("/specimens/D").text_at("species.path") == "Nymphalidae/Bicyclus"
    for path in ["Bicyclus/~undetermined", "Bicyclus/safitza", "Bicyclus", "~undetermined", ""] {
      expect folder(path).int_at("total") == 1
    }

    top = anonymous().get("/folders")
    expect top.int_at("total") == 1 and listed(top) == ["Nymphalidae"]
    expect listed(folder("Bicyclus")) == ["safitza", "~undetermined"]
    expect listed(folder("Mycalesis")).is_empty()
    expect folder("Mycalesis/~undetermined").int_at("total") == 0
    expect folder("Mycalesis/~undetermined").text_at("kind") == "undetermined"
    for path in ["Bicyclus/safitza/~undetermined", "~undetermined/~undetermined"] {
      expect folder(path).status() == 404
    }

    expect anonymous().get("/folders/~undetermined").status() == 404

    expect listed(curator.get("/review/undetermined")) == ["D", "E"]
    expect listed(curator.get("/review/undetermined?taxon={ids.family}")) == ["D", "E"]
    expect listed(curator.get("/review/undetermined?taxon={ids.bicyclus}")) == ["D"]

    identify_as(curator, "F", ids.mycalesis)
    expect whereabouts("F") == "undetermined Nymphalidae/Mycalesis/~undetermined"
  })
}

test "the folder of the undetermined follows its taxon, and its old paths and citations last" {
  with_butterflies((curator, ids) => {
    add_mixed_drawer(curator, ids)
    kept = folder("Bicyclus/~undetermined")

    wait(day)
    rename(curator, ids.bicyclus, "Dichothyris")
    moved = folder("Bicyclus/~undetermined")
    expect moved.status() == 307
    expect moved.header("location") == "/folders/Nymphalidae/Dichothyris/~undetermined"
    identify_as(curator, "D", ids.safitza)
    expect listed(folder("Dichothyris")) == ["safitza"]

    start([])
    for link in ["files.0.url", "files.0.citation"] {
      expect anonymous().get(kept.text_at(link)).bytes() == png("D,E,F")
    }

    expect whereabouts("D", "?as_of=2027-01-09")
      == "undetermined Nymphalidae/Bicyclus/~undetermined"
    expect folder("Bicyclus/~undetermined?as_of=2027-01-09").int_at("total") == 1
  })
}
