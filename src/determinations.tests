// Specimens that carry several determination labels, and which of those counts.
import json { Json }
import server/scenarios { Reply, TestClient, anonymous, day, wait }
import ./museum { add_taxon, identify_as, in_january, signed_in }

with scenarios

data Bicyclus { safitza: Text, evenus: Text }

// The scene begins on 2027-01-08.
fn with_bicyclus(scene: fn(TestClient, Bicyclus)) {
  in_january(() => {
    curator = signed_in("root")
    genus = add_taxon(curator, "genus", "Bicyclus")
    safitza = add_taxon(curator, "species", "safitza", genus)
    scene(curator, Bicyclus { safitza, evenus: add_taxon(curator, "species", "evenus", genus) })
  })
}

fn send(curator: TestClient, number: Str, body: Str) -> Reply {
  curator.post("/specimens/{number}/identifications", body)
}

fn withdraw(curator: TestClient, number: Str) {
  expect send(curator, number, `{"species":null}`).status() == 201
}

data Specimen is Json { identifications: List<Entry> }
data Entry { species: Link?, current: Bool }
data Link { name: Text }

// Returns a specimen's identifications, each as "safitza current" or "withdrawn".
fn entries(number: Str, query: Str = "") -> List<Text> {
  reply = anonymous().get("/specimens/{number}{query}")
  (json.decode<Specimen>(reply.body) catch e { panic("{e}") }).identifications.map(entry => {
    mark = if entry.current { " current" } else { "" }
    "{entry.species?.name else "withdrawn"}{mark}"
  })
}

test "only the identification that counted at the time is current, and never a withdrawal" {
  with_bicyclus((curator, ids) => {
    identify_as(curator, "A", ids.safitza)
    identify_as(curator, "A", ids.safitza)
    wait(day)
    identify_as(curator, "A", ids.evenus)
    expect entries("A") == ["safitza", "safitza", "evenus current"]
    withdraw(curator, "A")
    expect entries("A") == ["safitza", "safitza", "evenus", "withdrawn"]
    expect entries("A", "?as_of=2027-01-08") == ["safitza", "safitza current"]
  })
}
