// A query that's misspelt is refused, and never answered as if it had asked for something else.
import server/scenarios { Reply, TestClient, anonymous, day, stored_rows, wait }
import ./museum { add_taxon, in_january, photograph, png, signed_in }

with scenarios

fn is_refused_for(reply: Reply, parameter: Str) -> Bool {
  reply.status() == 400
    and reply.text_at("field") == parameter
    and reply.text_at("message").contains(parameter)
}

test "a parameter that's misspelt or empty is refused by name, unless an image is sent" {
  in_january(() => {
    root = signed_in("root")
    image = photograph(root, "A")
    for (url, parameter) in [
      ("/folders?asof=2026-01-01", "asof"),
      ("/folders?as_of=", "as_of"),
      ("/specimens/A?as-of=2027-01-08", "as-of"),
      ("/review/unidentified?as_of=2027-01-08", "as_of"),
      ("/review/unresolved?taxon=", "taxon"),
    ] {
      expect is_refused_for(root.get(url), parameter)
    }

    misspelt = root.call_with_bytes("POST", "/images?specimen=C&specimens=D", png(""))
    expect is_refused_for(misspelt, "specimens") and root.get("/specimens/C").status() == 404

    listed = anonymous().get("/folders/~unidentified?as_of=2027-01-08&limit=1")
    expect listed.status() == 200
    expect root.call_with_bytes("POST", "/images?specimen=C&specimen=D&note=x", png("")).status()
      == 201
    for url in [
      listed.text_at("files.0.citation"),
      listed.text_at("files.0.url"),
      "/images/{image}/file",
    ] {
      expect anonymous().get("{url}?utm_source=x").bytes() == png("A")
    }
  })
}

// Returns a name, and the slips that could be made in typing it.
fn near(name: Str) -> List<Text> {
  slips = [name.upper_ascii(), name.replace("_", ""), name[1..], "{name}s", "{name}[]", " {name}"]
  slips.map(slip => copy slip) + [copy name]
}

test "each route that reads its query takes its own parameters, and refuses all others" {
  set_time_limit(2m)
  in_january(() => {
    root = signed_in("root")
    (alba, image) = (add_taxon(root, "species", "alba"), photograph(root, "A"))
    wait(day)
    values = Map.of_pairs([
      ("as_of", "2027-01-08"),
      ("limit", "1"),
      ("after", "x"),
      ("name", "alba"),
      ("taxon", alba[..]),
      ("specimen", "B"),
      ("note", "x"),
    ])

    for (path, own) in [
      ("/folders", "as_of limit after"),
      ("/folders/alba", "as_of limit after"),
      ("/names", "name as_of limit after"),
      ("/taxa/{alba}", "as_of"),
      ("/specimens/A", "as_of"),
      ("/images/{image}", "as_of"),
      ("/review/unidentified", "taxon limit after"),
      ("/review/placed_by_rule", "taxon limit after"),
      ("/images", "specimen note"),
    ] {
      whole = own.words().map(name => "{name}={values[name]}").join("&")
      saved = (stored_rows("latest"), stored_rows("signatures"))
      for stranger in values.keys().flat_map(name => near(name)) + ["utm_source", "é"] {
        if own.words().has(stranger) { continue }
        sent = stranger.percent_encode()
        for query in ["{whole}&{sent}=x", "{sent}=&{whole}", sent] {
          expect is_refused_for(send(root, path, query), stranger)
        }
      }

      for name in own.words().filter(word => word is "as_of" | "taxon") {
        for empty in ["{name}=", name] {
          query = whole.replace("{name}={values[name]}", empty)
          expect is_refused_for(send(root, path, query), name)
        }
      }

      expect (stored_rows("latest"), stored_rows("signatures")) == saved
      for query in [whole, "&{whole.replace("a", "%61")}&"] {
        expect send(root, path, query).status() == if path == "/images" { 201 } else { 200 }
      }
    }
  })
}

fn send(staff: TestClient, path: Str, query: Str) -> Reply {
  url = "{path}?{query}"
  if path == "/images" { staff.call_with_bytes("POST", url, png("")) } else { staff.get(url) }
}

test "a page's limit is from 1 to 1,000" {
  in_january(() => {
    root = signed_in("root")
    for start in ["/folders?", "/names?name=a&", "/review/unidentified?"] {
      for (limit, status) in [(0, 400), (1, 200), (1_000, 200), (1_001, 400)] {
        expect root.get("{start}limit={limit}").status() == status
      }
    }
  })
}
