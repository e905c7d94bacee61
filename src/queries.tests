// A query that's misspelt is refused, and never answered as if it had asked for something else.
import server/scenarios { Reply, anonymous }
import ./museum { in_january, photograph, png, signed_in }

with scenarios

fn is_refused_for(reply: Reply, parameter: Str) -> Bool {
  reply.status() == 400
    and reply.text_at("field") == parameter
    and reply.text_at("message").contains(parameter)
}

test "a parameter that's misspelt or empty is refused by name, unless an image is sent" {
  in_january(() => {
    root = signed_in("root")
    image = photograph(root, "A")
    for (url, parameter) in [
      ("/folders?asof=2026-01-01", "asof"),
      ("/folders?as_of=", "as_of"),
      ("/specimens/A?as-of=2027-01-08", "as-of"),
      ("/review/unidentified?as_of=2027-01-08", "as_of"),
      ("/review/unresolved?taxon=", "taxon"),
    ] {
      expect is_refused_for(root.get(url), parameter)
    }

    misspelt = root.call_with_bytes("POST", "/images?specimen=C&specimens=D", png(""))
    expect is_refused_for(misspelt, "specimens") and root.get("/specimens/C").status() == 404

    listed = anonymous().get("/folders/~unidentified?as_of=2027-01-08&limit=1")
    expect listed.status() == 200
    expect root.call_with_bytes("POST", "/images?specimen=C&specimen=D&note=x", png("")).status()
      == 201
    for url in [
      listed.text_at("files.0.citation"),
      listed.text_at("files.0.url"),
      "/images/{image}/file",
    ] {
      expect anonymous().get("{url}?utm_source=x").bytes() == png("A")
    }
  })
}
