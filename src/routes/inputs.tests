import json
import server/scenarios { TestClient, anonymous, stored_rows }
import /src/citations { encode_path }
import /src/classification { Name, Rank }
import /src/museum {
  add_taxon, collected_at, identify_as, in_march, photograph, png, post_identification, post_image,
  post_rule, post_split, post_taxon, put_correction, signed_in, split_in_two, whereabouts,
  withdraw_identifications, withdraw_rule,
}

with scenarios

// Returns every text of up to three pieces that mean something in a URL.
fn awkward_texts() -> List<Text> {
  pieces = ["", "x", ".", "..", "/", "\\", ";", "%2e", "?#&+ é"]
  Set.of(pieces.flat_map(a => pieces.flat_map(b => pieces.map(c => "{a}{b}{c}")))).keys()
}

test "an image takes a number exactly if that specimen can be identified and read" {
  set_time_limit(2m)
  in_march(() => {
    curator = signed_in("root")
    (alba, image) = (add_taxon(curator, "species", "alba"), photograph(curator, "S1"))
    var taken = Set<Text>()
    for number in awkward_texts() {
      uploaded = post_image(curator, number.percent_encode(), png("")).status()
      corrected = put_correction(curator, image, [number]).status()
      if post_identification(curator, number, alba).status() != 201 {
        expect (number, uploaded, corrected) == (number, 400, 400)
        continue
      }

      expect (number, uploaded, corrected) == (number, 201, 200)
      collected_at(curator, number, "Kenya")
      expect whereabouts(number) == "identified alba"
      taken.add(number)
    }

    expect curator.get("/review/unidentified").int_at("total") == 0
    expect ["x/x", "x..", "...", "%2e%2e", "\\"].all(number => taken.has(number))
    expect not taken.has("../x")
  })
}

test "whatever name a species is allowed, its folder and its citations work" {
  set_time_limit(2m)
  in_march(() => {
    curator = signed_in("root")
    alba = add_taxon(curator, "species", "alba")
    _ = photograph(curator, "S1")
    identify_as(curator, "S1", alba)
    var taken = Set<Text>()
    for name in awkward_texts() {
      renamed = curator.patch("/taxa/{alba}", json.object().put("name", name).finish())
      if renamed.status() == 400 {
        expect post_taxon(curator, "species", name).status() == 400
        continue
      }

      folder = anonymous().get("/folders/{renamed.text_at("path").percent_encode()}")
      for link in ["files.0.url", "files.0.citation"] {
        expect anonymous().get(folder.text_at(link)).bytes() == png("S1")
      }

      taken.add(name)
    }

    expect taken.has("x.;") and not taken.has("x;.")
    expect post_split(curator, alba, "rubra", "x;.").status() == 400
  })
}

fn longest_name(letter: Str) -> Text {
  var name = copy letter
  while Name.of(name + letter) is not none { name.add(letter) }
  name
}

test "the deepest path of the longest names works in every kind of link" {
  name = longest_name(each("x", "%", "é", "蝶", "𝔞"))
  in_march(() => {
    curator = signed_in("root")
    var species = ""
    for rank in Rank.all {
      species = add_taxon(curator, rank.name, name, if species == "" { none } else { species })
    }

    _ = photograph(curator, "S1")
    identify_as(curator, "S1", species)
    expect post_split(curator, species, name, "rubra").status() == 200  // This adds a suffix.

    path = anonymous().get("/specimens/S1").text_at("folder")
    folder = anonymous().get("/folders/{encode_path(path)}/?as_of=2027-03-01")
    expect folder.status() == 200
    for link in ["files.0.url", "files.0.citation"] {
      expect anonymous().get(folder.text_at(link)).bytes() == png("S1")
    }
  })
}

// Gives `text` to each route that takes a name, a number or a place, and returns their statuses.
fn statuses_for(curator: TestClient, text: Str) -> Set<Int> {
  [to_rename, to_split, was_split] = ["Aus", "Bus", "Cus"].map(genus => {
    add_taxon(curator, "species", "alba", add_taxon(curator, "genus", genus))
  }) else panic("there are three")

  (part, _) = split_in_two(curator, was_split, "alba", "rubra")
  image = photograph(curator, "S1")
  at = json.object().put("locality", ["Kenya", text]).finish()
  records = stored_rows("signatures").size
  replies = [
    post_taxon(curator, "genus", text),
    curator.patch("/taxa/{to_rename}", json.object().put("name", text).finish()),
    post_split(curator, to_split, "rubra", text),
    post_image(curator, text.percent_encode(), png("")),
    put_correction(curator, image, [text]),
    curator.put("/specimens/{text.percent_encode()}/locality", `{"locality":["Kenya"]}`),
    withdraw_identifications(curator, text),
    post_identification(curator, text, part),
    curator.put("/specimens/S1/locality", at),
    withdraw_rule(curator, was_split, "Kenya/{text}"),
    post_rule(curator, was_split, "Kenya/{text}", part),
  ]

  expect stored_rows("signatures").size == records + replies.count(reply => reply.status() < 300)
  Set.of(replies.map(reply => Int(reply.status())))
}

test "no route takes a text that reads as another because part of it is invisible" {
  invisible = each("\u{ad}", "\u{200b}", "\u{200c}", "\u{200d}", "\u{2060}", "\u{fe0f}", "\u{feff}")
  text = each("{invisible}Coast", "Co{invisible}ast", "Coast{invisible}", "é\u{200b}")
  in_march(() => { expect statuses_for(signed_in("root"), text).keys() == [400] })
}

test "every route takes the joiners and selectors that some scripts are spelled with" {
  text = each("Coast", "خرم\u{200c}آباد", "ශ්\u{200d}රී", "葛\u{e0100}城", "ᠬᠠᠨ\u{180e}ᠠ")
  in_march(() => {
    expect statuses_for(signed_in("root"), text).keys().sorted() == [200, 201]
  })
}

test "an odd space can't file a specimen under the wrong species" {
  in_march(() => {
    curator = signed_in("root")
    alba = add_taxon(curator, "species", "alba")
    identify_as(curator, "S1", alba)
    (nigra, rubra) = split_in_two(curator, alba, "nigra", "rubra")
    expect post_rule(curator, alba, "Brazil", nigra).status() == 200
    expect post_rule(curator, alba, "Brazil/São Paulo", rubra).status() == 200
    pasted = json.object().put("locality", ["Brazil", each("São\u{a0}Paulo", "São  Paulo")])
    reply = curator.put("/specimens/S1/locality", pasted.finish())
    expect whereabouts("S1") == "unresolved alba~unresolved" and reply.status() == 400

    collected_at(curator, "S1", "Brazil/São Paulo")
    expect whereabouts("S1") == "placed_by_rule rubra"
  })
}

// This is all of Unicode's White_Space but the ordinary space.
const odd_spaces = "\t\n\u{b}\u{c}\r\u{85}\u{a0}\u{1680}\u{2000}\u{2001}\u{2002}\u{2003}\u{2004}"
  + "\u{2005}\u{2006}\u{2007}\u{2008}\u{2009}\u{200a}\u{2028}\u{2029}\u{202f}\u{205f}\u{3000}"

test "no route takes two spaces in a row, or any other white space, anywhere in a text" {
  set_time_limit(2m)
  gaps = odd_spaces.char_list().map(char => "{char}") + ["  ", "   ", " \u{a0}"]
  gap = gaps[each(0..gaps.size)]
  text = each("São{gap}Paulo", "{gap}São Paulo", "São Paulo{gap}")
  in_march(() => { expect statuses_for(signed_in("root"), text).keys() == [400] })
}

test "every route takes single spaces between words" {
  text = each("São Paulo", "Rio de la Plata")
  in_march(() => {
    expect statuses_for(signed_in("root"), text).keys().sorted() == [200, 201]
  })
}

test "a note may have any white space" {
  in_march(() => {
    note = "São  Paulo{odd_spaces}"
    taxon = json.object().put("rank", "genus").put("name", "Aus").put("note", note)
    expect signed_in("root").post("/taxa", taxon.finish()).text_at("history.0.recorded.note")
      == note
  })
}
