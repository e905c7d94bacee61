import server/scenarios { anonymous, day, power_loss, start, wait }
import /src/museum {
  add_taxon, decoded, hire, identify_as, in_january, in_march, photograph, png, post_image,
  put_correction, signed_in, whereabouts,
}

with scenarios

test "an upload outlasts a power failure, and its specimens wait to be identified" {
  in_march(() => {
    name = photograph(hire("pat", "photographer"), "S2,S1,S2")
    power_loss()
    start([])
    file = anonymous().get("/images/{name}/file")
    expect file.bytes() == png("S2,S1,S2") and file.header("content-type") == "image/png"

    image = anonymous().get("/images/{name}")
    expect image.int_at("specimens.size") == 2 and image.text_at("uploaded.by") == "pat"
    expect anonymous().get("/images/{name}?as_of=2027-02-28").status() == 404
    expect anonymous().get("/specimens/S1").text_at("images.0") == name
    expect whereabouts("S1") == "unidentified ~unidentified"
  })
}

test "an upload needs a photographer, a specimen and an image" {
  in_march(() => {
    pat = hire("pat", "photographer")
    expect post_image(anonymous(), "S1", png("")).status() == 401
    expect pat.call_with_bytes("POST", "/images", png("")).text_at("error") == "no_specimen"
    expect post_image(pat, "S1,%20S2", png("")).status() == 400
    expect post_image(pat, "S1", "<html>").status() == 415

    scanner = pat.with_header("content-type", "image/tiff")
    expect post_image(scanner, "S1", "").status() == 415
    name = post_image(scanner, "S1", "II*\0").text_at("name")
    expect name.ends_with(".tif")
    expect pat.get("/images/{name}/file").header("content-type") == "image/tiff"
  })
}

test "a mistyped number is corrected from that day on" {
  in_march(() => {
    pat = hire("pat", "photographer")
    name = photograph(pat, "S1,S22")
    wait(day)
    expect put_correction(pat, name, ["S1", "S2"]).status() == 200
    expect put_correction(pat, "other.png", ["S1"]).status() == 404
    expect pat.get("/specimens/S1").int_at("images.size") == 1
    expect pat.get("/specimens/S22").status() == 404
    expect pat.get("/specimens/S22?as_of=2027-03-01").text_at("images.0") == name
    expect pat.get("/images/{name}?as_of=2027-03-01").text_at("specimens.1.number") == "S22"
  })
}

test "each day keeps the list that a drawer had, however often that was sent" {
  in_january(() => {
    root = signed_in("root")
    identify_as(root, "A", add_taxon(root, "species", "safitza"))
    name = photograph(root, "A")
    corrections: List<(List<Text>, Int)> = [(["B"], 2), (["A", "B"], 1)]
    for (list, times) in corrections {
      wait(day)
      for _ in 0..times { expect put_correction(root, name, list).status() == 200 }
    }

    wait(day)
    for _ in 0..2 {
      for (date, identified, unidentified) in [("08", 1, 0), ("09", 0, 1), ("10", 1, 1)] {
        for (path, total) in [("/safitza", identified), ("/~unidentified", unidentified), ("", 1)] {
          expect anonymous().get("/folders{path}?as_of=2027-01-{date}").int_at("total") == total
        }
      }

      expect anonymous().get("/citations/2027-01-09/~unidentified/{name}").bytes() == png("A")
      expect anonymous().get("/citations/2027-01-08/~unidentified/{name}").status() == 404
      start([])
    }
  })
}

test "a TIFF is taken however its media type is written" {
  in_march(() => {
    written = each("image/TIFF", "image/tiff; charset=binary", "image/tiff;application=geotiff")
    reply = post_image(signed_in("root").with_header("content-type", written), "S1", "II*\0")
    expect reply.status() == 201 and reply.text_at("media_type") == "image/tiff"
  })
}

test "a folder lists the first 20 of a drawer's specimens, and its own page lists them all" {
  in_january(() => {
    numbers = List.filled_by(25, i => "S{(i + 1).zero_pad(2)}")
    name = photograph(signed_in("root"), numbers.reversed().join(","))
    folder = anonymous().get("/folders/~unidentified")
    expect folder.int_at("total") == 1 and folder.int_at("files.0.specimen_count") == 25
    expect folder.json_at("files.0.specimens") == json.encode(numbers[..20])

    image = decoded<ImageView>(anonymous().get("/images/{name}"))
    expect image.specimens.map(specimen => specimen.number) == numbers
  })
}

test "an image's first bytes decide its format, and not its Content-Type" {
  jpeg: List<u8> = [0xff, 0xd8, 0xff, 0xe0]
  in_january(() => {
    photographer = signed_in("root").with_header("content-type", "image/png")
    for (bytes, extension, media_type) in [
      (jpeg[..], ".jpg", "image/jpeg"),
      ("GIF89a".bytes, ".gif", "image/gif"),
      ("RIFF\0\0\0\0WEBPVP8 ".bytes, ".webp", "image/webp"),
    ] {
      reply = post_image(photographer, "A", bytes)
      expect reply.status() == 201 and reply.text_at("name").ends_with(extension)
      cited = anonymous().get(reply.text_at("specimens.0.citation"))
      expect cited.bytes() == bytes and cited.header("content-type") == media_type
    }
  })
}

test "a file that's uploaded twice is two images, which keep their bytes and their order" {
  in_january(() => {
    root = signed_in("root")
    (one, other) = (post_image(root, "A", png("A")), post_image(root, "A", png("A")))
    (first, second) = (one.text_at("name"), other.text_at("name"))
    expect first != second and one.text_at("sha256") == other.text_at("sha256")
    expect anonymous().get("/folders").int_at("total") == 2

    expect put_correction(root, first, []).status() == 200
    expect anonymous().get("/folders").int_at("total") == 1
    expect anonymous().get("/images/{first}/file").bytes() == png("A")

    expect put_correction(root, first, ["A"]).status() == 200
    expect anonymous().get("/specimens/A").json_at("images") == json.encode([first, second])
  })
}
