import server/scenarios { anonymous, day, move_clock, power_loss, start, wait }
import /src/classification { Rank }
import /src/museum {
  add_taxon, cite, collected_at, identify_as, in_march, photograph, png, post_merge, post_rule,
  put_correction, rename, signed_in, split_in_two,
}

with scenarios

fn is_file(url: Str, numbers: Str) -> Bool {
  reply = anonymous().get(url)
  reply.status() == 200 and reply.bytes() == png(numbers)
}

test "a citation outlasts every kind of revision, even one made the same day" {
  in_march(() => {
    curator = signed_in("root")
    aus = add_taxon(curator, "genus", "Aus")
    alba = add_taxon(curator, "species", "sp. é?#%", aus)
    nigra = add_taxon(curator, "species", "nigra", aus)
    image = photograph(curator, "S1")
    var cited: List<Text> = [cite(image)]
    identify_as(curator, "S1", alba)
    cited.push(cite(image))
    rename(curator, aus, "Bus")
    cited.push(cite(image))
    expect post_merge(curator, alba, nigra).status() == 200
    cited.push(cite(image))
    (_, rubra) = split_in_two(curator, nigra, "nigra", "rubra")
    cited.push(cite(image))
    expect post_rule(curator, nigra, "Kenya", rubra).status() == 200
    collected_at(curator, "S1", "Kenya")
    cited.push(cite(image))
    expect cited.last() == "/citations/2027-03-01/Bus/rubra/{image}" and Set.of(cited).size == 6
    expect put_correction(curator, image, []).status() == 200
    expect anonymous().get("/folders").int_at("total") == 0

    wait(400 * day)
    power_loss()
    start([])
    for url in cited {
      expect is_file(url, "S1")
      expect is_file(url.replace("/citations/2027-03-01/", "/files/"), "S1")
    }
  })
}

test "a name that's reused doesn't take over old paths, and a path can't be made up" {
  in_march(() => {
    curator = signed_in("root")
    alba = add_taxon(curator, "species", "alba")
    first = photograph(curator, "S1")
    identify_as(curator, "S1", alba)
    wait(day)
    rename(curator, alba, "nigra")
    identify_as(curator, "S2", add_taxon(curator, "species", "alba"))
    second = photograph(curator, "S2")

    listed = anonymous().get("/folders/alba?as_of=2027-03-01")
    expect listed.text_at("files.0.citation") == "/citations/2027-03-01/alba/{first}"
    expect listed.text_at("files.0.url") == "/files/alba/{first}"
    expect is_file("/files/alba/{first}", "S1") and is_file("/files/alba/{second}", "S2")
    for url in [
      "/citations/2027-03-01/nigra/{first}",
      "/citations/2027-03-01/alba/{second}",
      "/citations/someday/alba/{first}",
      "/files/nigra/{second}",
      "/files/~unidentified/{second}",
      "/files/{first}",
      "/files/alba/other.png",
    ] {
      expect anonymous().get(url).status() == 404
    }
  })
}

test "a citation outlasts a clock that's set back" {
  in_march(() => {
    curator = signed_in("root")
    wait(3 * day)
    alba = add_taxon(curator, "species", "alba")
    image = photograph(curator, "S1")
    identify_as(curator, "S1", alba)
    wait(3 * day)
    before = cite(image)
    move_clock(-5 * day)
    rename(curator, alba, "nigra")
    expect cite(image) == "/citations/2027-03-04/nigra/{image}"
    expect is_file(before, "S1") and is_file(cite(image), "S1")
  })
}

test "a citation works when every rank has a long name that isn't ASCII" {
  in_march(() => {
    curator = signed_in("root")
    var taxon: Text? = none
    for rank in Rank.all {
      taxon = add_taxon(curator, rank.name, "é".repeat(100), taxon)
    }

    image = photograph(curator, "S1")
    identify_as(curator, "S1", taxon else panic("there are ranks"))
    expect is_file(cite(image), "S1")
  })
}
