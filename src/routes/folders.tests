import server/scenarios { anonymous, day, move_clock, wait }
import /src/museum {
  add_taxon, collected_at, decoded, identify_as, in_march, photograph, post_merge, post_rule,
  rename, signed_in, split_in_two,
}

with scenarios

// Returns a folder's total and those of its subfolders, such as "3: alba 2, nigra 2".
fn totals(url: Str) -> Text {
  view = decoded<FolderView>(anonymous().get(url))
  "{view.total}: {view.folders.map(folder => "{folder.name} {folder.total}").join(", ")}"
}

test "a drawer is in each of its species' folders, and counts once in every total" {
  in_march(() => {
    curator = signed_in("root")
    aus = add_taxon(curator, "genus", "Aus")
    alba = add_taxon(curator, "species", "alba", aus)
    nigra = add_taxon(curator, "species", "nigra", aus)
    _ = add_taxon(curator, "species", "sp. 1", aus)
    drawer = photograph(curator, "S1,S2,S3,S4")
    _ = photograph(curator, "S1")
    for (number, id) in [("S1", alba), ("S2", alba), ("S3", nigra)] {
      identify_as(curator, number, id)
    }

    expect totals("/folders") == "2: Aus 2, ~unidentified 1"
    expect totals("/folders/Aus/") == "2: alba 2, nigra 1, sp._1 0"

    first = anonymous().get("/folders/Aus/alba?limit=1")
    expect first.int_at("total") == 2 and first.text_at("files.0.name") == drawer
    expect first.json_at("files.0.specimens") == `["S1","S2"]`
    second = anonymous().get("/folders/Aus/alba?limit=1&after={first.text_at("next")}")
    expect second.int_at("files.0.specimen_count") == 1 and not second.contains("next")
    expect anonymous().get("/folders/~unidentified").json_at("files.0.specimens") == `["S4"]`
    for path in ["Bus", "aus", "Aus/alba/alba", "alba"] {
      expect anonymous().get("/folders/{path}").status() == 404
    }
  })
}

test "each date keeps the folders that it had" {
  in_march(() => {
    curator = signed_in("root")
    (alba, nigra) = (add_taxon(curator, "species", "alba"), add_taxon(curator, "species", "nigra"))
    for (number, id) in [("S1", alba), ("S2", nigra)] {
      _ = photograph(curator, number)
      identify_as(curator, number, id)
    }

    collected_at(curator, "S2", "Kenya")
    wait(day)
    expect post_merge(curator, nigra, alba).status() == 200
    wait(day)
    (narrow_alba, _) = split_in_two(curator, alba, "alba", "rubra")
    wait(day)
    expect post_rule(curator, alba, "Kenya", narrow_alba).status() == 200
    wait(day)
    _ = split_in_two(curator, narrow_alba, "alba", "rosea")

    expect totals("/folders?as_of=2027-02-28") == "0: "
    expect totals("/folders?as_of=2027-03-01") == "2: alba 1, nigra 1"
    expect totals("/folders?as_of=2027-03-02") == "2: alba 2"
    expect totals("/folders?as_of=2027-03-03") == "2: alba 0, alba~unresolved 2, rubra 0"
    expect totals("/folders?as_of=2027-03-04") == "2: alba 1, alba~unresolved 1, rubra 0"
    expect totals("/folders") == "2: alba 0, alba~unresolved 2, rosea 0, rubra 0"
    expect anonymous().get("/folders/alba~unresolved").int_at("files.size") == 2
  })
}

test "an old folder's path leads to what has become of it" {
  in_march(() => {
    (curator, guest) = (signed_in("root"), anonymous())
    aus = add_taxon(curator, "genus", "Aus")
    alba = add_taxon(curator, "species", "alba", aus)
    nigra = add_taxon(curator, "species", "nigra", aus)
    rename(curator, aus, "Büs")
    rename(curator, nigra, "atra")
    expect guest.get("/folders/Aus").header("location") == "/folders/B%C3%BCs"
    expect guest.get("/folders/Aus/atra").status() == 404  // Those two names never met.

    expect post_merge(curator, alba, nigra).status() == 200
    wait(day)
    _ = split_in_two(curator, nigra, "rosea", "rubra")
    merged = guest.get("/folders/Aus/alba?as_of=2027-03-01")
    expect merged.status() == 307
    expect merged.header("location") == "/folders/B%C3%BCs/atra?as_of=2027-03-01"

    split = guest.get("/folders/Aus/alba")
    expect split.status() == 300
    expect split.json_at("folders") == `["Büs/atra~unresolved","Büs/rosea","Büs/rubra"]`
    expect guest.get("/folders/B%C3%BCs/rosea?as_of=2027-03-01").status() == 404
  })
}

test "paging by an old path goes on from where it was" {
  in_march(() => {
    curator = signed_in("root")
    alba = add_taxon(curator, "species", "alba")
    identify_as(curator, "S1", alba)
    photos = List.filled_by(3, _ => photograph(curator, "S1"))
    next = anonymous().get("/folders/alba?limit=1").text_at("next")
    rename(curator, alba, "nigra")

    moved = anonymous().get("/folders/alba?limit=1&after={next}")
    second = anonymous().get(moved.header("location"))
    expect second.text_at("files.0.name") == photos[1] and second.int_at("files.size") == 1
  })
}

test "a folder that was just read shows the next change, and the next day's citations" {
  in_march(() => {
    curator = signed_in("root")
    alba = add_taxon(curator, "species", "alba")
    move_clock(-1h)  // Changes are now a microsecond apart.
    for count in 1..=3 {
      _ = photograph(curator, "S{count}")
      identify_as(curator, "S{count}", alba)
      expect totals("/folders") == "{count}: alba {count}"
    }

    expect anonymous().get("/folders/alba").contains("/citations/2027-03-01/")
    wait(day)
    expect anonymous().get("/folders/alba").contains("/citations/2027-03-02/")
    expect anonymous().get("/folders/alba?as_of=2027-03-01").contains("/citations/2027-03-01/")
  })
}
