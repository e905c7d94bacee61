import server/scenarios { anonymous, day, move_clock, power_loss, set_disk_fault, start, wait }
import /src/museum { add_taxon, identify_as, in_march, photograph, rename, signed_in }

with scenarios

const first_day = "?as_of=2027-03-01"

test "a day that has been read stays as it was, however far the clock is set back" {
  in_march(() => {
    curator = signed_in("root")
    (alba, image) = (add_taxon(curator, "species", "alba"), photograph(curator, "S1"))
    identify_as(curator, "S1", alba)
    paths = ["/folders", "/folders/alba", "/taxa/{alba}", "/specimens/S1", "/images/{image}"]
    url = "{paths[each(0..5)]}{first_day}"
    wait(day)
    seen = anonymous().get(url)
    expect seen.status() == 200

    power_loss()
    move_clock(-each(1, 3) * day)
    start([])
    _ = photograph(signed_in("root"), "S1,S2")
    rename(signed_in("root"), alba, "nigra")
    expect anonymous().get(url).body == seen.body
    expect anonymous().get("/folders/nigra?as_of=2027-03-02").int_at("total") == 2
  })
}

test "readers just after midnight see a change that was still being saved" {
  in_march(() => {
    curator = signed_in("root")
    alba = add_taxon(curator, "species", "alba")
    move_clock(dates.end_of(time.date(Clock.now())) - Clock.now() - 1s)
    set_disk_fault(:slow(3s))
    simulate(only: [], () => tasks.each_index(3, i => {
      if i == 0 { return rename(curator, alba, "nigra") }
      _ = tasks.sleep(1.5s)
      expect anonymous().get("/taxa/{alba}{first_day}").text_at("name") == "nigra"
    }))
  })
}

test "whatever fails, a day that was shown stays closed" {
  set_time_limit(5m)
  in_march(() => {
    _ = photograph(signed_in("root"), "S1")
    wait(day)
    seen = simulate(() => anonymous().get("/folders{first_day}"))
    if seen.end is not :status(200) {
      expect anonymous().get("/folders{first_day}").status() == 200
    }

    move_clock(-day)
    _ = photograph(signed_in("root"), "S2")
    expect anonymous().get("/folders{first_day}").int_at("total") == 1
  })
}

test "while nothing can be saved, only a day that's still to be closed is refused" {
  in_march(() => {
    _ = photograph(signed_in("root"), "S1")
    wait(2 * day)
    began = Clock.now()
    expect anonymous().get("/folders{first_day}").status() == 200 and Clock.now() - began < 1s

    set_disk_fault(:full)
    expect anonymous().get("/folders?as_of=2027-03-02").text_at("error") == "day_not_closed"
    for query in [first_day, "?as_of=2027-03-03", ""] {
      expect anonymous().get("/folders{query}").int_at("total") == 1
    }

    set_disk_fault(:ok)
    wait(1m)
    expect anonymous().get("/folders?as_of=2027-03-02").int_at("total") == 1
  })
}

test "reading today, or a past date while the clock is ahead, doesn't postdate later records" {
  in_march(() => {
    expect anonymous().get("/folders{first_day}").int_at("total") == 0
    (jump, field, answer) =
      each((6 * day, "total", "0"), (400 * day, "error", `"clock_unconfirmed"`))
    move_clock(jump)
    expect anonymous().get("/folders?as_of=2027-02-28").json_at(field) == answer
    move_clock(-jump)
    _ = photograph(signed_in("root"), "S1")
    expect anonymous().get("/folders{first_day}").int_at("total") == 1
  })
}
