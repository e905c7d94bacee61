// What the server does when its clock can't be trusted.
import json
import random
import tasks
import time { Date }
import server/scenarios {
  Reply, anonymous, day, move_clock, power_loss, send_sigterm, set_disk_fault, start, stored_rows,
  wait,
}
import ./actions { pick }
import ./museum {
  add_taxon, cite, from_date, hire, in_january, noon, photograph, png, post_identification,
  post_image, post_identification_by_name, post_merge, post_rule, post_split, post_taxon,
  put_correction, send_identification, set_clock, signed_in, split_in_two, whereabouts,
}

with scenarios

fn upload(number: Str) -> Reply { post_image(signed_in("root"), number, png(number)) }

fn is_held(reply: Reply) -> Bool {
  reply.status() == 503 and reply.text_at("error") == "clock_unconfirmed"
}

test "a clock that's a year ahead for a while postdates nothing" {
  in_january(() => {
    cited = upload("A").text_at("specimens.0.citation")
    set_clock(noon("2028-01-08"))
    for _ in 0..2 {
      expect anonymous().get(cited).bytes() == png("A")
      expect is_held(upload("B")) and is_held(anonymous().get("/folders?as_of=2027-06-01"))
      start([])
    }

    set_clock(noon("2027-01-08") + 1h)
    expect upload("C").text_at("specimens.0.citation").starts_with("/citations/2027-01-08/")
    expect anonymous().get("/folders?as_of=2027-01-08").int_at("total") == 2
  })
}

test "on hold, a citation bears the clock's date, or the last record's if that's later" {
  in_january(() => {
    image = photograph(signed_in("root"), "A")
    set_clock(noon("2028-01-08"))
    postdated = cite(image)
    expect postdated == "/citations/2028-01-08/~unidentified/{image}"
    set_clock(noon("2026-01-08"))
    expect cite(image) == "/citations/2027-01-08/~unidentified/{image}"

    set_clock(noon("2027-01-08") + 1h)
    expect anonymous().get(postdated).bytes() == png("A")
    future = anonymous().get("/folders?as_of=2028-01-08")
    expect future.status() == 400 and future.text_at("error") == "future_date"
  })
}

fn confirm(today: Str) -> Reply {
  signed_in("root").post("/clock", json.object().put("today", today).finish())
}

test "a refusal on hold says how to end it" {
  in_january(() => {
    move_clock(each(8, -8) * day)
    root = signed_in("root")
    closing = root.get("/folders?as_of=2026-06-01")
    for reply in [upload("A"), post_taxon(root, "genus", "Aus"), closing] {
      expect is_held(reply)
      expect reply.text_at("message").contains("put the clock right or confirm it")
    }
  })
}

test "a flat battery backdates nothing" {
  set_time_limit(2m)
  in_january(() => {
    cited = upload("A").text_at("specimens.0.citation")
    species = add_taxon(signed_in("root"), "species", "a")
    wait(60 * day)
    send_sigterm()
    set_clock(noon("2000-01-01"))
    for _ in 0..2 {
      start([])
      expect is_held(upload("B")) and is_held(post_identification(signed_in("root"), "A", species))
      expect anonymous().get("/folders").int_at("total") == 1
      expect anonymous().get(cited).bytes() == png("A")
    }

    set_clock(noon("2027-03-09"))
    identified = post_identification(signed_in("root"), "A", species)
    expect identified.status() == 201
    expect identified.text_at("identifications.0.recorded.at").starts_with("2027-03-09")
    expect whereabouts("A", "?as_of=2027-01-31") == "unidentified ~unidentified"
    move_clock(-6 * day)
    expect upload("B").status() == 201
  })
}

test "a confirmation takes the trusted time back, so the next jump is noticed" {
  from_date("2028-01-08", () => {
    set_clock(noon("2027-01-08"))
    expect is_held(upload("A")) and confirm("2027-01-08").status() == 200
    for _ in 0..2 {
      expect upload("A").text_at("specimens.0.citation").starts_with("/citations/2027-01-08/")
      start([])
    }

    move_clock(330 * day)
    expect is_held(upload("A"))
  })
}

fn uploaded_at(reply: Reply) -> Moment {
  time.parse(reply.text_at("uploaded.at")) else panic("that's no time")
}

test "a confirmation ends a hold behind the last record, and the next record follows that one" {
  from_date("2028-01-08", () => {
    first = uploaded_at(upload("A"))
    set_clock(noon("2027-01-08"))
    expect is_held(upload("B")) and confirm("2027-01-08").status() == 200
    for _ in 0..2 {
      expect first <= uploaded_at(upload("B")) <= first + 1ms
      start([])
    }

    move_clock(each(-8, 330, 365) * day)
    expect is_held(upload("C"))
  })
}

test "on hold, no route records anything or closes a day" {
  jump = each(8, -8) * day
  in_january(() => {
    root = signed_in("root")
    (alba, nigra) = (add_taxon(root, "species", "alba"), add_taxon(root, "species", "nigra"))
    (rubra, rosea) = split_in_two(root, alba, "rubra", "rosea")
    image = photograph(root, "S1")
    (records, files) = (stored_rows("signatures").size, anonymous().get("/folders/~unidentified"))
    move_clock(jump)
    for reply in [
      upload("S2"),
      root.with_header("content-type", "image/tiff")
        .call_with_bytes("POST", "/images?specimen=S2", "II*".bytes),
      put_correction(root, image, []),
      post_taxon(root, "genus", "Aus"),
      root.patch("/taxa/{nigra}", `{"name":"atra"}`),
      post_merge(root, nigra, rubra),
      post_split(root, nigra, "atra", "fusca"),
      post_rule(root, alba, "Kenya", rosea),
      post_identification(root, "S1", nigra),
      post_identification_by_name(root, "S1", "nigra"),
      send_identification(root, "S1", `{"name":"nigra","determined_on":"2027-01-08"}`),
      root.put("/specimens/S1/locality", `{"locality":["Kenya"]}`),
    ] {
      expect is_held(reply)
    }

    // These are the days that have ended by the clock and aren't closed, and those that it shows.
    (unclosed, shown): (List<Str>, List<Str>) = if jump > 0s {
      (["2027-01-08", "2027-01-15"], ["2027-01-07", "2027-01-16"])
    } else {
      ([], ["2027-01-07", "2027-01-08"])
    }

    for path in ["/folders", "/folders/nigra", "/taxa/{alba}", "/specimens/S1", "/images/{image}"] {
      for date in unclosed { expect is_held(anonymous().get("{path}?as_of={date}")) }
      for query in shown.map(date => "?as_of={date}") + [""] {
        expect anonymous().get("{path}{query}").status()
          == if query.ends_with("07") and path != "/folders" { 404 } else { 200 }
      }
    }

    for url in [files.text_at("files.0.url"), "/images/{image}/file", "/review/unidentified"] {
      expect root.get(url).status() == 200
    }

    for date in unclosed {
      expect is_held(anonymous().get("/names?name=nigra&as_of={date}"))
    }

    expect anonymous().get("/names?name=nigra").int_at("total") == 1
    expect stored_rows("signatures").size == records
    move_clock(-jump)
    expect upload("S3").text_at("specimens.0.citation").starts_with("/citations/2027-01-08/")
  })
}

test "after a long stop, only an admin who knows the date ends the hold, and it stays ended" {
  in_january(() => {
    alba = add_taxon(signed_in("root"), "species", "alba")
    send_sigterm()
    set_clock(noon("2027-02-08"))
    start([])
    curator = hire("cat", "curator").with_header("idempotency-key", "key-1")
    expect is_held(post_identification(curator, "S1", alba))
    expect signed_in("cat").post("/clock", `{"today":"2027-02-08"}`).status() == 403
    refused = confirm("2027-02-07")
    expect refused.status() == 409 and refused.text_at("error") == "wrong_date"
    expect confirm("soon").status() == 400 and is_held(upload("S1"))
    expect confirm("2027-02-08").status() == 200

    power_loss()
    start([])
    expect post_identification(curator, "S1", alba).status() == 201
    expect anonymous().get("/folders?as_of=2027-01-31").status() == 200
  })
}

test "on hold, an owner can be added and an account shut out" {
  in_january(() => {
    set_clock(noon("2028-01-08"))
    root = signed_in("root")
    start(["ADMIN_NAME=rescue", "ADMIN_PASSWORD=rescue password"])
    rescue = signed_in("rescue")
    path = "/staff/{rescue.get("/staff").text_at("staff.0.id")}"
    expect rescue.patch(path, `{"disabled":true}`).status() == 200
    expect root.get("/staff").status() == 401 and is_held(post_taxon(rescue, "genus", "Aus"))
  })
}

test "a quiet month and a short stop bring no hold" {
  in_january(() => {
    wait(30 * day)
    if each(true, false) { send_sigterm() } else { power_loss() }
    move_clock(3 * day)
    start([])
    expect upload("A").status() == 201
  })
}

test "waiting doesn't end a hold, even on data that has no record yet" {
  in_january(() => {
    if each(true, false) { expect upload("A").status() == 201 }
    move_clock(30 * day)
    wait(10 * day)
    expect is_held(upload("B"))
  })
}

test "time is trusted again once a full disk has room" {
  in_january(() => {
    set_disk_fault(:full)
    wait(5 * day)
    set_disk_fault(:ok)
    wait(5 * day)
    expect upload("A").status() == 201
  })
}

test "a jump while callers are waiting to save dates nothing by the new time" {
  set_time_limit(2m)
  jump_after = each(50ms, 100ms, 500ms, 1.5s)
  in_january(() => {
    root = signed_in("root")
    move_clock(day)
    set_disk_fault(:slow(1s))
    simulate(only: [], () => tasks.each_index(4, i => {
      _ = tasks.sleep(if i == 0 { jump_after } else { (i - 1) * 100ms })
      match i {
        0 => move_clock(20 * day)
        2 => _ = anonymous().get("/folders?as_of=2027-01-20")
        else => {
          reply = post_taxon(root, "genus", "G{i}")
          expect is_held(reply) or reply.text_at("history.0.recorded.at").starts_with("2027-01-09")
        }
      }
    }))

    set_disk_fault(:ok)
    move_clock(-20 * day)
    expect upload("A").text_at("specimens.0.citation").starts_with("/citations/2027-01-09/")
  })
}

test "whatever fails, a hold that an admin was told had ended stays ended" {
  set_time_limit(5m)
  in_january(() => {
    set_clock(noon("2027-02-08"))
    root = signed_in("root")
    reply = simulate(() => root.post("/clock", `{"today":"2027-02-08"}`))
    if reply.end is not :status(200) { expect confirm("2027-02-08").status() == 200 }
    expect upload("A").status() == 201
  })
}

// The hold's rule, in a plain model. `settled` is the last record or closed day, and `answers`
// has what each citation and past date gave.
type Timekeeper { trusted: Moment, settled: Moment, answers: Map<Text, List<u8>> = Map() }

fn Timekeeper.is_ahead(self) -> Bool { Clock.now() > @trusted + 7 * day }
fn Timekeeper.is_on_hold(self) -> Bool { @is_ahead() or Clock.now() < @trusted - 7 * day }

// Does something to the clock or the server, and then lets it run. The clock is never left within
// five hours of a limit, where either answer would do.
fn Timekeeper.disturb(edit self, edit rng: random.Rng) {
  days = pick(edit rng, [-400, -30, -9, -8, -2, 0, 3, 5, 9, 30, 400])
  to = @trusted + days * day + if days < -7 { 5h + 10m } else { 0s }
  match rng.below(5) {
    0 | 1 => set_clock(to)
    2 => {
      if rng.below(2) == 0 { send_sigterm() } else { power_loss() }
      set_clock(to)
      start([])
    }
    3 => start([])
    else => {
      is_right = rng.below(2) == 0
      reply = confirm("{time.date(Clock.now() + if is_right { 0s } else { day })}")
      expect reply.status() == if is_right { 200 } else { 409 }
      if is_right { @trusted = Clock.now() }
    }
  }

  // A clock that's behind catches up by running, and one that's ahead never does.
  was_ahead = @is_ahead()
  wait(pick(edit rng, [1, 1, 10]) * day, jumps: 12)
  if not was_ahead { @trusted = max(@trusted, Clock.now()) }
}

fn Timekeeper.try_upload(edit self) {
  reply = upload("S1")
  if @is_on_hold() {
    expect is_held(reply)
    return
  }

  @settled = max(@settled + 1us, Clock.now())
  cited = reply.text_at("specimens.0.citation")
  expect cited.starts_with("/citations/{time.date(@settled)}/")
  @answers[cited] = png("S1")
}

fn Timekeeper.try_yesterday(edit self) {
  url = "/folders/~unidentified?as_of={time.date(Clock.now() - day)}"
  (reply, end) = (anonymous().get(url), time.date(Clock.now()).start_of_day() - 1us)
  if @is_on_hold() and end > @settled {
    expect is_held(reply)
    return
  }

  expect reply.status() == 200
  @settled = max(@settled, end)
  _ = @answers.get_or_insert(url, reply.bytes())
}

test "whatever the clock does, only a trusted one dates anything, and no answer changes" (
  seed: u64,
) {
  set_time_limit(5m)
  in_january(() => {
    var rng = random.new(seed), model = Timekeeper { trusted: Clock.now(), settled: Moment.epoch() }
    for _ in 0..12 {
      model.disturb(edit rng)
      if rng.below(2) == 0 { model.try_upload() }
      if rng.below(2) == 0 { model.try_yesterday() }
      for url, answer in model.answers { expect anonymous().get(url).bytes() == answer }
    }
  })
}
