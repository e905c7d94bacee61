// What the server does when its clock can't be trusted.
import time { Date }
import server/scenarios { Reply, anonymous, move_clock, start }
import ./main
import ./museum { png, post_image, signed_in }

with scenarios

fn noon(date: Str) -> Moment {
  (Date.parse(date) else panic("that's no date")).start_of_day() + 12h
}

fn set_clock(to: Moment) { move_clock(to - Clock.now()) }

// Runs a scene on new data, on 2027-01-08.
fn in_january(scene: fn()) {
  settings = ["ADMIN_NAME=root", "ADMIN_PASSWORD=root password"]
  scenarios.run(main.main, autostart: false, settings: settings, () => {
    set_clock(noon("2027-01-08"))
    start([])
    scene()
  })
}

fn upload(number: Str) -> Reply { post_image(signed_in("root"), number, png(number)) }

fn is_held(reply: Reply) -> Bool {
  reply.status() == 503 and reply.text_at("error") == "clock_unconfirmed"
}

test "a clock that's a year ahead for a while postdates nothing" {
  in_january(() => {
    cited = upload("A").text_at("specimens.0.citation")
    set_clock(noon("2028-01-08"))
    for _ in 0..2 {
      expect anonymous().get(cited).bytes() == png("A")
      expect is_held(upload("B")) and is_held(anonymous().get("/folders?as_of=2027-06-01"))
      start([])
    }

    set_clock(noon("2027-01-08") + 1h)
    expect upload("C").text_at("specimens.0.citation").starts_with("/citations/2027-01-08/")
    expect anonymous().get("/folders?as_of=2027-01-08").int_at("total") == 2
  })
}
