// Sends the server a random history over several days, and compares its routes with the model.
import json { Json }
import random
import time { Date }
import server/scenarios { Reply, TestClient, anonymous, day, move_clock, power_loss, start, wait }
import ./actions { numbers }
import ./classification { Rank }
import ./model { Action, Listing, Model }
import ./museum {
  decoded, in_march, png, post_image, post_merge, post_taxon, put_correction, send_identification,
  signed_in, whereabouts,
}

with scenarios

// `ids` has the server's id for each of the model's taxa, and `past` the model after each change.
type Replay {
  curator: TestClient,
  model: Model = Model {},
  past: List<Model> = [],
  ids: List<Text> = [],
  files: Map<Text, List<u8>> = Map(),
}

fn Replay.with_id(self, field: Str, kind: Int?) -> json.Writer {
  if kind is some(index) {
    json.object().put(field, @ids[index])
  } else {
    json.object().raw(field, "null")
  }
}

fn Replay.identify(self, number: Str, take body: json.Writer, date: Text?) -> Reply {
  dated = if date is some(text) { body.put("determined_on", text) } else { body }
  send_identification(@curator, number, dated.finish())
}

fn Replay.send(self, action: Action, file: [u8]) -> Reply {
  match action {
    :add(kind) => {
      parent = kind.parent.map(index => @ids[index])
      post_taxon(@curator, Rank.all[kind.rank].name, kind.name, parent)
    }
    :rename(kind, name) =>
      @curator.patch("/taxa/{@ids[kind]}", json.object().put("name", name).finish())
    :move(kind, parent) => @curator.patch("/taxa/{@ids[kind]}", @with_id("parent", parent).finish())
    :merge(kind, into) => post_merge(@curator, @ids[kind], @ids[into])
    :split(kind, name, other) => {
      parts = "\{\"name\":\"{name}\"},\{\"id\":\"{@ids[other]}\"}"
      @curator.post("/taxa/{@ids[kind]}/split", "\{\"into\":[{parts}]}")
    }
    :identify(number, kind, date) => @identify(number, @with_id("species", kind), date)
    :identify_by_name(number, name, date) =>
      @identify(number, json.object().put("name", name), date)
    :locate(number, area) => {
      body = json.object().put("locality", area).finish()
      @curator.put("/specimens/{number.percent_encode()}/locality", body)
    }
    :rule(split, area, part) => {
      body = @with_id("species", part).put("locality", area).finish()
      @curator.post("/taxa/{@ids[split]}/rules", body)
    }
    :upload(shown) =>
      post_image(@curator, shown.map(number => number.percent_encode()).join(","), file)
    :correct(image, shown) => put_correction(@curator, image, shown)
  }
}

// `today` is the day of the record, which the clock may have been set back from.
fn Replay.perform(edit self, action: Action, today: Date) {
  file = png("{@files.size}")
  reply = @send(action, file)
  if @model.refusal(action) is some(code) {
    expect reply.text_at("error") == code
    return
  }

  expect reply.status()
    == if action is :add(_) | :identify(_, _, _) | :identify_by_name(_, _, _) | :upload(_) {
      201
    } else {
      200
    }

  match action {
    :add(_) => @ids.push(reply.text_at("id"))
    :split(_, _, _) => @ids.push(reply.text_at("successors.0.id"))
    :upload(_) => @files[reply.text_at("name")] = file
    else => {}
  }

  @model = @model.after(action, @files.keys().last() else "", "{today}")
  @past.push(@model)
}

data Page is Json { total: Int, folders: List<Subfolder>, files: List<File>, next: Text? }
data Subfolder { name: Text, total: Int }
data File { name: Text, url: Text, citation: Text, specimens: List<Text> }
data ReviewPage is Json { total: Int, specimens: List<Specimen>, next: Text? }
data Specimen { number: Text }
data SpecimenPage is Json { identifications: List<Identification> }
data Identification { determined_on: Text?, current: Bool }
data MatchPage is Json { total: Int, matches: List<Match>, next: Text? }
data Match { id: Text, path: Text, folders: List<Text> }

fn folder_url(path: Str, date: Date) -> Text {
  names = path.split('/').map(name => name.percent_encode()).join("/")
  "/folders/{names}".trim_suffix("/") + "?as_of={date}"
}

// Reads a folder two files at a time, and adds each link that it gives to `links`, with its image.
fn browse(path: Str, date: Date, edit links: Map<Text, Text>) -> Listing {
  url = "{folder_url(path, date)}&limit=2"
  var page = decoded<Page>(anonymous().get(url))
  folders = page.folders.map(folder => (folder.name, folder.total))
  var listing = Listing { total: page.total, folders, files: [] }
  loop {
    for file in page.files {
      listing.files.push((file.name, file.specimens))
      for link in [file.url, file.citation] { links[link] = file.name }
    }

    expect page.total == listing.total and page.files.size <= 2
    next = page.next else return listing
    page = decoded<Page>(anonymous().get("{url}&after={next}"))
    expect not page.files.is_empty()
  }
}

// Reads a name's matches two at a time.
fn Replay.check_name(self, name: Str, date: Date, then: Model) {
  expected = then.matches(name).map(kind => {
    Match { id: @ids[kind], path: then.path(kind), folders: then.folders_of(kind) }
  })

  url = "/names?name={name.percent_encode()}&as_of={date}&limit=2"
  var listed = List<Match>(), next: Text? = ""
  while next is some(after) {
    page = decoded<MatchPage>(anonymous().get("{url}&after={after}"))
    expect page.total == expected.size and page.matches.size == min(expected.size - listed.size, 2)
    listed.append(page.matches)
    next = page.next
  }

  expect listed == expected.sorted_by(found => found.id[..])
}

// Checks all that can be read as of a date, by the end of which there had been `count` changes.
fn Replay.check_date(self, date: Date, count: Int, edit links: Map<Text, Text>) {
  (then, query) = (@past[count - 1], "?as_of={date}")
  for path in Set.of(@past.flat_map(model => model.folders().keys())) {
    if then.folders().has(path) {
      expect browse(path, date, edit links) == then.listing(path)
      expect anonymous().get(folder_url(path, date)).json_at("see_also")
        == json.encode(then.see_also(path, @past[..count]))
      continue
    }

    reply = anonymous().get(folder_url(path, date))
    match then.heirs(path, @past[..count]) {
      [] => expect reply.status() == 404
      [heir] => expect reply.status() == 307 and reply.header("location") == folder_url(heir, date)
      heirs => expect reply.status() == 300 and reply.json_at("folders") == json.encode(heirs)
    }
  }

  for kind, id in @ids {
    reply = anonymous().get("/taxa/{id}{query}")
    expect if kind < then.kinds.size {
      reply.text_at("path") == then.path(kind)
    } else {
      reply.status() == 404
    }
  }

  for name in Set.of(@model.full_names.union(@model.epithets).map(((_, text)) => text)) {
    @check_name(name, date, then)
  }

  for number in numbers {
    reply = anonymous().get("/specimens/{number.percent_encode()}{query}")
    if then.is_known(number) {
      (status, folder) = then.whereabouts(number)
      expect whereabouts(number, query) == "{status} {folder}"
      listed = decoded<SpecimenPage>(reply).identifications
      expect listed.map(made => (made.determined_on, made.current)) == then.dates_shown(number)
    } else {
      expect reply.status() == 404
    }
  }

  for image, _ in @files {
    reply = anonymous().get("/images/{image}{query}")
    expect reply.status() == if then.images.has(image) { 200 } else { 404 }
    shown = then.images.get(image) else continue
    expect reply.int_at("specimens.size") == shown.size
    for i, number in shown {
      expect reply.text_at("specimens.{i}.folder") == then.whereabouts(number).1
      links[reply.text_at("specimens.{i}.citation")] = image
    }
  }
}

// Reads a review list one specimen at a time.
fn Replay.check_list(self, status: Str, within: Int?) {
  due = @model.due(numbers, status, within)
  url = "/review/{status}?limit=1{within.map(kind => "&taxon={@ids[kind]}") else ""}"
  var listed = List<Text>(), next: Text? = ""
  while next is some(after) {
    page = decoded<ReviewPage>(@curator.get("{url}&after={after.percent_encode()}"))
    expect page.total == due.size and page.specimens.size == min(due.size, 1)
    listed.append(page.specimens.map(specimen => specimen.number))
    next = page.next
  }

  expect listed == due
}

test "the routes agree with the model on each day, and about that day ever after" (seed: u64) {
  set_time_limit(5m)
  in_march(() => {
    var rng = random.new(seed), replay = Replay { curator: signed_in("root") }
    var days = List<(Date, Int)>(), links = Map<Text, Text>()
    for _ in 0..3 {
      today = time.date(Clock.now())
      set_back = if days.is_empty() { 0s } else { rng.below(3) * day }
      move_clock(-set_back)
      for _ in 0..20 {
        replay.perform(actions.choose(replay.model, Clock.now(), edit rng), today)
      }

      move_clock(set_back)

      days.push((today, replay.past.size))
      replay.check_date(today, replay.past.size, edit links)
      for status in ["unidentified", "undetermined", "unresolved", "placed_by_rule"] {
        replay.check_list(status, none)
        replay.check_list(status, rng.below(replay.ids.size))
      }

      wait(day)
      expect browse("", today, edit links) == replay.model.listing("")
    }

    power_loss()  // This also empties the cache of pages.
    start([])
    for (date, count) in days { replay.check_date(date, count, edit links) }
    for link, image in links { expect anonymous().get(link).bytes() == replay.files[image] }
  })
}
