import random
import tasks
import ./dates
import ./moments { second }

test "replacing or removing an image's file isn't growth" {
  var before = Images()
  name =
    before.add("1", Image { file: attachments.fake_file("a"), format: :png }, [], Moment.epoch())
  var replaced = copy before, removed = copy before
  replaced.files.put(name, Image { file: attachments.fake_file("b"), format: :png })
  removed.files.remove(name)
  all_time = history.Span { after: Moment.epoch(), through: dates.present }
  expect not replaced.only_grew(before, all_time)
  expect not removed.only_grew(before, all_time)
}

fn add_drawer(edit photos: Images, id: Str, numbers: Numbers, at: Moment) -> ImageName {
  photos.add(id, Image { file: attachments.fake_file(id), format: :png }, numbers, at)
}

test "corrections take memory for what they change, however long the list is" (seed: u64) {
  set_time_limit(2m)
  var rng = random.new(seed)
  (size, corrections, most_changes) = (500 + rng.below(500), 200, rng.below(4))

  // This has room to work on one list. Storing it each time would take several times as much.
  limits = tasks.Limits { memory: 1_000 * (size + corrections * most_changes) }
  tasks.isolated(limits: limits, () => {
    var photos = Images(), own_rng = random.new(seed)
    var serials = List.filled_by(size, i => i)
    name = add_drawer(edit photos, "1", serials.map(i => Number("NHMUK{i}")), second(0))
    for step in 1..=corrections {
      for _ in 0..own_rng.below(most_changes + 1) {
        if own_rng.below(2) == 0 {
          serials.push(own_rng.below(2 * size))
        } else {
          _ = serials.swap_remove(own_rng.below(serials.size))
        }
      }

      own_rng.shuffle(edit serials)
      photos.set_specimens(name, serials.map(i => Number("NHMUK{i}")), second(step))
    }
  })
}

test "each image shows the last list that it was sent, however that was stored" (seed: u64) {
  var rng = random.new(seed), photos = Images(), sent = Map<ImageName, List<Text>>()
  var past = List<Map<ImageName, List<Text>>>()
  (pool, upgrade) = (List.filled_by(12, i => "S{i}"), rng.below(100))
  for step in 0..120 {
    // There are 40 images, and three of them get all the corrections.
    (id, is_upload) = if step % 3 == 0 {
      (step / 3 * 7 % 40, true)
    } else {
      (rng.below(min(step / 3 + 1, 3)) * 7, false)
    }

    (name, odds) = ("{id}.png", if is_upload { 2 } else { 2 + rng.below(20) })
    had = sent.get(name) else []
    sent[name] = pool.filter(number => had.has(number) != (rng.below(odds) == 0)).sorted()
    numbers = sent[name].map(number => Number(number))
    if is_upload {
      _ = add_drawer(edit photos, "{id}", numbers, second(step))
    } else if step < upgrade {
      photos.shown.insert((name, second(step)), numbers)
    } else {
      photos.set_specimens(name, numbers.reversed(), second(step))
    }

    past.push(sent)
  }

  for step, lists in past {
    read_lists = photos.all_lists(second(step)).list()
    expect read_lists.map(((name, _)) => name) == sent.keys().sorted().reversed()
    for (name, numbers) in read_lists {
      expect numbers.sorted() == (lists.get(name) else [])
      expect photos.list_at(name, second(step)) == lists.get(name)
    }

    for number in pool {
      expect photos.showing(number, second(step))
        == lists.keys().filter(name => lists[name].has(number)).sorted()
    }
  }
}
