import random
import tasks
import ./dates

test "replacing or removing an image's file isn't growth" {
  var before = Images()
  name =
    before.add("1", Image { file: attachments.fake_file("a"), format: :png }, [], Moment.epoch())
  var replaced = copy before, removed = copy before
  replaced.files.put(name, Image { file: attachments.fake_file("b"), format: :png })
  removed.files.remove(name)
  all_time = history.Span { after: Moment.epoch(), through: dates.present }
  expect not replaced.only_grew(before, all_time)
  expect not removed.only_grew(before, all_time)
}

fn second(count: Int) -> Moment { Moment.from_seconds(1_800_000_000 + count) }

fn add_drawer(edit photos: Images, id: Str, numbers: Numbers, at: Moment) -> ImageName {
  photos.add(id, Image { file: attachments.fake_file(id), format: :png }, numbers, at)
}

test "corrections take memory for what they change, however long the list is" (seed: u64) {
  set_time_limit(2m)
  var rng = random.new(seed)
  (size, corrections, most_changes) = (500 + rng.below(500), 200, rng.below(4))

  // This has room to work on one list. Storing it each time would take several times as much.
  limits = tasks.Limits { memory: 1_000 * (size + corrections * most_changes) }
  tasks.isolated(limits: limits, () => {
    var photos = Images(), own_rng = random.new(seed)
    var serials = List.filled_by(size, i => i)
    name = add_drawer(edit photos, "1", serials.map(i => Number("NHMUK{i}")), second(0))
    for step in 1..=corrections {
      for _ in 0..own_rng.below(most_changes + 1) {
        if own_rng.below(2) == 0 {
          serials.push(own_rng.below(2 * size))
        } else {
          _ = serials.swap_remove(own_rng.below(serials.size))
        }
      }

      own_rng.shuffle(edit serials)
      photos.set_specimens(name, serials.map(i => Number("NHMUK{i}")), second(step))
    }
  })
}
