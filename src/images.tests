import ./dates

test "replacing or removing an image's file isn't growth" {
  var before = Images()
  name =
    before.add("1", Image { file: attachments.fake_file("a"), format: :png }, [], Moment.epoch())
  var replaced = copy before, removed = copy before
  replaced.files.put(name, Image { file: attachments.fake_file("b"), format: :png })
  removed.files.remove(name)
  all_time = history.Span { after: Moment.epoch(), through: dates.present }
  expect not replaced.only_grew(before, all_time)
  expect not removed.only_grew(before, all_time)
}
