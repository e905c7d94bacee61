// These tests break each rule in `State.rules` on purpose, since the routes never do.
import error
import time
import server/attachments
import ./classification { Taxon }
import ./dates

const noon = Moment.from_seconds(1_800_000_000)
const unsigned = Signature { by: "cat", note: "" }

fn add_genus(edit state: State, name: classification.Name, at: Moment) {
  state.taxa.add(name, Taxon { rank: :genus, name, parent: none }, at)
}

fn withdraw(edit state: State, at: Moment) { state.specimens.identify(state.taxa, "S1", none, at) }

// Returns whether the rules let someone in this role make an edit, in a change that has begun.
fn is_allowed(role: Int, make_edit: fn(edit State, Moment) fails error.Error) -> Bool {
  var before = State {}
  add_genus(edit before, "Aus", before.begin_change(noon, unsigned))
  var after = copy before, tx = saved_state.fake_tx("cat", noon + 1h, role)
  at = after.begin_change(noon + 1h, unsigned)
  make_edit(edit after, at)
  saved_state.run_rules(before, after, edit tx)
  tx.broken_rule is none
}

test "nothing can be backdated or postdated" {
  expect is_allowed(roles.curator, (state, at) => add_genus(edit state, "Bus", at))
  expect not is_allowed(roles.admin, (state, _) => add_genus(edit state, "Bus", noon))
  expect not is_allowed(roles.admin, (state, at) => add_genus(edit state, "Bus", at + 1us))
  expect not is_allowed(roles.admin, (state, _) => state.signatures.remove(noon))
  expect not is_allowed(roles.admin, (state, _) => withdraw(edit state, noon))
}

test "anyone can close the past, but nobody the future" {
  expect is_allowed(0, (state, at) => state.close_through(at))
  expect not is_allowed(roles.admin, (state, at) => state.close_through(at + 1us))
}

test "only curators classify" {
  expect not is_allowed(roles.photographer, (state, at) => add_genus(edit state, "Bus", at))
  expect not is_allowed(roles.photographer, (state, at) => withdraw(edit state, at))
  expect is_allowed(roles.curator, (state, at) => withdraw(edit state, at))
}

test "a label that doesn't count is under the same rules as one that does" {
  var before = State {}
  first = before.begin_change(noon, unsigned)
  add_genus(edit before, "Aus", first)
  before.specimens.identify(before.taxa, "S1", "Aus", first)
  before.close_through(noon + 1s)

  (role, at) = (each(roles.photographer, roles.curator), each(noon + 1s, noon + 1h))
  var after = copy before, tx = saved_state.fake_tx("cat", noon + 1h, role)
  _ = after.begin_change(noon + 1h, unsigned)
  date = dates.read_label_date("1957", time.date(noon))
  after.specimens.identify(after.taxa, "S1", "Aus", at, date)
  saved_state.run_rules(before, after, edit tx)
  expect (tx.broken_rule is none) == (role == roles.curator and at == noon + 1h)
}

test "changes keep their order when the clock stands still or goes back" {
  var state = State {}
  expect state.begin_change(noon, unsigned) == noon
  expect state.begin_change(noon, unsigned) == noon + 1us
  expect state.begin_change(noon - 48h, unsigned) == noon + 2us
  expect state.begin_change(noon + 1s, unsigned) == noon + 1s
}

fn add_image(edit state: State, at: Moment) {
  _ = state.images.add(
    "1",
    images.Image { file: attachments.fake_file(), format: :png },
    ["S1"],
    at,
  )
}

test "only staff add images, and never in the past" {
  expect is_allowed(roles.photographer, (state, at) => add_image(edit state, at))
  expect not is_allowed(0, (state, at) => add_image(edit state, at))
  expect not is_allowed(roles.admin, (state, _) => add_image(edit state, noon))
}

// Returns whether the rules let someone in this role make an edit, this long after the last change.
fn is_allowed_after(gap: Duration, role: Int, make_edit: fn(edit State, Moment)) -> Bool {
  var before = State {}
  _ = before.begin_change(noon, unsigned)
  var after = copy before, tx = saved_state.fake_tx("cat", noon + gap, role)
  make_edit(edit after, noon + gap)
  saved_state.run_rules(before, after, edit tx)
  tx.broken_rule is none
}

test "past seven days, nothing is dated or closed, and only an admin can trust the clock" {
  (gap, is_off_hold) = each((168h, true), (168h + 1us, false))
  expect is_allowed_after(gap, roles.owner, (state, now) => {
    _ = state.begin_change(now, unsigned)
  }) == is_off_hold

  expect is_allowed_after(gap, roles.owner, (state, _) => state.close_through(noon + 1h))
    == is_off_hold
  expect is_allowed_after(gap, roles.curator, (state, now) => state.trust(now)) == is_off_hold
  expect is_allowed_after(gap, roles.admin, (state, now) => state.trust(now))
  expect not is_allowed_after(gap, roles.admin, (state, now) => state.trust(now + 1us))
}

test "over seven days behind, nothing is dated" {
  (gap, is_off_hold) = each((-168h, true), (-168h - 1us, false))
  expect is_allowed_after(gap, roles.owner, (state, now) => {
    _ = state.begin_change(now, unsigned)
  }) == is_off_hold
}

test "only an admin can confirm an earlier time" {
  (gap, role) = (each(-1us, -169h), each(roles.curator, roles.admin))
  expect is_allowed_after(gap, role, (state, now) => state.confirm(now)) == (role == roles.admin)
}
