// These tests break each rule in `State.rules` on purpose, since the routes never do.
import error
import time
import server/attachments
import ./classification { Taxon }
import ./dates
import ./moments { some_time }

const unsigned = Signature { by: "cat", note: "" }

fn add_genus(edit state: State, name: classification.Name, at: Moment) {
  state.taxa.add(name, Taxon { rank: :genus, name, parent: none }, at)
}

fn withdraw(edit state: State, at: Moment) {
  state.specimens.record(state.taxa, :identification("S1", none, none), at)
}

// Returns whether the rules let someone in this role edit `before`, while the clock says `now`.
fn passes_rules(
  before: State,
  role: Int,
  now: Moment,
  make_edit: fn(edit State) fails error.Error,
) -> Bool {
  var after = copy before, tx = saved_state.fake_tx("cat", now, role)
  make_edit(edit after)
  saved_state.run_rules(before, after, edit tx)
  tx.broken_rule is none
}

// Returns a state whose only change added the genus Aus, at `some_time`.
fn one_genus() -> State {
  var state = State {}
  add_genus(edit state, "Aus", state.begin_change(some_time, unsigned))
  state
}

// Tries an edit in a change that has begun, an hour after the last.
fn is_allowed(role: Int, make_edit: fn(edit State, Moment) fails error.Error) -> Bool {
  now = some_time + 1h
  passes_rules(one_genus(), role, now, state => {
    at = state.begin_change(now, unsigned)
    make_edit(edit state, at)
  })
}

test "nothing can be backdated or postdated" {
  expect is_allowed(roles.curator, (state, at) => add_genus(edit state, "Bus", at))
  expect not is_allowed(roles.admin, (state, _) => add_genus(edit state, "Bus", some_time))
  expect not is_allowed(roles.admin, (state, at) => add_genus(edit state, "Bus", at + 1us))
  expect not is_allowed(roles.admin, (state, _) => state.signatures.remove(some_time))
  expect not is_allowed(roles.admin, (state, _) => withdraw(edit state, some_time))
}

test "anyone can close the past, but nobody the future" {
  expect is_allowed(0, (state, at) => state.close_through(at))
  expect not is_allowed(roles.admin, (state, at) => state.close_through(at + 1us))
}

test "only curators classify" {
  expect not is_allowed(roles.photographer, (state, at) => add_genus(edit state, "Bus", at))
  expect not is_allowed(roles.photographer, (state, at) => withdraw(edit state, at))
  expect is_allowed(roles.curator, (state, at) => withdraw(edit state, at))
}

test "a label that doesn't count is under the same rules as one that does" {
  var before = one_genus()
  before.specimens.record(before.taxa, :identification("S1", "Aus", none), some_time)
  before.close_through(some_time + 1s)

  now = some_time + 1h
  (role, at) = (each(roles.photographer, roles.curator), each(some_time + 1s, now))
  date = dates.read_label_date("1957", time.date(some_time))
  passes = passes_rules(before, role, now, state => {
    _ = state.begin_change(now, unsigned)
    state.specimens.record(state.taxa, :identification("S1", "Aus", date), at)
  })

  expect passes == (role == roles.curator and at == now)
}

test "changes keep their order when the clock stands still or goes back" {
  var state = State {}
  expect state.begin_change(some_time, unsigned) == some_time
  expect state.begin_change(some_time, unsigned) == some_time + 1us
  expect state.begin_change(some_time - 48h, unsigned) == some_time + 2us
  expect state.begin_change(some_time + 1s, unsigned) == some_time + 1s
}

fn add_image(edit state: State, at: Moment) {
  _ = state.images.add(
    "1",
    images.Image { file: attachments.fake_file(), format: :png },
    ["S1"],
    at,
  )
}

test "only staff add images, and never in the past" {
  expect is_allowed(roles.photographer, (state, at) => add_image(edit state, at))
  expect not is_allowed(0, (state, at) => add_image(edit state, at))
  expect not is_allowed(roles.admin, (state, _) => add_image(edit state, some_time))
}

// Tries an edit this long after the last change, without beginning a new one.
fn is_allowed_after(gap: Duration, role: Int, make_edit: fn(edit State, Moment)) -> Bool {
  now = some_time + gap
  passes_rules(one_genus(), role, now, state => make_edit(edit state, now))
}

test "past seven days, nothing is dated or closed, and only an admin can trust the clock" {
  (gap, is_off_hold) = each((168h, true), (168h + 1us, false))
  expect is_allowed_after(gap, roles.owner, (state, now) => {
    _ = state.begin_change(now, unsigned)
  }) == is_off_hold

  expect is_allowed_after(gap, roles.owner, (state, _) => state.close_through(some_time + 1h))
    == is_off_hold
  expect is_allowed_after(gap, roles.curator, (state, now) => state.trust(now)) == is_off_hold
  expect is_allowed_after(gap, roles.admin, (state, now) => state.trust(now))
  expect not is_allowed_after(gap, roles.admin, (state, now) => state.trust(now + 1us))
}

test "over seven days behind, nothing is dated" {
  (gap, is_off_hold) = each((-168h, true), (-168h - 1us, false))
  expect is_allowed_after(gap, roles.owner, (state, now) => {
    _ = state.begin_change(now, unsigned)
  }) == is_off_hold
}

test "only an admin can confirm an earlier time" {
  (gap, role) = (each(-1us, -169h), each(roles.curator, roles.admin))
  expect is_allowed_after(gap, role, (state, now) => state.confirm(now)) == (role == roles.admin)
}
