// The stored data, and the rules that every change to it has to pass.
import error
import server/saved_state { Tx }
import server/store
import ./classification { Classification }
import ./history
import ./images { Images }
import ./roles
import ./specimens { Specimens }

// Why a change was made, such as the paper that a revision follows.
pub type Note = Text where it.size <= 4_000

// `by` is an account's name.
pub data Signature { by: Text, note: Note }

pub type State {
  // The moment of the last change, or the end of a day that was closed after it. All that follows
  // is dated later, so the records up to here are final.
  pub readonly latest: Moment = Moment.epoch(),
  // The latest time on the clock that has been believed, since it was last confirmed. It's apart
  // from `latest`, since believing the clock closes no day, and so a small jump leaves no mark on
  // the records by itself.
  trusted: Moment = Moment.epoch(),
  // Whether the last confirmation was of a time before `latest`, which then says nothing of the
  // clock.
  is_postdated: Bool = false,
  signatures: store.Table<Moment, Signature> = store.Table(),
  pub taxa: Classification = Classification(),
  pub specimens: Specimens = Specimens(),
  pub images: Images = Images(),
}

pub State is store.Tables

pub const database = saved_state.Database<State>.new()

pub fn State.new() -> State { State {} }

const max_unconfirmed_time = 7 * 24h

// An earlier release didn't always save `trusted`, so its data may have only `latest` to go by.
fn State.trusted_time(self) -> Moment {
  if @is_postdated { @trusted } else { max(@trusted, @latest) }
}

// Returns whether the clock is too far off to date a record or close a day. New data has nothing to
// go by, so it takes the clock's word.
pub fn State.is_on_hold(self, now: Moment) -> Bool {
  trusted = @trusted_time()
  trusted > Moment.epoch()
    and (now > trusted + max_unconfirmed_time or now < trusted - max_unconfirmed_time)
}

pub fn State.check_clock(self, now: Moment) {
  if @is_on_hold(now) {
    fail error.with_client_message(
      error.unavailable("the clock is on hold", code: "clock_unconfirmed"),
      "the clock is over seven days off: put the clock right or confirm it with POST /clock",
    )
  }
}

pub fn State.trust(edit self, now: Moment) { @trusted = max(@trusted, now) }

// Takes an admin's word for the time. That leaves `latest` alone, so records keep their order.
pub fn State.confirm(edit self, now: Moment) {
  claim @trusted_time() == now and not @is_on_hold(now)

  @trusted = now
  @is_postdated = now < @latest
}

// Begins a change, and returns the moment to record its rows under. That's `now`, unless the clock
// has stood still or gone back.
pub fn State.begin_change(edit self, now: Moment, take signature: Signature) -> Moment {
  claim result > old @latest and result >= now and @latest == result

  next = max(now, @latest + 1us)
  if next <= @latest { panic("time has reached the end of a Moment's range") }
  @latest = next
  @signatures.insert(@latest, signature)
  @latest
}

// Makes sure that no later change is dated at or before `end`.
pub fn State.close_through(edit self, end: Moment) { @latest = max(@latest, end) }

// Begins a route's change, in the name of its caller.
pub fn State.sign(edit self, tx: Tx, note: Note) -> Moment {
  @check_clock(tx.now)
  @trust(tx.now)
  member = tx.members.get(tx.user_id) else panic("an account is never removed")
  @begin_change(tx.now, Signature { by: member.name, note })
}

pub fn State.signature(self, at: Moment) -> Signature {
  @signatures.get(at) else panic("every change is signed")
}

// Whether this has all of `before`'s images, and exactly its records up to its latest moment.
pub spec fn State.continues(self, before: State) -> Bool {
  before.latest <= @latest
    and @taxa.keeps(before.taxa, before.latest)
    and @specimens.keeps(before.specimens, before.latest)
    and @images.keeps(before.images, before.latest)
}

// Whether every record is dated after 1970 began, and no later than `latest`.
pub spec fn State.is_dated(self) -> Bool {
  span = history.Span { after: Moment.epoch(), through: @latest }
  @latest >= Moment.epoch()
    and @taxa.is_within(span)
    and @specimens.is_within(span)
    and @images.is_within(span)
}

pub proof fn new_state_is_dated() { claim State {}.is_dated() }

pub State is saved_state.Stored {
  keeps_members = true
  keeps_files = true

  fn rules(before: State, after: State, edit tx: Tx) {
    // A new table won't compile until it's listed here.
    State { latest, trusted, is_postdated, signatures, taxa, specimens: records, images: photos } =
      after

    span = history.Span { after: before.latest, through: latest }
    past_is_kept = before.latest <= latest
      and signatures.all_changes(before.signatures, (at, was, _) => was is none and span.has(at))
      and taxa.only_grew(before.taxa, span)
      and records.only_grew(before.specimens, span)
      and photos.only_grew(before.images, span)
    kept_past = tx.keeps_rule("the past is never rewritten", past_is_kept)
    proved require kept_past

    // past.stet proves what follows from these.
    proved require after.continues(before)
    proved require if before.is_dated() { after.is_dated() }

    // lemmas/identifications.stet proves what follows from this.
    proved require if before.is_dated() and before.specimens.identifications.is_ranked() {
      records.identifications.is_ranked()
    }

    // Nothing can undo a step of `latest`, and any reader can cause one by closing a day.
    is_timely =
      tx.keeps_rule("no change runs ahead of the clock", latest <= max(tx.now, before.latest + 1us))
    proved require is_timely

    // A record is dated by a step of `latest`, just as a day is closed. This doesn't ask
    // `is_on_hold`, so that it can't share a slip with it.
    believed = before.trusted_time()
    is_held = believed > Moment.epoch() and not (-168h <= tx.now - believed <= 168h)
    kept_hold = tx.keeps_rule(
      "a clock that's over seven days off dates nothing",
      not is_held or latest == before.latest,
    )
    proved require kept_hold

    trusts_only_clock = tx.keeps_rule(
      "only the clock's time is trusted",
      trusted == before.trusted or trusted == tx.now,
    )
    proved require trusts_only_clock

    confirms_nothing = is_postdated == before.is_postdated
      and if is_held { trusted == before.trusted } else { trusted >= before.trusted }
    tx.guard_rule("only an admin confirms the clock", tx.role >= roles.admin or confirms_nothing)

    classifies_nothing = taxa.only_grew(before.taxa, history.no_time)
      and records.only_grew(before.specimens, history.no_time)
    tx.guard_rule("only curators classify", tx.role >= roles.curator or classifies_nothing)

    adds_no_image = photos.only_grew(before.images, history.no_time)
    tx.guard_rule("only staff add images", tx.role >= roles.photographer or adds_no_image)
  }
}
