// The stored data, and the rules that every change to it has to pass.
import server/saved_state { Tx }
import server/store
import ./classification { Classification }
import ./history
import ./roles

pub type State {
  // The moment of the last change. Each change has a later one than all those before it.
  pub readonly latest: Moment = Moment.epoch(),
  pub taxa: Classification = Classification(),
}

pub State is store.Tables

pub const database = saved_state.Database<State>.new()

// Begins a change, and returns the moment to record its rows under. That's `now`, unless the clock
// has stood still or gone back.
pub fn State.begin_change(edit self, now: Moment) -> Moment {
  @latest = max(now, @latest + 1us)
  @latest
}

pub State is saved_state.Stored {
  keeps_members = true

  fn rules(before: State, after: State, edit tx: Tx) {
    // A new table won't compile until it's listed here.
    State { latest, taxa } = after

    span = history.Span { after: before.latest, through: latest }
    past_is_kept = before.latest <= latest and taxa.only_grew(before.taxa, span)
    tx.guard_rule("the past is never rewritten", past_is_kept)

    only_curators = tx.role >= roles.curator or taxa.only_grew(before.taxa, history.no_time)
    tx.guard_rule("only curators classify", only_curators)
  }
}
