// Chooses what happens next in a random history.
import random
import time
import ./model { Action, Kind, Model, range_of, species_rank }

// There are few of each, so that names are reused and rules overlap. Some differ only in case, and
// some begin or end with another.
pub const numbers: List<Text> = ["S 1/2", "S1", "S10", "s1"]
pub const names: List<Text> = ["a", "A", "b", "a b", "ab", "é", "É", "sp. 1?"]

const areas: List<List<Text>> = [
  ["K"],
  ["K", "C"],
  ["k", "c"],
  ["K", "C", "M"],
  ["KC"],
  ["T", "C"],
  ["K", "ı"],
  ["k", "İ"],
]

const old_dates: List<Text> = ["1957", "1957-01-01", "1957-01-31", "1957-02", "1998"]

type Step =
  | add
  | rename
  | move
  | merge
  | split
  | identify
  | identify_by_name
  | locate
  | rule
  | upload
  | correct

pub fn pick<T: Copy + Owned>(edit rng: random.Rng, choices: [T]) -> T {
  choices[rng.below(choices.size)]
}

// Half of the labels have no date. The others tie with each other, or with one that was recorded
// without a date, or just miss it.
fn label_date(edit rng: random.Rng, now: Moment) -> Text? {
  if rng.below(2) == 0 { return none }
  day = "{time.date(now - rng.below(3) * 24h)}"
  if rng.below(2) == 0 { return day.first_bytes(pick(edit rng, [4, 7, 10, 10, 10])) }
  copy pick(edit rng, old_dates)
}

// Returns an action that's valid, unless it has a name that's taken, unknown or ambiguous, or a
// parent of the wrong rank.
pub fn choose(model: Model, now: Moment, edit rng: random.Rng) -> Action {
  // A history begins with three higher taxa, each inside the last, and three species.
  count = model.kinds.size
  if count < 6 {
    rank = if count < 3 { 2 * count + rng.below(2) } else { species_rank }
    parent: Int? = if count == 0 { none } else { min(count - 1, 2) }
    return :add(Kind { rank, name: pick(edit rng, names), parent })
  }

  loop {
    step = pick(edit rng, Step.all[..] + [Step.identify, :identify, :locate, :rule, :rule])
    if fill_in(model, step, now, edit rng) is some(action) { return action }
  }
}

// Returns none if the step doesn't apply.
fn fill_in(model: Model, step: Step, now: Moment, edit rng: random.Rng) -> Action? {
  kinds = range_of(model.kinds.size)
  living = kinds.filter(kind => not model.kinds[kind].has_ended)
  species = living.filter(kind => model.kinds[kind].rank == species_rank)
  groups = living.filter(kind => not species.has(kind))
  (one, other, taxon) = (pick(edit rng, species), pick(edit rng, species), pick(edit rng, living))
  (number, name, area) = (pick(edit rng, numbers), pick(edit rng, names), pick(edit rng, areas))
  is_rare = rng.below(6) == 0
  parent: Int? = if is_rare { none } else { pick(edit rng, groups) }
  shown = numbers.filter(each_number => each_number == number or rng.below(3) == 0)
  if one == other and step is :merge | :split { return none }
  match step {
    :add => Action.add(Kind { rank: min(rng.below(18), species_rank), name, parent })
    :rename => :rename(taxon, name)
    :move => :move(taxon, parent)
    :merge => :merge(one, other)
    :split => :split(one, name, other)
    :identify => {
      ever_species = kinds.filter(kind => model.kinds[kind].rank == species_rank)
      choices = if rng.below(4) == 0 { groups } else { ever_species }
      if is_rare { return :identify(number, none, none) }
      :identify(number, pick(edit rng, choices), label_date(edit rng, now))
    }
    :identify_by_name => {
      written = if is_rare { name } else { pick(edit rng, model.full_names.keys()).1 }
      :identify_by_name(number, written, label_date(edit rng, now))
    }
    :locate => :locate(number, if is_rare { [] } else { area })
    :rule => {
      split = try rng.choice(kinds.filter(kind => model.kinds[kind].was_split))
      :rule(split, area, if is_rare { none } else { pick(edit rng, model.kinds[split].successors) })
    }
    :upload => :upload(shown)
    :correct => :correct(try rng.choice(model.images.keys()), if is_rare { [] } else { shown })
  }
}
