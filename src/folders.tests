// Takes the real records and the model through the same random history, and then compares all that
// can be asked about each moment of it.
import random
import server/attachments
import ./citations
import ./classification { Name, Part, Taxon }
import ./images { Image }
import ./model { Kind, Model, range_of }
import ./review { Reason }
import ./specimens { Locality, Number, Rule }
import ./state { Signature }

// There are few of each, so that names are reused and rules overlap.
const numbers: List<Number> = ["S1", "S2", "S3", "S4"]
const names: List<Name> = ["a", "b", "c", "d"]
const areas: List<Locality> = [["K"], ["K", "C"], ["K", "C", "M"], ["KC"], ["T", "C"]]

type Step = add | rename | move | merge | split | identify | locate | rule | upload | relabel

fn pick<T: Copy + Owned>(edit rng: random.Rng, choices: [T]) -> T {
  choices[rng.below(choices.size)]
}

fn written(area: Locality) -> Text { area.map(place => "{place}/").join("") }

// Returns false if the step doesn't apply. A failure leaves both half changed.
fn take_step(edit state: State, edit model: Model, edit rng: random.Rng, at: Moment) -> Bool {
  living = range_of(model.kinds.size).filter(kind => not model.kinds[kind].has_ended)
  species = living.filter(kind => model.kinds[kind].genus is not none)
  (one, other) = (pick(edit rng, species), pick(edit rng, species))
  (number, name, area) = (pick(edit rng, numbers), pick(edit rng, names), pick(edit rng, areas))
  (genus, fresh, is_rare) = (rng.below(2), model.kinds.size, rng.below(6) == 0)
  shown = numbers.filter(each_number => each_number == number or rng.below(3) == 0)
  match pick(edit rng, Step.all[..] + [Step.identify, :locate, :rule, :rule]) {
    :add => add_taxon(edit state, edit model, name, genus, at)
    :rename => {
      kind = pick(edit rng, living)
      model.kinds[kind].name = name
      state.taxa.revise("{kind}", name, none, at)
    }
    :move => {
      model.kinds[one].genus = genus
      state.taxa.revise("{one}", none, some(some("{genus}")), at)
    }
    :merge => {
      if one == other { return false }
      model.kinds[one].has_ended = true
      model.events.push(:merged(one, other))
      state.taxa.merge("{one}", "{other}", at)
    }
    :split => {
      if one == other { return false }
      parts = [Part { id: "{fresh}", new_name: name }, Part { id: "{other}" }]
      model.kinds.push(Kind { name, genus: model.kinds[one].genus })
      model.kinds[one] = Kind {
        ..model.kinds[one],
        has_ended: true,
        was_split: true,
        parts: [fresh, other],
      }

      model.events.push(:split(one))
      state.taxa.split("{one}", parts, at)
    }
    :identify => {
      kind: Int? = if is_rare { none } else { one }
      model.events.push(:identified(number, kind))
      state.specimens.identify(state.taxa, number, kind.map(index => "{index}"), at)
    }
    :locate => {
      model.localities[number] = written(area)
      state.specimens.set_locality(number, area, at)
    }
    :rule => {
      splits = range_of(fresh).filter(kind => model.kinds[kind].was_split)
      split = rng.choice(splits) else return false
      part: Int? = if is_rare { none } else { pick(edit rng, model.kinds[split].parts) }
      key = (split, written(area))
      if part is some(kind) { model.rules[key] = kind } else { _ = model.rules.swap_remove(key) }
      rule = Rule { locality: area, species: part.map(index => "{index}") }
      state.specimens.set_rule(state.taxa, "{split}", rule, at)
    }
    :upload => {
      id = "{model.images.size}"
      model.images["{id}.png"] = shown.map(text => "{text}")
      _ = state.images.add(
        id,
        Image { file: attachments.fake_file("{id}.png"), format: :png },
        shown,
        at,
      )
    }
    :relabel => {
      image = copy rng.choice(model.images.keys()) else return false
      kept = if is_rare { [] } else { shown }
      model.images[image] = kept.map(text => "{text}")
      state.images.set_specimens(image, kept, at)
    }
  }

  true
}

fn add_taxon(edit state: State, edit model: Model, name: Name, genus: Int?, at: Moment) {
  id = "{model.kinds.size}"
  model.kinds.push(Kind { name, genus })
  rank: Rank = if genus is none { :genus } else { :species }
  state.taxa.add(id, Taxon { rank, name, parent: genus.map(index => "{index}") }, at)
}

// Returns the records at the end, and what the model was after each change.
fn random_history(seed: u64, steps: Size) -> (State, List<(Moment, Model)>) {
  var rng = random.new(seed), state = State(), model = Model {}, past = List<(Moment, Model)>()
  signature = Signature { by: "cat", note: "" }
  var now = Moment.from_seconds(1_800_000_000)
  start = state.begin_change(now, signature)
  for name in names.first_items(2) { add_taxon(edit state, edit model, name, none, start) }
  for name in names.first_items(3) { add_taxon(edit state, edit model, name, 0, start) }
  past.push((start, model))
  for _ in 0..steps {
    now += pick(edit rng, [0s, 1s, 20h, -5h])
    var next_state = copy state, next_model = copy model
    at = next_state.begin_change(now, signature)
    applies = take_step(edit next_state, edit next_model, edit rng, at) catch e {
      expect e.client_code() == "name_taken" and next_model.has_namesakes()
      continue
    }

    if not applies { continue }
    expect not next_model.has_namesakes()
    (state, model) = (next_state, next_model)
    past.push((at, model))
  }

  (state, past)
}

fn images_below(files: Set<Text>, folder: Str) -> List<Text> {
  below = files.keys().filter(path => folder == "" or path.starts_with("{folder}/"))
  Set.of(below.map(path => "{path.cut_last('/').1 else ""}")).keys().sorted()
}

fn all_folders(past: [(Moment, Model)]) -> Set<Text> {
  Set.of(past.flat_map(((_, model)) => model.folders().keys()))
}

test "every folder at every past moment agrees with the model" (seed: u64) {
  (state, past) = random_history(seed, 50)
  paths = all_folders(past)
  var earlier_paths = Set<Text>()
  for (at, model) in past {
    (existing, files) = (model.folders(), model.files())
    earlier_paths.add_all(existing)
    for path in paths {
      expect (find(state, path, at) is not none) == existing.has(path)
      folder = find(state, path, at) else {
        expect heirs(state, path, at).is_empty() == not earlier_paths.has(path)
        expect heirs(state, path, at).all(heir => existing.has(heir))
        continue
      }

      found = contents(state, folder, at)
      expect found.total == images_below(files, path).size
      var listed = Set.of(found.files.map(file => file.image))
      for subfolder in found.subfolders {
        below = images_below(files, "{path}/{subfolder.name}".trim_prefix("/"))
        expect subfolder.total == below.size
        listed.extend(below)
      }

      expect listed.keys().sorted() == images_below(files, path)
      expect found.files.size == found.total or found.files.is_empty()
    }
  }
}

test "every specimen and review list at every past moment agrees with the model" (seed: u64) {
  (state, past) = random_history(seed, 80)
  for (at, model) in past {
    for number in numbers {
      placed = placement.place(state, number, at)
      expect ("{placed.status.name}", placed.path(state, at)) == model.whereabouts(number)
    }

    for reason in Reason.all {
      due = numbers.filter(
        number => model.is_known(number) and model.whereabouts(number).0 == reason.name
      )
      expect review.list(state, reason, none, at).join(" ") == due.join(" ")
    }
  }
}

test "a path gives its own file from the moment that it first exists, and never before" (
  seed: u64,
) {
  (state, past) = random_history(seed, 50)
  (folders, names_of_images) = (all_folders(past), past[past.size - 1].1.images.keys())
  var ever = Set<Text>()
  for index, (at, model) in past {
    ever.add_all(model.files())
    upcoming = past.get(index + 1).map(((_, next)) => next.files())
    for image in names_of_images {
      for folder in folders {
        path = "{folder}/{image}"

        // Most paths don't exist, so each is tried just before it does, or else at the end.
        if upcoming is some(next) and not next.has(path) and not ever.has(path) { continue }
        expected = if ever.has(path) { some(attachments.fake_file(image).sha256) } else { none }
        expect citations.resolve(state, path, at).map(found => found.file.sha256) == expected
      }
    }
  }
}
