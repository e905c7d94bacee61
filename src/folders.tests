// Takes the real records and the model through the same random history, and then compares all that
// can be asked about each moment of it.
import random
import time
import server/attachments
import ./citations
import ./actions { numbers, pick }
import ./classification { Name, Part, Taxon }
import ./dates { LabelDate }
import ./images { Image }
import ./locality_rules { Rule }
import ./model { Action, Listing, Model }
import ./moments { some_time }
import ./names
import ./places { PlaceName }
import ./review { Reason }
import ./specimens { Number }
import ./state { Signature }

fn id_of(kind: Int?) -> TaxonId? { kind.map(index => "{index}") }

fn read_date(date: Text?, at: Moment) -> LabelDate? {
  dates.read_label_date(try date, time.date(at))
}

// A new taxon gets the id `fresh`, and a new image `image_id`.
fn perform(edit state: State, action: Action, fresh: TaxonId, image_id: Str, at: Moment) {
  match action {
    :add(kind) => {
      taxon = Taxon { rank: Rank.all[kind.rank], name: Name(kind.name), parent: id_of(kind.parent) }
      state.taxa.add(fresh, taxon, at)
    }
    :rename(kind, name) => state.taxa.revise("{kind}", Name(name), none, at)
    :move(kind, parent) => state.taxa.revise("{kind}", none, some(id_of(parent)), at)
    :merge(kind, into) => state.taxa.merge("{kind}", "{into}", at)
    :split(kind, name, other) => {
      parts = [Part { id: fresh, new_name: Name(name) }, Part { id: "{other}" }]
      state.taxa.split("{kind}", parts, at)
    }
    :identify(number, kind, date) => state.specimens.record(
      state.taxa,
      :identification(Number(number), id_of(kind), read_date(date, at)),
      at,
    )
    :identify_by_name(number, name, date) => state.specimens.record(
      state.taxa,
      :identification_by_name(Number(number), name, read_date(date, at)),
      at,
    )
    :locate(number, area) => {
      state.specimens.record(
        state.taxa,
        :locality(Number(number), area.map(place => PlaceName(place))),
        at,
      )
    }
    :rule(split, area, part) => {
      rule = Rule { locality: area.map(place => PlaceName(place)), species: id_of(part) }
      state.specimens.record(state.taxa, :rule("{split}", rule), at)
    }
    :upload(shown) => {
      image = Image { file: attachments.fake_file("{image_id}.png"), format: :png }
      _ = state.images.add(image_id, image, shown.map(number => Number(number)), at)
    }
    :correct(image, shown) =>
      state.images.set_specimens(image, shown.map(number => Number(number)), at)
  }
}

// Returns the records at the end, and what the model was after each change.
fn random_history(seed: u64, steps: Size) -> (State, List<(Moment, Model)>) {
  var rng = random.new(seed), state = State(), model = Model {}, past = List<(Moment, Model)>()
  var now = some_time
  for step in 0..steps {
    now += pick(edit rng, [0s, 1s, 20h, -5h])
    (action, image_id) = (actions.choose(model, now, edit rng), step.zero_pad(3))
    var next_state = copy state
    at = next_state.begin_change(now, Signature { by: "cat", note: "" })
    next_model = model.after(action, "{image_id}.png", "{time.date(at)}")
    perform(edit next_state, action, "{model.kinds.size}", image_id, at) catch e {
      expect model.refusal(action) == "{e.client_code()}"
      continue
    }

    expect model.refusal(action) is none
    (state, model) = (next_state, next_model)
    past.push((at, model))
  }

  (state, past)
}

fn listing(found: Contents) -> Listing {
  Listing {
    total: found.total,
    folders: found.subfolders.map(subfolder => (subfolder.name, Int(subfolder.total))),
    files: found.files.map(file => (file.image, file.specimens)),
  }
}

fn all_folders(past: [(Moment, Model)]) -> Set<Text> {
  Set.of(past.flat_map(((_, model)) => model.folders().keys()))
}

test "every folder at every past moment agrees with the model" (seed: u64) {
  (state, past) = random_history(seed, 60)
  paths = all_folders(past)
  models = past.map(((_, model)) => model)
  for index, (at, model) in past {
    existing = model.folders()
    for path in paths {
      expect (find(state, path, at) is not none) == existing.has(path)
      if find(state, path, at) is some(folder) {
        expect listing(contents(state, folder, at)) == model.listing(path)
        expect see_also(state, path, at) == model.see_also(path, models[..=index])
      } else {
        expect heirs(state, path, at) == model.heirs(path, models[..index])
      }
    }
  }
}

fn review_list(state: State, reason: Reason, within: TaxonId?, at: Moment) -> List<Text> {
  page = review.page(state, reason, within, "", numbers.size, at)
  expect page.total == page.numbers.size and page.next is none
  page.numbers
}

test "every specimen and review list at every past moment agrees with the model" (seed: u64) {
  (state, past) = random_history(seed, 90)
  for (at, model) in past {
    for number in numbers {
      placed = placement.place(state, number, at)
      expect ("{placed.status.name}", placed.path(state, at)) == model.whereabouts(number)
    }

    for reason in Reason.all {
      expect review_list(state, reason, none, at) == model.due(numbers, reason.name, none)
      for kind in 0..model.kinds.size {
        expect review_list(state, reason, "{kind}", at) == model.due(numbers, reason.name, kind)
      }
    }
  }
}

test "every name at every past moment finds what it does in the model" (seed: u64) {
  (state, past) = random_history(seed, 60)
  asked = actions.names + actions.names.flat_map(one => actions.names.map(two => "{one} {two}"))
  for (at, model) in past {
    for name in asked {
      expect names.find(state.taxa, name, at) == model.matches(name).map(kind => "{kind}").sorted()
    }

    for kind in 0..model.kinds.size {
      expect legacy(state, ["{kind}"], at) == model.folders_of(kind)
    }
  }
}

test "a path gives its own file from the moment that it first exists, and never before" (
  seed: u64,
) {
  (state, past) = random_history(seed, 60)
  (folders, names_of_images) = (all_folders(past), past[past.size - 1].1.images.keys())
  var ever = Set<Text>()
  for index, (at, model) in past {
    ever.add_all(model.files())
    upcoming = past.get(index + 1).map(((_, next)) => next.files())
    for image in names_of_images {
      for folder in folders {
        path = "{folder}/{image}"

        // Most paths don't exist, so each is tried just before it does, or else at the end.
        if upcoming is some(next) and not next.has(path) and not ever.has(path) { continue }
        expected = if ever.has(path) { some(attachments.fake_file(image).sha256) } else { none }
        expect citations.resolve(state, path, at).map(found => found.file.sha256) == expected
      }
    }
  }
}
