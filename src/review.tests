import tasks
import server/attachments
import ./classification { Part, Taxon }
import ./dates { present }
import ./images { Image }
import ./locality_rules { Rule }
import ./moments { some_time }
import ./specimens { Number }
import ./state { Signature }

fn begin(edit state: State) -> Moment {
  state.begin_change(some_time, Signature { by: "cat", note: "" })
}

const size = 8_000

fn numbered(list: Str, serial: Int) -> Number { Number("{list} {serial.zero_pad(5)}") }

// Returns a collection that has `size` specimens on each list, and as many on none. Each is in two
// images, except for half of the unidentified, which have only a locality.
fn large_collection() -> State {
  var state = State()
  state.taxa.add("Aus", Taxon { rank: :genus, name: "Aus", parent: none }, begin(edit state))
  state.taxa.add("old", Taxon { rank: :species, name: "old", parent: "Aus" }, begin(edit state))
  parts = [Part { id: "a", new_name: "a" }, Part { id: "b", new_name: "b" }]
  state.taxa.split("old", parts, begin(edit state))
  at = begin(edit state)
  state.specimens.record(state.taxa, :rule("old", Rule { locality: ["Kenya"], species: "a" }), at)
  kinds: List<(Text, TaxonId?)> = [
    ("unidentified", none),
    ("undetermined", "Aus"),
    ("unresolved", "old"),
    ("placed_by_rule", "old"),
    ("identified", "b"),
  ]

  for (list, species) in kinds {
    numbers = List.filled_by(size, serial => numbered(list, serial))
    for number in numbers {
      if species is some(id) {
        state.specimens.record(state.taxa, :identification(number, id, none), at)
      }

      if list != "unresolved" {
        state.specimens.record(state.taxa, :locality(number, ["Kenya"]), at)
      }
    }

    pictured = if species is none { numbers[size / 2..] } else { numbers[..] }
    for shown in pictured.chunks(20) {
      for side in ["above", "below"] {
        image = Image { file: attachments.fake_file(), format: :png }
        _ = state.images.add("{side} {shown[0]}", image, copy shown, at)
      }
    }
  }

  state
}

test "a page of any list takes memory for that page, and not for the whole list" {
  set_time_limit(2m)
  state = large_collection()
  for reason in Reason.all {
    for within in [none, some("Aus")] {
      if reason is :unidentified and within is not none { continue }
      wanted = within.map(id => copy id)

      // One list's numbers alone would take several times this.
      (total, first) = tasks.isolated(limits: tasks.Limits { memory: 100_000 }, () => {
        found = page(state, reason, wanted, "", 3, present)
        (found.total, found.numbers)
      })

      expect total == size
        and first == List.filled_by(3, serial => copy numbered(reason.name, serial)[..])
    }
  }
}
