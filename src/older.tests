// Scenes on data that an earlier release saved, and that no route would save today.
import server/members
import server/saved_state
import server/scenarios { anonymous, day, move_clock, run_command, start }
import ./classification { Name, Part, Taxon }
import ./locality_rules { Rule }
import ./main
import ./museum {
  cite, collected_at, first_owner, identify_as, photograph, png, post_identification, post_rule,
  post_taxon, signed_in, whereabouts, withdraw_identifications, withdraw_rule,
}
import ./places { PlaceName }
import ./roles
import ./specimens { Number }
import ./state { database, Note, Signature, State }

with scenarios

const odd_texts: List<Text> = ["A\u{200b}B", "A\u{a0}B", "A  B"]

// Each odd text is a place with a rule, and ends the numbers of two specimens from there. Only the
// one that begins with "named" has an identification. Each is also a genus, with one species.
fn add_odd_records(edit state: State, now: Moment) {
  unsigned = Signature { by: "root", note: "" }
  named = state.begin_change(now - 1s, unsigned)
  state.taxa.add("alba", Taxon { rank: :species, name: "alba", parent: none }, named)
  for text in odd_texts {
    state.specimens.record(state.taxa, :identification(Number("named {text}"), "alba", none), named)
    for number in ["named {text}", "found {text}"] {
      state.specimens.record(state.taxa, :locality(Number(number), [PlaceName(text)]), named)
    }
  }

  for i, text in odd_texts {
    genus = Taxon { rank: :genus, name: Name(text), parent: none }
    state.taxa.add("genus {i}", genus, named)
    state.taxa.add(
      "species {i}",
      Taxon { rank: :species, name: "atra", parent: "genus {i}" },
      named,
    )
  }

  split = state.begin_change(now, unsigned)
  parts = [Part { id: "nigra", new_name: "nigra" }, Part { id: "rubra", new_name: "rubra" }]
  state.taxa.split("alba", parts, split)
  for text in odd_texts {
    rule = Rule { locality: [PlaceName(text)], species: "rubra" }
    state.specimens.record(state.taxa, :rule("alba", rule), split)
  }
}

// A split has rules for Turkey and for four of its provinces, and T is from one of those, in
// capitals. Each record is a second after the last.
fn add_turkish_records(edit state: State, now: Moment) {
  unsigned = Signature { by: "root", note: "" }
  named = state.begin_change(now - 10s, unsigned)
  state.taxa.add("genus", Taxon { rank: :genus, name: "Polyommatus", parent: none }, named)
  state.taxa.add("alba", Taxon { rank: :species, name: "alba", parent: "genus" }, named)
  parts = [Part { id: "west", new_name: "west" }, Part { id: "east", new_name: "east" }]
  state.taxa.split("alba", parts, state.begin_change(now - 9s, unsigned))
  for i, places in ["Turkey", "Turkey/Ağrı", "Turkey/İzmir", "Turkey/Mersin", "Turkey/Iğdır"] {
    at = state.begin_change(now - 8s + i * 1s, Signature { by: "root", note: Note(places) })
    locality = places.split('/').map(place => PlaceName(place))
    rule = Rule { locality, species: if i == 0 { "west" } else { "east" } }
    specimens.add_older_rule(edit state.specimens, "alba", rule, at)
  }

  at = state.begin_change(now, unsigned)
  specimens.add_older_specimen(edit state.specimens, "T", "alba", ["Turkey", "AĞRI"], at)
}

type OlderData = odd_texts | turkish_places

fn save_older_data(kind: OlderData) {
  with saved_state.Store = database.open() {
    members.add_admin_from_env_with(
      "ADMIN_NAME",
      "ADMIN_PASSWORD",
      database,
      roles.owner,
      (draft, _) => match kind {
        :odd_texts => add_odd_records(edit draft.state, draft.tx.now)
        :turkish_places => add_turkish_records(edit draft.state, draft.tx.now)
      },
    )
  }
}

// With no argument, this is the server. With the name of some older data, it saves that.
fn either_release() -> u8 {
  if Env.args().is_empty() { return main.main() }
  kind = OlderData.all.first_where(known => Env.args()[0] == known.name)
    else panic("there's no such data")
  save_older_data(kind) catch e {
    Log.line("{e}")
    return 1
  }

  0
}

// The server hasn't been started when `scene` begins.
fn with_older_data(kind: OlderData, scene: fn()) {
  settings = first_owner[..] + ["DATA=data"]
  scenarios.run(either_release, autostart: false, settings: settings, () => {
    expect run_command(kind.name).exit_code == 0
    scene()
  })
}

test "a stored number or place that would now be refused reads the same, and can be withdrawn" {
  text = odd_texts[each(0..3)]
  with_older_data(:odd_texts, () => {
    start([])
    (curator, number) = (signed_in("root"), "named {text}")
    expect whereabouts(number) == "placed_by_rule rubra"
    expect post_rule(curator, "alba", text, "nigra").status() == 200
    expect whereabouts(number) == "placed_by_rule nigra"
    expect withdraw_rule(curator, "alba", text).status() == 200
    expect post_rule(curator, "alba", text, "nigra").status() == 400

    expect post_identification(curator, number, "rubra").status() == 201
    expect withdraw_identifications(curator, number).status() == 201
    expect post_identification(curator, number, "rubra").status() == 400
  })
}

test "a stored number that would now be refused can be taken off the unidentified list" {
  path = "/specimens/{"found {odd_texts[each(0..3)]}".percent_encode()}/locality"
  with_older_data(:odd_texts, () => {
    start([])
    curator = signed_in("root")
    expect curator.get("/review/unidentified").int_at("total") == 3
    expect curator.put(path, `{"locality":["Kenya"]}`).status() == 400
    expect curator.put(path, `{"locality":[]}`).status() == 200
    expect curator.get("/review/unidentified").int_at("total") == 2
    expect curator.put(path, `{"locality":[]}`).status() == 400
  })
}

test "a stored name that would now be refused is found, as it's stored or with a plain space" {
  with_older_data(:odd_texts, () => {
    start([])
    for (name, ids) in [
      ("A\u{200b}B atra", ["species 0"][..]),
      ("A\u{a0}B atra", ["species 1", "species 2"][..]),
      ("a b", ["genus 1", "genus 2"][..]),
    ] {
      reply = anonymous().get("/names?name={name.percent_encode()}")
      expect reply.int_at("total") == ids.size
      for i, id in ids { expect reply.text_at("matches.{i}.id") == id }
    }
  })
}

test "older data is trusted as far as its last record" {
  (stop, status) = each((6 * day, 201), (8 * day, 503), (-6 * day, 201), (-8 * day, 503))
  with_older_data(:odd_texts, () => {
    move_clock(stop)
    start([])
    expect whereabouts("named A  B") == "placed_by_rule rubra"
    expect post_taxon(signed_in("root"), "genus", "Aus").status() == status
  })
}

fn rules_of_alba(query: Str) -> List<Text> {
  reply = anonymous().get("/taxa/alba{query}")
  List.filled_by(reply.int_at("rules.size"), i => reply.json_at("rules.{i}"))
}

test "a specimen that was misfiled by its capitals moves, and its past stays as it was" {
  with_older_data(:turkish_places, () => {
    start([])
    curator = signed_in("root")
    image = photograph(curator, "T")
    cited = cite(image)
    expect cited == "/citations/2027-03-01/Polyommatus/west/{image}"
    rules = rules_of_alba("")
    move_clock(day)
    if each(true, false) {
      collected_at(curator, "T", "Turkey/AĞRI")
    } else {
      identify_as(curator, "T", "alba")
    }

    for _ in 0..2 {
      expect whereabouts("T") == "placed_by_rule Polyommatus/east"
      expect whereabouts("T", "?as_of=2027-03-01") == "placed_by_rule Polyommatus/west"
      for (part, total) in [("west", 1), ("east", 0)] {
        expect anonymous().get("/folders/Polyommatus/{part}?as_of=2027-03-01").int_at("total")
          == total
        expect anonymous().get("/files/Polyommatus/{part}/{image}").bytes() == png("T")
      }

      expect anonymous().get(cited).bytes() == png("T")
      expect anonymous().get(cited.replace("west", "east")).status() == 404

      // Each rule keeps its spelling, its date and its note.
      expect rules_of_alba("?as_of=2027-03-01") == rules
        and rules_of_alba("").sorted() == rules.sorted()

      start([])
    }
  })
}
