import random
import unicode
import ./classification { Part, Taxon }
import ./moments { second }
import ./places { PlaceName }

// These write a record just as the release did that told the Turkish i's apart.
pub fn add_older_specimen(
  edit records: Specimens,
  number: Str,
  taxon: TaxonId,
  take locality: Locality,
  at: Moment,
) {
  identifications.insert_undated(edit records.identifications, number, taxon, at)
  records.localities.set(number, locality, at)
}

pub fn add_older_rule(edit records: Specimens, split: TaxonId, take rule: Rule, at: Moment) {
  locality_rules.insert_older_rule(edit records.rules, split, rule, at)
}

// Has "alba" split into "0" and "1".
fn split_taxa() -> Classification {
  var taxa = Classification()
  taxa.add("alba", Taxon { rank: :species, name: "alba", parent: none }, second(-2))
  taxa.split("alba", [Part { id: "0", new_name: "a" }, Part { id: "1", new_name: "b" }], second(-1))
  taxa
}

// Returns a place in each case, by the usual rules and by the Turkish ones. Its accents are taken
// apart first, since otherwise `upper` can move one from a Greek vowel to the iota under it.
fn cases_of(place: Str) -> List<Text> {
  apart = unicode.nfd(place)
  cases = [
    unicode.upper(apart),
    unicode.lower(apart),
    unicode.upper(apart.replace("i", "İ")),
    unicode.lower(apart.replace("I\u{307}", "i").replace("I", "ı")),
  ]

  cases.flat_map(written => [written, unicode.nfc(written)])
}

test "a rule covers its place in any case, whatever the letter, and never with another accent" {
  set_time_limit(2m)
  taxa = split_taxa()
  for code in 0..0x2_0000 {
    letter = Char.of(u32(code)) else continue
    if not unicode.is_upper(letter) and not unicode.is_lower(letter) { continue }
    for accent in ["", "\u{301}", "\u{323}"] {
      var records = Specimens()
      place = "x{letter}{accent}x"
      records.record(
        taxa,
        :rule("alba", Rule { locality: [PlaceName(place)], species: "1" }),
        second(0),
      )
      for written in cases_of(place) {
        expect (written, records.rules.narrowest_match("alba", [PlaceName(written)], second(0)))
          == (written, "1")
      }

      for other in ["x{letter}{accent}\u{308}x", "x{letter}{accent}x\u{307}"] {
        expect (other, records.rules.narrowest_match("alba", [PlaceName(other)], second(0)))
          == (other, none)
      }
    }
  }
}

// Each with which place it is, and which it was when the i's were told apart.
const spellings: List<(Text, Int, Int)> = [
  ("Sivas", 0, 0),
  ("SIVAS", 0, 0),
  ("SİVAS", 0, 1),
  ("Sıvas", 0, 2),
  ("Ağrı", 1, 3),
  ("AĞRI", 1, 4),
  ("İzmir", 2, 5),
  ("i\u{307}zmir", 2, 5),
  ("Van", 3, 6),
]

test "older rules answer as they did for the past, and from then on a place's last one counts" (
  seed: u64,
) {
  var rng = random.new(seed), records = Specimens(), past = List<List<TaxonId?>>()
  (taxa, upgrade) = (split_taxa(), rng.below(12))

  // These are in force, oldest first, each with its position in `spellings`.
  var rules = List<(Moment, Int, TaxonId)>()
  for step in 0..16 {
    (at, is_older) = (second(step), step < upgrade)
    places = spellings.map(((_, place, older_place)) => if is_older { older_place } else { place })
    which = rng.below(spellings.size)
    species: TaxonId? = if rng.below(3) == 0 { none } else { "{rng.below(2)}" }
    rule = Rule { locality: [PlaceName(spellings[which].0)], species }
    if is_older or rng.below(2) == 0 {
      if is_older {
        add_older_rule(edit records, "alba", rule, at)
      } else {
        records.record(taxa, :rule("alba", rule), at)
      }

      rules.retain(((_, other, _)) => places[other] != places[which])
      if species is some(id) { rules.push((at, which, id)) }
    } else if rng.below(2) == 0 {
      records.record(taxa, :locality("S1", []), at)
    } else {
      records.record(taxa, :identification("S1", "alba", none), at)
    }

    counting = places.map(place => rules.filter(((_, other, _)) => places[other] == place).last())
    past.push(counting.map(found => found.map(((_, _, id)) => id)))
    listed =
      records.rules.in_force("alba", at).map(((since, kept)) => (since, copy kept.locality[0][..]))
    expect Set.of(listed)
      == Set.of(counting.filter_map(found => found.map(((since, i, _)) => (since, spellings[i].0))))
  }

  for i, (spelling, _, _) in spellings {
    area = [PlaceName(spelling)]
    timeline = records.rules.narrowest_match_during("alba", area, Span {
      after: second(-1),
      through: second(15),
    })

    for step, parts in past {
      expect records.rules.narrowest_match("alba", area, second(step)) == parts[i]
      expect timeline.filter(((span, _)) => span.has(second(step))).map(((_, part)) => part)
        == [parts[i]]
    }
  }
}
