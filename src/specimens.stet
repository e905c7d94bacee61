// What curators have recorded about specimens. A specimen needs no registering: it's known from
// the first record that has its number.
import server/store
import ./classification { Classification, TaxonId }
import ./dates { LabelDate }
import ./history { Span }
import ./identifications { Identifications }
import ./localities { Localities }
import ./locality_rules { Rule, Rules }
import ./places { Locality }

// A number is one segment of a URL, which can't be made of dots alone.
pub type Number = Text
  where classification.is_tidy(it) and it != "." and it != "..",
    "must be 1 to 200 bytes, with no space at either end"

pub type Specimens {
  pub readonly identifications: Identifications = Identifications(),
  pub readonly localities: Localities = Localities(),
  pub readonly rules: Rules = Rules(),
}

// Existing data has these parts' tables directly under "specimens".
pub Specimens is store.Tables {
  identifications as store.flat
  localities as store.flat
  rules as store.flat
}

pub fn Specimens.new() -> Specimens { Specimens {} }

// An identification with no taxon is a withdrawal, and a rule is for the species that was split.
pub type Record =
  | identification(Number, TaxonId?, LabelDate?)
  | identification_by_name(Number, Text, LabelDate?)
  | locality(Number, Locality)
  | rule(TaxonId, Rule)

// Every change to the parts goes through this.
pub fn Specimens.record(edit self, taxa: Classification, new: Record, at: Moment) {
  claim if fails { identical(self, old self) }
  claim every end: Moment {
    if end < at { @keeps(old self, end) }
  }

  claim every span: Span {
    if span.has(at) and (old self).is_within(span) { @is_within(span) }
  }

  match new {
    :identification(number, taxon, date) => @identifications.identify(taxa, number, taxon, at, date)
    :identification_by_name(number, name, date) =>
      @identifications.identify_by_name(taxa, number, name, at, date)
    :locality(number, locality) => @localities.set(number, locality, at)
    :rule(split, rule) => @rules.set(taxa, split, rule, at)
  }

  // Any of those could bring a specimen under a rule, which mustn't be matched in the older way.
  @rules.upgrade(at)
}

// Returns whether all that differs from `before` is new records that are dated in `span`.
pub fn Specimens.only_grew(self, before: Specimens, span: Span) -> Bool {
  // A new part won't compile until it's listed here.
  Specimens { identifications: identified, localities: located, rules } = self
  identified.only_grew(before.identifications, span)
    and located.only_grew(before.localities, span)
    and rules.only_grew(before.rules, span)
}

pub spec fn Specimens.keeps(self, before: Specimens, end: Moment) -> Bool {
  @identifications.keeps(before.identifications, end)
    and @localities.keeps(before.localities, end)
    and @rules.keeps(before.rules, end)
}

pub spec fn Specimens.is_within(self, span: Span) -> Bool {
  @identifications.is_within(span) and @localities.is_within(span) and @rules.is_within(span)
}
