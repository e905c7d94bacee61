// The routes that read and revise the classification.
import error
import json { Json }
import server/http { Anyone, Request, Response }
import server/verbs { Verbs }
import /src/classification { Name, Part, Rank, Taxon, TaxonId }
import /src/locality_rules { Rule }
import /src/places { Locality }
import /src/roles { Curator }
import /src/state { database, Note, State }
import ./days { AsOf }
import ./inputs { NewName }
import ./new_text
import ./queries
import ./views { Signed, TaxonLink, TaxonStatus }

pub fn add_routes(edit router: http.Router<Text>) {
  router.read("GET /taxa/:id", get)
  router.write("POST /taxa", add)
  router.write("PATCH /taxa/:id", revise)
  router.write("POST /taxa/:id/merge", merge)
  router.write("POST /taxa/:id/split", split)
  router.write("POST /taxa/:id/rules", set_rule)
}

data TaxonView is Json {
  id: TaxonId,
  rank: Rank,
  name: Name,
  parent: TaxonId?,
  path: Text,
  status: TaxonStatus,
  successors: List<TaxonLink>,
  rules: List<RuleView>,
  history: List<Version>,
}

data Version is Json { path: Text, status: TaxonStatus, recorded: Signed }
data RuleView is Json { locality: Locality, species: TaxonId?, recorded: Signed }

fn show(state: State, id: TaxonId, at: Moment) -> TaxonView {
  taxon = error.found(state.taxa.taxon(id, at))
  history = state.taxa.versions(id, at).map(((since, version)) => {
    path = state.taxa.path(id, since)
    Version { path, status: views.status_of(version.fate), recorded: views.signed(state, since) }
  })

  rules = state.specimens.rules.in_force(id, at).map(((since, rule)) => {
    RuleView {
      locality: rule.locality,
      species: rule.species,
      recorded: views.signed(state, since),
    }
  })

  TaxonView {
    id,
    rank: taxon.rank,
    name: taxon.name,
    parent: taxon.parent,
    path: state.taxa.path(id, at),
    status: views.status_of(taxon.fate),
    successors: taxon.successors().map(successor => views.taxon_link(state, successor, at)),
    rules,
    history,
  }
}

fn get(_: Anyone, request: Request, id: Str, as_of: AsOf) -> TaxonView {
  queries.refuse_unknown<AsOf>(request)
  at = as_of.moment(Clock.now())
  database.read(request, state => show(state, id, at))
}

data NewTaxon is Json { rank: Rank, name: NewName, parent: TaxonId?, note: Note = "" }

fn add(curator: Curator, request: Request, new: NewTaxon) -> Response {
  database.write(request, curator.caller, (state, tx) => {
    (id, at) = (tx.new_id(), state.sign(tx, new.note))
    state.taxa.add(id, Taxon { rank: new.rank, name: new.name.value, parent: new.parent }, at)
    http.json_of(201, show(state, id, at))
  })
}

// A null parent moves the taxon to the top of the tree.
data Revision is Json { name: NewName?, parent: TaxonId??, note: Note = "" }

fn revise(curator: Curator, request: Request, id: Str, revision: Revision) -> Response {
  database.write(request, curator.caller, (state, tx) => {
    at = state.sign(tx, revision.note)
    state.taxa.revise(id, revision.name?.value, revision.parent, at)
    http.json_of(200, show(state, id, at))
  })
}

data Merger is Json { into: TaxonId, note: Note = "" }

fn merge(curator: Curator, request: Request, id: Str, merger: Merger) -> Response {
  database.write(request, curator.caller, (state, tx) => {
    at = state.sign(tx, merger.note)
    state.taxa.merge(id, merger.into, at)
    http.json_of(200, show(state, id, at))
  })
}

// This is {"name": …} for a new species, or {"id": …} for one that exists.
type Successor = name(NewName) | id(TaxonId)
data Division is Json { into: List<Successor>, note: Note = "" }

fn split(curator: Curator, request: Request, id: Str, division: Division) -> Response {
  database.write(request, curator.caller, (state, tx) => {
    parts = division.into.map(successor => match successor {
      :name(name) => Part { id: tx.new_id(), new_name: name.value }
      :id(existing) => Part { id: existing }
    })

    at = state.sign(tx, division.note)
    state.taxa.split(id, parts, at)
    http.json_of(200, show(state, id, at))
  })
}

// `species` has to be sent, and null withdraws the rule for that locality.
data NewRule is Json { locality: Locality, species: TaxonId??, note: Note = "" }

fn set_rule(curator: Curator, request: Request, id: Str, new: NewRule) -> Response {
  species = error.check_field("species", new.species, "is needed")
  database.write(request, curator.caller, (state, tx) => {
    at = state.sign(tx, new.note)

    // An older rule can be changed or withdrawn, whatever is in its places' names.
    if state.specimens.rules.exact_match(id, new.locality, at) is none {
      for place in new.locality { new_text.check(place) }
    }

    state.specimens.record(state.taxa, :rule(id, Rule { locality: new.locality, species }), at)
    http.json_of(200, show(state, id, at))
  })
}
