// The routes that read and revise the classification.
import error
import json { Json }
import server/http { Anyone, Request, Response }
import server/verbs { Verbs }
import /src/classification { Name, Rank, Taxon, TaxonId }
import /src/dates { AsOf }
import /src/roles { Curator }
import /src/state { database, Note, State }
import ./views { Signed }

pub fn add_routes(edit router: http.Router<Text>) {
  router.read("GET /taxa/:id", get)
  router.write("POST /taxa", add)
  router.write("PATCH /taxa/:id", revise)
}

data TaxonView is Json {
  id: TaxonId,
  rank: Rank,
  name: Name,
  parent: TaxonId?,
  path: Text,
  history: List<Version>,
}

data Version is Json { path: Text, recorded: Signed }

fn show(state: State, id: TaxonId, at: Moment) -> TaxonView {
  Taxon { rank, name, parent } = error.found(state.taxa.taxon(id, at))
  history = state.taxa.versions(id, at).map(((since, _)) => {
    Version { path: state.taxa.path(id, since), recorded: views.signed(state, since) }
  })

  TaxonView { id, rank, name, parent, path: state.taxa.path(id, at), history }
}

fn get(_: Anyone, request: Request, id: Str, as_of: AsOf) -> TaxonView {
  at = as_of.moment(Clock.now())
  database.read(request, state => show(state, id, at))
}

data NewTaxon is Json { rank: Rank, name: Name, parent: TaxonId?, note: Note = "" }

fn add(curator: Curator, request: Request, new: NewTaxon) -> Response {
  database.write(request, curator.caller, (state, tx) => {
    (id, at) = (tx.new_id(), state.sign(tx, new.note))
    state.taxa.add(id, Taxon { rank: new.rank, name: new.name, parent: new.parent }, at)
    http.json_of(201, show(state, id, at))
  })
}

// A null parent moves the taxon to the top of the tree.
data Revision is Json { name: Name?, parent: TaxonId??, note: Note = "" }

fn revise(curator: Curator, request: Request, id: Str, revision: Revision) -> Response {
  database.write(request, curator.caller, (state, tx) => {
    at = state.sign(tx, revision.note)
    state.taxa.revise(id, revision.name, revision.parent, at)
    http.json_of(200, show(state, id, at))
  })
}
