// The routes that read and revise the classification.
import json { Json }
import server/http { Created, Reply, Request, Response }
import server/verbs { Verbs }
import /src/classification { Name, Rank, Taxon, TaxonId }
import /src/roles { Curator }
import /src/state { database }

pub fn add_routes(edit router: http.Router<Text>) { router.write("POST /taxa", add) }

data NewTaxon is Json { rank: Rank, name: Name, parent: TaxonId? }
data Added is Json { id: TaxonId }

fn add(curator: Curator, request: Request, new: NewTaxon) -> Response {
  database.write(request, curator.caller, (state, tx) => {
    (id, at) = (tx.new_id(), state.begin_change(tx.now))
    state.taxa.add(id, Taxon { rank: new.rank, name: new.name, parent: new.parent }, at)
    Created(Added { id }).respond()
  })
}
