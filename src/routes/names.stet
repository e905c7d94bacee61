// The route that finds taxa by name.
import json { Json }
import server/http { Anyone, Request }
import server/verbs { Verbs }
import /src/classification { Rank, TaxonId }
import /src/folders
import /src/names
import /src/state { database, State }
import ./days { AsOf }
import ./inputs { WrittenName }
import ./queries { Paging }
import ./views { TaxonStatus }

pub fn add_routes(edit router: http.Router<Text>) {
  router.with(http.Options { slow: :cut }, group => group.read("GET /names", get))
}

data MatchList is Json { total: Int, matches: List<Match>, next: Text? }
data Match is Json { id: TaxonId, rank: Rank, path: Text, status: TaxonStatus, folders: List<Text> }

fn show(state: State, id: TaxonId, at: Moment) -> Match {
  taxon = state.taxa.known(id, at)
  Match {
    id,
    rank: taxon.rank,
    path: state.taxa.path(id, at),
    status: views.status_of(taxon.fate),
    folders: folders.legacy(state, [id], at),
  }
}

data Search is http.Query { name: WrittenName }

// `search` is read late, so that a misspelt `name` is refused for that, and not for being missing.
fn get(
  _: Anyone,
  request: Request,
  search: http.Later<Search>,
  as_of: AsOf,
  paging: Paging,
) -> MatchList {
  queries.refuse_unknown<(Search, AsOf, Paging)>(request)
  name = search.read().name
  at = as_of.moment(Clock.now())
  database.read(request, state => {
    ids = names.find(state.taxa, name, at)
    (page, next) = paging.cut(ids, id => id)
    MatchList { total: ids.size, matches: page.map(id => show(state, id, at)), next }
  })
}
