// The route that gives curators their lists of specimens to look at again.
import error
import json { Json }
import server/http { Request }
import server/verbs { Verbs }
import /src/classification { TaxonId }
import /src/dates { present }
import /src/placement
import /src/places { Locality }
import /src/review { Reason }
import /src/roles { Curator }
import /src/state { database, State }
import ./queries { Paging }

pub fn add_routes(edit router: http.Router<Text>) {
  router.with(http.Options { slow: :cut }, group => group.read("GET /review/:reason", get))
}

data ReviewList is Json { total: Int, specimens: List<Entry>, next: Text? }

// `species` is the placement's taxon, of any rank. For an unresolved specimen it's the one that was
// split, which lists the parts.
data Entry is Json { number: Text, folder: Text, species: TaxonId?, locality: Locality }

fn show(state: State, number: Text) -> Entry {
  placed = placement.place(state, number, present)
  locality = state.specimens.localities.get(number, present) else []
  Entry { number, folder: placed.path(state, present), species: placed.taxon, locality }
}

data Within { taxon: TaxonId? }
Within is http.Query { null_is_none = false }

fn get(_: Curator, request: Request, reason: Reason, within: Within, paging: Paging) -> ReviewList {
  queries.refuse_unknown<(Within, Paging)>(request)
  database.read(request, state => {
    if within.taxon is some(id) {
      _ = error.check_field("taxon", state.taxa.taxon(id, present), "isn't a known taxon")
    }

    page = review.page(state, reason, within.taxon, paging.after, paging.limit, present)
    ReviewList {
      total: page.total,
      specimens: page.numbers.map(number => show(state, number)),
      next: page.next,
    }
  })
}
