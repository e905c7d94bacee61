// The routes that browse the folders.
import error
import json { Json }
import time { Date }
import server/cached
import server/http { Anyone, Request, Response }
import server/verbs { Verbs }
import /src/citations
import /src/classification { Rank, TaxonId }
import /src/folders { Folder }
import /src/state { database, State }
import ./days { AsOf }
import ./queries { Paging }

pub fn add_routes(edit router: http.Router<Text>) {
  // A folder's totals read every specimen below it, which for a large one is slow work.
  router.with(http.Options { slow: :cut, memory: 1 << 30 }, group => {
    group.read("GET /folders", (_: Anyone, request: Request, as_of: AsOf, paging: Paging) => {
      browse(request, "", as_of, paging)
    })

    group.read("GET /folders/*", get)
  })
}

type Kind = top | group | species | unresolved | undetermined | unidentified

table kind_of(folder: Folder) -> Kind {
  :top             => :top
  :group(_)        => :group
  :species(_)      => :species
  :unresolved(_)   => :unresolved
  :undetermined(_) => :undetermined
  :unidentified    => :unidentified
}

data FolderView is Json {
  path: Text,
  kind: Kind,
  total: Int,
  folders: List<SubfolderView>,
  files: List<FileView>,
  see_also: List<Text>,
  next: Text?,
}

data SubfolderView is Json { name: Text, taxon: TaxonId?, rank: Rank?, total: Int }

// A drawer may show thousands of specimens, so this has the first few. The image lists them all.
data FileView is Json {
  name: Text,
  url: Text,
  citation: Text,
  specimen_count: Int,
  specimens: List<Text>,
}

const max_listed_specimens = 20

fn show(
  state: State,
  path: Str,
  folder: Folder,
  at: Moment,
  cited: Date,
  paging: Paging,
) -> FolderView {
  contents = folders.contents(state, folder, at)
  (page, next) = paging.cut(contents.files, file => file.image)
  files = page.map(file => FileView {
    name: file.image,
    url: "/files/{citations.encode_path(path)}/{file.image}",
    citation: citations.url(cited, path, file.image),
    specimen_count: file.specimens.size,
    specimens: file.specimens.first_items(max_listed_specimens),
  })

  FolderView {
    path,
    kind: kind_of(folder),
    total: contents.total,
    folders: contents.subfolders.map(subfolder => SubfolderView {
      name: subfolder.name,
      taxon: subfolder.taxon.map(((id, _)) => id),
      rank: subfolder.taxon.map(((_, rank)) => rank),
      total: subfolder.total,
    }),
    see_also: folders.see_also(state, path, at),
    next,
    files,
  }
}

fn get(_: Anyone, request: Request, path: http.Rest, as_of: AsOf, paging: Paging) -> Response {
  browse(request, path.text.trim_suffix("/"), as_of, paging)
}

data Choices is Json { folders: List<Text> }

// Answers for a path that no folder has any longer. The redirect isn't permanent, since the name
// may be used again.
fn forward(request: Request, heirs: List<Text>) -> Response {
  if heirs.is_empty() { fail error.not_found() }
  [heir] = heirs else return http.json(300, json.encode(Choices { folders: heirs }))
  to = Href.on_this_site("/folders/{citations.encode_path(heir)}")
    else panic("an encoded path is on this site")
  http.redirect_with_query(to, request, 307)
}

// All that a page depends on. Records up to a change that has been saved never alter, so an answer
// can't go stale. The moment is in microseconds, since two changes may be that close.
data Question is Json { path: Text, micros: Int, cited: Date, after: Text, limit: Int }

fn browse(request: Request, path: Str, as_of: AsOf, paging: Paging) -> Response {
  queries.refuse_unknown<(AsOf, Paging)>(request)
  now = Clock.now()
  asked = as_of.moment(now)
  latest = database.state().latest
  (at, cited) = (min(asked, latest), citations.date_to_cite(asked, now, latest))
  folder = database.read(request, state => folders.find(state, path, at))
    else return forward(request, database.read(request, state => folders.heirs(state, path, at)))
  question = Question { path, micros: at.micros(), cited, after: paging.after, limit: paging.limit }
  view = cached.any_answer("folder", 24h, question, () => {
    database.read(request, state => show(state, path, folder, at, cited, paging))
  })

  http.json_of(200, view)
}
