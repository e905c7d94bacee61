// The routes that send an image by its path.
import error
import time { Date }
import server/attachments
import server/http { Anyone, Request }
import server/verbs { Verbs }
import /src/citations
import /src/dates
import /src/state { database }
import ./images

pub fn add_routes(edit router: http.Router<Text>) {
  // Following the path of a drawer may go through the history of each specimen in it. A citation
  // has to work however long that is, so this is the most CPU time that a route may have.
  router.with(http.Options { cpu: 60s, memory: 1 << 30 }, group => {
    group.stream("GET /files/*", by_path)
    group.stream("GET /citations/:date/*", by_citation)
  })
}

fn by_path(_: Anyone, edit out: http.Stream, request: Request, path: http.Rest) {
  claim before follow(_, asked, through, _) { asked == path.text and through == dates.present }
  claim never uses files except [follow]

  follow(request, path.text, dates.present, edit out)
}

// This doesn't compare the date with the clock, so that a wrong clock can't break a citation.
fn by_citation(_: Anyone, edit out: http.Stream, request: Request, date: Date, path: http.Rest) {
  claim before follow(_, asked, through, _) { asked == path.text and through == dates.end_of(date) }
  claim never uses files except [follow]

  follow(request, path.text, dates.end_of(date), edit out)
}

fn follow(request: Request, path: Str, through: Moment, edit out: http.Stream) {
  // The only file that's read is the one that `resolve` gives for this path and moment.
  claim before citations.resolve(_, asked, until) { asked == path and until == through }
  claim before attachments.show(_, _, file, _, _) {
    any citations.resolve(_, _, _) returned found {
      found is some(image) and identical(image.file, file)
    }
  }

  claim never uses files except [attachments.show]
  claim if succeeds { attachments.show returned _ }

  image = database.read(request, state => error.found(citations.resolve(state, path, through)))
  images.send(request, image, edit out)
}
