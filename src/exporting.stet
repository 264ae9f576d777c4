// The route that exports a bundle, even if some files are damaged.
import error
import tasks { StopReport }
import server/http { Response, Staff }
import ./bundle { Bundle }
import ./damage { find_damaged }
import ./export_options { ExportQuery, read_options }
import ./file { FileId }
import ./post { PostId }
import ./room { TooSmall }
import ./seal
import ./state { database }

// If the response is lost, that's just a lost bundle, so this needs no idempotency key.
pub fn export_bundle(
  caller: Staff<Text>,
  request: http.Request,
  given: http.Later<ExportQuery>,
  body: http.Body,
) -> Response {
  query = read_options(request, given, body)
  exported = export_readable(caller, query) catch TooSmall(small) {
    return refuse_too_small(request, query, small)
  }

  exported.response(query)
}

// ## Making the bundle

data Exported {
  bundle: Bundle,
  posts_left: Int,
  bytes_left: Int,
  first_bytes_left: Int,
  damaged: List<FileId>,
}

// A search finds nothing if another request has just changed what's due, or if it isn't a file
// that's damaged.
const max_empty_searches = 10

// The store stops a change that reads a damaged file, and doesn't say which it was. So this looks
// for the damaged ones, and tries again without them.
fn export_readable(caller: Staff<Text>, query: ExportQuery) -> Exported {
  var damaged = List<FileId>(), empty_searches = 0
  while empty_searches < max_empty_searches {
    return tasks.isolated(() => export_without(damaged, caller, query)) catch StopReport(stop) {
      if stop.code != tasks.damaged_row_code { fail explain_stop(stop) }
      found = find_damaged(query, damaged)
      if found.is_empty() { empty_searches += 1 }
      damaged.append(found)
      continue
    }
  }

  export_without(damaged, caller, query)
}

// That's 503 if it may pass, as with a slow disk, and otherwise 500.
fn explain_stop(stop: StopReport) -> error.Error {
  cause: error.Cause = if stop.reason is :canceled { :unknown } else { :other }
  error.outcome_unknown("the export was stopped", cause, :app)
}

fn export_without(damaged: [FileId], caller: Staff<Text>, query: ExportQuery) -> Exported {
  database.change(caller, (state, _) => {
    plan = query.plan(state, damaged)
    bundle = state.export(plan)
    Exported {
      bundle,
      posts_left: state.link.due_count(state.board, state.here()),
      bytes_left: state.outbox.due_bytes(),
      first_bytes_left: state.outbox.due_bytes_of(plan.first),
      damaged,
    }
  })
}

// ## Answering

const max_damaged_named = 20

fn Exported.response(self, query: ExportQuery) -> Response {
  var response = http.json(200, seal.seal(@bundle))
    .header("posts-left", "{@posts_left}")
    .header("bytes-left", "{@bytes_left}")
  if query.first is not none {
    response = response.header("first-bytes-left", "{@first_bytes_left}")
  }

  if @damaged.is_empty() { return response }
  names = @damaged.first_items(max_damaged_named).map(id => {
    post = PostId { side: @bundle.from, number: id.number }
    "{post}/{id.position}"
  })

  response.header("damaged-files", names.join(","))
}

fn refuse_too_small(request: http.Request, query: ExportQuery, small: TooSmall) -> Response {
  advice: error.Sentence = if query.requests_only {
    "even an empty bundle needs a larger max_bytes"
  } else {
    "the next bundle needs a larger max_bytes, or requests_only=true to leave out its posts"
  }

  refusal = error.conflict(advice, code: "too_small")
  http.coded_errors(request, refusal).header("bytes-needed", "{small.needed}")
}
