// The routes that the operator exports and imports with.
import error
import json { Json }
import tasks { StopReport }
import url
import server/http { Response, SignedIn, Staff }
import server/rules
import server/saved_state
import server/store
import server/verbs { Verbs }
import ./bundle { Bundle }
import ./file { FileId }
import ./link { Refusal }
import ./post { PostId, Side }
import ./room { Room, TooSmall, fit_piece }
import ./seal
import ./spans { Span }
import ./split { Split }
import ./state { State, database }

// Other writers wait for each change, so a long hold is released in several.
const release_batch = 1_000

pub fn add_routes(edit router: http.Router<Text>) {
  router.read("GET /link", show_link)

  // An older release's bundle may be over 1 MB, and an import may release any number of held posts.
  router.with(http.Options { max_body: 8 << 20, cpu: 5s, time_limit: 10m }, group => {
    group.write("POST /bundles/export", export_bundle)
    group.write("POST /bundles/import", import_bundle)
  })
}

data LinkView is Json {
  side: Side,
  written: Int,
  confirmed: Int,
  to_send: Int,
  shown: Int,
  held: Int,
  missing: List<Span>,
  diverged: Bool,
  file_bytes_to_send: Int,
  file_bytes_coming: Int,
}

// Any member may see how far behind the two sides are.
fn show_link(_: SignedIn<Text>, request: http.Request) -> LinkView {
  database.read(request, state => {
    here = state.here()
    LinkView {
      side: here,
      written: state.board.shown.of(here),
      confirmed: state.link.confirmed,
      to_send: state.link.due_count(state.board, here),
      shown: state.board.shown.of(here.other()),
      held: state.link.held.size(),
      missing: state.link.gaps(state.board, here),
      diverged: state.split.is_reported(),
      file_bytes_to_send: state.outbox.due_bytes(),
      file_bytes_coming: state.inbox.coming_bytes(state.board.shown.of(here.other())),
    }
  })
}

// ## Exporting

type MaxBytes = Int where 10_000 <= it <= 1_000_000

data ExportQuery {
  resend: Bool = false,
  max_bytes: MaxBytes = 1_000_000,
  first: PostId? = none,
  requests_only: Bool = false,
}

// An empty `first` is refused, or a slip in the operator's script would spend the link on other
// files.
ExportQuery is http.Query { null_is_none = false }

// The library would skip any other name, and a body.
const export_options: [Str] = ["resend", "max_bytes", "first", "requests_only"]

// Fails unless the export can heed all that the operator gave it.
fn read_options(
  request: http.Request,
  given: http.Later<ExportQuery>,
  body: http.Body,
) -> ExportQuery {
  (_, query_text) = request.target().cut('?')
  for option in url.parse_query(query_text else "") {
    if not export_options.has(option.name) {
      fail error.with_field(error.bad_request("an export has no such option"), option.name)
    }
  }

  if not body.bytes.is_empty() and body.bytes.trim() != `{}`.bytes {
    fail error.bad_request("an export takes its options in the query, and has no body")
  }

  query = given.read()
  if query.requests_only and (query.resend or query.first is not none) {
    fail error.bad_request("requests_only can't go with resend or first")
  }

  query
}

fn ExportQuery.room(self) -> Room { Room { bytes: @max_bytes } }

fn ExportQuery.first_files(self, state: State) -> List<FileId> {
  if @first is some(id) { error.found(state.own_files(id)) } else { [] }
}

const max_damaged_named = 20

// If the response is lost, that's just a lost bundle, so this needs no idempotency key.
fn export_bundle(
  caller: Staff<Text>,
  request: http.Request,
  given: http.Later<ExportQuery>,
  body: http.Body,
) -> Response {
  query = read_options(request, given, body)
  made = export_readable(caller, query) catch TooSmall(small) {
    advice: error.Sentence = if query.requests_only {
      "even an empty bundle needs a larger max_bytes"
    } else {
      "the next bundle needs a larger max_bytes, or requests_only=true to leave out its posts"
    }

    refusal = error.conflict(advice, code: "too_small")
    return http.coded_errors(request, refusal).header("bytes-needed", "{small.needed}")
  }

  var response = http.json(200, seal.seal(made.bundle))
    .header("posts-left", "{made.posts_left}")
    .header("bytes-left", "{made.bytes_left}")
  if query.first is not none {
    response = response.header("first-bytes-left", "{made.first_bytes_left}")
  }

  if made.damaged.is_empty() { return response }
  names = made.damaged.first_items(max_damaged_named).map(id => {
    post = PostId { side: made.bundle.from, number: id.number }
    "{post}/{id.position}"
  })

  response.header("damaged-files", names.join(","))
}

data Exported {
  bundle: Bundle,
  posts_left: Int,
  bytes_left: Int,
  first_bytes_left: Int,
  damaged: List<FileId>,
}

// A search finds nothing if another request has just changed what's due, or if it isn't a file
// that's damaged.
const max_empty_searches = 10

// The store stops a change that reads a damaged file, and doesn't say which it was. So this looks
// for the damaged ones, and tries again without them.
fn export_readable(caller: Staff<Text>, query: ExportQuery) -> Exported {
  var damaged = List<FileId>(), empty_searches = 0
  while empty_searches < max_empty_searches {
    return tasks.isolated(() => export_without(damaged, caller, query)) catch StopReport(stop) {
      if stop.code != tasks.damaged_row_code { fail explain_stop(stop) }
      found = find_damaged(query, damaged)
      if found.is_empty() { empty_searches += 1 }
      damaged.append(found)
      continue
    }
  }

  export_without(damaged, caller, query)
}

// That's 503 if it may pass, as with a slow disk, and otherwise 500.
fn explain_stop(stop: StopReport) -> error.Error {
  cause: error.Cause = if stop.reason is :canceled { :unknown } else { :other }
  error.outcome_unknown("the export was stopped", cause, :app)
}

fn export_without(damaged: [FileId], caller: Staff<Text>, query: ExportQuery) -> Exported {
  database.change(caller, (state, _) => {
    first = query.first_files(state)
    bundle = if query.requests_only {
      state.export_requests(query.room())
    } else {
      state.export(query.resend, query.room(), first, damaged)
    }

    Exported {
      bundle,
      posts_left: state.link.due_count(state.board, state.here()),
      bytes_left: state.outbox.due_bytes(),
      first_bytes_left: state.outbox.due_bytes_of(first),
      damaged,
    }
  })
}

// Reads what the export would send, until enough has been readable to fill its bundle. Returns the
// damaged files that it met, apart from those already `known`.
fn find_damaged(query: ExportQuery, known: [FileId]) -> List<FileId> {
  line = store.read_state(database.state(), state => {
    state.bytes_in_line(query.resend, query.room(), query.first_files(state), known)
  })

  var found = List<FileId>(), left: Int = query.max_bytes
  for (file, due) in line {
    if found.last() == file { continue }
    var left_after = left
    span = fit_piece(edit left_after, file, due) else break
    if is_damaged(file, span) { found.push(file) } else { left = left_after }
  }

  found
}

fn is_damaged(file: FileId, span: Span) -> Bool {
  _ = store.read_state(
    database.state(),
    state => state.try_reading(file, span),
  ) catch error.Error { cause: :damaged, .. } {
    return true
  }

  false
}

// ## Importing

data Imported is Json { new: Int, duplicates: Int, appeared: Int, held: Int }

fn import_bundle(caller: Staff<Text>, file: http.Body) -> Imported {
  // It releases the hold after it has saved the bundle, and before it answers.
  claim before release_rest() { saved_state.Database.change returned _ }
  claim if succeeds { release_rest returned _ }

  bundle = seal.open(file.bytes)
  (new, appeared, split) = take_in(caller, bundle) catch Refusal(refusal) {
    if refusal is :diverged { report_split() }
    fail explain(refusal)
  }

  later = release_rest()
  if new > 0 and split.is_reported() {
    database.change(rules.no_caller(), (state, tx) => {
      tx.allow_when_full()
      state.split.clear(split)
    })
  }

  Imported {
    new,
    duplicates: bundle.posts.size - new,
    appeared: appeared + later,
    held: database.state().link.held.size(),
  }
}

// Saves the bundle, and returns how many posts were new, how many have appeared so far, and the
// split as it was then.
fn take_in(caller: Staff<Text>, bundle: Bundle) -> (Int, Int, Split) {
  // The change checks this too, but a store that can't save may not run it at all.
  if database.state().refusal(bundle) is some(refusal) { fail refusal }
  database.change(caller, (state, _) => {
    new = state.receive(bundle)
    (new, state.release(release_batch), state.split)
  })
}

fn report_split() {
  database.change(rules.no_caller(), (state, tx) => {
    tx.allow_when_full()
    state.split.report()
  }) catch e {
    Log.line("members may not be told that the sides have diverged: {e}")
  }
}

fn explain(refusal: Refusal) -> error.Error {
  match refusal {
    :own_bundle => error.conflict("this side made that bundle", code: "own_bundle")
    :diverged => error.conflict(
      "the two sides disagree about what was posted, as when one has lost data",
      code: "diverged",
    )
  }
}

// Shows every held post that's ready, and returns how many there were. Main calls this too, in case
// the server stopped partway through an import.
pub fn release_rest() -> Int {
  claim if succeeds { last State.has_ready_post returned false }

  var moved = 0
  while database.state().has_ready_post() {
    moved += database.change(rules.no_caller(), (state, _) => state.release(release_batch))
  }

  moved
}
