// What the operator may ask of an export.
import error
import format
import url
import server/http
import ./file { FileId }
import ./post { PostId }
import ./room { Room }
import ./state { Plan, State }

pub type MaxBytes = Int where 10_000 <= it <= 1_000_000

pub data ExportQuery {
  resend: Bool = false,
  max_bytes: MaxBytes = 1_000_000,
  first: PostId? = none,
  requests_only: Bool = false,
}

// An empty `first` is refused, or a slip in the operator's script would spend the link on other
// files.
pub ExportQuery is http.Query { null_is_none = false }

const option_names = format.names_of<ExportQuery, http.InQuery>()

// Fails unless the export can heed all that the operator gave it. The library would skip an unknown
// option, and a body.
pub fn read_options(
  request: http.Request,
  given: http.Later<ExportQuery>,
  body: http.Body,
) -> ExportQuery {
  (_, query_text) = request.target().cut('?')
  for option in url.parse_query(query_text else "") {
    if not option_names.has(option.name) {
      fail error.with_field(error.bad_request("an export has no such option"), option.name)
    }
  }

  if not body.bytes.is_empty() and body.bytes.trim() != `{}`.bytes {
    fail error.bad_request("an export takes its options in the query, and has no body")
  }

  query = given.read()
  if query.requests_only and (query.resend or query.first is not none) {
    fail error.bad_request("requests_only can't go with resend or first")
  }

  query
}

// Fails with 404 if `first` isn't one of this side's posts.
pub fn ExportQuery.plan(self, state: State, damaged: [FileId]) -> Plan {
  Plan {
    room: Room { bytes: @max_bytes },
    resend: @resend,
    first: if @first is some(id) { error.found(state.own_files(id)) } else { [] },
    damaged,
    requests_only: @requests_only,
  }
}
