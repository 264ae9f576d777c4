// The routes of the exchange between the sides, and the members' view of how far it has got.
import json { Json }
import server/http { SignedIn }
import server/verbs { Verbs }
import ./exporting { export_bundle }
import ./importing { import_bundle }
import ./post { Side }
import ./spans { Span }
import ./state { database }

pub fn add_routes(edit router: http.Router<Text>) {
  router.read("GET /link", show_link)

  // An older release's bundle may be over 1 MB, and an import may release any number of held posts.
  router.with(http.Options { max_body: 8 << 20, cpu: 5s, time_limit: 10m }, group => {
    group.write("POST /bundles/export", export_bundle)
    group.write("POST /bundles/import", import_bundle)
  })
}

data LinkView is Json {
  side: Side,
  written: Int,
  confirmed: Int,
  to_send: Int,
  shown: Int,
  held: Int,
  missing: List<Span>,
  diverged: Bool,
  file_bytes_to_send: Int,
  file_bytes_coming: Int,
}

// Any member may see how far behind the two sides are.
fn show_link(_: SignedIn<Text>, request: http.Request) -> LinkView {
  database.read(request, state => {
    here = state.here()
    LinkView {
      side: here,
      written: state.board.shown.of(here),
      confirmed: state.link.confirmed,
      to_send: state.link.due_count(state.board, here),
      shown: state.board.shown.of(here.other()),
      held: state.link.held.size(),
      missing: state.link.gaps(state.board, here),
      diverged: state.split.is_reported(),
      file_bytes_to_send: state.outbox.due_bytes(),
      file_bytes_coming: state.inbox.coming_bytes(state.board.shown.of(here.other())),
    }
  })
}
