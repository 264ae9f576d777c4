// The routes that members share files with.
import error
import json { Json }
import server/http { Created, Reply, Request, Response, SignedIn }
import server/jobs
import server/verbs { Verbs }
import ./file { File, FileName, FileSize, Position, hash_of, max_size }
import ./inbox { FileState }
import ./post { Post, PostId }
import ./state { State, database }

pub fn add_routes(edit router: http.Router<Text>) {
  router.with(http.Options { max_body: max_size }, group => group.write("POST /files", upload))
  router.read("GET /posts/:id/files/:n", download)
  router.write("POST /posts/:post/files/:n/request", request_file)
  router.background(
    () => jobs.when_due(
      database,
      state => state.uploads.rows.times(it => it.expires),
      (state, _, id) => state.discard_upload(id),
    )
  )
}

data UploadQuery is http.Query { name: FileName }
data Uploaded is Json { id: Text, name: Text, size: Int, sha256: Text }

fn upload(
  caller: SignedIn<Text>,
  request: Request,
  query: UploadQuery,
  body: http.Body,
) -> Response {
  size = FileSize.of(body.bytes.size) else fail error.bad_request("a file can't be empty")
  (name, sha256) = (query.name, hash_of(body.bytes))
  database.write(request, caller, (state, tx) => {
    owner = tx.members.get(tx.user_id) else panic("members are never removed")
    id = tx.new_id()
    state.add_upload(id, owner.name, File { name, size, sha256 }, body.bytes, tx.now)
    Created(Uploaded { id, name, size, sha256 }).respond()
  })
}

pub data FileView { name: Text, size: Int, sha256: Text, received: Int, state: FileState }

pub fn views_of(state: State, post: Post) -> List<FileView> {
  post.file_ids().map(id => {
    File { name, size, sha256 } = post.files[id.position - 1]
    arrival = state.arrival(post.id.side, id)
    FileView {
      name,
      size,
      sha256,
      received: size - arrival.missing_bytes(),
      state: arrival.state(),
    }
  })
}

fn download(_: SignedIn<Text>, request: Request, id: PostId, n: Position) -> Response {
  (name, bytes) = database.read(request, state => {
    file = error.found(state.file_at(id, n))
    whole = state.download(id.side, file.id(id.number, n))
      else fail error.conflict("not all of that file has arrived", code: "not_arrived")
    (file.name, whole)
  })

  http.user_file_download("application/octet-stream", name, bytes)
}

// Nothing may tie the file to who asked. So this stores no idempotency key, and the route has no
// `logged_params`, which the audit log would show beside the caller.
fn request_file(caller: SignedIn<Text>, post: PostId, n: Position) {
  database.change(caller, (state, _) => {
    if not state.request_file(post, n) { fail error.not_found() }
  })
}
