// The routes that members share files with.
import error
import json { Json }
import server/http { Created, Reply, Request, Response, SignedIn }
import server/jobs
import server/verbs { Verbs }
import ./file { File, FileName, FileSize, hash_of }
import ./state { database }

pub fn add_routes(edit router: http.Router<Text>) {
  router.with(http.Options { max_body: file.max_size }, group => group.write("POST /files", upload))
  router.background(
    () => jobs.when_due(
      database,
      state => state.uploads.rows.times(it => it.expires),
      (state, _, id) => state.discard_upload(id),
    )
  )
}

data UploadQuery is http.Query { name: FileName }
data Uploaded is Json { id: Text, name: Text, size: Int, sha256: Text }

fn upload(
  caller: SignedIn<Text>,
  request: Request,
  query: UploadQuery,
  body: http.Body,
) -> Response {
  size = FileSize.of(body.bytes.size) else fail error.bad_request("a file can't be empty")
  (name, sha256) = (query.name, hash_of(body.bytes))
  database.write(request, caller, (state, tx) => {
    owner = tx.members.get(tx.user_id) else panic("members are never removed")
    id = tx.new_id()
    state.add_upload(id, owner.name, File { name, size, sha256 }, body.bytes, tx.now)
    Created(Uploaded { id, name, size, sha256 }).respond()
  })
}
